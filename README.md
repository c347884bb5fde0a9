# Remote Track Drift Logger

A UDP server for podcast producers. It watches copies of remote guests' RTP and RTCP packets (RFC 3550), and writes markers that say where each track sits on a shared timeline, how it drifts, and where it dropped out. It never decodes audio, and never sends anything. It can also turn its markers into labels for an editor.

## Running it

    stet build
    tmp/main --track ann 5004 48000 --track bo 5006 8000 --out markers.jsonl

| Option | Meaning |
|-|-|
| `--track NAME PORT RATE` | A guest, the port that their packets are copied to, and their RTP clock rate in Hz (48000 for Opus). RTCP may come to that port or the next, so keep ports two apart |
| `--out FILE` | The file to add markers to. Only one server can use it at a time |
| `--window TIME` | How long to wait for a packet that's out of order: 200ms by default, and up to 10s |
| `--host HOST` | The address to listen on: 127.0.0.1 by default. Senders aren't authenticated, so use a network that you trust |

It prints `ready` once it's listening. Ctrl-C, SIGTERM or closing its terminal stops it, after one last window. A second Ctrl-C stops it at once, without the last markers. The exit code is 2 for a bad option, and 1 if a port can't be used, another server has the marker file, or the markers can't be saved. The log says when saves fail or one has waited 10 s, and again when they work. A shutdown that can't save, or has waited 25 s for the disk, logs `markers weren't saved`.

To try it, play a guest who loses five packets just as the sequence number wraps, and then look at markers.jsonl:

    python3 - <<'END'
    import socket, struct, time
    out = socket.socket(socket.AF_INET, socket.SOCK_DGRAM)
    began = time.time()
    for i in range(300):
        time.sleep(max(0, began + 0.02 * i - time.time()))
        if i % 250 == 0:
            ntp = int((began + 0.019998 * i + 2208988800) * 2**32)
            out.sendto(struct.pack("!BBHIQI8x", 0x80, 200, 6, 7, ntp, 960 * i), ("127.0.0.1", 5005))
        if not 100 <= i < 105:
            out.sendto(struct.pack("!BBHII", 0x80, 111, (65434 + i) % 65536, 960 * i, 7), ("127.0.0.1", 5004))
    out.sendto(struct.pack("!BBHI", 0x81, 203, 1, 7), ("127.0.0.1", 5005))
    END

## The markers

Each line is a JSON object with a `type`, and times are in seconds. The *shared timeline* is the server's steady clock, counted from the start of the session. A *segment* is a stretch of one track whose counters belong together, and a restart begins a new one.

A segment's markers all have `track`, `segment` (1, 2, … in each track) and `at`, their place on the timeline. `media` is the same instant in the segment's own audio, counted from its first packet.

| Type | When | Other fields |
|-|-|-|
| `session` | The server starts. The timeline and the segment numbers begin again | `started` (UTC), `window` |
| `segment_start` | A source is first heard, restarts, or has a lasting change in delay | `ssrc`, `clock_rate`, and its first packet's `sequence` and `timestamp` |
| `alignment` | A sender report comes | `media`, `offset`, `drift`, `drift_ppm`, `jump`, `sender_time` |
| `dropout` | Packets have missed their window | `media`, `duration`, `packets`, and the first missing `sequence` |
| `segment_end` | Its `reason` is `goodbye`, `restart`, `silence` or `shutdown` | `media`, and the packets `received` and `lost` |
| `overflow` | Over 64 MiB of markers were waiting to be saved | `markers`, how many were dropped |

- **`offset`** is `at` minus `media`: where to put the segment's start so that this instant lines up. The quickest of the last 12 reports ties the audio to the timeline, where a report counts as no slower than a packet that overtook it, and a guest's wall clock only measures the drift between them. So the clock may be set wrong, or corrected, but the guest's one-way network delay stays in the offset. `sender_time` is what their clock said, in case you trust it. Until the first report, a segment is placed by when its first packets came. A report that's at odds with the packets by over 100 ms may be from before a restart, so it takes a second one to move the segment.
- **`drift`** is how much the audio has gained on the guest's wall clock since the first report, and **`drift_ppm`** is its rate, given once the reports span 4 s. Above zero, the track runs fast and comes out too long.
- **`jump`** appears when the audio and the wall clock part by over 50 ms (and 0.1%) between two reports. If `offset` moved too, the track slipped. If it didn't, the guest was muted, their clock was reset, or the delay changed too much to tell and a later report will. Drift is measured afresh from there. A jump in every report suggests a wrong `RATE`.

A *freeze* stops a guest's audio while their wall clock goes on. A report that tells of one is believed if it comes about that much later, which is within a quarter of the freeze, either way. For a freeze of under 200 ms, it's within 50 ms or half the freeze, whichever is less. The audio then moves by the freeze, but never to after the report came. A slow report whose packets are on time moves nothing.

In a *mute*, a guest sends reports but no audio. Those reports get markers, up to a second late, but leave the earlier audio, its losses and the segment's end in place. If the guest goes on, a clip that spans the mute is still stretched evenly, within its 20 ms.

A guest's counters *carry on* if the identifier is the same, the sequence number goes forward by under 32,768, and the timestamp goes forward by just those packets' length, or by more but no more than the time that passed. When they carry on across a change of over 5 s in delay:

- If late packets are back within 5 s of the old schedule within 10 s, it was a stall. The segment goes on, and keeps its place. Markers may wait those 10 s.
- Otherwise, or if a goodbye or a shutdown comes first, the segment ends as a `restart`, and a fresh one is placed by its own packets.
- Either way, the window applies across the change. A dropout between two segments belongs to the earlier, which ends after it.

A guest may restart with the same identifier while the old run's packets are still coming. If the last of those comes within 5 s of the new run's first, or a window if that's longer, the fresh segment starts with that first packet and has all its dropouts. Its markers wait until the old run has been quiet for a window.

A packet that a segment had, and that comes within 5 s of its time there, is a duplicate. It's ignored, even if the segment has ended.

Markers are written when they become certain, so sort them by `at`. After a crash, skip any line that isn't whole JSON.

## Labels for an editor

    tmp/main --labels markers.jsonl > labels.txt

This prints an Audacity label track, for File > Import > Labels. It opens no port, changes nothing, and works while a server is writing.

| Option | Meaning |
|-|-|
| `--session N` | Which of the file's sessions, counting from 1: the last by default |
| `--guest NAME` | Keep only that track |
| `--join TIME` | A segment's dropouts share a label if there's at most this much audio between them: 500ms by default |
| `--min TIME` | The shortest loss or absence to get a label of its own: 100ms by default |
| `--from TIME` | The place on the timeline where your recording begins, such as `5m2s`, or `0s`. Labels then count from there |

Each line has a start, an end and a text, with tabs between, and they're sorted in that order. Times are on the shared timeline, less any `--from`. Numbers are rounded only as they're printed, with ties to even, and control characters in names become spaces.

A segment's *anchors* are its start, its end and its alignments strictly between. Each puts its `media` at its `at`.

| Label | Meaning |
|-|-|
| `ann: segment 1, audio 0.000 to 600.060, speed 1.000100` | A *clip*. Stretch that audio evenly to fill the label, which is to play it at that speed, and every anchor is within 20 ms. Anchors that can't all be that close are cut into clips at the worst one |
| `ann: segment 1, audio 1.000 to 5.000, slipped +3.000 s` | A *slip*. Between two anchors, `at` didn't go forward, or the offset moved by over 50 ms and 0.1% of the audio. The markers don't say where in between, so **a place inside a slip is a guess** |
| `ann: lost 0.200 s, packets 10` | Dropouts, with their totals. Each end goes where its clip or slip, stretched evenly, puts that audio. Outside those, the marker's own place stands |
| `ann: segment 1, brief losses 0.100 s, packets 5` | The sum of the segment's losses that are under `--min`, where the first would begin |
| `ann: away` | A hole between the guest's segments |
| `ann: segment 1 is incomplete` | The segment lacks its start or its end, as it does after a crash or while it's still going on. This and the next two are at 0 |
| `markers dropped: 12` | The total of the session's overflows, whatever `--guest` is |
| `unreadable lines: 1` | How many of the session's lines aren't whole markers, whatever `--guest` is. Lines before the first session are ignored |

With `--from`, no time is below zero:

- Whatever began before that time and was over by then gets no label, and isn't counted in `brief losses`.
- A clip or slip that's under way is cut there. It gives only the audio that's left, with the `speed` or slip of the whole.
- A loss isn't over if a clip or slip puts any of the audio between its ends after that time. Both of its ends may then be at 0.
- A loss or an absence that's under way begins at 0, and a loss keeps its totals. `--min` judges each by the whole.
- The three labels that tell of missing markers stay at 0, even for a segment from before your recording.

A `--from` after the session's end isn't an error, and nor is a `--guest` who had left by then.

The exit code is 1 if the file can't be read or has no session, and 2 for a bad option, a mix with the server's options, or a session or guest that isn't there. Either way, it says why and prints no labels. It's also 1 if the labels can't be written.

## What's left out

- Encryption. SRTP's headers are in the clear, so its dropouts are marked, but SRTCP can't be read and gives no alignment.
- Retransmission and error correction (RFC 4588, RFC 5109). A packet that was repaired that way is still marked lost, and a repair stream shows up as a segment of its own.
- Receiver reports, source descriptions, feedback and reports' packet counts, which are skipped. So are payload types, contributing sources and header extensions: a track has one clock rate.
- Telling a long stall from a sender that froze. Packets that stay over 5 s late for over 10 s begin a fresh segment, which is placed late if only the network was at fault. When they catch up all at once, that begins another.
- Telling a freeze from a corrected wall clock, if the delay changes too. A freeze with a larger change in delay than is allowed above takes 12 reports to follow. A forward correction that comes with a like slowdown passes for a freeze, until the next quick report.
- A freeze that only a mute's reports tell of. The audio between the freeze and the mute stays early.
- Restarts that keep their identifier and have counters that aren't random. With the very same counters within 5 s, the new packets pass for duplicates, so their losses go unmarked and the audio is early until a report. With a timestamp that keeps time, a new sequence number can pass for a dropout with too many `packets`. With a timestamp within 5 s, a report that leads the new packets can move the old segment's end. The other way around, packets that are over 5 s late and go back into a segment can pass for such a restart, and some that the segment had can then be marked lost.
- A restart with the same identifier, if the old run's packets go on for over 5 s. It loses its first seconds and their dropouts. One that's over before the old run's last packet is taken for strays.
- Outages of over 32,767 packets, which need packets under 10 ms. One may begin a fresh segment in place of a dropout, or have its `packets` count short by whole cycles of 65,536.
- Key presses (RFC 4733) that are held for over 5 s. One begins a fresh segment or, if audio is sent beside it, causes false dropouts.
- Payload types 64 to 95. With its marker bit set, such a packet is taken for RTCP at either port (RFC 5761), and so is marked lost.
- Loss before a segment's first packet or after its last, which leaves no gap to see, unless the counters carry on from one segment to the next and the first hasn't ended yet.
- Reaching back to a segment that has ended, which stays ended. If a goodbye overtakes a stall's backlog by over a window, or a stall lasts five minutes, the end has been written, and a loss just after it goes unmarked.
- A label for a skipped segment number. A segment with no marker at all gets none, and its time may be called `away`. The server only loses a whole segment beside an overflow or an unreadable line, which do get labels, so it takes a file that was cut down by hand for that to go untold.
- A marker file on a Mac, or on a network disk such as NFS. There the lock that keeps out other servers may block the server's own saves too, and it then exits with 1 as it starts.
- Telling loss on the way to this server from loss on the way to the recorder.

## What's proved, and what's tested

The rules are those in NOTES.md. Each proof covers one step that a packet or a marker goes through, so no rule is proved from end to end. These gaps are shared:

- **Choosing the segment.** The proofs about packets hold within one segment, and those that carry on from it. That a packet goes to the right one, and when a silence or a goodbye ends one, are only tested. So it isn't proved that a packet which one segment received is never marked lost by another.
- **A marker's times.** There are proofs of how far a report can move `offset`, before any mute holds that back, but none that a marker's `at`, `media` or `duration` is right. The proofs about labels take the markers as they find them.
- **Reading and printing.** It's only tested that headers, options and marker files are read rightly, and that labels are worded, sorted, rounded and printed rightly.

REVIEWS.md has known bugs in these gaps.

Below, a packet is *on schedule* if its timestamp is within 5 s of where the server's clock puts it. One that surprises the server is *in doubt* until another bears it out. A change of over 5 s in delay is *undecided* until it's known whether it was a stall.

| Rule | Proved | Only tested |
|-|-|-|
| 1. A wrap isn't a gap | A counter is read as the sender's true count, if that's within half a cycle of the latest. So the next packet, if it's on schedule, gets its true place and opens no gap | Wraps while a packet is in doubt, while one from a whole cycle back is still awaited, or after the timestamp has gone back to before a dropout's end |
| 2. A packet within its window isn't lost | A packet is never given up on before its window has passed, after it was accepted, while it's in doubt, or twice. An awaited packet is recognized if its timestamp is between its neighbors', and both counters are within half a cycle. With nothing in doubt, its window opens no sooner than a later packet comes. In a segment's first window, up to 100 packets that the first overtook are recognized, if they're on schedule and last 1 ms or more | That the sockets are emptied in time, when a window opens if a packet is in doubt, and that a packet in doubt is counted in the end |
| 3. Each missing packet is marked once | Every packet between the first and the last has come, is awaited or was given up on, even across a change in delay. Each gap that's given up on gets one marker, with its count and first sequence number, or waits for an undecided change. Only a shutdown ends a segment while one of its packets is awaited. Until a segment ends, a packet is recognized if it's on schedule after an outage of under 32,767 packets of 1 ms or more. So is one whose counters carry on, however late, if under 64 changes are undecided. Both have rule 1's exceptions | That such a packet is then accepted, a segment's totals, how long its packets are, and whether a change was a stall |
| 4. A restart begins afresh | A packet extends a segment only if its counters carry on, or if it's on schedule and skips at most 100 packets plus one for each millisecond. While a change is undecided, that may be judged from before the change. A restart's segment is placed by its own packets, and inherits no report that an earlier one used. A report that it turns down doesn't move it, and the first that it's offered leaves it within 100 ms of where its packets put it | That the other packets make a new segment and that it has them all, counters that go back, where a segment goes after a change in delay, which reports are turned down, and how far a second report from before the restart can move it |
| 5. A wrong wall clock does no harm | A constant error changes neither `offset` nor `drift`. Whatever a report's wall time is, it lowers `offset` by at most 0.1% of the time since the last report, unless it really came sooner. Nor does it put `offset` more than that above what the last 11 reports give, unless it tells of a stall and comes about that much later. (A segment's first report may be from a mute, so it may count as late as it came.) A report that the newest packet is seen to have overtaken can't move that packet to after it came | That the right offsets are kept from one report to the next, that stalls are followed, seeing that a report was overtaken, and the values of `drift` and `jump` |
| 6. Strays do no harm | No datagram crashes the RTP or RTCP parser. With nothing else in doubt, a packet that skips others and is over half a window early is only put in doubt | All other strays, what becomes of one in doubt, and that no other code crashes |
| 7. No marker is dropped untold | A marker that's queued for saving is kept or, if the queue is full, counted in an `overflow` marker. Lines that leave the queue are added to the file, or kept to be tried again before any others | That every marker is queued, that saves are retried, that failed and hung ones are logged, and the exit code |
| 8. Labels count each lost packet once | A segment's joined and brief losses add up to just the packets and the duration of its dropouts, less those that are left out as over by `--from` | Which are left out, which dropouts share a label, and that each total gets one label, in the right place |
| 9. Clips and slips cover the audio | They follow on from a segment's first anchor to its last, in order of `media`, with a slip just where the rule puts one. That a clip puts each anchor within 20 ms is checked on every call | Which markers are anchors, that a clip is cut only when it must be and at the worst anchor, and which ones `--from` drops or cuts |
| 10. Labels tell of missing markers | Any overflows or unreadable lines that were counted get their label, whatever the options. So does each segment that lacks its start or end, if its guest is labeled | The counting, that each chosen guest is labeled, and an end that counts packets which no dropout has |
| 11. No time is below zero with `--from` | No label starts or ends below zero, even once it's rounded | Nothing but the shared gaps |
| 12. `--from` moves the audio exactly | Taking `--from` off a place moves it by exactly that much, or to 0 if it was earlier. Something counts as over just if one of its ends is before `--from` and neither is after. Before rounding, the audio at a cut is what an even stretch puts there | That each label goes through those steps with the right places, and which end of its audio is cut. So is whether a slip puts a loss in the recording |
| 13. A mute doesn't move earlier audio | A report that's taken to be from a mute moves none of the audio up to the mute's last packet, and the mute's first marker gives that audio's offset | Which reports are from a mute, that the audio stays put afterward, and that losses, ends and labels are placed by that offset |
| 14. Servers don't share a file | Markers are written in just one way, and only after the step that locks the file has succeeded | That step, that its lock keeps others out, and that the lock lasts just as long as the server |
| 15. Duplicates change nothing | A packet from between a remembered segment's first and last is recognized just if it's within 5 s of its time, whichever counter has wrapped | What its time is, that segments are remembered, that it's then ignored, and copies of reports |

The tests use generated networks and senders, a simulated machine, and real sockets. Labels are compared with a slow model, and `away` is only tested.

By hand, 200 guests at 50 packets a second took a tenth of a core and 5 MB. A flood of 200,000 packets a second at one track cost another track no packets. Labeling a million markers took 1 to 5 s, and up to 400 MB.

## The code

A datagram goes through these files in src/: `inlet` (sockets), `track`, `rtp` or `rtcp`, `source` (restarts) with `duplicates` and `bypassed` (packets that no segment has), `segment` (markers), `stream` (strays) with `delay` (stalls), `silence` (mutes) and `counters` (wraps), and `reorder` (the window) or `alignment` and `placement` (which audio a report moves). `marker` is the format, and `marker_file` saves it, while `file_hold` keeps other servers out.

For labels, `label_command` gives the file's lines to `recording` (one session's segments). `labels` words and sorts what it gets from `losses` (joining) and `placing` (clips and slips), which uses `stretch`, `hulls` (the worst anchor) and `place` (exact times, and counting them from `--from`).
