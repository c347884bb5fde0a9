# Remote Track Drift Logger

A UDP server for podcast producers. It watches copies of remote guests' RTP and RTCP packets (RFC 3550), and writes markers that say where each track sits on a shared timeline, how it drifts, and where it dropped out. It never decodes audio, and never sends anything. It can also turn its markers into labels for an editor.

## Running it

    stet build
    tmp/main --track ann 5004 48000 --track bo 5006 8000 --out markers.jsonl

| Option | Meaning |
|-|-|
| `--track NAME PORT RATE` | A guest, the port that their packets are copied to, and their RTP clock rate in Hz (48000 for Opus). RTCP may come to that port or the next, so keep ports two apart |
| `--out FILE` | The file to add markers to |
| `--window TIME` | How long to wait for a packet that's out of order: 200ms by default, and up to 10s |
| `--host HOST` | The address to listen on: 127.0.0.1 by default. Senders aren't authenticated, so use a network that you trust |

It prints `ready` once it's listening. Ctrl-C, SIGTERM or closing its terminal stops it, after one last window. A second Ctrl-C stops it at once, without the last markers. The exit code is 2 for a bad option, and 1 if a port can't be used or the markers can't be saved. The log says when saves fail or one has waited 10 s, and again when they work. A shutdown that can't save, or has waited 25 s for the disk, logs `markers weren't saved`.

To try it, play a guest who loses five packets just as the sequence number wraps, and then look at markers.jsonl:

    python3 - <<'END'
    import socket, struct, time
    out = socket.socket(socket.AF_INET, socket.SOCK_DGRAM)
    began = time.time()
    for i in range(300):
        time.sleep(max(0, began + 0.02 * i - time.time()))
        if i % 250 == 0:
            ntp = int((began + 0.019998 * i + 2208988800) * 2**32)
            out.sendto(struct.pack("!BBHIQI8x", 0x80, 200, 6, 7, ntp, 960 * i), ("127.0.0.1", 5005))
        if not 100 <= i < 105:
            out.sendto(struct.pack("!BBHII", 0x80, 111, (65434 + i) % 65536, 960 * i, 7), ("127.0.0.1", 5004))
    out.sendto(struct.pack("!BBHI", 0x81, 203, 1, 7), ("127.0.0.1", 5005))
    END

## The markers

Each line is a JSON object with a `type`, and times are in seconds. The *shared timeline* is the server's steady clock, counted from the start of the session. A *segment* is a stretch of one track whose counters belong together, and a restart begins a new one.

A segment's markers all have `track`, `segment` (1, 2, … in each track) and `at`, their place on the timeline. `media` is the same instant in the segment's own audio, counted from its first packet.

| Type | When | Other fields |
|-|-|-|
| `session` | The server starts. The timeline and the segment numbers begin again | `started` (UTC), `window` |
| `segment_start` | A source is first heard, restarts, or has a lasting change in delay | `ssrc`, `clock_rate`, and its first packet's `sequence` and `timestamp` |
| `alignment` | A sender report comes | `media`, `offset`, `drift`, `drift_ppm`, `jump`, `sender_time` |
| `dropout` | Packets have missed their window | `media`, `duration`, `packets`, and the first missing `sequence` |
| `segment_end` | Its `reason` is `goodbye`, `restart`, `silence` or `shutdown` | `media`, and the packets `received` and `lost` |
| `overflow` | Over 64 MiB of markers were waiting to be saved | `markers`, how many were dropped |

- **`offset`** is `at` minus `media`: where to put the segment's start so that this instant lines up. The quickest of the last 12 reports ties the audio to the timeline, where a report counts as no slower than a packet that overtook it, and a guest's wall clock only measures the drift between them. So the clock may be set wrong, or corrected, but the guest's one-way network delay stays in the offset. `sender_time` is what their clock said, in case you trust it. Until the first report, a segment is placed by when its first packets came. A report that's at odds with the packets by over 100 ms may be from before a restart, so it takes a second one to move the segment.
- **`drift`** is how much the audio has gained on the guest's wall clock since the first report, and **`drift_ppm`** is its rate, given once the reports span 4 s. Above zero, the track runs fast and comes out too long.
- **`jump`** appears when the audio and the wall clock part by over 50 ms (and 0.1%) between two reports. If `offset` moved too, the track slipped. If it didn't, the guest's clock was reset, or the report was too slow to tell and a later one will. Drift is measured afresh from there. A jump in every report suggests a wrong `RATE`.

A guest's counters *carry on* if the identifier is the same, the sequence number goes forward by under 32,768, and the timestamp goes forward by just those packets' length, or by more but no more than the time that passed. When they carry on across a change of over 5 s in delay:

- If late packets are back within 5 s of the old schedule within 10 s, it was a stall. The segment goes on, and keeps its place. Markers may wait those 10 s.
- Otherwise, or if a goodbye or a shutdown comes first, the segment ends as a `restart`, and a fresh one is placed by its own packets.
- Either way, the window applies across the change. A dropout between two segments belongs to the earlier, which ends after it.

Markers are written when they become certain, so sort them by `at`. After a crash, skip any line that isn't whole JSON.

## Labels for an editor

    tmp/main --labels markers.jsonl > labels.txt

This prints an Audacity label track, for File > Import > Labels. It opens no port, changes nothing, and works while a server is writing.

| Option | Meaning |
|-|-|
| `--session N` | Which of the file's sessions, counting from 1: the last by default |
| `--guest NAME` | Keep only that track |
| `--join TIME` | A segment's dropouts share a label if there's at most this much audio between them: 500ms by default |
| `--min TIME` | The shortest loss or absence to get a label of its own: 100ms by default |
| `--from TIME` | The place on the timeline where your recording begins, such as `5m2s`, or `0s`. Labels then count from there |

Each line has a start, an end and a text, with tabs between, and they're sorted in that order. Times are on the shared timeline, less any `--from`. Numbers are rounded only as they're printed, with ties to even, and control characters in names become spaces.

A segment's *anchors* are its start, its end and its alignments strictly between. Each puts its `media` at its `at`.

| Label | Meaning |
|-|-|
| `ann: segment 1, audio 0.000 to 600.060, speed 1.000100` | A *clip*. Stretch that audio evenly to fill the label, which is to play it at that speed, and every anchor is within 20 ms. Anchors that can't all be that close are cut into clips at the worst one |
| `ann: segment 1, audio 1.000 to 5.000, slipped +3.000 s` | A *slip*. Between two anchors, `at` didn't go forward, or the offset moved by over 50 ms and 0.1% of the audio. The markers don't say where in between, so **a place inside a slip is a guess** |
| `ann: lost 0.200 s, packets 10` | Dropouts, with their totals. Each end goes where its clip or slip, stretched evenly, puts that audio. Outside those, the marker's own place stands |
| `ann: segment 1, brief losses 0.100 s, packets 5` | The sum of the segment's losses that are under `--min`, where the first would begin |
| `ann: away` | A hole between the guest's segments |
| `ann: segment 1 is incomplete` | The segment lacks its start or its end, as it does after a crash or while it's still going on. This and the next two are at 0 |
| `markers dropped: 12` | The total of the session's overflows, whatever `--guest` is |
| `unreadable lines: 1` | How many of the session's lines aren't whole markers, whatever `--guest` is. Lines before the first session are ignored |

With `--from`, no time is below zero:

- Whatever began before that time and was over by then gets no label, and isn't counted in `brief losses`.
- A clip or slip that's under way is cut there. It gives only the audio that's left, with the `speed` or slip of the whole.
- A loss or an absence that's under way begins at 0, and a loss keeps its totals. `--min` judges each by the whole.
- The three labels that tell of missing markers stay at 0, even for a segment from before your recording.

A `--from` after the session's end isn't an error, and nor is a `--guest` who had left by then.

The exit code is 1 if the file can't be read or has no session, and 2 for a bad option, a mix with the server's options, or a session or guest that isn't there. Either way, it says why and prints no labels. It's also 1 if the labels can't be written.

## What's left out

- Encryption. SRTP's headers are in the clear, so its dropouts are marked, but SRTCP can't be read and gives no alignment.
- Retransmission and error correction (RFC 4588, RFC 5109). A packet that was repaired that way is still marked lost, and a repair stream shows up as a segment of its own.
- Receiver reports, source descriptions, feedback and reports' packet counts, which are skipped. So are payload types, contributing sources and header extensions: a track has one clock rate.
- Telling a long stall from a sender that froze. Packets that stay over 5 s late for over 10 s begin a fresh segment, which is placed late if only the network was at fault. When they catch up all at once, that begins another.
- Restarts that keep their identifier and have counters that aren't random. With the very same counters within 5 s, the new packets pass for duplicates, so their losses go unmarked and the audio is early until a report. With a timestamp that keeps time, a new sequence number can pass for a dropout with too many `packets`. With a timestamp within 5 s, a report that leads the new packets can move the old segment's end. The other way around, packets that are over 5 s late and go back into a segment can pass for such a restart, and some that the segment had can then be marked lost.
- Outages of over 32,767 packets, which need packets under 10 ms. One may begin a fresh segment in place of a dropout, or have its `packets` count short by whole cycles of 65,536.
- Key presses (RFC 4733) that are held for over 5 s. One begins a fresh segment or, if audio is sent beside it, causes false dropouts.
- Payload types 64 to 95. With its marker bit set, such a packet is taken for RTCP at either port (RFC 5761), and so is marked lost.
- Loss before a segment's first packet or after its last, which leaves no gap to see, unless the counters carry on from one segment to the next and the first hasn't ended yet.
- Reaching back to a segment that has ended, which stays ended. If a goodbye overtakes a stall's backlog by over a window, or a stall lasts five minutes, the end has been written, and a loss just after it goes unmarked.
- A label for a skipped segment number. A segment with no marker at all gets none, and its time may be called `away`. The server only loses a whole segment beside an overflow or an unreadable line, which do get labels, so it takes a file that was cut down by hand for that to go untold.
- Telling loss on the way to this server from loss on the way to the recorder.

## What's proved, and what's tested

Each proof is about one step of a packet's or a marker's way, and holds for every input to that step. The rules are those in NOTES.md.

| Rule | Proved | Where the proof stops, and tests take over |
|-|-|-|
| 1. Wraps | A counter is read as the sender's true count, if that's within half a cycle of the latest. So a stream gives its next packet the true place, if the timestamp is within 5 s of schedule, and that packet opens no gap | A stream with a packet in doubt, with a gap still open a whole cycle back, or whose timestamp has gone back to before the end of a lost gap |
| 2. The window | A stream recognizes a packet that it's awaiting, if its timestamp is between its neighbors' and both counters are within half a cycle. It never gives up on a packet before its window has passed, after it has believed it, while it's in doubt, or twice. With nothing in doubt, a window opens no sooner than the packet that skips ahead. In its first window, it recognizes up to 100 packets that the first overtook, if they're on schedule and of 1 ms or more | That `--window` reaches each track, that the sockets are emptied in time, that a packet is given to the right stream, or remembered if it wasn't, when a window opens if a packet is in doubt, and that a doubted one is counted in the end |
| 3. Dropouts | Every packet between a stream's first and its last has come, is awaited or was given up on, and a stream goes on through a change in delay. Each gap that's given up on gets one marker, with its count and first sequence number, or is held while such a change is undecided. Only a shutdown ends a segment with a gap still open before its end. An outage of under 32,767 packets, of 1 ms or more each, is recognized on rule 1's terms. So is a packet whose counters carry on, whenever it comes, if fewer than 64 changes are undecided | A marker's times and segment, a segment's totals, which packet lengths a stream has seen, and whether a change was a stall |
| 4. Restarts | A packet extends a stream only if its counters carry on from the highest or from one in doubt, or if it skips at most 100 packets plus one for each millisecond and is within 5 s of schedule. While a change in delay is undecided, such a packet may instead carry on from before the change, or be within 5 s of the old schedule in a stall's 10 s. A restart's segment is placed by its own packets alone. No new segment keeps an earlier one's reports, and one that it turns down doesn't move it. The first report that it's offered leaves it within 100 ms of where its packets put it | That the other packets go on to make a new segment, the place of one after a change in delay, counters that go back, which reports are turned down, and how far a later one from before the restart can move it |
| 5. Wall clocks | A constant error changes neither offset nor drift. Whatever a report's wall time is, it moves the track earlier by at most 0.1% of the time since the last, unless the report really came sooner. Nor does it put the track later than the last 11 reports do by more than that, unless it tells of a stall and comes about that much later. There a segment's first report may count as late as it really came, since it may be from a mute. A slow report never moves the newest packet, if that overtook it, to after the packet came | That the right offsets are kept from one report to the next, that stalls are followed, that a report and a packet are given the right media times, and the values of drift and jumps |
| 6. Strays | No datagram makes the RTP or RTCP parser panic. With nothing else in doubt, a packet that skips others and comes over half a window early is only set aside | All other strays, and what becomes of one that's set aside. Outside the parsers, arithmetic and indexes are checked at run time |
| 7. Saving | A marker joins the backlog or, if that's full, is counted in an `overflow` marker. Lines that are taken from the backlog are added to the file, or kept to be tried again before any more are taken | That every marker reaches the backlog, that saves are retried, that failed and hung ones are logged, and the exit code |
| 8. Lost packets in labels | A segment's joined and brief losses add up to just the packets and the duration of its dropouts, apart from the losses that are judged to be over | That each loss is judged by its own places and `--from`, that every dropout is read into its segment, that each total is printed once, which dropouts share a label, and where it goes |
| 9. Clips and slips | A segment's anchors are in order of `media`. Its clips and slips follow on from the first anchor to the last, with a slip just where the rule puts one. That a clip puts each anchor within 20 ms is checked on every call | Which markers are anchors, that a cut is needed and is at the worst anchor, which ones `--from` drops or cuts, and the times and text that are printed |
| 10. Damage | If a session's overflows or unreadable lines were counted, its labels give the count, whatever is chosen. Labeling a guest tells of each segment that lacks its start or end | The counting, that each chosen guest is labeled, an end that counts packets which no dropout has, and the printing |
| 11. No time below zero | With `--from`, no label starts or ends below zero, and rounding takes no time below it | That the option reaches the labels, and the printing |
| 12. Exactly earlier | Counting a place from a time makes it exactly that much earlier, or 0 if it was before. Two places are judged to be over just if one is before that time and neither is after it. Before it's scaled and rounded, the audio at a cut is just what an even stretch puts there | That each label uses those steps on the right places, which end of its audio is cut, and the rounding |

Reading the right fields from a header is only tested. The tests use generated networks and senders, a simulated machine, and real sockets. Labels are compared with a slow model, and their order, their rounding and `away` are only tested.

By hand, 200 guests at 50 packets a second took a tenth of a core and 5 MB. A flood of 200,000 packets a second at one track cost another track no packets. Labeling a million markers took 1 to 5 s, and up to 400 MB.

## The code

A datagram goes through these files in src/: `inlet` (sockets), `track`, `rtp` or `rtcp`, `source` (restarts) and `bypassed` (packets that no segment has), `segment` (markers), `stream` (strays) with `delay` (stalls) and `counters` (wraps), and `reorder` (the window) or `alignment`. `marker` is the format, and `marker_file` saves it.

For labels, `label_command` gives the file's lines to `recording` (one session's segments). `labels` words and sorts what it gets from `losses` (joining) and `placing` (clips and slips), which uses `stretch`, `hulls` (the worst anchor) and `place` (exact times, and counting them from `--from`).
