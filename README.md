# Remote Track Drift Logger

This is a UDP server for podcast producers who record remote guests. It tells you where each guest's track belongs on a shared timeline, how it drifted, and where it dropped out.

You send it copies of your guests' RTP packets and RTCP reports (RFC 3550), and it writes what it finds to a file of markers. It then turns those markers into labels for Audacity. It never decodes audio, and never sends anything.

## Try it

This takes about ten seconds, in one terminal at the top of the project, and needs Python 3. It starts the server in the background, plays a guest who talks for 6 s and loses ten packets, stops the server, and prints the labels.

```sh
stet build
tmp/main --track ann 5004 48000 --out tmp/markers.jsonl &
sleep 1

python3 - <<'END'
import socket, struct, time
out = socket.socket(socket.AF_INET, socket.SOCK_DGRAM)
began = time.time()
for i in range(300):
    time.sleep(max(0, began + 0.02 * i - time.time()))
    if i % 250 == 0:  # a sender report
        ntp = int((began + 0.02 * i + 2208988800) * 2**32)
        out.sendto(struct.pack("!BBHIQI8x", 0x80, 200, 6, 7, ntp, 960 * i), ("127.0.0.1", 5005))
    if not 100 <= i < 110:  # 20 ms of audio
        out.sendto(struct.pack("!BBHII", 0x80, 111, 1000 + i, 960 * i, 7), ("127.0.0.1", 5004))
END

kill $! && wait $!
tmp/main --labels tmp/markers.jsonl
```

After the build's own lines, the server prints `ready`, and the last command prints two labels. Your times and speed will differ a little, since they depend on when the packets came.

```
1.172365	7.172367	ann: segment 1, audio 0.000 to 6.000, speed 1.000000
3.172366	3.372366	ann: lost 0.200 s, packets 10
```

The first label says that ann's 6 s of audio belong about 1 s into the session, at their normal speed. The second says where she dropped out. To see them in Audacity, add `> labels.txt` to the last command, and choose File > Import > Labels.

## Running a show

Start the server before your guests join, with a `--track` for each, and leave it running in a terminal of its own.

    tmp/main --track ann 5004 48000 --track bo 5006 8000 --out markers.jsonl

| Option | Meaning |
|-|-|
| `--track NAME PORT RATE` | A guest, the port that their packets are copied to, and their RTP clock rate in Hz (48000 for Opus). RTCP may come to that port or the next, so keep ports two apart |
| `--out FILE` | The file to add markers to. Only one server can use it at a time |
| `--window TIME` | How long to wait for a packet that's out of order: 200ms by default, and up to 10s |
| `--host HOST` | The address to listen on: 127.0.0.1 by default. Senders aren't authenticated, so use a network that you trust |

It prints `ready` once it's listening. Ctrl-C, SIGTERM or closing its terminal stops it, after one last window. A second Ctrl-C stops it at once, without the last markers. The exit code is 2 for a bad option, and 1 if a port can't be used, another server has the marker file, or the markers can't be saved. The log says when saves fail or one has waited 10 s, and again when they work. A shutdown that can't save, or has waited 25 s for the disk, logs `markers weren't saved`.

Then make the labels. This opens no port and changes nothing, so it also works while the server is writing.

    tmp/main --labels markers.jsonl > labels.txt

| Option | Meaning |
|-|-|
| `--session N` | Which of the file's sessions, counting from 1: the last by default |
| `--guest NAME` | Keep only that track |
| `--join TIME` | A segment's dropouts share a label if there's at most this much audio between them: 500ms by default |
| `--min TIME` | The shortest loss or absence to get a label of its own: 100ms by default |
| `--from TIME` | The place on the timeline where your recording begins, such as `5m2s`, or `0s`. Labels then count from there |

These pages and the code use a few words in just one way:

- A *session* is one run of the server, and the *shared timeline* is the server's steady clock, counted from the session's start.
- A *segment* is a stretch of one track whose *counters*, the sequence number and the timestamp, belong together. A restart begins a new one.
- In a *mute*, the guest sends no audio for a while, but may send reports.
- In a *freeze*, the guest's audio and timestamps stop while their wall clock goes on.
- In a *stall*, the network holds the guest's packets up, and delivers them late.
- A *silence* is five minutes without a packet, and ends a segment.
- A *stray* is a datagram that isn't part of a guest's track, but comes to its port.

## Limits

### In an ordinary show

The ones that you're likeliest to meet are first.

- **A loss beside a mute includes the mute,** since no header says which side the missing packets were on. One lost packet before 20 s of mute is labeled `lost 20.020 s, packets 1`.
- **A place inside a slip is a guess.** A loss there may be labeled seconds from where its marker rightly has it.
- **A slower network is labeled as a slip,** 12 reports later, although the guest's audio is whole. If reports come several times a second, a stall of under 5 s can give a row of false slips.
- **A track with no reports has no measured drift,** but is still labeled `speed 1.000000`. If its first packets were late, all of it is placed late. Encrypted tracks are like that: SRTP's headers are in the clear, so dropouts are marked, but SRTCP can't be read.
- **A loss before a segment's first packet or after its last isn't marked,** since it leaves no gap to see. The exception is when the counters carry on from a segment that hasn't ended yet.
- **A packet that was repaired is still marked lost** (RFC 4588, RFC 5109), and a repair stream shows up as a segment of its own.
- **Loss on the way to this server can't be told from loss on the way to your recorder.** If you suspend the server for so long that its sockets overflow, that's put down to the guest too, and isn't logged.
- **Long packets begin with a false slip.** Packets of 60 ms give `slipped -0.060 s` up to the first report. And once a guest's packets have become longer, their dropouts are marked too long.
- **A wrong `RATE` isn't logged,** and makes every length wrong. A `jump` in every report suggests one.
- **A freeze is only followed if a later report tells of it,** and one from a mute doesn't count. Without one, the audio from the freeze to the mute or the segment's end stays early, with no slip.
- **A stall of over 10 s can't be told from a freeze.** Packets that stay over 5 s late for that long get a false `away`, and a fresh segment that's placed late. When they catch up all at once, that begins another.
- **A crash can leave labels that look complete.** No marker ends a session, so a segment that had no marker saved goes untold.
- **Moving the marker file during a show isn't logged.** Later markers go to a new file that has no session, which `--labels` refuses.
- **A marker file may not work on a Mac, or on a network disk such as NFS.** There the lock that keeps out other servers may block the server's own saves too, and it then exits with 1 as it starts.

### Known bugs

- **With a long `--window`, a marker can be moved by a slip that came after it.** With `--window 5s`, a dropout just before a freeze of 3 s has an `at` that's 3 s late. A segment's start can move too, which hides the slip.
- **A freeze before the first report is missed for over a minute, if that report is caught in a stall.** The audio stays early until then, and the slip is labeled where nothing happened.
- **A freeze that comes one report after a skip in the timestamp is only partly followed.** The rest takes 12 reports, and is labeled as a second slip.
- **After a restart with the same counters, one loss can hide the later ones.** If the new run loses packets just where the old segment's began, its later losses among those numbers get no marker, and count as received.
- **A stranger can shut new guests out for five minutes with 1,024 datagrams.** It takes 256 identifiers, which each send two packets, a goodbye and a stray. The log counts the packets that were ignored, and that time is labeled `away`.

### In rarer cases

- A freeze takes 12 reports to follow if the delay changes too much with it, or the wall clock is corrected between the same two reports. A forward correction that comes with a like slowdown passes for a freeze, until the next quick report.
- If a mute's report counts the mute in its timestamp, but the packets then go on from where they stopped, their audio is early until a later report. The slip is labeled after it.
- A restart with the same identifier and the very same counters, within 5 s, passes for duplicates. Those packets' losses go unmarked, and the audio is early until the next report. If the first report is about audio that the old run had, the audio can stay early for 12 reports.
- Other restarts that keep their identifier, and whose counters aren't random, can mislead too. With a timestamp that keeps time, a new sequence number can pass for a dropout with too many `packets`. With a timestamp within 5 s, a report that leads the new packets can move the old segment's end.
- Packets that are over 5 s late and go back into a segment, such as very late duplicates in a mute, can pass for a restart. Some that the segment had can then be marked lost.
- A restart with the same identifier loses its first seconds and their dropouts if the old run's packets go on for over 5 s. One that's over before the old run's last packet is taken for strays. And if the old run's goodbye comes just after the new run's first packet, and the guest then mutes, it ends the new segment.
- A segment that has ended stays ended. If a goodbye overtakes a stall's backlog by over a window, or a stall lasts five minutes, a loss just after the end goes unmarked.
- A stall of over 5 s that comes with a key press, or a change in the packets' length, can pass for a restart. A loss just there goes unmarked.
- A key press (RFC 4733) that's held for over 5 s begins a fresh segment or, if audio is sent beside it, causes false dropouts.
- A packet of payload type 64 to 95 that has its marker bit set is taken for RTCP at either port (RFC 5761), and so is marked lost.
- An outage of over 32,767 packets, which needs packets under 10 ms, may begin a fresh segment in place of a dropout, or have its `packets` short by whole cycles of 65,536.
- A segment with no marker at all gets no label, and its time may be called `away`, as when a file has been cut down by hand.
- Receiver reports, source descriptions, feedback and reports' packet counts are skipped. So are payload types, contributing sources and header extensions, since a track has one clock rate.

## What's proved, and what's only tested

The compiler proves some of the rules in NOTES.md for every input. Each proof covers one step that a packet or a marker goes through, so no rule is proved from end to end. Three jobs are only tested, for every rule, and the known bugs above are in the first two.

- **Choosing the segment.** The proofs about packets hold within one segment, and those that carry on from it. It's only tested that a packet goes to the right one, and that a silence or a goodbye ends it at the right time. So it isn't proved that a packet which one segment received is never marked lost by another.
- **A marker's times.** There are proofs of how far a report can move `offset`, before any mute holds that back, but none that a marker's `at`, `media` or `duration` is right. The proofs about labels take the markers as they find them.
- **Reading and printing.** It's only tested that headers, options and marker files are read rightly, and that labels are worded, sorted, rounded and printed rightly.

The tests use generated networks and senders, a simulated machine, and real sockets. Labels are compared with a slow model.

The numbers below are those of the rules. A packet is *on schedule* if its timestamp is within 5 s of where the server's clock puts it. One that surprises the server is *in doubt* until another bears it out. A change of over 5 s in delay is *undecided* until it's known whether it was a stall.

1. **A wrap isn't a gap.**
   - It's proved that a counter is read as the sender's true count, if that's within half a cycle of the latest. So the next packet, if it's on schedule, gets its true place and opens no gap.
   - Wraps are only tested while a packet is in doubt, while one from a whole cycle back is still awaited, or after the timestamp has gone back to before a dropout's end.
2. **A packet within its window isn't lost.**
   - It's proved that a packet is never given up on before its window has passed, after it was accepted, while it's in doubt, or twice. An awaited packet is recognized if its timestamp is between its neighbors', and both counters are within half a cycle. With nothing in doubt, its window opens no sooner than a later packet comes. In a segment's first window, up to 100 packets that the first overtook are recognized, if they're on schedule and last 1 ms or more.
   - It's only tested that the sockets are emptied in time, when a window opens if a packet is in doubt, and that a packet in doubt is counted in the end.
3. **Each missing packet is marked once.**
   - It's proved that every packet between the first and the last has been counted as come, is awaited or was given up on, even across a change in delay. Each gap that's given up on gets one marker, with its count and first sequence number, or waits for an undecided change. Only a shutdown ends a segment while one of its packets is awaited. Until a segment ends, a packet is recognized if it's on schedule after an outage of under 32,767 packets of 1 ms or more. So is one whose counters carry on, however late, if under 64 changes are undecided. Both have rule 1's exceptions.
   - It's only tested that such a packet is then accepted, and that one which is counted as come really came. So are a segment's totals, how long its packets are, and whether a change was a stall.
4. **A restart begins afresh.**
   - It's proved that a packet extends a segment only if its counters carry on, or if it's on schedule and skips at most 100 packets plus one for each millisecond. While a change is undecided, that may be judged from before the change. A restart's segment is placed by its own packets, and inherits no report that an earlier one used. A report that it turns down doesn't move it, and the first that it's offered leaves it within 100 ms of where its packets put it.
   - It's only tested that the other packets make a new segment, which has them all. So are counters that go back, where a segment goes after a change in delay, which reports are turned down, and how far a second report from before the restart can move it.
5. **A wrong wall clock does no harm.**
   - It's proved that a constant error changes neither `offset` nor `drift`. Whatever a report's wall time is, it lowers `offset` by at most 0.1% of the time since the last report, unless it really came sooner. Nor does it put `offset` more than that above what the last 11 reports give, unless it tells of a freeze and comes about that much later. (A segment's first report may be from a mute, so it may count as late as it came.) A report that the newest packet is seen to have overtaken can't move that packet to after it came.
   - It's only tested that the right offsets are kept from one report to the next, that freezes are followed, that an overtaken report is seen to be one, and that `drift` and `jump` are right.
6. **Strays do no harm.**
   - It's proved that no datagram crashes the RTP or RTCP parser. With nothing else in doubt, a packet that skips others and is over half a window early is only put in doubt.
   - All other strays are only tested. So is what becomes of one in doubt, and that no other code crashes.
7. **No marker is dropped untold.**
   - It's proved that a marker that's queued for saving is kept or, if the queue is full, counted in an `overflow` marker. Lines that leave the queue are added to the file, or kept to be tried again before any others.
   - It's only tested that every marker is queued, that saves are retried, that failed and hung ones are logged, and that the exit code is right.
8. **Labels count each lost packet once.**
   - It's proved that a segment's joined and brief losses add up to just the packets and the duration of its dropouts, less those that are left out as over by `--from`.
   - It's only tested which are left out, which dropouts share a label, and that each total gets one label, in the right place.
9. **Clips and slips cover the audio.**
   - It's proved that they follow on from a segment's first anchor to its last, in order of `media`, with a slip just where the rule puts one. That a clip puts each anchor within 20 ms is checked on every call.
   - It's only tested which markers are anchors, that a clip is cut only when it must be and at the worst anchor, which ones `--from` drops or cuts, and where a guest is `away`.
10. **Labels tell of missing markers.**
    - It's proved that any overflows or unreadable lines that were counted get their label, whatever the options. So does each segment that lacks its start or end, if its guest is labeled.
    - The counting is only tested. So is that each chosen guest is labeled, and an end that counts packets which no dropout has.
11. **`--from` moves the audio exactly, and never below zero.**
    - It's proved that no label then starts or ends below zero, even once it's rounded. Taking `--from` off a place moves it by exactly that much, or to 0 if it was earlier. Something counts as over just if one of its ends is before `--from` and neither is after. Before rounding, the audio at a cut is what an even stretch puts there.
    - It's only tested that each label goes through those steps with the right places, which end of its audio is cut, and whether a slip puts a loss in the recording.
12. **A mute doesn't move earlier audio.**
    - It's proved that a report that's taken to be from a mute moves none of the audio up to the mute's last packet, and that the offset for the mute's first marker is that audio's.
    - It's only tested which reports are from a mute, that the audio stays put afterward, and that markers and labels are placed by that offset.
13. **Servers don't share a file.**
    - It's proved that markers are written in just one way, and only after the step that locks the file has succeeded.
    - That step is only tested, and so is that its lock keeps others out for just as long as the server runs.
14. **Duplicates change nothing.**
    - It's proved that a packet from between a remembered segment's first and last is recognized just if it's within 5 s of its time, whichever counter has wrapped.
    - It's only tested what its time is, that segments are remembered, that it's then ignored, and that copies of reports are too.

Speed was measured by hand. 200 guests at 50 packets a second took a tenth of a core and 5 MB. A flood of 200,000 packets a second at one track cost another track no packets. Labeling a million markers took 1 to 5 s, and about 400 MB at most.

## The labels

Each line has a start, an end and a text, with tabs between, and they're sorted in that order. Times are on the shared timeline, less any `--from`. Numbers are rounded only as they're printed, with ties to even, and control characters in names become spaces.

A segment's *anchors* are its start, its end and its alignments strictly between. Each puts its `media` at its `at`.

| Label | Meaning |
|-|-|
| `ann: segment 1, audio 0.000 to 600.060, speed 1.000100` | A *clip*. Stretch that audio evenly to fill the label, which is to play it at that speed, and every anchor is within 20 ms. Anchors that can't all be that close are cut into clips at the worst one |
| `ann: segment 1, audio 1.000 to 5.000, slipped +3.000 s` | A *slip*. Between two anchors, `at` didn't go forward, or the offset moved by over 50 ms and 0.1% of the audio. The markers don't say where in between, so a place inside a slip is a guess |
| `ann: lost 0.200 s, packets 10` | Dropouts, with their totals. Each end goes where its clip or slip, stretched evenly, puts that audio. Outside those, the marker's own place stands |
| `ann: segment 1, brief losses 0.100 s, packets 5` | The sum of the segment's losses that are under `--min`, where the first would begin |
| `ann: away` | A hole between the guest's segments |
| `ann: segment 1 is incomplete` | The segment lacks its start or its end, as it does after a crash or while it's still going on. This and the next two are at 0 |
| `markers dropped: 12` | The total of the session's overflows, whatever `--guest` is |
| `unreadable lines: 1` | How many of the session's lines aren't whole markers, whatever `--guest` is. Lines before the first session are ignored |

With `--from`, no time is below zero:

- Whatever began before that time and was over by then gets no label, and isn't counted in `brief losses`.
- A clip or slip that's under way is cut there. It gives only the audio that's left, with the `speed` or slip of the whole.
- A loss isn't over if a clip or slip puts any of the audio between its ends after that time. Both of its ends may then be at 0.
- A loss or an absence that's under way begins at 0, and a loss keeps its totals. `--min` judges each by the whole.
- The three labels that tell of missing markers stay at 0, even for a segment from before your recording.

A `--from` after the session's end isn't an error, and nor is a `--guest` who had left by then.

The exit code is 1 if the file can't be read or has no session, and 2 for a bad option, a mix with the server's options, or a session or guest that isn't there. Either way, it says why and prints no labels. It's also 1 if the labels can't be written.

## The markers

Each line is a JSON object with a `type`, and times are in seconds. Markers are written when they become certain, so sort them by `at`. After a crash, skip any line that isn't whole JSON.

A segment's markers all have `track`, `segment` (1, 2, … in each track) and `at`, their place on the timeline. `media` is the same instant in the segment's own audio, counted from its first packet.

| Type | When | Other fields |
|-|-|-|
| `session` | The server starts. The timeline and the segment numbers begin again | `started` (UTC), `window` |
| `segment_start` | A source is first heard, restarts, or has a lasting change in delay | `ssrc`, `clock_rate`, and its first packet's `sequence` and `timestamp` |
| `alignment` | A sender report comes | `media`, `offset`, `drift`, `drift_ppm`, `jump`, `sender_time` |
| `dropout` | Packets have missed their window | `media`, `duration`, `packets`, and the first missing `sequence` |
| `segment_end` | Its `reason` is `goodbye`, `restart`, `silence` or `shutdown` | `media`, and the packets `received` and `lost` |
| `overflow` | Over 64 MiB of markers were waiting to be saved | `markers`, how many were dropped |

- **`offset`** is `at` minus `media`: where to put the segment's start so that this instant lines up. The quickest of the last 12 reports ties the audio to the timeline, where a report counts as no slower than a packet that overtook it, and a guest's wall clock only measures the drift between them. So the clock may be set wrong, or corrected, but the guest's one-way network delay stays in the offset. `sender_time` is what their clock said, in case you trust it. Until the first report, a segment is placed by when its first packets came. A report that's at odds with the packets by over 100 ms may be from before a restart, so it takes a second one to move the segment.
- **`drift`** is how much the audio has gained on the guest's wall clock since the first report, and **`drift_ppm`** is its rate, given once the reports span 4 s. Above zero, the track runs fast and comes out too long.
- **`jump`** appears when the audio and the wall clock part by over 50 ms (and 0.1%) between two reports. If `offset` moved too, the track slipped. If it didn't, the guest was muted, their clock was reset, or the delay changed too much to tell and a later report will. Drift is measured afresh from there.

### Freezes, mutes, stalls and restarts

A report that tells of a **freeze** is believed if it comes about that much later than the quickest of the last 11, which is within a quarter of the freeze, either way. For a freeze of under 200 ms, it's within 50 ms or half the freeze, whichever is less. The audio then moves by the freeze, but never to after the report came. A slow report whose packets are on time moves nothing. The limits above say when a freeze is followed late.

Reports that are sent in a **mute** get markers, up to a second late, but leave the earlier audio, its losses and the segment's end in place. If the guest goes on, a clip that spans the mute is still stretched evenly, within its 20 ms.

A guest's counters *carry on* if the identifier is the same, the sequence number goes forward by under 32,768, and the timestamp goes forward by just those packets' length, or by more but no more than the time that passed. When they carry on across a change of over 5 s in delay:

- If late packets are back within 5 s of the old schedule within 10 s, it was a **stall**. The segment goes on, and keeps its place. Markers may wait those 10 s.
- Otherwise, or if a goodbye or a shutdown comes first, the segment ends as a `restart`, and a fresh one is placed by its own packets.
- Either way, the window applies across the change. A dropout between two segments belongs to the earlier, which ends after it.

A guest may **restart** with the same identifier while the old run's packets are still coming. If the last of those comes within 5 s of the new run's first, or a window if that's longer, the fresh segment starts with that first packet and has all its dropouts. Its markers wait until the old run has been quiet for a window.

A packet that a segment had, and that comes within 5 s of its time there, is a **duplicate**. It's ignored, even if the segment has ended.

## The code

To check a change, run `stet test` as you work, and `sh .ci/run` before it lands. A datagram goes through these files in src/, from the top down.

| Files | Their job |
|-|-|
| `main`, `options`, `inlet` | Read the command line and the sockets |
| `track`, `rtp`, `rtcp` | Parse each datagram, and find its source |
| `source` | Route packets and reports, and end and begin segments |
| `candidates`, `early_reports`, `goodbye` | Keep what may begin the next segment, or end this one |
| `duplicates`, `bypassed` | Remember packets that no running segment has |
| `segment`, `segment_reports` | Write a segment's markers |
| `alignment`, `placement` | Work out the offset and drift, and which audio a report moves |
| `stream`, `delay`, `mutes`, `counters`, `reorder` | Judge strays, stalls, mutes and wraps, and keep the window |
| `marker`, `marker_file`, `file_hold` | Format the markers, save them, and keep other servers out |

Labels are made by these.

| Files | Their job |
|-|-|
| `label_command`, `session_record` | Read one session's markers |
| `layout`, `stretch`, `hulls` | Divide a segment's audio into clips and slips |
| `losses` | Join its dropouts |
| `recorded`, `place` | Decide what `--from` leaves out or cuts, in exact times |
| `wording`, `labels` | Word, round, gather and sort the labels |

A .tests file is named for the module or the subject that it tests, such as `mute`, `restart` or `disk`. Five only have helpers: `show` plays a made-up show to a track, `scenes` runs the whole program on a simulated machine, `readback` reads markers back, and `packets` and `lines` build datagrams and marker files. Those two builders, the spec functions and `label_model` repeat some of the code on purpose, so don't merge them with it. The scripts in test/ run the built program.
