# Notes

## Rules that must always hold
Today's program falls short of these where README.md's limits say so. Its known bugs break rules 3 and 6.

1. A counter that wraps around to zero never looks like a gap.
2. A packet that arrives out of order within the waiting window is never marked lost, whatever happens to the guest's delay.
3. Every packet that goes missing inside a segment, or while a guest's counters carry on from a segment that hasn't ended, is in exactly one dropout marker. A segment that has ended stays ended.
4. A source that restarts, with a new identifier or unrelated counters, begins a fresh segment, and old timing never places its audio.
5. A guest whose wall clock is wrong, or is corrected during the show, still lines up with the others.
6. A stray or malformed datagram never stops the server or breaks up a guest's track.
7. No marker is dropped without my being told, and I'm told when my markers aren't being saved.
8. Every packet in the chosen markers' dropouts is counted in exactly one label, unless its loss began before `--from` and was over by then.
9. Clips and slips cover a segment's audio once, from first anchor to last, and put every anchor within 20 ms of its `at`. `--from` leaves out only the audio that they put before it.
10. Labels never look complete when markers are known to be missing.
11. With `--from`, the audio in my recording is placed exactly that much earlier, and no label has a time below zero.
12. What happens during a mute never moves the audio before it, even if a report from the mute is the first to tell of a freeze.
13. Two running servers never share a marker file.
14. A duplicate that comes within 5 s of its time changes no marker.

## Other rules

### Packets
- A packet's window opens when a later packet arrives, and one that misses it stays lost. At a shutdown, a segment ends before any packets whose window is still open.
- A segment needs two packets that are believed, and is announced one window after its first. From then on, a packet from before its first is ignored. A lone packet leaves no marker, and no counters carry on from it.
- A packet that skips ahead, or whose timestamp is off its time, is believed at once only if it's about what the sender would be sending now. Otherwise it counts once a neighbor agrees with it or the stream reaches it, and nothing before it is marked lost until then. If it's a segment's last, the segment ends before it.
- Strays that can't be told from a guest's packets are believed, and can cause a false dropout or a fresh segment: two that agree, more than 16 at once, one that comes in a mute and is just what the guest would have sent had they gone on talking, and one that passes for a segment's first packet. A stray can also pass for a packet that was really lost, which then goes unmarked.
- A source remembers its last 1,024 strays and segments that ended as a `restart`, for five minutes. If they turn out to have overtaken the guest's other packets, they count as received and aren't marked lost, even if an earlier segment counted them too.
- A source remembers 64 ended segments and 64 reports, to know their duplicates. A packet's time there goes by the segment's last packet, and one that the segment marked lost is ignored too. So is an exact copy of a report, but a copy of a goodbye counts as another goodbye.
- A duplicate passes for a packet of a later restart from the same counters, if it's just the one that's due there.

### Segments
- No header gives a packet's length, so counters may carry on by the guest's latest or their shortest. Counters that don't carry on are unrelated if the timestamp is over 5 s from where the server's clock puts it, or if the sequence number moves by more than 100 plus one for each millisecond of audio, or goes back while the timestamp goes on.
- It takes two packets that agree to show a change of over 5 s in delay. A stall's 10 s count from the first of those, and the old schedule is that of the highest packet before them. A packet that's awaited across the change goes with the schedule that it's nearer to. Once 64 changes are undecided, counters no longer carry on.
- A new run with the same identifier needs two packets from the old run's last window or later, and one of them after the old run's last. Otherwise it's strays, however many packets it has.
- A new identifier doesn't end the old one's segment, since a port may carry both.
- A break in the packets that's shorter than a silence is a dropout only if sequence numbers were skipped.
- A goodbye ends its segment after a quiet window, and is forgotten if packets keep coming, even late ones. Two new packets that come after that end begin another segment, even if they're only late.
- A track follows up to 256 identifiers. Beyond that, the oldest that has never sent two packets which go together makes way for a new one, and if there's none, the new one is ignored. Once 128 have a segment or two such packets, a silence takes only 5 s and a window.

### Reports
- A report is ignored if it has no wall time, is no newer than the last, or is over 5 s from its segment's schedule and didn't come with a change in delay.
- Up to 1,024 reports wait for a change in delay to be decided, or a segment to be announced.
- A report is surprising if it puts the audio over 100 ms earlier than any packet and the current offset do, or is a segment's first and puts it over 100 ms later. It's ignored unless the report before it was surprising too. A stray report that causes no surprise shows a jump, and can misplace the segment until the next true one.
- A correction to a wall clock that's within 0.1% of the time between reports passes for drift, and can move the track that much for 12 reports. A larger one that's too small to be a jump doesn't move `offset`, but is counted in `drift`.
- A report that comes within 10 s of a stall's first late packet can't move the segment later, and nor can one from a mute that has the last packet's timestamp. If it tells of a freeze, the next report that can move the segment does, except in README.md's known bugs.
- A mute is a break of over 100 ms in the packets, or in their timestamps, that lost packets don't account for. A report that's within a packet's length and 10 ms of either end, as one that's sent with a goodbye may be, isn't from the mute. Nor is a slow one whose wall time puts it at the mute's end.
- A report that's ahead of its audio waits for it, for up to 1 s after it's due, and is otherwise taken to be from a mute. Over 1,024 don't wait.
- A mute's first marker gives the `offset` of the audio before it, and its later ones follow only drift. If the guest goes on, the mute's reports place the new audio until the next report, but no later than its packets came.

### The log and the marker file
- Datagrams that are malformed or crowded out are counted in the log, at most every 10 s.
- Markers are saved ten times a second, and a failed save is retried each second. A disk that hangs holds up no track, and a crash loses the markers that weren't saved.
- If the marker file is moved or removed, the next save holds the new one at its name. If another server got there first, that save fails like any other. A stream, such as /dev/null, isn't held.
- A new marker file can be read only by the user who runs the server.

### Labels
- Labels are sorted by their exact times, so two whose starts print alike may not be in order of their ends. `--from` is taken off before a time is rounded, so one that's halfway between two microseconds may round the other way than without it. A number that rounds to zero has no minus sign.
- A line isn't a whole marker if it's blank, lacks a field, or has what no server writes: an unknown `type`, a negative count or duration, or a time with over six decimals or beyond 36,000 years.
- A segment is also incomplete if its end counts more lost packets than its dropouts do, and the session has no overflow or unreadable line to account for that.
- A segment that lacks its start still takes only alignments after `media` 0. One with a single anchor has no clip, and covers just that instant. One with none covers nothing.
- Of several starts for one segment, the earliest counts, and of several ends, the furthest. Alignments with the same `media` are taken in order of `at`, and audio at that instant goes with the first.
- Segments that touch leave no hole, even with `--min 0s`.
- The audio between dropouts is counted from the furthest that the earlier ones reach. They're joined before `--from` is applied, so a loss that's under way counts its dropouts that were already over.
- `brief losses` counts each loss whole. It goes with the first in the segment's audio that isn't over by `--from`, even if a slip puts another before it.
- `--guest` takes a name as it is in the markers, and looks only in the chosen session.
- Something that has no length, and is just at `--from`, didn't begin before it, so it's labeled at 0. `--from 0s` cuts off what's before zero, which is kept if there's no `--from`.
