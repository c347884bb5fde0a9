# Notes

## Open questions
- Should counters that carry on reach back to a segment that has already ended (rule 3)? They don't. If a goodbye overtakes a stall's backlog by over a window, or a stall lasts five minutes, the end has been written, and a loss just after it goes unmarked. Marking it would take a dropout after its segment's end, or holding every end back.

## Rules that must always hold
1. A counter that wraps around to zero never looks like a gap.
2. A packet that arrives out of order within the waiting window is never marked lost, whatever happens to the guest's delay.
3. Every packet that goes missing inside a segment, or while a guest's counters carry on, is in exactly one dropout marker.
4. A source that restarts, with a new identifier or unrelated counters, begins a fresh segment, and old timing never places its audio.
5. A guest whose wall clock is wrong, or is corrected during the show, still lines up with the others.
6. A stray or malformed datagram never stops the server or breaks up a guest's track.
7. No marker is dropped without my being told, and I'm told when my markers aren't being saved.

## Other rules
- A packet's window opens when a later packet arrives.
- A segment needs two packets that are believed, and is announced one window after its first. A lone packet leaves no marker, and no counters carry on from it.
- A packet that skips ahead, or whose timestamp is off its time, is believed at once only if it's about what the sender would be sending now. Otherwise it counts once a neighbor agrees with it or the stream reaches it, and nothing before it is marked lost until then. If it's a segment's last, the segment ends before it.
- Strays that can't be told from a guest's packets are believed, and can cause a false dropout or a fresh segment: two that agree, more than 16 at once, one that comes in a silence and is just what the guest would have sent had they gone on talking, and one that passes for a segment's first packet. A stray can also pass for a packet that was really lost, which then goes unmarked.
- No header gives a packet's length, so counters may carry on by the guest's latest or their shortest.
- It takes two packets that agree to show a change of over 5 s in delay. A stall's 10 s count from the first of those, and the old schedule is that of the highest packet before them.
- A packet that's awaited across such a change goes with the schedule that it's nearer to.
- While a change is undecided, up to 1,024 reports wait for it. Once 64 changes are, counters no longer carry on. Only a flood reaches either.
- Counters that don't carry on are unrelated if the timestamp is over 5 s from where the server's clock puts it, or if the sequence number moves by more than 100 plus one for each millisecond of audio, or goes back while the timestamp goes on.
- A source remembers its last 1,024 strays and ended segments for five minutes. If they turn out to have overtaken the guest's other packets, they count as received and aren't marked lost, even if an earlier segment counted them too.
- A source that keeps its identifier, with unrelated counters, is only taken to have restarted once its old counters have been quiet for a window.
- Duplicates that come over 5 s late, during a silence, are taken for a restart.
- A new identifier doesn't end the old one's segment, since a port may carry both.
- Five minutes without a packet end a segment. A shorter silence is a dropout only if sequence numbers were skipped.
- A packet that misses its window stays lost, and a duplicate is ignored. So is a packet from before a segment's first, once the segment has been announced.
- A dropout next to silence that wasn't sent includes that silence, since no header says which side the missing packets were on.
- A goodbye ends its segment after a quiet window, and is forgotten if packets keep coming, even late ones. Two packets that come after that begin another, even if they're only late.
- A report is ignored if it has no wall time, is no newer than the last, or is over 5 s from its segment's schedule and didn't come with a change in delay.
- A report that comes within 10 s of a stall's first late packet can't move the segment later. If the audio stalled too, the next report after that does.
- A correction within 0.1% of the time between reports passes for drift, and can move the track that much for 12 reports. A forward one passes for stalled audio if the report and the packets are all late by about that much, until the next quick report.
- A correction that's too small to be a jump doesn't move `offset`, but is counted in `drift`.
- Audio that stalls is moved by the first report that comes about that much later. A report from a mute that has the last packet's timestamp leaves that to the next one. If the wall clock was corrected in the same interval, that takes 12 reports.
- A report is surprising if it puts the audio over 100 ms earlier than any packet and the current offset do, or is a segment's first and puts it over 100 ms later. It's ignored unless the report before it was surprising too. A stray report that causes no surprise shows a jump, and can misplace the segment until the next true one.
- At a shutdown, a segment ends before any packets whose window is still open.
- A track follows up to 256 identifiers. Beyond that, the oldest that hasn't sent two packets which go together makes way for a new one. Once 128 have sent two, a source is dropped after 5 s and a window of silence.
- Datagrams that are malformed or crowded out are counted in the log, at most every 10 s.
- Markers are saved ten times a second, and a failed save is retried each second. A disk that hangs holds up no track. The log gets one line when saves begin to fail or one has waited 10 s, and another when one succeeds. A shutdown gives up on a hung disk after 25 s, which is before most service managers kill it. Then, or if its last save fails, it logs `markers weren't saved`. A crash loses the markers that weren't saved.
- A new marker file can be read only by the user who runs the server.
