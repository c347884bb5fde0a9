# Notes

## Open questions
- Can the guests' wall clocks be trusted to agree? SPEC.md doesn't say, so they aren't. The shared timeline is the server's clock, and a track sits late on it by its quickest trip across the network.
- How long is the waiting window, and when does it start? It's 200 ms unless the producer chooses another, from the moment that a later packet arrives.
- What if a stray can't be told from the guest's own packet? Rule 6 has no exception, but these are believed, and can cause a false dropout or a fresh segment: two strays that agree, more than 16 at once, one that comes in a silence and is just what the guest would have sent had they gone on talking, and one that passes for a segment's first packet. A stray can also pass for a packet that was really lost, which then goes unmarked. Waiting for a second packet would close the third case, but would hold back the marker for a dropout that only one packet follows.
- How exactly must a corrected clock line up (rule 5)? A correction within 0.1% of the time between reports (5 ms in 5 s) passes for drift, and can move the track that much for 12 reports. A forward one passes for stalled audio if the report and the packets are all late by about that much, until the next quick report. Any other moves nothing.
- Is a change of over 5 s in a guest's delay a restart? It's taken for one, since a sender that froze looks the same, and its audio needs a fresh place. But then a loss at that moment goes unmarked, and if packets from either side of it are mixed, some that came in time can be marked lost (rules 2 and 3). A higher limit would make that rarer, and let a restart be misplaced by more.
- Do any guests restart with the same identifier, and counters that aren't random? Three such restarts are mishandled (rule 4). With the very same counters within 5 s, the new packets pass for duplicates, so their losses go unmarked and the audio is early until a report. With a timestamp that keeps time, a new sequence number can pass for a dropout with too many `packets`. And with a timestamp within 5 s, a report that leads the new packets goes to the old segment, and can move its end. Stricter tests would take some real duplicates, outages and stalls for restarts.
- How far may one report move a track (rule 4)? One from before a restart can't be told from a quick one, so 100 ms is allowed, and two in a row are believed. Allowing nothing would leave every segment late by its packets' delay until its second report.
- Do any guests send packets shorter than 10 ms? Only they can lose over 32,767 in one outage (rule 3). That may begin a fresh segment in place of a dropout, or have its `packets` count short by whole cycles of 65,536, so that exactly 65,536 go unmarked. The timestamp could give the count, but only for a sender whose packets never vary or pause.
- Do any guests send key presses, or payload types 64 to 95? README.md lists both as left out, and either can cause false dropouts.

## Rules that must always hold
1. A counter that wraps around to zero never looks like a gap.
2. A packet that arrives out of order within the waiting window is never marked lost, whatever happens to the guest's delay.
3. Every packet that goes missing inside a segment, or while a guest's counters carry on, is in exactly one dropout marker.
4. A source that restarts, with a new identifier or unrelated counters, begins a fresh segment, and old timing never places its audio.
5. A guest whose wall clock is wrong, or is corrected during the show, still lines up with the others.
6. A stray or malformed datagram never stops the server or breaks up a guest's track.
7. No marker is dropped without my being told, and I'm told when my markers aren't being saved.

## Other rules
- A segment needs two packets that are believed, and is announced one window after its first. A lone packet leaves no marker.
- A packet that skips ahead, or whose timestamp is off its time, is believed at once only if it's about what the sender would be sending now. Otherwise it counts once a neighbor agrees with it or the stream reaches it, and nothing before it is marked lost until then. If it's a segment's last, the segment ends before it.
- Counters are unrelated if the timestamp is over 5 s from where the server's clock puts it, or if the sequence number moves by more than 100 plus one for each millisecond of audio, or goes back while the timestamp goes on.
- A source that keeps its identifier is only taken to have restarted once its old counters have been quiet for a window.
- Duplicates that come over 5 s late, during a silence, are taken for a restart.
- A new identifier doesn't end the old one's segment, since a port may carry both.
- Five minutes without a packet end a segment. A shorter silence is a dropout only if sequence numbers were skipped.
- A packet that misses its window stays lost, and a duplicate is ignored. So is a packet from before a segment's first, once the segment has been announced.
- A dropout next to silence that wasn't sent includes that silence, since no header says which side the missing packets were on.
- A goodbye ends its segment after a quiet window, and is forgotten if packets keep coming. Two packets that come after that begin another, even if they're only late.
- A report is ignored if it has no wall time, is no newer than the last, or is over 5 s from its segment's schedule.
- A correction that's too small to be a jump doesn't move `offset`, but is counted in `drift`.
- Audio that stalls is moved by the first report that comes about that much later. A report from a mute that has the last packet's timestamp leaves that to the next one. If the wall clock was corrected in the same interval, that takes 12 reports.
- A report is surprising if it puts the audio over 100 ms earlier than any packet and the current offset do, or is a segment's first and puts it over 100 ms later. It's ignored unless the report before it was surprising too. A stray report that causes no surprise shows a jump, and can misplace the segment until the next true one.
- At a shutdown, a segment ends before any packets whose window is still open.
- A track follows up to 256 identifiers. Beyond that, the oldest that hasn't sent two packets which go together makes way for a new one. Once 128 have sent two, a source is dropped after 5 s and a window of silence.
- Datagrams that are malformed or crowded out are counted in the log, at most every 10 s.
- Markers are saved ten times a second, and a failed save is retried each second. A disk that hangs holds up no track. The log gets one line when saves begin to fail or one has waited 10 s, and another when one succeeds. A shutdown gives up on a hung disk after 25 s, which is before most service managers kill it. Then, or if its last save fails, it logs `markers weren't saved`. A crash loses the markers that weren't saved.
- A new marker file can be read only by the user who runs the server.
