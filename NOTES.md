# Notes

## Open questions
- Can the guests' wall clocks be trusted to agree? SPEC.md doesn't say, so they aren't. The shared timeline is the server's clock, and a track sits late on it by its quickest trip across the network.
- How long is the waiting window, and when does it start? It's 200 ms unless the producer chooses another, from the moment that a later packet arrives.

## Rules that must always hold
1. A counter that wraps around to zero never looks like a gap.
2. A packet that arrives out of order within the waiting window is never marked lost.
3. Every packet that goes missing inside a segment is in exactly one dropout marker.
4. A source that restarts, with a new identifier or unrelated counters, begins a fresh segment, and old timing never places its audio.
5. A guest whose wall clock is wrong, or is corrected during the show, still lines up with the others.
6. A stray or malformed datagram never stops the server or breaks up a guest's track.
7. While the server runs, no marker is dropped without my being told.
