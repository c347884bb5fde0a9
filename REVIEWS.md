# Reviews

## 2027-01-06, at 62f758d

I read all the code, and played about 35 made-up shows to the built server over UDP: mutes, freezes, stalls, restarts, goodbyes, strays and drifting clocks. A copy of `Track` with a simulated clock got over 100,000 random shows, and 6,000 of nonsense, none of which made it panic. In some, packets were marked wrongly. I followed up 16 of those, which looked like the gaps below, and not the rest. I tried a marker file that was cut short, moved, replaced, linked, locked, full and shared, and a server that was killed or held up. For `--labels`, I tried odd names, a BOM, CRLF, pipes, its own output, bad times and a million markers (5 s at most). On 300,000 random markers it counted every lost packet once, and `--from` gave no time below zero, and moved each clip, slip, absence and `lost` label that began after it exactly.

### Bugs

Each was seen on the built program. The track is ann's, at 48000 Hz. Unless a case says otherwise, packet *i* has sequence number 1000 + *i* and timestamp 960 × *i*, and is sent at 1 + 0.02 × *i* s. A true report goes just before every 250th, from packet 0. Times are given to 10 ms.

**1. Reports from a mute move the audio that came before it, if the segment ends there.**
- Input: packets 0 to 739 come on time, except that 700 to 709 are lost. Then ann mutes, and her media clock stops where her audio did. Reports at 20, 25, 30 and 35 s have the true wall time and timestamp 960 × 740. She goes on from packet 740 at 35.8 s, or else says goodbye at 31 s.
- Right: all that audio came on time, so segment 1 ends at 15.8 and is one clip, with the loss at 15.0. README.md says that `at` and `media` are the same instant. It does give just that if the reports have timestamp 960 × 739.
- Seen: `segment_end` has `media` 14.8 and `at` 20.0, which is 4.2 s after the last packet came. The labels say `audio 10.000 to 14.800, slipped +4.200 s`, and put the loss at 18.50 and `away` at 20.0.
- A media clock that keeps running in the mute, as RFC 3550 has it, does this too. Send the same packets, then a true report every 5 s, and then a goodbye. If those reports take 2 s longer to come, for 75 s, the end is at 17.8, with `slipped +2.000 s`. If the delay is steady but her media clock is 300 ppm slow, a mute of 275 s gives `slipped +0.083 s`.

**2. Two servers with the same `--out` give labels on two timelines, with no warning.**
- Input: start a server for ann. 5 s later, start another for a late guest, bo, with another port and the same file. A second after that, both guests send the same 100 packets at the same moments. Stop both servers, and run `--labels`.
- Right: the two guests line up, or else the second server or `--labels` says that something is wrong. Nothing says that a file can't be shared.
- Seen: everything exits with 0 and logs nothing. bo's clip is at 1.00 to 3.00 and ann's at 6.02 to 8.02, so they're out by the time between the two starts. `--session 1`, which is ann's, prints nothing.

**3. With a long `--window`, a marker is moved by a slip that happened after it.**
- Input: `--window 5s`. Packets 700 to 709 are lost. The sender freezes for 3 s after packet 739, so later packets and reports are sent 3 s later, with the true wall time.
- Right: the dropout has `media` 14 and `at` 15.0, since the packets on both sides came on time. The default window gives that.
- Seen: `at` is 18.0.
- A start moves too. With `--window 5s`, begin sending at 4 s, and add 2 s to every timestamp from packet 100 on. The default window starts the segment at 4.0, and labels the slip. This one starts it at 2.0, which is 2 s before ann sent anything, and labels one clip from 2.0 to 20.0 with no slip.

**4. One duplicate after a goodbye gets packets that came on time marked lost.**
- Input: packets 0 to 249, a goodbye at 6 s, and a second copy of packet 240 at 6.5 s. At 16 s ann comes back with the same identifier, sequence number 1250 and timestamp 960 × 750.
- Right: no dropout, `away` from 6 to 16, and segment 2 at 16, as without the duplicate. Nothing was lost (rule 2), and NOTES.md says that duplicates are ignored and ended segments remembered. It does excuse a stray that passes for a first packet, but only one that can't be told apart, and segment 1 had this one.
- Seen: segment 2 starts at 5.8, inside segment 1, and marks 1241 to 1249 lost, though segment 1 counts them as received. The label is `lost 10.180 s, packets 9`, and there's no `away`.

**5. With a long `--window`, a segment's first reports get no marker.**
- Input: `--window 10s`, packets 0 to 999, and a true report before every 50th.
- Right: 20 alignments. None of NOTES.md's reasons to ignore a report applies.
- Seen: 17, and the first has `media` 3. Nothing is logged.

### Gaps for the owner to decide

README.md or NOTES.md names or implies each of these. I tried them, and they could mislead an editor. The likeliest are first.

- **A loss beside silence.** One lost 20 ms packet, before 20 s that weren't sent, is labeled `lost 20.020 s, packets 1`.
- **A loss in a slip.** In bug 3's show, with the default window, the marker is rightly at 15.0, but its label is at 17.41.
- **A slower network is labeled as a slip.** When the delay grows by 2 s for good, `slipped +2.000 s` comes 50 s later, though the guest's audio is whole. With five reports a second, a passing stall of 4.5 s gives a dozen false slips.
- **Long packets begin with a false slip.** 60 ms packets, each sent once it has been recorded, give `slipped -0.060 s` up to the first report. And if 20 ms packets become 120 ms, one lost is marked as 0.22 s.
- **No reports, as with SRTCP.** A clock that's 0.1% slow is labeled `speed 1.000000`, just as if that had been measured.
- **A stall of over 10 s.** Packets that are 7 s late for 15 s give a false `away`, and 15 s of audio that's placed 7 s late.
- **Late duplicates.** Two that come 9 s late in a silence make three segments of one. Three that follow a stall's backlog get 29 packets that had come marked lost.
- **Two strays that agree,** 2 s ahead of the guest, get 88 packets that came on time marked lost.
- **Losses that go unmarked:** before the first packet or after the last, before a last packet that's off its time, after a goodbye that overtook a backlog, and in a restart with the very same counters. In the random shows, so did some at a stall that came with a key press or a change in packet length. An outage of 40,000 packets of 2.5 ms is called `away`.
- **Restarts that keep their identifier.** A new sequence number with a timestamp that keeps time gave 950 packets lost in 1 s. An old run's goodbye that comes just after the new run's first packet ends the new segment, if the guest pauses just then.
- **Other kinds of packet.** A key that's held for 7 s gives an `away`. A repair stream gets a clip of its own, and what it repaired is still lost. So is a packet of payload type 77 with its marker bit set.
- **`--from` can hide a loss in the recording** (NOTES.md's second question). On the anchors of the ticket's case 3, a dropout of audio 7.5 to 12.5 gets no label with `--from 8s`, though audio 8 to 11 is labeled as in the recording.
- **Moving the marker file during a show** isn't logged. Later markers go to a new file with no session, which `--labels` refuses.
