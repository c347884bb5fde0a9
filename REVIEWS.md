# Reviews

## 2027-01-06, at 62f758d

I read all the code, and played about 35 made-up shows to the built server over UDP: mutes, freezes, stalls, restarts, goodbyes, strays and drifting clocks. A copy of `Track` with a simulated clock got over 100,000 random shows, and 6,000 of nonsense, none of which made it panic. In some, packets were marked wrongly. I followed up 16 of those, which looked like the gaps below, and not the rest. I tried a marker file that was cut short, moved, replaced, linked, locked, full and shared, and a server that was killed or held up. For `--labels`, I tried odd names, a BOM, CRLF, pipes, its own output, bad times and a million markers (5 s at most). On 300,000 random markers it counted every lost packet once, and `--from` gave no time below zero, and moved each clip, slip, absence and `lost` label that began after it exactly.

### Bugs

Each was seen on the built program. The track is ann's, at 48000 Hz. Unless a case says otherwise, packet *i* has sequence number 1000 + *i* and timestamp 960 × *i*, and is sent at 1 + 0.02 × *i* s. A true report goes just before every 250th, from packet 0. Times are given to 10 ms.

**1. Reports from a mute move the audio that came before it, if the segment ends there.**
- Input: packets 0 to 739 come on time, except that 700 to 709 are lost. Then ann mutes, and her media clock stops where her audio did. Reports at 20, 25, 30 and 35 s have the true wall time and timestamp 960 × 740. She goes on from packet 740 at 35.8 s, or else says goodbye at 31 s.
- Right: all that audio came on time, so segment 1 ends at 15.8 and is one clip, with the loss at 15.0. README.md says that `at` and `media` are the same instant. It does give just that if the reports have timestamp 960 × 739.
- Seen: `segment_end` has `media` 14.8 and `at` 20.0, which is 4.2 s after the last packet came. The labels say `audio 10.000 to 14.800, slipped +4.200 s`, and put the loss at 18.50 and `away` at 20.0.
- A media clock that keeps running in the mute, as RFC 3550 has it, does this too. Send the same packets, then a true report every 5 s, and then a goodbye. If those reports take 2 s longer to come, for 75 s, the end is at 17.8, with `slipped +2.000 s`. If the delay is steady but her media clock is 300 ppm slow, a mute of 275 s gives `slipped +0.083 s`.

**2. Two servers with the same `--out` give labels on two timelines, with no warning.**
- Input: start a server for ann. 5 s later, start another for a late guest, bo, with another port and the same file. A second after that, both guests send the same 100 packets at the same moments. Stop both servers, and run `--labels`.
- Right: the two guests line up, or else the second server or `--labels` says that something is wrong. Nothing says that a file can't be shared.
- Seen: everything exits with 0 and logs nothing. bo's clip is at 1.00 to 3.00 and ann's at 6.02 to 8.02, so they're out by the time between the two starts. `--session 1`, which is ann's, prints nothing.

**3. With a long `--window`, a marker is moved by a slip that happened after it.**
- Input: `--window 5s`. Packets 700 to 709 are lost. The sender freezes for 3 s after packet 739, so later packets and reports are sent 3 s later, with the true wall time.
- Right: the dropout has `media` 14 and `at` 15.0, since the packets on both sides came on time. The default window gives that.
- Seen: `at` is 18.0.
- A start moves too. With `--window 5s`, begin sending at 4 s, and add 2 s to every timestamp from packet 100 on. The default window starts the segment at 4.0, and labels the slip. This one starts it at 2.0, which is 2 s before ann sent anything, and labels one clip from 2.0 to 20.0 with no slip.

**4. One duplicate after a goodbye gets packets that came on time marked lost.**
- Input: packets 0 to 249, a goodbye at 6 s, and a second copy of packet 240 at 6.5 s. At 16 s ann comes back with the same identifier, sequence number 1250 and timestamp 960 × 750.
- Right: no dropout, `away` from 6 to 16, and segment 2 at 16, as without the duplicate. Nothing was lost (rule 2), and NOTES.md says that duplicates are ignored and ended segments remembered. It does excuse a stray that passes for a first packet, but only one that can't be told apart, and segment 1 had this one.
- Seen: segment 2 starts at 5.8, inside segment 1, and marks 1241 to 1249 lost, though segment 1 counts them as received. The label is `lost 10.180 s, packets 9`, and there's no `away`.

**5. With a long `--window`, a segment's first reports get no marker.**
- Input: `--window 10s`, packets 0 to 999, and a true report before every 50th.
- Right: 20 alignments. None of NOTES.md's reasons to ignore a report applies.
- Seen: 17, and the first has `media` 3. Nothing is logged.

### Gaps for the owner to decide

README.md or NOTES.md names or implies each of these. I tried them, and they could mislead an editor. The likeliest are first.

- **A loss beside silence.** One lost 20 ms packet, before 20 s that weren't sent, is labeled `lost 20.020 s, packets 1`.
- **A loss in a slip.** In bug 3's show, with the default window, the marker is rightly at 15.0, but its label is at 17.41.
- **A slower network is labeled as a slip.** When the delay grows by 2 s for good, `slipped +2.000 s` comes 50 s later, though the guest's audio is whole. With five reports a second, a passing stall of 4.5 s gives a dozen false slips.
- **Long packets begin with a false slip.** 60 ms packets, each sent once it has been recorded, give `slipped -0.060 s` up to the first report. And if 20 ms packets become 120 ms, one lost is marked as 0.22 s.
- **No reports, as with SRTCP.** A clock that's 0.1% slow is labeled `speed 1.000000`, just as if that had been measured.
- **A stall of over 10 s.** Packets that are 7 s late for 15 s give a false `away`, and 15 s of audio that's placed 7 s late.
- **Late duplicates.** Two that come 9 s late in a silence make three segments of one. Three that follow a stall's backlog get 29 packets that had come marked lost.
- **Two strays that agree,** 2 s ahead of the guest, get 88 packets that came on time marked lost.
- **Losses that go unmarked:** before the first packet or after the last, before a last packet that's off its time, after a goodbye that overtook a backlog, and in a restart with the very same counters. In the random shows, so did some at a stall that came with a key press or a change in packet length. An outage of 40,000 packets of 2.5 ms is called `away`.
- **Restarts that keep their identifier.** A new sequence number with a timestamp that keeps time gave 950 packets lost in 1 s. An old run's goodbye that comes just after the new run's first packet ends the new segment, if the guest pauses just then.
- **Other kinds of packet.** A key that's held for 7 s gives an `away`. A repair stream gets a clip of its own, and what it repaired is still lost. So is a packet of payload type 77 with its marker bit set.
- **`--from` can hide a loss in the recording** (NOTES.md's second question). On the anchors of the ticket's case 3, a dropout of audio 7.5 to 12.5 gets no label with `--from 8s`, though audio 8 to 11 is labeled as in the recording.
- **Moving the marker file during a show** isn't logged. Later markers go to a new file with no session, which `--labels` refuses.

## 2027-01-06, at 4320e2a

The code is as it was for the review above. I read it all, and looked mostly at where audio is placed when two things go wrong close together. I played about 30 shows to the built server over UDP, among them overlapping restarts, a crowd of identifiers, empty and 65,507-byte datagrams, a wrong `RATE` and `--window 0s`. I also tried odd hosts, times and outputs, names that aren't UTF-8, a port in use and `nohup`, and found nothing wrong with those options.

A copy of `Track` with a simulated clock got 7,260 shows with jitter and drifting clocks. Each had up to two of: a freeze, a skip in the timestamp, a corrected wall clock, a silence, an outage, a stall and a restart. None panicked. In 60, four or more alignments were over 100 ms from the true time after the trouble was over. Of those, 38 had a freeze and a correction, which NOTES.md allows for, and the other 22 had a freeze with a skip or a long stall, as bugs 2 and 3 do. I didn't follow up each one. Lost packets added up in every show, except some in which a restart followed an outage. Three shows of three hours each were placed rightly throughout.

### Bugs

Each was seen on the built program, with default options. Packets, reports and times are as in the review above. After a freeze, later packets and reports are sent that much later, with the true wall time.

**1. If the delay changes by 60 ms at a freeze, most of a minute of audio is placed seconds early.**
- Input: packets 0 to 3999, of which 2100 to 2109 are lost. The sender freezes for 3 s after packet 739. Everything takes 100 ms to come before the freeze, and 40 ms after it, as it might when a phone changes network.
- Right: the first report after the freeze gives an `offset` of about 4.04, and the loss is at about 46.04. NOTES.md says that stalled audio is moved by the first report that comes about that much later. This one tells of 3 s, and comes 2.94 s later, as does every packet. README.md gives two reasons for a `jump` that leaves `offset` alone, a reset clock and a slow report, and neither applies. If the delay stays at 100 ms, that report does move the audio.
- Seen: `jump` is -3, but `offset` stays at 1.1 for 11 reports. The labels have one clip, `audio 0.000 to 65.000, speed 1.000000`, whose last 50 s are 2.94 s early. The loss is at 43.1, and `slipped +2.940 s` is at audio 65 to 70, where nothing happened.
- A delay that goes from 100 ms to 160 ms does the same, though README.md's slow report may be read to excuse that.

**2. A freeze before the first report is missed for over a minute, if that report is caught in a stall.**
- Input: packets 0 to 4249, of which 2100 to 2109 are lost. There's no report before packet 0. The sender freezes for 2 s after packet 99. All that's sent from 7 s to 14 s comes at 14 s, in order.
- Right: `offset` is 3.0 from the report at 28 s, and the loss is at 45.0. NOTES.md says that if the audio stalled too, the next report after the stall's 10 s moves it. It does just that if there's a report before packet 0.
- Seen: `offset` is 1.0 until the report at 83 s, and no marker has a `jump`. One clip has audio 0 to 75, the loss is at 43.0, and `slipped +2.000 s` is at audio 75 to 80.

**3. A freeze that comes one report after a skip in the timestamp is only partly followed.**
- Input: packets 0 to 4249, of which 2100 to 2109 are lost. Add 1 s to every timestamp from packet 600 on, in reports too. The sender freezes for 3 s after packet 899. The delay is steady, and the wall clock is true.
- Right: the report at 24 s has `media` 21 and `at` 24.0, and the loss is at 46.0. It tells of 3 s and comes just 3 s later, so bug 1's rule applies. A freeze after packet 1099 is followed at once.
- Seen: it has `jump` -3 and `at` 22.0. The labels say `slipped +1.000 s`, put audio 21 to 71 and the loss 2 s early, and then have a false `slipped +2.000 s`.

**4. A restart loses its first seconds, and their dropouts, if the old run's last packets are still coming.**
- Input: packets 0 to 449 come on time, and 450 to 499 come 80 ms apart from 10 s, so the last is 3 s late. At 11 s ann restarts with the same identifier, sequence number 30000 and timestamp 1,000,000,000. The new run's packets 0 to 749 come on time, except that 50 to 74 are lost.
- Right: segment 2 starts at 11.0 with sequence number 30000, and has 15 s of audio and a dropout of 25 packets at 12.0. It gives just that if the identifier is new. NOTES.md says that such a restart waits for the old counters to go quiet, but not that its audio is left out meanwhile.
- Seen: segment 2 starts at 13.94 with sequence number 30147, and has `lost` 0. The labels say `away` from 11.0 to 13.94, while 122 of her packets came on time, and then put `audio 0.000` at 13.94. An editor who began her new recording there would have all of it 2.94 s late.

**5. After a restart with the same counters, one loss can hide the later ones.**
- Input: ann is already sending when the server starts, so it gets her packets 500 to 1499 from 1 s. At 33 s she restarts with the same identifier and counters, and sends 0 to 1499. Of those, 495 to 504, 800 to 849 and 1200 to 1299 are lost.
- Right: segment 2 has three dropouts, with 160 packets in all (rule 3). It does if the first loss is 485 to 494. README.md's limit is for the same counters within 5 s, and these come 42 s later. The review above lists such restarts as a gap, but this case is outside that limit.
- Seen: one dropout of 5 packets, and `received` 1495 where 1340 came. The losses of 1 s and 2 s get no marker or label.

**6. A stranger's 1,024 datagrams shut a guest out for five minutes.**
- Input: 256 identifiers begin 20 ms apart, from 1 s. Each sends packets 0 and 1, a goodbye at 40 ms, and at 100 ms a packet with sequence number 30000 and timestamp 1,000,000,000. Then it's silent. ann talks from 30 s to 320 s.
- Right: her segment starts at 30.0, as it does without each one's last packet. NOTES.md says that a source either makes way for a new one or, in a crowd, is dropped after 5 s and a window of silence. Rule 6 applies too.
- Seen: it starts at 301.12, and her first 271 s are labeled `away`. The log does count the packets that were ignored.

### Gaps for the owner to decide

README.md or NOTES.md names or implies each of these, and the review above doesn't have them. I saw each on the built program. The likeliest are first.

- **A freeze after the last report.** The sender freezes for 4 s, talks for 4.6 s and says goodbye. That audio, its loss and the end are all 4 s early, in a clip of `speed 1.000000` with no slip.
- **A report that runs ahead in a mute.** If its timestamp counts the mute, but the packets then resume where they stopped, the next 3 s of audio and a loss in them are 4 s early. They're inside a clip, and the slip is labeled after them.
- **Late first packets, with no reports.** If the first is 2 s late and they catch up within a second, the whole segment stays 1.39 s late.
- **A crash can leave labels that look complete.** With `--window 10s`, a server that was killed 8 s after a guest's return left no marker of it. No marker ends a session, so `--labels` gives no warning.
- **A wrong `RATE` isn't logged.** With 8000 for 48000, a show of 20 s began with a clip of 60 s at `speed 1.000000`, and a loss of 2 s was labeled as 12 s.
- **The server's own loss is put down to the guest.** A server that was suspended for 60 s, as by Ctrl-Z, gave `lost 9.620 s, packets 481` and logged nothing. 10 s did no harm.
