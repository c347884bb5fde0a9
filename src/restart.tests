// A guest who restarts with a new identifier or unrelated counters. If the old run's packets go on
// coming for a while, see overlap.tests.
import ./marker { Seconds }
import ./packets
import ./show { Sender, Show, offsets, outline, times_marked, window }

const ann = Sender {}

test "a new identifier begins a segment, even if the counters go on" {
  var show = Show {}
  show.send(ann, 0, 50)
  show.send(Sender { ssrc: 8 }, 60, 100)
  expect outline(show.play())
    == ["1 starts at 0", "2 starts at 1.2", "1 ends at 1: shutdown", "2 ends at 2: shutdown"]
}

test "unrelated counters begin a segment, and both keep their own dropouts" {
  again = each(
    Sender { sequence: 40_000, timestamp: 9_000_000, start: 10s },
    Sender { sequence: 1650, timestamp: 530_000, start: 10s },    // Only the sequence number jumps.
    Sender { sequence: 1500, timestamp: 9_000_000, start: 10s },  // Only the timestamp does.
    Sender { start: 10s },                                        // They begin as they did before.
  )
  var show = Show {}
  show.send(ann, 0, 496)
  show.send(ann, 497, 498, delay: 150ms)  // This comes after the restart, but within its window.
  show.send(ann, 498, 500)
  show.send(again, 0, 2)
  show.send(again, 3, 50)
  expect outline(show.play()) == [
    "1 starts at 0",
    "1 lost 1 at 9.92",
    "1 ends at 10: restart",
    "2 starts at 10",
    "2 lost 1 at 10.04",
    "2 ends at 11: shutdown",
  ]
}

test "counters that restart anywhere far off begin a fresh segment" (
  sequence: u16,
  timestamp: u32,
) {
  is_far_off = Int(i32.wrap(timestamp -% ann.timestamp)).abs() > 48_000 * 20
  if not is_far_off { return }
  var show = Show {}
  show.send(ann, 0, 50)
  show.send(Sender { sequence, timestamp, start: 1s }, 0, 50)
  expect outline(show.play())
    == ["1 starts at 0", "1 ends at 1: restart", "2 starts at 1", "2 ends at 2: shutdown"]
}

test "a restart waits for the windows that the old segment's last packets open" {
  is_lost = each(false, true)
  var show = Show {}
  show.send(ann, 0, 47)
  show.send(ann, 48, 50, delay: 150ms)  // Packet 47's window opens at 1.11 s, after the restart.
  if not is_lost { show.add(1.11s + window, ann.packet(47)) }
  show.send(Sender { timestamp: 9_000_000, start: 1s }, 0, 50)

  dropouts: List<Text> = if is_lost { ["1 lost 1 at 0.94"] } else { [] }
  expect outline(show.play())
    == ["1 starts at 0"]
      + dropouts
      + ["1 ends at 1: restart", "2 starts at 1", "2 ends at 2: shutdown"]
}

test "two restarts within one window are both seen" {
  var show = Show {}
  show.send(ann, 0, 3)
  show.send(Sender { timestamp: 9_000_000, start: 60ms }, 0, 3)
  show.send(Sender { timestamp: 99_000_000, start: 120ms }, 0, 3)
  expect outline(show.play()).filter(line => line.contains("starts"))
    == ["1 starts at 0", "2 starts at 0.06", "3 starts at 0.12"]
}

test "a restart with the same counters keeps its dropouts, even where the old run had packets" {
  (length, says_goodbye) = each((100, true), (500, false))
  again = Sender { start: max(20ms * length + 1s, 5.02s) }
  var show = Show {}
  show.send(ann, 0, length)
  if says_goodbye { show.add(20ms * length, packets.goodbye(ann.ssrc)) }
  show.send(again, 0, 50)
  show.send(again, 60, length - 5)
  show.send(again, length + 5, length + 50)
  expect times_marked(show.play(), ann, length + 50).sum() == 20
}

// The new run's first 2 s pass for duplicates, so the audio after them is 3 s early.
test "a restart from the same counters within 5 s takes 12 reports if the first is about old audio" {
  (first, early_reports) = each((150, 0), (50, 12))
  again = ann.restarted_at(3s)
  var show = Show {}
  show.talk(ann, 0, 100)
  show.send(again, 0, 4000)
  for index in first..4000 by 250 { show.report(again, index) }
  expect offsets(show.play())[1..]
    == List.filled(early_reports, Seconds(0)) + List.filled(16 - early_reports, Seconds(3))
}

test "a restarted source's first report waits for its own segment" {
  again = Sender { timestamp: 9_000_000, start: 1s }
  var show = Show {}
  show.send(ann, 0, 50)
  show.report(again, 0)
  show.send(again, 0, 50, delay: 30ms)
  expect outline(show.play()).filter(line => line.contains("offset")) == ["2 has offset 1"]
}

test "old reports never place a restarted source, even if they come after the restart" {
  again = Sender { ssrc: each(7, 8), timestamp: 9_000_000, start: 3s, clock: Moment.epoch() }
  var show = Show {}
  show.report(ann, 0)
  show.send(ann, 0, 50)
  show.report(ann, 49, delay: 3s)
  show.send(again, 0, 100)
  show.send(again, 101, 200)
  show.report(again, 150)
  expect outline(show.play()).filter(line => line.starts_with("2"))
    == ["2 starts at 3", "2 lost 1 at 5", "2 has offset 3", "2 ends at 7: shutdown"]
}

test "an old report doesn't place a restarted source whose timestamps begin where they did before" {
  again = Sender { ..ann.restarted_at(3s), sequence: 40_000 }
  var show = Show {}
  show.send(ann, 0, 150)
  show.report(ann, 149, delay: 400ms)
  show.send(again, 0, 100)
  show.send(again, 101, 300)
  show.report(again, 250)
  expect outline(show.play()).filter(line => line.starts_with("2"))
    == ["2 starts at 3", "2 lost 1 at 5", "2 has offset 3", "2 ends at 9: shutdown"]
}

type ShowMillis = Int where 0 <= it <= 20_000
type MillisAhead = Int where -6000 <= it <= 6000

// The audio begins at 6 s, and has a mute from 8 s to 12 s.
test "a report from an earlier run never moves audio by over 100 ms, whatever it says and whenever" (
  arrival_ms: ShowMillis,
  ms_ahead: MillisAhead,
  age_ms: ShowMillis,
  is_doubled: Bool,
) {
  (sender, at) = (Sender { start: 6s }, 1ms * arrival_ms)
  var show = Show {}
  show.send(sender, 0, 100)
  show.send(sender.after_mute(4s), 100, 800)
  for index in [250, 500, 750] { show.report(sender.after_mute(4s), index) }

  media_ms = arrival_ms - 6000 + ms_ahead
  timestamp = u32.wrap(sender.timestamp + 48 * media_ms)
  old_report = packets.sender_report(sender.ssrc, sender.clock - 1ms * age_ms, timestamp)
  show.add(at, old_report)
  if is_doubled { show.add(at, old_report) }

  found = offsets(show.play())
  expect found.all(offset => (offset - 6).abs() <= 0.1)

  // It's forgotten, unless its wall time is too near the guest's own to show a jump.
  if (media_ms + age_ms).abs() > 70 { expect found.last() == 6 }
}
