// A guest whose audio freezes for a few seconds, while their wall clock goes on.
import ./marker { Seconds, seconds }
import ./show { Sender, Show, alignments, brief, labeled, offsets, outline }

// Ann begins 1 s into the session, and Bo at once.
const ann = Sender { start: 1s }
const bo = Sender {}

test "a freeze is followed at once, although the delay changes with it" {
  (delay, offset, slip) = each((40ms, 4.04s, "+2.940"), (700ms, 4.1s, "+3.000"))
  var show = Show {}
  show.talk(ann, 0, 740, 100ms)
  show.talk(ann.after_freeze(3s), 740, 2100, delay)
  show.talk(ann.after_freeze(3s), 2110, 4000, delay)

  markers = show.play()
  aligned = alignments(markers)[3]
  expect aligned.media == 15 and aligned.jump == -3 and aligned.offset == seconds(offset)
  expect outline(markers).has("1 lost 10 at {brief(seconds(offset + 42s))}")

  // A network that stays slower is still followed after 12 reports.
  slips = labeled(markers).filter(label => label.contains("slipped"))
  expect slips[0].ends_with("audio 10.000 to 15.000, slipped {slip} s")
  expect slips.size == if delay == 40ms { 1 } else { 2 }
}

test "a corrected wall clock isn't a freeze because the delay grows a little" {
  corrected = ann.with_clock_error(3s)
  var show = Show {}
  show.talk(ann, 0, 740, 100ms)
  show.talk(corrected, 740, 2100, 160ms)
  show.talk(corrected, 2110, 2500, 160ms)

  markers = show.play()
  expect offsets(markers).all(offset => offset == 1.1)
  expect outline(markers).has("1 lost 10 at 43.1")
}

// With its change in delay, a longer freeze may be over 5 s, which begins a fresh segment.
type FreezeMillis = Int where 60 <= it <= 3900
type Percent = Int where -100 <= it <= 100

// How far the delay may change at a freeze, as README.md gives it.
fn margin_at(freeze: Duration) -> Duration {
  if freeze < 100ms { freeze / 2 } else if freeze < 200ms { 50ms } else { freeze / 4 }
}

// Returns the offsets after a freeze. Until then, everything takes 1 s to come, so the offset is 2.
fn offsets_after(freeze: Duration, change: Duration) -> List<Seconds> {
  var show = Show {}
  show.talk(ann, 0, 490, 1s)
  show.talk(ann.after_freeze(freeze), 490, 3300, 1s + change)
  copy offsets(show.play())[2..]
}

test "audio moves by its freeze, and never to after its report, if the delay is about the same" (
  freeze_ms: FreezeMillis,
  percent: Percent,
) {
  freeze = 1ms * freeze_ms
  change = margin_at(freeze) * percent / 100
  moved = seconds(2s + freeze + min(change, 0s))
  expect offsets_after(freeze, change) == List.filled(11, moved) + [seconds(2s + freeze + change)]
}

test "a freeze takes 12 reports to follow if the delay changes by more than its margin" (
  freeze_ms: FreezeMillis,
) {
  freeze = 1ms * freeze_ms
  change = (margin_at(freeze) + 1ms) * each(-1, 1)
  expect offsets_after(freeze, change)
    == List.filled(11, Seconds(2)) + [seconds(2s + freeze + change)]
}

test "a slow report whose packets are on time is no freeze, whatever its wall clock says" (
  error_ms: FreezeMillis,
  percent: Percent,
) {
  error = 1ms * error_ms
  var show = Show {}
  show.talk(ann, 0, 500)
  show.send(ann, 500, 750)
  delay = error + margin_at(error) * percent / 100
  show.report(ann.with_clock_error(error), 500, delay)
  expect offsets(show.play()) == [1, 1, 1]
}

test "a correction isn't taken for a freeze because its report is just that slow" {
  error = each(20ms, 300ms, 3s)
  var show = Show {}
  show.send(bo, 0, 800)
  for index in [0, 250] { show.report(bo, index) }
  show.report(bo.with_clock_error(error), 500, delay: error)
  expect offsets(show.play()) == [0, 0, 0]
}

test "audio that froze is moved by the next report, even one that's slow or leads its packets" {
  resumed = bo.after_freeze(300ms)
  var show = Show {}
  show.send(bo, 0, 250)
  show.report(bo, 0)
  show.send(resumed, 250, 400, delay: 1ms)
  show.report(resumed, 250, delay: each(0s, 2s))
  expect offsets(show.play()) == [0, 0.3]
}
