// Where sender reports place a guest's audio, however slow they are and whatever their clock says.
import ./marker { Seconds }
import ./show { Sender, Show, alignments, offsets, outline }

const ann = Sender {}

test "reports place a track, and its dropouts, more exactly than its packets can" {
  var show = Show {}
  show.report(ann, 0, delay: 10ms)  // It comes before the first packet.
  show.send(ann, 0, 50, delay: 90ms)
  show.send(ann, 51, 300, delay: 90ms)
  show.report(ann, 250, delay: 400ms)
  show.report(ann, 250, delay: 500ms)
  expect outline(show.play()) == [
    "1 starts at 0.09",
    "1 has offset 0.01",
    "1 lost 1 at 1.01",
    "1 has offset 0.01",
    "1 ends at 6.01: shutdown",
  ]
}

test "a slow first report doesn't move audio whose packets came on time" {
  var show = Show {}
  show.send(ann, 0, 200)
  show.report(ann, 0, delay: 3s)
  show.send(ann, 201, 300)
  expect outline(show.play())
    == ["1 starts at 0", "1 has offset 0", "1 lost 1 at 4", "1 ends at 6: shutdown"]
}

test "every report that comes before a segment begins is kept for it" {
  var show = Show { window: 10s }
  show.send(ann, 0, 1000)
  for index in [0, 200, 400] { show.report(ann, index) }
  expect offsets(show.play()) == [0, 0, 0]
}

test "a report a second is kept through the 10 s before a segment is announced" {
  sender = Sender { start: 1s }
  var show = Show { window: 10s }
  for index in 0..1000 by 50 { show.report(sender, index) }
  show.send(sender, 0, 1000)
  expect alignments(show.play()).map(aligned => (aligned.media, aligned.offset))
    == List.filled_by(20, second => (Seconds(1) * second, Seconds(1)))
}

test "reports keep their place when the timestamp and the wall clock wrap" {
  sender = Sender { timestamp: 0xffff_0000, clock: Moment.from_seconds(2_085_978_493) }
  var show = Show {}
  show.send(sender, 0, 300)
  for index in [0, 250] { show.report(sender, index) }
  expect show.play() is [_, _, :alignment(aligned), _]
    and aligned.offset == 0
    and aligned.media == 5
    and aligned.drift_ppm == 0
    and aligned.jump is none
}

type Correction = Int where -4000 <= it <= 4000
type ReportDelay = Int where 0 <= it <= 4000
type Reports = List<(Correction, ReportDelay)> where it.size <= 11

test "however a wall clock is corrected, and however slow its reports are, the track stays put" (
  first_delay: ReportDelay,
  reports: Reports,
) {
  var show = Show {}, error = 0s, like_drift = 0s
  show.send(ann, 0, 250 * (reports.size + 1))
  show.report(ann, 0, 1ms * first_delay)
  for at, (correction, delay) in reports {
    error += 1ms * correction
    if correction.abs() <= 5 { like_drift += 1ms * correction.abs() }  // It's within 0.1% of 5 s.
    show.report(ann.with_clock_error(error), 250 * (at + 1), 1ms * delay)
  }

  found = offsets(show.play())
  expect found.size == reports.size + 1
  expect found.all(offset => offset.abs() <= marker.seconds(like_drift))
}

test "a stray report misplaces a track by 100 ms at most, and only until the next true one" {
  (ticks_ahead, misplaced) = each((4800, true), (4848, false), (96_000, false))
  liar = Sender {
    timestamp: ann.timestamp + u32(ticks_ahead),
    clock: ann.clock + each(-1h, 0s, 1h),
  }

  is_first = each(false, true)
  var show = Show {}
  show.send(ann, 0, 800)
  if not is_first { show.report(ann, 0) }
  show.report(liar, 50)
  show.report(ann, 250, delay: 1s)
  show.report(ann, 500)

  first: List<Seconds> = if is_first { [] } else { [0] }
  wrong: List<Seconds> = if misplaced { [-0.1] } else { [] }
  expect offsets(show.play()) == first + wrong + [0, 0]
}

test "reports that keep placing audio far from its packets are believed from the second on" {
  var show = Show {}
  show.send(ann, 0, 250, delay: 2s)
  for index in [100, 150, 200] { show.report(ann, index) }
  expect offsets(show.play()) == [0, 0]
}
