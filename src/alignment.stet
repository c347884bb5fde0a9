// Works out a segment's offset and drift from its sender reports.
//
// A guest's wall clock may be set to anything, and set again at any time. So it's trusted only
// for a slow drift. When the reports arrived is what ties the audio to the shared timeline.
import ./marker { Ppm }

// This is about a minute of reports: enough for one to cross the network quickly, and few enough
// that the guest's clock hasn't wandered from the server's.
const max_recent = 12

// Between two reports, the media clock and the wall clock may differ by this much, and by a
// thousandth of the time. More than that is a jump in one of them, and isn't drift.
const max_wobble = 50ms

// Over a shorter time, a rate of drift would mostly be noise.
const min_drift_span = 4s

// One sender report: its media time in the segment, its wall time, and when it came, or would have
// come if it had been as quick as a packet that overtook it. `leeway` is how much later it really
// came, if no packet can say whether it was slow or the audio had frozen.
pub data Reading { media: Duration, wall_time: Moment, arrival: Duration, leeway: Duration = 0s }

// Returns how much more audio there is than wall time between two readings.
fn gain(from: Reading, to: Reading) -> Duration {
  (to.media - from.media) - (to.wall_time - from.wall_time)
}

// Returns the offset that a reading would give if it had crossed the network in no time.
pub fn Reading.offset(self) -> Duration { @arrival - @media }

pub type Alignment {
  pub readonly latest: Reading,
  baseline: Reading,             // the first reading since the last jump
  earlier: List<Duration> = [],  // the offsets of the few before `latest`, kept up with the drift
  fallback: Duration? = none,    // the offset without `latest`, while no reading agrees with that
  freeze: Duration = 0s,         // how long the wall clock says the audio froze, until it's seen
}
  claim @earlier.size < max_recent

// `fallback` is where the segment was placed before it had a report.
pub fn Alignment.new(reading: Reading, fallback: Duration? = none) -> Alignment {
  Alignment { latest: reading, baseline: reading, fallback }
}

pub type Outcome = stale | steady | jumped(by: Duration)

// The offsets of the 11 reports that the next is weighed with.
spec fn Alignment.kept_offsets(self, next: Reading) -> [Duration] {
  own = @latest.arrival - @latest.media + @unseen_freeze(next)
  offsets = @earlier + [max(own, @fallback else own)]
  if offsets.size > 11 { offsets[1..] } else { offsets }
}

// Whether every time is under a thousand years, so that no sum of them is clamped.
spec fn Alignment.is_in_range(self, reading: Reading) -> Bool {
  is_modest(@freeze)
    and is_modest(reading.media)
    and is_modest(@latest.media)
    and is_modest(reading.arrival)
    and is_modest(reading.wall_time - @latest.wall_time)
    and is_modest(@latest.arrival)
    and is_modest(@latest.leeway)
    and every kept in @kept_offsets(reading) { is_modest(kept) }
}

pub spec fn is_modest(time: Duration) -> Bool { -(1 << 55) <= time.micros() <= 1 << 55 }

// Whether the wall clock is ahead of the audio, and the audio has become that late, to within a
// quarter or 50 ms. A step that passes for drift isn't taken off the freeze before it's quartered.
spec fn Alignment.is_borne_out(self, reading: Reading) -> Bool {
  freeze = @freeze - ((reading.media - @latest.media) - (reading.wall_time - @latest.wall_time))
  seen = reading.arrival - reading.media
  own = @latest.arrival - @latest.media + @unseen_freeze(reading)
  max(freeze, @freeze) > 0s and any kept in @kept_offsets(reading) + [own] {
    (seen - kept - freeze).abs() <= max(50ms, max(freeze, @freeze) / 4)
  }
}

pub fn Alignment.add(edit self, reading: Reading) -> Outcome {
  spec was = old self
  spec most_drift = (reading.media - was.latest.media) / 1000

  // Whatever the wall clock says, it moves the audio earlier by no more than 0.1% of the time since
  // the last report. Only a report that really came sooner can do more.
  claim if result is not :stale {
    @offset() >= min(was.offset() - most_drift, reading.arrival - reading.media)
  }

  // Nor does it move the audio later than a report that's still kept would put it, by more than
  // that, unless it says that the audio froze and the audio is seen to come that much later.
  claim if result is not :stale and was.is_in_range(reading) and not was.is_borne_out(reading) {
    every kept in was.kept_offsets(reading) { @offset() <= kept + most_drift }
  }

  // No drift from before a jump is counted after it.
  claim if result is :jumped(_) { @drift() == 0s }

  if reading.media <= @latest.media { return :stale }

  step = gain(@latest, reading)
  max_drift = (reading.media - @latest.media) / 1000
  is_jump = step.abs() > max_wobble + max_drift
  offset_before = @offset()

  // A reading that agrees with neither of its neighbors may be a stray, so it can't be the
  // quickest.
  own = @latest.offset() + @unseen_freeze(reading)
  @earlier.push(if is_jump { max(own, @fallback else own) } else { own })
  if @earlier.size >= max_recent { _ = @earlier.remove(0) }

  if step.abs() <= max_drift { @shift(-step) } else { @freeze -= step }
  @settle_freeze(reading)

  @latest = reading
  @fallback = if is_jump { offset_before } else { none }
  if not is_jump { return :steady }
  @baseline = reading
  :jumped(step)
}

// A first report may be from a mute, with no earlier one to show how long that had lasted. Returns
// as much of its leeway as the next report bears out.
fn Alignment.unseen_freeze(self, next: Reading) -> Duration {
  // No other report is changed, and that one never counts as later than it really came.
  claim 0s <= result <= if @earlier.is_empty() { max(@latest.leeway, 0s) } else { 0s }

  if not @earlier.is_empty() { return 0s }
  unexplained = next.offset() - @latest.offset() + min(gain(@latest, next), 0s)
  max(min(unexplained, @latest.leeway), 0s)
}

fn Alignment.shift(edit self, by: Duration) {
  claim self == Alignment { ..old self, earlier: (old @earlier).map(offset => offset + by) }

  for edit offset in @earlier { offset += by }
}

// Returns how far the delay may change at a freeze, either way, and still bear the freeze out.
fn margin_for(freeze: Duration) -> Duration { max(freeze / 4, min(max_wobble, freeze / 2)) }

// A wall clock that's set forward looks like audio that froze, but only a freeze makes the audio
// come about that much later. If it's later still, the network is slow, and the next reading
// decides. It also decides if the audio may be that late, but hasn't resumed yet.
// Audio that skips ahead needs no such test, since its own readings are then the quickest.
fn Alignment.settle_freeze(edit self, reading: Reading) {
  late = reading.offset() - (@earlier.min() else reading.offset())
  margin = margin_for(@freeze)
  if @freeze > 0s and @freeze - margin <= late <= @freeze + margin {
    @shift(@freeze)
    @freeze = 0s
  } else if @freeze < 0s or late + reading.leeway < @freeze - margin {
    @freeze = 0s
  }
}

// Returns what to add to a media time to get its place on the timeline. The least of the recent
// readings' offsets has the least delay in it.
pub fn Alignment.offset(self) -> Duration {
  // Audio is never placed after the report about it arrived.
  claim result <= @latest.arrival - @latest.media

  min(@latest.offset(), @earlier.min() else @latest.offset())
}

// Returns how much the audio has gained on the guest's wall clock since the baseline.
pub fn Alignment.drift(self) -> Duration { gain(@baseline, @latest) }

// The same in parts per million, which is above zero if the media clock runs fast.
pub fn Alignment.drift_ppm(self) -> Ppm? {
  span = @latest.wall_time - @baseline.wall_time
  if span < min_drift_span { return none }
  Ppm.units(try @drift().micros().mul_div(100_000_000, span.micros(), :half_even))
}

spec fn differs_only_in_wall_time(a: Reading, b: Reading, error: Int) -> Bool {
  a.media == b.media
    and a.arrival == b.arrival
    and a.leeway == b.leeway
    and a.wall_time.micros() + error == b.wall_time.micros()
}

spec fn differ_only_in_wall_times(a: Alignment, b: Alignment, error: Int) -> Bool {
  differs_only_in_wall_time(a.latest, b.latest, error)
    and differs_only_in_wall_time(a.baseline, b.baseline, error)
    and a.earlier == b.earlier
    and a.fallback == b.fallback
    and a.freeze == b.freeze
}

fn with_reading(alignment: Alignment, reading: Reading) -> Alignment {
  var next = copy alignment
  _ = next.add(reading)
  next
}

// However wrong a guest's wall clock is, the same readings give the same offset and drift.
pub proof fn wall_clock_error_cancels(a: Alignment, b: Alignment, error: Int) {
  require differ_only_in_wall_times(a, b, error)

  claim a.offset() == b.offset() and a.drift() == b.drift()
}

// That stays so through each later report.
pub proof fn wall_clock_error_stays_harmless(
  a: Alignment,
  b: Alignment,
  next_a: Reading,
  next_b: Reading,
  error: Int,
) {
  require differ_only_in_wall_times(a, b, error)
    and differs_only_in_wall_time(next_a, next_b, error)

  claim differ_only_in_wall_times(with_reading(a, next_a), with_reading(b, next_b), error)
}
