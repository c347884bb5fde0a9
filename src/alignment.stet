// Works out a segment's offset and drift from its sender reports.
//
// A guest's wall clock may be set to anything, so it's only trusted for the time between reports.
// When the reports arrived is what ties that clock to the shared timeline.
import ./marker { Ppm }

// This is about a minute of reports: enough for one to cross the network quickly, and few enough
// that the guest's clock hasn't wandered from the server's.
const max_recent = 12

// Between two reports, the media clock and the wall clock may differ by this much, and by a
// thousandth of the time. More than that is a jump in one of them, and isn't drift.
const max_wobble = 50ms

// Over a shorter time, a rate of drift would mostly be noise.
const min_drift_span = 4s

// One sender report: its media time in the segment, its wall time, and when it came.
pub data Reading { media: Duration, wall_time: Moment, arrival: Duration }

// Returns how much more audio there is than wall time between two readings.
fn gain(from: Reading, to: Reading) -> Duration {
  (to.media - from.media) - (to.wall_time - from.wall_time)
}

// `baseline` is the first reading since the last jump, and `earlier` has the few before `latest`.
pub type Alignment { pub readonly latest: Reading, baseline: Reading, earlier: List<Reading> = [] }

pub fn Alignment.new(reading: Reading) -> Alignment {
  Alignment { latest: reading, baseline: reading }
}

pub type Outcome = stale | steady | jumped(by: Duration)

pub fn Alignment.add(edit self, reading: Reading) -> Outcome {
  // Nothing from before a jump is used after it.
  claim if result is :jumped(_) {
    @offset() == reading.arrival - reading.media and @drift() == 0s
  }

  if reading.media <= @latest.media { return :stale }

  // If it was the wall clock that jumped, the earlier readings would now misplace the audio.
  step = gain(@latest, reading)
  if step.abs() > max_wobble + (reading.media - @latest.media) / 1000 {
    self = Alignment.new(reading)
    return :jumped(step)
  }

  @earlier.push(@latest)
  if @earlier.size >= max_recent { _ = @earlier.remove(0) }
  @latest = reading
  :steady
}

// Returns what to add to a media time to get its place on the timeline. Each recent reading says
// when the latest would have come, with the same delay. The earliest answer has the least delay.
pub fn Alignment.offset(self) -> Duration {
  // Audio is never placed after the report about it arrived.
  claim result <= @latest.arrival - @latest.media

  var at = @latest.arrival
  for reading in @earlier {
    at = min(at, reading.arrival + (@latest.wall_time - reading.wall_time))
  }

  at - @latest.media
}

// Returns how much the audio has gained on the guest's wall clock since the baseline.
pub fn Alignment.drift(self) -> Duration { gain(@baseline, @latest) }

// The same in parts per million, which is above zero if the media clock runs fast.
pub fn Alignment.drift_ppm(self) -> Ppm? {
  span = @latest.wall_time - @baseline.wall_time
  if span < min_drift_span { return none }
  Ppm.units(try @drift().micros().mul_div(100_000_000, span.micros(), :half_even))
}

spec fn differs_only_in_wall_time(a: Reading, b: Reading, error: Int) -> Bool {
  a.media == b.media
    and a.arrival == b.arrival
    and a.wall_time.micros() + error == b.wall_time.micros()
}

// However wrong a guest's wall clock is, the same readings give the same offset and drift.
pub proof fn wall_clock_error_cancels(a: Alignment, b: Alignment, error: Int) {
  require differs_only_in_wall_time(a.latest, b.latest, error)
  require differs_only_in_wall_time(a.baseline, b.baseline, error)
  require a.earlier.size == b.earlier.size
  require every i in 0..a.earlier.size {
    differs_only_in_wall_time(a.earlier[i], b.earlier[i], error)
  }

  claim a.offset() == b.offset() and a.drift() == b.drift()
}
