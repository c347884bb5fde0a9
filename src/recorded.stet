// What `--from` leaves out or cuts, and where it puts the rest. Nothing here is rounded or worded.
//
// `from` is where the recording begins. If it's none, everything is kept whole and in its place.
import ./layout { Layout }
import ./losses { Burst }
import ./place { Place }
import ./session_record { Anchor }
import ./stretch { Stretch }

// Where a label goes, counted from the recording's start.
pub data Times { start: Place, end: Place }

// An exact media time, of `scaled / parts` microseconds.
pub data Audio { scaled: i128, parts: Int = 1 }

// What's left of a clip or a slip, and the audio at each end of that.
pub data Remainder { times: Times, first: Audio, last: Audio }

// Whether what lies between two places, in either order, began before a time and was over by then.
fn is_over(one: Place, other: Place, from: Duration?) -> Bool {
  claim result
    == (from is some(time)
      and (one.is_before(time) or other.is_before(time))
      and not one.is_after(time)
      and not other.is_after(time))

  time = Place((from else return false).micros())
  (by_one, by_other) = (one.compare(time), other.compare(time))
  min(by_one, by_other) < 0 and max(by_one, by_other) <= 0
}

fn times_of(one: Place, other: Place, from: Duration?) -> Times {
  (start, end) = if one.compare(other) <= 0 { (one, other) } else { (other, one) }
  Times { start: start.since(from), end: end.since(from) }
}

// Returns the times of what lies between two microseconds, or none if it was over.
pub fn between(one: Int, other: Int, from: Duration?) -> Times? {
  if is_over(Place(one), Place(other), from) { return none }
  times_of(Place(one), Place(other), from)
}

// Returns none if the clip or slip was over.
pub fn remainder_of(stretch: Stretch, from: Duration?) -> Remainder? {
  Remainder {
    times: try between(stretch.first.at, stretch.last.at, from),
    first: audio_at(stretch.first, stretch, from),
    last: audio_at(stretch.last, stretch, from),
  }
}

// Returns the audio at one end of a stretch that isn't over, or at the cut if that end is before
// the recording. In a slip that goes backward, it's the last of the audio that's cut off.
fn audio_at(end: Anchor, stretch: Stretch, from: Duration?) -> Audio {
  if from is some(time) and end.at < time.micros() {
    return Audio { scaled: stretch.media_at(time.micros()), parts: stretch.length() }
  }

  Audio { scaled: end.media }
}

// A slip that goes backward can put both ends before the recording, and some of the rest in it.
pub fn is_loss_over(burst: Burst, layout: Layout, from: Duration?) -> Bool {
  time = from else return false
  (one, other) = burst.ends_in(layout)
  is_over(one, other, time)
    and not layout.turns_after(burst.first.media, burst.furthest.end(), time)
}

// Returns the times of a loss that isn't over.
pub fn times_of_loss(burst: Burst, layout: Layout, from: Duration?) -> Times {
  (one, other) = burst.ends_in(layout)
  times_of(one, other, from)
}
