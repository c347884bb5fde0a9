// An exact place on the timeline. Stretched audio can fall between two microseconds.
import ./marker { Seconds }

// It's `micros` and a fraction of one more. They're kept apart so that a comparison fits an i128.
pub type Place { micros: Int, part: Int = 0, parts: Int = 1 } where 0 <= part < parts

pub fn Place.new(micros: Int) -> Place { Place { micros } }

// Returns the place that's `numerator / parts` microseconds after another.
pub fn Place.beyond(micros: Int, numerator: i128, parts: Int) -> Place {
  require parts > 0

  Place {
    micros: Int(micros + numerator.floor_div(parts)),
    part: Int(numerator.floor_mod(parts)),
    parts,
  }
}

// The result is below zero if this place is the earlier, and above zero if it's the later.
pub fn Place.compare(self, other: Place) -> i128 {
  if @micros != other.micros { return i128(@micros) - other.micros }
  i128(@part) * other.parts - i128(other.part) * @parts
}

pub fn Place.rounded(self) -> Seconds {
  Seconds.units(Int((i128(@micros) * @parts + @part).div_round(@parts, :half_even) else never))
}
