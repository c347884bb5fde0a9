// An exact place on the timeline. Stretched audio can fall between two microseconds.
import ./marker { Seconds }

// It's `micros` and a fraction of one more. They're kept apart so that a comparison fits an i128.
pub type Place { micros: Int, part: Int = 0, parts: Int = 1 } where 0 <= part < parts

pub fn Place.new(micros: Int) -> Place { Place { micros } }

// Returns the place that's `numerator / parts` microseconds after another.
pub fn Place.beyond(micros: Int, numerator: i128, parts: Int) -> Place {
  require parts > 0

  Place {
    micros: Int(micros + numerator.floor_div(parts)),
    part: Int(numerator.floor_mod(parts)),
    parts,
  }
}

// The result is below zero if this place is the earlier, and above zero if it's the later.
pub fn Place.compare(self, other: Place) -> i128 {
  if @micros != other.micros { return i128(@micros) - other.micros }
  i128(@part) * other.parts - i128(other.part) * @parts
}

// Returns its microseconds multiplied by `parts`, which is a whole number.
spec fn Place.scaled(self) -> Int { @micros * @parts + @part }

pub spec fn Place.is_before(self, time: Duration) -> Bool { @scaled() < time.micros() * @parts }
pub spec fn Place.is_after(self, time: Duration) -> Bool { @scaled() > time.micros() * @parts }
pub spec fn Place.is_negative(self) -> Bool { @scaled() < 0 }

// Returns it as it's counted from a time, if there is one. Any place before that time is at zero.
pub fn Place.since(self, from: Duration?) -> Place {
  // A place in the recording is moved by exactly that time, and none is left below zero.
  claim match from {
    none => result == self
    some(time) if @is_before(time) => result.scaled() == 0
    some(time) => result.parts == @parts and result.scaled() == @scaled() - time.micros() * @parts
  }

  claim from is none or not result.is_negative()

  time = from else return self
  if @micros < time.micros() { Place(0) } else { Place { ..self, micros: @micros - time.micros() } }
}

pub fn Place.rounded(self) -> Seconds {
  claim @is_negative() or result >= 0

  Seconds.units(Int((i128(@micros) * @parts + @part).div_round(@parts, :half_even) else never))
}
