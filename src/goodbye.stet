// A sender's word that it's leaving, and whether it has left.

pub type Goodbye { said: Duration? = none }

pub fn Goodbye.new() -> Goodbye { Goodbye {} }

pub fn Goodbye.receive(edit self, now: Duration) { @said = now }

// Returns true, just once, when the sender has left. `heard` is when its highest packet came.
//
// A goodbye can overtake the last packets, so that takes a quiet window. If packets are still
// coming a window later, the sender hasn't left, and the goodbye is forgotten.
pub fn Goodbye.take_if_due(edit self, heard: Duration?, now: Duration, window: Duration) -> Bool {
  claim if result and heard is some(last) { now - last > window }

  said = @said else return false
  last = heard else said
  has_gone_on = last - said > window
  has_left = not has_gone_on and now - max(said, last) > window
  if has_gone_on or has_left { @said = none }
  has_left
}

// Returns true, just once, if it was said by the time that a new run began. It's then the old
// run's.
pub fn Goodbye.take_if_said_by(edit self, time: Duration) -> Bool {
  was_said = @said is some(said) and said <= time
  if was_said { @said = none }
  was_said
}
