// Audio that's stretched evenly from one anchor to another.
import ./session_record { Anchor }

pub data Stretch { first: Anchor, last: Anchor }

pub fn Stretch.audio(self) -> Int { @last.media - @first.media }
pub fn Stretch.length(self) -> Int { @last.at - @first.at }

// Returns how much too early it puts an anchor. That's multiplied by `audio`, so that it's exact.
pub fn Stretch.error(self, anchor: Anchor) -> i128 {
  i128(anchor.at - @first.at) * @audio() - i128(anchor.media - @first.media) * @length()
}

// Returns the audio that it puts at a place. That's multiplied by `length`, so that it's exact.
pub fn Stretch.media_at(self, at: Int) -> i128 {
  claim result == @first.media * (@last.at - at) + @last.media * (at - @first.at)

  i128(@first.media) * @length() + i128(at - @first.at) * @audio()
}
