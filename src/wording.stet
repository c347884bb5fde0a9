// Words the clips, slips and losses, which is the only time that their numbers are rounded.
import ./layout { Kind, offset_change }
import ./losses { Burst }
import ./recorded { Audio, Remainder }
import ./stretch { Stretch }

// The audio is what's left in the recording, but the speed or the slip is that of the whole.
pub fn piece(kind: Kind, whole: Stretch, left: Remainder) -> Text {
  detail = match kind {
    :clip => "speed {decimal(whole.audio(), whole.length(), 6)}"
    :slip => {
      change = in_seconds(offset_change(whole.first, whole.last))
      "slipped {if change.starts_with("-") { "" } else { "+" }}{change} s"
    }
  }

  "audio {audio_in_seconds(left.first)} to {audio_in_seconds(left.last)}, {detail}"
}

pub fn totals(burst: Burst) -> Text { "{in_seconds(burst.duration)} s, packets {burst.packets}" }

// A tab or a line break in a name would break up its label.
pub fn printable(name: Str) -> Text {
  var text = ""
  for char in name.chars {
    text.push_char(if Int(char) is 0..=0x1f | 0x7f..=0x9f { ' ' } else { char })
  }

  text
}

fn audio_in_seconds(audio: Audio) -> Text {
  with_point(nearest(audio.scaled, i128(audio.parts) * 1000), 3)
}

fn in_seconds(micros: i128) -> Text { decimal(micros, 1_000_000, 3) }

// Returns a ratio to this many places.
fn decimal(numerator: i128, denominator: Int, places: Int) -> Text {
  with_point(nearest(numerator * 10.pow(places), denominator), places)
}

fn nearest(numerator: i128, denominator: i128) -> i128 {
  numerator.div_round(denominator, :half_even) else panic("a clip or a cut slip has a length")
}

// Returns a count of thousandths, say, as a number with three places.
fn with_point(units: i128, places: Int) -> Text {
  scale = 10.pow(places)
  sign = if units < 0 { "-" } else { "" }
  "{sign}{units.abs() / scale}.{Int(units.abs() % scale).zero_pad(places)}"
}
