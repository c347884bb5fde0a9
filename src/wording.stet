// The texts of clips, slips and losses. The numbers in them are exact until they're rounded here.
import ./layout { Kind, offset_change }
import ./losses { Burst }
import ./recorded { Audio, Remainder }
import ./stretch { Stretch }

// The audio is what's left in the recording, but the speed or the slip is that of the whole.
pub fn piece(name: Str, number: Int, kind: Kind, whole: Stretch, left: Remainder) -> Text {
  detail = match kind {
    :clip => "speed {decimal(whole.audio(), whole.length(), 6)}"
    :slip => {
      change = in_seconds(offset_change(whole.first, whole.last))
      "slipped {if change.starts_with("-") { "" } else { "+" }}{change} s"
    }
  }

  (first, last) = (audio_in_seconds(left.first), audio_in_seconds(left.last))
  "{name}: segment {number}, audio {first} to {last}, {detail}"
}

pub fn loss(name: Str, burst: Burst) -> Text { with_totals("{name}: lost", burst) }

pub fn brief_losses(name: Str, number: Int, sum: Burst) -> Text {
  with_totals("{name}: segment {number}, brief losses", sum)
}

fn with_totals(title: Str, burst: Burst) -> Text {
  "{title} {in_seconds(burst.duration)} s, packets {burst.packets}"
}

// A tab or a line break in a name would break up its label.
pub fn printable(name: Str) -> Text {
  var text = ""
  for char in name.chars {
    text.push_char(if Int(char) is 0..=0x1f | 0x7f..=0x9f { ' ' } else { char })
  }

  text
}

fn audio_in_seconds(audio: Audio) -> Text {
  with_point(nearest(audio.scaled, i128(audio.parts) * 1000), 3)
}

fn in_seconds(micros: i128) -> Text { decimal(micros, 1_000_000, 3) }

// Returns a ratio to this many places.
fn decimal(numerator: i128, denominator: Int, places: Int) -> Text {
  with_point(nearest(numerator * 10.pow(places), denominator), places)
}

fn nearest(numerator: i128, denominator: i128) -> i128 {
  numerator.div_round(denominator, :half_even) else panic("a clip or a cut slip has a length")
}

// Returns a count of thousandths, say, as a number with three places.
fn with_point(units: i128, places: Int) -> Text {
  scale = 10.pow(places)
  sign = if units < 0 { "-" } else { "" }
  "{sign}{units.abs() / scale}.{Int(units.abs() % scale).zero_pad(places)}"
}
