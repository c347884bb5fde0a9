// Turns a session's markers into the lines of an Audacity label track.
import ./marker { Seconds }
import ./options { default_min }
import ./placing { Kind, Stretch, offset_change, pieces_of }
import ./recording { Anchor, Recording, SegmentRecord }

pub data Label { start: Int, end: Int, text: Text }

pub fn Label.line(self) -> Text { "{Seconds.units(@start)}\t{Seconds.units(@end)}\t{@text}\n" }

// Which labels are wanted.
pub data Choices { guest: Text? = none, min: Duration = default_min }

// Returns the labels in the order that they're printed.
pub fn labels_of(recording: Recording, choices: Choices) -> List<Label> {
  var labels = List<Label>()
  if recording.dropped > 0 { labels.push(warning("markers dropped: {recording.dropped}")) }
  if recording.unreadable > 0 {
    labels.push(warning("unreadable lines: {recording.unreadable}"))
  }

  is_damaged = not labels.is_empty()
  for guest, segments in recording.guests {
    if choices.guest is some(wanted) and wanted != guest { continue }
    name = printable(guest)
    var covered = List<(Int, Int)>()
    for number, segment in segments {
      title = "{name}: segment {number}"
      if is_incomplete(segment, is_damaged) { labels.push(warning("{title} is incomplete")) }

      anchors = segment.anchors()
      for piece in pieces_of(anchors) {
        stretch = Stretch { first: anchors[piece.from], last: anchors[piece.to] }
        labels.push(piece_label(title, piece.kind, stretch))
      }

      if extent(anchors) is some(span) { covered.push(span) }
    }

    for (from, to) in holes(covered) {
      if to - from >= choices.min.micros() { labels.push(spanning(from, to, "{name}: away")) }
    }
  }

  labels.sort_by(label => (label.start, label.end, label.text[..]))
  labels
}

// Returns the part of the timeline that a segment covers, or none if it has no anchor.
fn extent(anchors: [Anchor]) -> (Int, Int)? {
  places = anchors.map(anchor => anchor.at)
  (try places.min(), try places.max())
}

// Returns what lies between some spans, which may overlap, and is in none of them.
fn holes(spans: [(Int, Int)]) -> List<(Int, Int)> {
  in_order = spans.sorted()
  (first, _) = in_order.first() else return []
  var found = List<(Int, Int)>(), reached = first
  for (from, to) in in_order {
    if from > reached { found.push((reached, from)) }
    reached = max(reached, to)
  }

  found
}

fn spanning(one: Int, other: Int, take text: Text) -> Label {
  Label { start: min(one, other), end: max(one, other), text }
}

fn piece_label(title: Str, kind: Kind, stretch: Stretch) -> Label {
  Stretch { first, last } = stretch
  detail = match kind {
    :clip => "speed {decimal(stretch.audio(), stretch.length(), 6)}"
    :slip => {
      change = in_seconds(offset_change(first, last))
      "slipped {if change.starts_with("-") { "" } else { "+" }}{change} s"
    }
  }

  audio = "audio {in_seconds(first.media)} to {in_seconds(last.media)}"
  spanning(first.at, last.at, "{title}, {audio}, {detail}")
}

fn in_seconds(micros: i128) -> Text { decimal(micros, 1_000_000, 3) }

// Returns a ratio to this many places, with a tie going to the even digit.
fn decimal(numerator: i128, denominator: Int, places: Int) -> Text {
  scale = 10.pow(places)
  units = (numerator * scale).div_round(denominator, :half_even) else panic("a clip has a length")
  sign = if units < 0 { "-" } else { "" }
  "{sign}{units.abs() / scale}.{Int(units.abs() % scale).zero_pad(places)}"
}

fn warning(take text: Text) -> Label { Label { start: 0, end: 0, text } }

// An end also shows when dropouts are missing, which is told here if no other label explains it.
fn is_incomplete(segment: SegmentRecord, is_damaged: Bool) -> Bool {
  segment.start is none
    or segment.end is none
    or (not is_damaged and segment.dropouts.sum(loss => i128(loss.packets)) < segment.lost)
}

// A tab or a line break in a name would break up its label.
fn printable(name: Str) -> Text {
  var text = ""
  for char in name.chars {
    text.push_char(if Int(char) is 0..=0x1f | 0x7f..=0x9f { ' ' } else { char })
  }

  text
}
