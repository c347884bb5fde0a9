// Turns a session's markers into the lines of an Audacity label track.
import ./losses { Burst, losses_of }
import ./options { default_join, default_min }
import ./place { Place, is_over }
import ./layout { Kind, Layout, offset_change }
import ./session_record { Anchor, SessionRecord, SegmentRecord }
import ./stretch { Stretch }

pub data Label { start: Place, end: Place, text: Text }

pub fn Label.line(self) -> Text { "{@start.rounded()}\t{@end.rounded()}\t{@text}\n" }

fn Label.is_before(self, other: Label) -> Bool {
  by_start = @start.compare(other.start)
  if by_start != 0 { return by_start < 0 }
  by_end = @end.compare(other.end)
  if by_end != 0 { by_end < 0 } else { @text < other.text }
}

// Which labels are wanted.
pub data Choices {
  guest: Text? = none,
  join: Duration = default_join,
  min: Duration = default_min,
  from: Duration? = none,  // where the recording begins. Unlike 0s, none keeps times below zero.
}

spec fn has_no_negative_time(labels: [Label]) -> Bool {
  every label in labels {
    not label.start.is_negative() and not label.end.is_negative()
  }
}

// Returns the labels in the order that they're printed.
pub fn labels_of(record: SessionRecord, choices: Choices) -> List<Label> {
  // A session's damage is always told, whatever is chosen.
  claim if record.dropped > 0 { result.has(warning("markers dropped: {record.dropped}")) }
  claim if record.unreadable > 0 { result.has(warning("unreadable lines: {record.unreadable}")) }

  // Nothing is labeled before the recording begins.
  claim choices.from is none or has_no_negative_time(result)

  var labels = List<Label>()
  if record.dropped > 0 { labels.push(warning("markers dropped: {record.dropped}")) }
  if record.unreadable > 0 {
    labels.push(warning("unreadable lines: {record.unreadable}"))
  }

  is_damaged = not labels.is_empty()
  for guest, segments in record.guests {
    if choices.guest is some(wanted) and wanted != guest { continue }
    add_guest(printable(guest), segments, choices, is_damaged, edit labels)
  }

  labels.sort_with((one, other) => one.is_before(other))
  labels
}

fn add_guest(
  name: Str,
  segments: Map<Int, SegmentRecord>,
  choices: Choices,
  is_damaged: Bool,
  edit labels: List<Label>,
) {
  // It takes no label away, and tells of each segment that lacks its start or its end.
  claim (old labels).is_prefix_of(labels)
  claim every number, segment in segments {
    if segment.start is none or segment.end is none { labels.has(incomplete_label(name, number)) }
  }

  claim if choices.from is not none and has_no_negative_time(old labels) {
    has_no_negative_time(labels)
  }

  var covered = List<(Int, Int)>()
  for number, segment in segments {
    title = "{name}: segment {number}"
    if is_incomplete(segment, is_damaged) { labels.push(incomplete_label(name, number)) }

    layout = Layout.of(segment)
    if layout.extent() is some(span) { covered.push(span) }

    for piece in layout.pieces {
      stretch = layout.stretch_of(piece)
      if is_over(Place(stretch.first.at), Place(stretch.last.at), choices.from) { continue }
      labels.push(piece_label(title, piece.kind, stretch, choices.from))
    }

    losses = losses_of(segment.dropouts, choices.join, choices.min, burst => {
      is_loss_over(burst, layout, choices.from)
    })

    for burst in losses.long {
      labels.push(loss_label("{name}: lost", burst, layout, choices.from))
    }

    if losses.brief is some(burst) {
      label = loss_label("{title}, brief losses", burst, layout, choices.from)
      labels.push(Label { ..label, end: label.start })
    }
  }

  for (left, back) in holes(covered) {
    if back - left < choices.min.micros() { continue }
    if is_over(Place(left), Place(back), choices.from) { continue }
    labels.push(spanning(Place(left), Place(back), choices.from, "{name}: away"))
  }
}

fn incomplete_label(name: Str, number: Int) -> Label {
  warning("{name}: segment {number} is incomplete")
}

// Returns what lies between some spans, which may overlap, and is in none of them.
fn holes(spans: [(Int, Int)]) -> List<(Int, Int)> {
  in_order = spans.sorted()
  (first, _) = in_order.first() else return []
  var found = List<(Int, Int)>(), reached = first
  for (from, to) in in_order {
    if from > reached { found.push((reached, from)) }
    reached = max(reached, to)
  }

  found
}

fn spanning(one: Place, other: Place, from: Duration?, take text: Text) -> Label {
  (start, end) = if one.compare(other) <= 0 { (one, other) } else { (other, one) }
  Label { start: start.since(from), end: end.since(from), text }
}

// A slip that goes backward can put both ends before the recording, and some of the rest in it.
fn is_loss_over(burst: Burst, layout: Layout, from: Duration?) -> Bool {
  time = from else return false
  (one, other) = burst.ends_in(layout)
  is_over(one, other, time)
    and not layout.turns_after(burst.first.media, burst.furthest.end(), time)
}

fn loss_label(title: Str, burst: Burst, layout: Layout, from: Duration?) -> Label {
  (one, other) = burst.ends_in(layout)
  spanning(one, other, from, "{title} {in_seconds(burst.duration)} s, packets {burst.packets}")
}

fn piece_label(title: Str, kind: Kind, stretch: Stretch, from: Duration?) -> Label {
  Stretch { first, last } = stretch
  detail = match kind {
    :clip => "speed {decimal(stretch.audio(), stretch.length(), 6)}"
    :slip => {
      change = in_seconds(offset_change(first, last))
      "slipped {if change.starts_with("-") { "" } else { "+" }}{change} s"
    }
  }

  audio = "audio {audio_edge(stretch, first, from)} to {audio_edge(stretch, last, from)}"
  spanning(Place(first.at), Place(last.at), from, "{title}, {audio}, {detail}")
}

// Returns the audio at one end of a stretch that isn't over, or at the cut if that end is before
// the recording. In a slip that goes backward, it's the last of the audio that's cut off.
fn audio_edge(stretch: Stretch, end: Anchor, from: Duration?) -> Text {
  if from is some(time) and end.at < time.micros() {
    return with_point(nearest(stretch.media_at(time.micros()), i128(stretch.length()) * 1000), 3)
  }

  in_seconds(end.media)
}

fn in_seconds(micros: i128) -> Text { decimal(micros, 1_000_000, 3) }

// Returns a ratio to this many places.
fn decimal(numerator: i128, denominator: Int, places: Int) -> Text {
  with_point(nearest(numerator * 10.pow(places), denominator), places)
}

fn nearest(numerator: i128, denominator: i128) -> i128 {
  numerator.div_round(denominator, :half_even) else panic("a clip or a cut slip has a length")
}

// Returns a count of thousandths, say, as a number with three places.
fn with_point(units: i128, places: Int) -> Text {
  scale = 10.pow(places)
  sign = if units < 0 { "-" } else { "" }
  "{sign}{units.abs() / scale}.{Int(units.abs() % scale).zero_pad(places)}"
}

fn warning(take text: Text) -> Label { Label { start: Place(0), end: Place(0), text } }

// An end also shows when dropouts are missing, which is told here if no other label explains it.
fn is_incomplete(segment: SegmentRecord, is_damaged: Bool) -> Bool {
  segment.start is none
    or segment.end is none
    or (not is_damaged and segment.dropouts.sum(loss => i128(loss.packets)) < segment.lost)
}

// A tab or a line break in a name would break up its label.
fn printable(name: Str) -> Text {
  var text = ""
  for char in name.chars {
    text.push_char(if Int(char) is 0..=0x1f | 0x7f..=0x9f { ' ' } else { char })
  }

  text
}
