// Turns a session's markers into the lines of an Audacity label track.
import ./layout { Layout }
import ./losses { losses_of }
import ./options { default_join, default_min }
import ./place { Place }
import ./recorded { Times }
import ./session_record { Loss, SegmentRecord, SessionRecord }
import ./wording

pub data Label { start: Place, end: Place, text: Text }

fn Label.at(times: Times, take text: Text) -> Label {
  Label { start: times.start, end: times.end, text }
}

pub fn Label.line(self) -> Text { "{@start.rounded()}\t{@end.rounded()}\t{@text}\n" }

fn Label.is_before(self, other: Label) -> Bool {
  by_start = @start.compare(other.start)
  if by_start != 0 { return by_start < 0 }
  by_end = @end.compare(other.end)
  if by_end != 0 { by_end < 0 } else { @text < other.text }
}

// Which labels are wanted.
pub data Choices {
  guest: Text? = none,
  join: Duration = default_join,
  min: Duration = default_min,
  from: Duration? = none,  // where the recording begins. Unlike 0s, none keeps times below zero.
}

spec fn has_no_negative_time(labels: [Label]) -> Bool {
  every label in labels {
    not label.start.is_negative() and not label.end.is_negative()
  }
}

// Returns the labels in the order that they're printed.
pub fn labels_of(record: SessionRecord, choices: Choices) -> List<Label> {
  // A session's damage is always told, whatever is chosen.
  claim if record.dropped > 0 { result.has(warning("markers dropped: {record.dropped}")) }
  claim if record.unreadable > 0 { result.has(warning("unreadable lines: {record.unreadable}")) }

  // Nothing is labeled before the recording begins.
  claim choices.from is none or has_no_negative_time(result)

  var labels = List<Label>()
  if record.dropped > 0 { labels.push(warning("markers dropped: {record.dropped}")) }
  if record.unreadable > 0 {
    labels.push(warning("unreadable lines: {record.unreadable}"))
  }

  is_damaged = not labels.is_empty()
  for guest, segments in record.guests {
    if choices.guest is some(wanted) and wanted != guest { continue }
    add_guest(wording.printable(guest), segments, choices, is_damaged, edit labels)
  }

  labels.sort_with((one, other) => one.is_before(other))
  labels
}

fn add_guest(
  name: Str,
  segments: Map<Int, SegmentRecord>,
  choices: Choices,
  is_damaged: Bool,
  edit labels: List<Label>,
) {
  // It takes no label away, and tells of each segment that lacks its start or its end.
  claim (old labels).is_prefix_of(labels)
  claim every number, segment in segments {
    if segment.start is none or segment.end is none { labels.has(incomplete_label(name, number)) }
  }

  claim if choices.from is not none and has_no_negative_time(old labels) {
    has_no_negative_time(labels)
  }

  var extents = List<(Int, Int)>()
  for number, segment in segments {
    if is_incomplete(segment, is_damaged) { labels.push(incomplete_label(name, number)) }

    layout = Layout.of(segment)
    if layout.extent() is some(extent) { extents.push(extent) }
    add_pieces(name, number, layout, choices.from, edit labels)
    add_losses(name, number, segment.dropouts, layout, choices, edit labels)
  }

  add_absences(name, extents, choices, edit labels)
}

fn add_pieces(name: Str, number: Int, layout: Layout, from: Duration?, edit labels: List<Label>) {
  for piece in layout.pieces {
    whole = layout.stretch_of(piece)
    left = recorded.remainder_of(whole, from) else continue
    labels.push(Label.at(left.times, wording.piece(name, number, piece.kind, whole, left)))
  }
}

fn add_losses(
  name: Str,
  number: Int,
  dropouts: [Loss],
  layout: Layout,
  choices: Choices,
  edit labels: List<Label>,
) {
  losses = losses_of(dropouts, choices.join, choices.min, burst => {
    recorded.is_loss_over(burst, layout, choices.from)
  })

  for burst in losses.long {
    times = recorded.times_of_loss(burst, layout, choices.from)
    labels.push(Label.at(times, wording.loss(name, burst)))
  }

  if losses.brief is some(burst) {
    start = recorded.times_of_loss(burst, layout, choices.from).start
    labels.push(Label { start, end: start, text: wording.brief_losses(name, number, burst) })
  }
}

// `extents` are the parts of the timeline that the guest's segments cover.
fn add_absences(name: Str, extents: [(Int, Int)], choices: Choices, edit labels: List<Label>) {
  for (left, back) in holes(extents) {
    if back - left < choices.min.micros() { continue }
    times = recorded.between(left, back, choices.from) else continue
    labels.push(Label.at(times, "{name}: away"))
  }
}

fn incomplete_label(name: Str, number: Int) -> Label {
  warning("{name}: segment {number} is incomplete")
}

// Returns what lies between some extents, which may overlap, and is in none of them.
fn holes(extents: [(Int, Int)]) -> List<(Int, Int)> {
  in_order = extents.sorted()
  (first, _) = in_order.first() else return []
  var found = List<(Int, Int)>(), reached = first
  for (from, to) in in_order {
    if from > reached { found.push((reached, from)) }
    reached = max(reached, to)
  }

  found
}

fn warning(take text: Text) -> Label { Label { start: Place(0), end: Place(0), text } }

// An end also shows when dropouts are missing, which is told here if no other label explains it.
fn is_incomplete(segment: SegmentRecord, is_damaged: Bool) -> Bool {
  segment.start is none
    or segment.end is none
    or (not is_damaged and segment.dropouts.sum(loss => i128(loss.packets)) < segment.lost)
}
