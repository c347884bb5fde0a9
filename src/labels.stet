// Turns a session's markers into the lines of an Audacity label track.
import ./layout { Layout }
import ./losses { losses_of }
import ./options { default_join, default_min }
import ./place { Place }
import ./recorded { Times }
import ./session_record { SegmentRecord, SessionRecord }
import ./wording

pub data Label { start: Place, end: Place, text: Text }

fn Label.at(times: Times, take text: Text) -> Label {
  Label { start: times.start, end: times.end, text }
}

pub fn Label.line(self) -> Text { "{@start.rounded()}\t{@end.rounded()}\t{@text}\n" }

fn Label.is_before(self, other: Label) -> Bool {
  by_start = @start.compare(other.start)
  if by_start != 0 { return by_start < 0 }
  by_end = @end.compare(other.end)
  if by_end != 0 { by_end < 0 } else { @text < other.text }
}

// Which labels are wanted.
pub data Choices {
  guest: Text? = none,
  join: Duration = default_join,
  min: Duration = default_min,
  from: Duration? = none,  // where the recording begins. Unlike 0s, none keeps times below zero.
}

spec fn has_no_negative_time(labels: [Label]) -> Bool {
  every label in labels {
    not label.start.is_negative() and not label.end.is_negative()
  }
}

// Returns the labels in the order that they're printed.
pub fn labels_of(record: SessionRecord, choices: Choices) -> List<Label> {
  // A session's damage is always told, whatever is chosen.
  claim if record.dropped > 0 { result.has(warning("markers dropped: {record.dropped}")) }
  claim if record.unreadable > 0 { result.has(warning("unreadable lines: {record.unreadable}")) }

  // Nothing is labeled before the recording begins.
  claim choices.from is none or has_no_negative_time(result)

  var labels = List<Label>()
  if record.dropped > 0 { labels.push(warning("markers dropped: {record.dropped}")) }
  if record.unreadable > 0 {
    labels.push(warning("unreadable lines: {record.unreadable}"))
  }

  is_damaged = not labels.is_empty()
  for guest, segments in record.guests {
    if choices.guest is some(wanted) and wanted != guest { continue }
    add_guest(wording.printable(guest), segments, choices, is_damaged, edit labels)
  }

  labels.sort_with((one, other) => one.is_before(other))
  labels
}

fn add_guest(
  name: Str,
  segments: Map<Int, SegmentRecord>,
  choices: Choices,
  is_damaged: Bool,
  edit labels: List<Label>,
) {
  // It takes no label away, and tells of each segment that lacks its start or its end.
  claim (old labels).is_prefix_of(labels)
  claim every number, segment in segments {
    if segment.start is none or segment.end is none { labels.has(incomplete_label(name, number)) }
  }

  claim if choices.from is not none and has_no_negative_time(old labels) {
    has_no_negative_time(labels)
  }

  var covered = List<(Int, Int)>()
  for number, segment in segments {
    title = "{name}: segment {number}"
    if is_incomplete(segment, is_damaged) { labels.push(incomplete_label(name, number)) }

    layout = Layout.of(segment)
    if layout.extent() is some(span) { covered.push(span) }

    for piece in layout.pieces {
      stretch = layout.stretch_of(piece)
      left = recorded.remainder_of(stretch, choices.from) else continue
      labels.push(Label.at(left.times, "{title}, {wording.piece(piece.kind, stretch, left)}"))
    }

    losses = losses_of(segment.dropouts, choices.join, choices.min, burst => {
      recorded.is_loss_over(burst, layout, choices.from)
    })

    for burst in losses.long {
      times = recorded.times_of_loss(burst, layout, choices.from)
      labels.push(Label.at(times, "{name}: lost {wording.totals(burst)}"))
    }

    if losses.brief is some(burst) {
      start = recorded.times_of_loss(burst, layout, choices.from).start
      labels.push(Label {
        start,
        end: start,
        text: "{title}, brief losses {wording.totals(burst)}",
      })
    }
  }

  for (left, back) in holes(covered) {
    if back - left < choices.min.micros() { continue }
    times = recorded.between(left, back, choices.from) else continue
    labels.push(Label.at(times, "{name}: away"))
  }
}

fn incomplete_label(name: Str, number: Int) -> Label {
  warning("{name}: segment {number} is incomplete")
}

// Returns what lies between some spans, which may overlap, and is in none of them.
fn holes(spans: [(Int, Int)]) -> List<(Int, Int)> {
  in_order = spans.sorted()
  (first, _) = in_order.first() else return []
  var found = List<(Int, Int)>(), reached = first
  for (from, to) in in_order {
    if from > reached { found.push((reached, from)) }
    reached = max(reached, to)
  }

  found
}

fn warning(take text: Text) -> Label { Label { start: Place(0), end: Place(0), text } }

// An end also shows when dropouts are missing, which is told here if no other label explains it.
fn is_incomplete(segment: SegmentRecord, is_damaged: Bool) -> Bool {
  segment.start is none
    or segment.end is none
    or (not is_damaged and segment.dropouts.sum(loss => i128(loss.packets)) < segment.lost)
}
