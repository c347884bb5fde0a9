// Compares the labels with a slow model of the rules in README.md and NOTES.md. It shares nothing
// with the code that it checks.
import random
import ./labels { Choices }
import ./lines { Part }
import ./marker { Seconds }
import ./readback { read_labels }

// Times are counted in hundredths of a second, so that ties and limits come up often.
type Short = Int where 0 <= it <= 30
type Wobble = Int where -7 <= it <= 7
type Instant = Int where -10 <= it <= 300
type Begins = Int where 0 <= it <= 300
type Steps = List<(Short, Wobble)> where it.size <= 12  // the audio and the change in offset
data Gap { media: Instant, at: Instant, duration: Short, packets: Short }
type Gaps = List<Gap> where it.size <= 6

data Drawn { is_bo: Bool, at: Instant, steps: Steps, gaps: Gaps, has_start: Bool, has_end: Bool }
type Segments = List<Drawn> where it.size <= 4

fn Drawn.name(self) -> Text {
  if @is_bo { "bo" } else { "ann" }
}

// Returns each `media` and `at`, from the start to the end.
fn Drawn.points(self) -> List<(Int, Int)> {
  var points: List<(Int, Int)> = [(0, @at)]
  for (audio, wobble) in @steps + [(0, 0)] {
    (media, at) = points[points.size - 1]
    points.push((media + audio + 1, at + audio + 1 + wobble))
  }

  points
}

fn Drawn.anchors(self) -> List<(Int, Int)> {
  points = @points()
  points[(if @has_start { 0 } else { 1 })..points.size - (if @has_end { 0 } else { 1 })]
}

fn Drawn.markers(self, number: Int) -> List<Text> {
  (part, points, unit) = (Part { track: @name(), segment: number }, @points(), Seconds(0.01))
  var markers = @gaps.map(gap => {
    part.dropout(unit * gap.media, unit * gap.at, unit * gap.duration, gap.packets)
  })

  for index, (media, at) in points {
    if index == 0 {
      if @has_start { markers.push(part.start(unit * at)) }
    } else if index < points.size - 1 {
      markers.push(part.alignment(unit * media, unit * at))
    } else if @has_end {
      markers.push(part.end(unit * media, unit * at))
    }
  }

  markers
}

// Equal ratios of such small numbers are equal floats, and no others are.
data Ratio { over: Int, under: Int = 1 }

fn Ratio.value(self) -> F64 { F64(@over) / F64(@under) }

fn Ratio.text(self) -> Text {
  "{Seconds.from_ratio(@over, 100 * @under, :half_even) else never}"
}

fn lesser(a: Ratio, b: Ratio) -> Ratio {
  if b.value() < a.value() { b } else { a }
}

data Row { start: Ratio, end: Ratio, text: Text }

fn row(a: Ratio, b: Ratio, take text: Text) -> Row {
  Row { start: lesser(a, b), end: if b.value() < a.value() { a } else { b }, text }
}

fn plain_row(a: Int, b: Int, take text: Text) -> Row {
  row(Ratio { over: a }, Ratio { over: b }, text)
}

// Returns a row as it's counted from the recording's start, or none if it was over by then.
fn Row.counted(self, begins: Int?) -> Row? {
  time = begins else return self
  start = Ratio { ..@start, over: @start.over - time * @start.under }
  end = Ratio { ..@end, over: @end.over - time * @end.under }
  if start.over >= 0 { return row(start, end, @text) }
  if end.over <= 0 { return none }
  row(Ratio { over: 0 }, end, @text)
}

type Millis = Decimal(3)

fn shown(hundredths: Int) -> Millis { Millis(0.01) * hundredths }

fn moved(a: (Int, Int), b: (Int, Int)) -> Int { (b.1 - b.0) - (a.1 - a.0) }

fn slips(a: (Int, Int), b: (Int, Int)) -> Bool {
  b.1 <= a.1 or moved(a, b).abs() * 1000 > 5000 + (b.0 - a.0)
}

fn stretched(a: (Int, Int), b: (Int, Int), media: Int) -> Ratio {
  Ratio { over: a.1 * (b.0 - media) + b.1 * (media - a.0), under: b.0 - a.0 }
}

// Returns the clips and slips, each as its anchors.
fn divide(anchors: [(Int, Int)]) -> List<List<(Int, Int)>> {
  if anchors.size < 2 { return [] }
  if anchors.size == 2 { return [copy anchors] }
  for index in 1..anchors.size {
    if slips(anchors[index - 1], anchors[index]) {
      cut = max(index - 1, 1)
      return divide(anchors[..cut + 1]) + divide(anchors[cut..])
    }
  }

  (a, b) = (anchors[0], anchors[anchors.size - 1])
  errors = anchors.map(((media, at)) => (stretched(a, b, media).over - at * (b.0 - a.0)).abs())
  worst = errors.max() else 0
  if worst <= 2 * (b.0 - a.0) { return [copy anchors] }
  cut = errors.find(worst) else panic("it's one of them")
  divide(anchors[..cut + 1]) + divide(anchors[cut..])
}

fn placed(anchors: [(Int, Int)], media: Int, own: Int) -> Ratio {
  for piece in divide(anchors) {
    (a, b) = (piece[0], piece[piece.size - 1])
    if a.0 <= media <= b.0 { return stretched(a, b, media) }
  }

  Ratio { over: own }
}

// Whether a clip or slip puts any of this audio after a time.
fn any_after(anchors: [(Int, Int)], from: Int, to: Int, time: Int) -> Bool {
  for media in from..=to {
    if placed(anchors, media, time).value() > F64(time) { return true }
  }

  false
}

// Words the audio that a piece puts at the recording's start or later.
fn recorded_audio(a: (Int, Int), b: (Int, Int), begins: Int?) -> Text {
  (early, late) = if a.1 < b.1 { (a, b) } else { (b, a) }
  if begins is some(time) and early.1 < time < late.1 {
    over = early.0 * (late.1 - time) + late.0 * (time - early.1)
    cut = Millis.from_ratio(over, 100 * (late.1 - early.1), :half_even) else never
    return "{min(cut, shown(late.0))} to {max(cut, shown(late.0))}"
  }

  "{shown(a.0)} to {shown(b.0)}"
}

fn segment_rows(drawn: Drawn, number: Int, join: Int, least: Int, begins: Int?) -> List<Row> {
  (anchors, title) = (drawn.anchors(), "{drawn.name()}: segment {number}")
  var rows = divide(anchors).filter_map(piece => {
    (a, b) = (piece[0], piece[piece.size - 1])
    detail = if piece.size == 2 and slips(a, b) {
      "slipped {if moved(a, b) < 0 { "-" } else { "+" }}{shown(moved(a, b).abs())} s"
    } else {
      "speed {Ratio { over: 100 * (b.0 - a.0), under: b.1 - a.1 }.text()}"
    }

    plain_row(a.1, b.1, "{title}, audio {recorded_audio(a, b, begins)}, {detail}").counted(begins)
  })

  if not (drawn.has_start and drawn.has_end) and not drawn.markers(number).is_empty() {
    rows.push(plain_row(0, 0, "{title} is incomplete"))
  }

  var groups = List<List<Gap>>(), brief = List<Gap>(), brief_at: Ratio? = none
  for gap in drawn.gaps.sorted_by(gap => (gap.media, gap.duration, gap.at)) {
    near = groups.find_where(
      group => group.any(other => gap.media - other.media - other.duration <= join)
    )
    if near is some(index) { groups[index].push(gap) } else { groups.push([gap]) }
  }

  for group in groups {
    last = group.max_by(gap => gap.media + gap.duration) else panic("no group is empty")
    from = placed(anchors, group[0].media, group[0].at)
    to = placed(anchors, last.media + last.duration, last.at + last.duration)
    whole = row(from, to, "{drawn.name()}: lost {totals(group)}")
    is_recorded =
      begins is some(time) and any_after(anchors, group[0].media, last.media + last.duration, time)
    if whole.counted(begins) is none and not is_recorded { continue }
    lost = whole.counted(begins) else plain_row(0, 0, whole.text)
    if group.sum(gap => gap.duration) >= least {
      rows.push(lost)
    } else {
      brief.extend(group)
      if brief_at is none { brief_at = lost.start }
    }
  }

  if brief_at is some(at) {
    rows.push(row(at, at, "{title}, brief losses {totals(brief)}"))
  }

  rows
}

fn totals(gaps: [Gap]) -> Text {
  "{shown(gaps.sum(gap => gap.duration))} s, packets {gaps.sum(gap => gap.packets)}"
}

// A hole runs from one place to the next, if no segment has a place at or beyond both of its ends.
fn away_rows(name: Str, segments: [Drawn], least: Int) -> List<Row> {
  each_has =
    segments.filter(drawn => drawn.name() == name).map(drawn => drawn.anchors().map(a => a.1))
  places = each_has.flat_map(own => own).sorted()
  var rows = List<Row>()
  for index in 1..places.size {
    (from, to) = (places[index - 1], places[index])
    is_covered = each_has.any(own => own.any(at => at <= from) and own.any(at => at >= to))
    if not is_covered and to - from >= max(least, 1) {
      rows.push(plain_row(from, to, "{name}: away"))
    }
  }

  rows
}

test "the labels are the model's, in any order of the markers" (
  segments: Segments,
  join: Short,
  least: Short,
  from: Begins,
  seed: u32,
) {
  begins: Int? = each(none, from)
  var markers = List<Text>()
  var rows = (away_rows("ann", segments, least) + away_rows("bo", segments, least)).filter_map(
    away => away.counted(begins)
  )
  for index, drawn in segments {
    markers.append(drawn.markers(index + 1))
    rows.append(segment_rows(drawn, index + 1, join, least, begins))
  }

  var rng = random.new(seed)
  rng.shuffle(edit markers)

  rows.sort_by(row => (row.start.value(), row.end.value(), row.text[..]))
  choices = Choices { join: 10ms * join, min: 10ms * least, from: begins.map(time => 10ms * time) }
  expect read_labels(markers, choices).map(label => label.line())
    == rows.map(row => "{row.start.text()}\t{row.end.text()}\t{row.text}\n")
}
