import ./lines { Part, ann, overflow, session }
import ./marker { Seconds }
import ./recording { SessionPicker }

const bo = Part { track: "bo" }

// Returns the lines that a session with these markers gives, with an arrow for each tab.
fn printed(markers: [Text], choices: Choices = Choices {}) -> List<Text> {
  var picker = SessionPicker.new(none)
  for line in [session] + markers { picker.add_line(line) }
  recording = picker.recording else panic("there's a session")
  labels_of(recording, choices).map(label => label.line().trim_suffix("\n").replace("\t", "→"))
}

// Returns the text of each label that's at 0 and has no length.
fn warnings(markers: [Text], choices: Choices = Choices {}) -> List<Text> {
  printed(markers, choices).filter_map(line => Text(try line.strip_prefix("0.000000→0.000000→")))
}

test "a segment that lacks its start or its end is incomplete" {
  marker = each(ann.start(1), ann.end(1, 2), ann.alignment(1, 2), ann.dropout(1, 2, 0.2, 10))
  expect warnings([marker] + bo.runs(1, 2)) == ["ann: segment 1 is incomplete"]
}

test "a session's damage is told whichever guest is chosen" {
  markers = [overflow(Int.max_value()), "?", ann.start(1), overflow(3), ""] + bo.runs(1, 2)
  expect warnings(markers, Choices { guest: "bo" })
    == ["markers dropped: 9223372036854775810", "unreadable lines: 2"]
}

test "an end that counts packets which no dropout has never looks complete" {
  markers = [ann.start(1), ann.dropout(1, 2, 0.2, 10)]
  expect warnings(markers + [ann.end(5, 6, lost: 10)]).is_empty()
  expect warnings(markers + [ann.end(5, 6, lost: 11)]) == ["ann: segment 1 is incomplete"]
  expect warnings(markers + [ann.end(5, 6, lost: 11), overflow(1)]) == ["markers dropped: 1"]
}

test "control characters in a name become spaces" {
  track = "a\tb\r\n\u{0}\u{1f}~\u{7f}\u{9f}\u{a0}é"
  expect warnings([Part { track }.start(1)], Choices { guest: track })
    == ["a b    ~  \u{a0}é: segment 1 is incomplete"]
}

// Returns the markers of a segment with these anchors.
fn anchored(anchors: [(Seconds, Seconds)]) -> List<Text> {
  (end_media, end_at) = anchors[anchors.size - 1]
  [ann.start(anchors[0].1), ann.end(end_media, end_at)]
    + anchors[1..anchors.size - 1].map(((media, at)) => ann.alignment(media, at))
}

test "a clip is cut where it would put an anchor over 20 ms out" {
  expect printed(anchored([(0, 0), (100, each(100.02, 99.98)), (200, 200)]))
    == ["0.000000→200.000000→ann: segment 1, audio 0.000 to 200.000, speed 1.000000"]
  expect printed(anchored([(0, 0), (100, each(100.020001, 99.979999)), (200, 200)])).size == 2
  expect printed(anchored([(0, 0), (100, 100.03), (200, 200)])) == [
    "0.000000→100.030000→ann: segment 1, audio 0.000 to 100.000, speed 0.999700",
    "100.030000→200.000000→ann: segment 1, audio 100.000 to 200.000, speed 1.000300",
  ]
}

test "the cut is at the worst anchor, or the earliest of those" {
  (second, cut) = each((Seconds(200.03), "100.030000"), (200.030001, "200.030001"))
  labels = printed(anchored([(0, 0), (100, 100.03), (200, second), (300, 300)]))
  expect labels.size == 2 and labels[1].starts_with(cut)
}

test "offsets that differ by over 50 ms and 0.1% are a slip" {
  (at, detail) = each(
    (Seconds(10.06), "speed 0.994036"),
    (10.060001, "slipped +0.060 s"),
    (9.94, "speed 1.006036"),
    (9.939999, "slipped -0.060 s"),
  )
  expect printed(anchored([(0, 0), (10, at)]))
    == ["0.000000→{at}→ann: segment 1, audio 0.000 to 10.000, {detail}"]
}

test "so is a place that doesn't go forward, and the lesser time comes first" {
  expect printed(anchored([(0, 1), (0.01, 1), (2, -0.5)])) == [
    "-0.500000→1.000000→ann: segment 1, audio 0.010 to 2.000, slipped -3.490 s",
    "1.000000→1.000000→ann: segment 1, audio 0.000 to 0.010, slipped -0.010 s",
  ]
}

test "a segment with no audio divides nothing by zero" {
  expect printed(anchored([(0, 1), (0, 1)]))
    == ["1.000000→1.000000→ann: segment 1, audio 0.000 to 0.000, slipped +0.000 s"]
  expect printed(anchored([(0, 1), (0, 1.03)]))
    == ["1.000000→1.030000→ann: segment 1, audio 0.000 to 0.000, speed 0.000000"]
}

test "a tie is rounded to the even digit" {
  expect [500, 501, 1500, 2500, -500, -1500, 999_500].map(micros => in_seconds(micros))
    == ["0.000", "0.001", "0.002", "0.002", "0.000", "-0.002", "1.000"]
  expect printed(anchored([(0, 0), (2.000001, 2)]))[0].ends_with("speed 1.000000")
  expect printed(anchored([(0, 0), (2.000003, 2)]))[0].ends_with("speed 1.000002")
}

fn absences(markers: [Text], choices: Choices = Choices {}) -> List<Text> {
  printed(markers, choices).filter(line => line.ends_with("away"))
}

test "a guest is away for 100 ms or more, and never between segments that touch" {
  second = Part { segment: 2 }
  expect absences(ann.runs(2.1, 3) + second.runs(1, 2)) == ["2.000000→2.100000→ann: away"]
  expect absences(ann.runs(2.099999, 3) + second.runs(1, 2)).is_empty()
  expect absences(ann.runs(2, 3) + second.runs(1, 2), Choices { min: 0s }).is_empty()
}

test "a segment covers from its least place to its greatest, however few anchors it has" {
  markers = anchored([(0, 5), (1, 3), (2, 9), (3, 6)])
    + [Part { segment: 2 }.start(1), Part { segment: 3 }.end(4, 12)]
    + [Part { segment: 4 }.dropout(1, 10, 0.2, 10)]
  expect absences(markers) == ["1.000000→3.000000→ann: away", "9.000000→12.000000→ann: away"]
}
