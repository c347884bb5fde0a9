import ./lines { Part, ann, overflow }
import ./marker { Seconds }
import ./readback { read_labels }

const bo = Part { track: "bo" }

// Returns the lines that a session with these markers gives, with an arrow for each tab.
fn printed(markers: [Text], choices: Choices = Choices {}) -> List<Text> {
  read_labels(markers, choices).map(label => label.line().trim_suffix("\n").replace("\t", "→"))
}

// Returns the text of each label that's at 0 and has no length.
fn warnings(markers: [Text], choices: Choices = Choices {}) -> List<Text> {
  printed(markers, choices).filter_map(line => Text(try line.strip_prefix("0.000000→0.000000→")))
}

test "a segment that lacks its start or its end is incomplete" {
  marker = each(ann.start(1), ann.end(1, 2), ann.alignment(1, 2), ann.dropout(1, 2, 0.2, 10))
  expect warnings([marker] + bo.runs(1, 2)) == ["ann: segment 1 is incomplete"]
}

test "a session's damage is told whichever guest is chosen" {
  markers = [overflow(Int.max_value()), "?", ann.start(1), overflow(3), ""] + bo.runs(1, 2)
  expect warnings(markers, Choices { guest: "bo" })
    == ["markers dropped: 9223372036854775810", "unreadable lines: 2"]
}

test "an end that counts packets which no dropout has never looks complete" {
  markers = [ann.start(1), ann.dropout(1, 2, 0.2, 10)]
  expect warnings(markers + [ann.end(5, 6, lost: 10)]).is_empty()
  expect warnings(markers + [ann.end(5, 6, lost: 11)]) == ["ann: segment 1 is incomplete"]
  expect warnings(markers + [ann.end(5, 6, lost: 11), overflow(1)]) == ["markers dropped: 1"]
}

test "control characters in a name become spaces" {
  track = "a\tb\r\n\u{0}\u{1f}~\u{7f}\u{9f}\u{a0}é"
  expect warnings([Part { track }.start(1)], Choices { guest: track })
    == ["a b    ~  \u{a0}é: segment 1 is incomplete"]
}

// Returns the markers of a segment with these anchors.
fn anchored(anchors: [(Seconds, Seconds)]) -> List<Text> {
  (end_media, end_at) = anchors[anchors.size - 1]
  [ann.start(anchors[0].1), ann.end(end_media, end_at)]
    + anchors[1..anchors.size - 1].map(((media, at)) => ann.alignment(media, at))
}

test "a clip is cut where it would put an anchor over 20 ms out" {
  expect printed(anchored([(0, 0), (100, each(100.02, 99.98)), (200, 200)]))
    == ["0.000000→200.000000→ann: segment 1, audio 0.000 to 200.000, speed 1.000000"]
  expect printed(anchored([(0, 0), (100, each(100.020001, 99.979999)), (200, 200)])).size == 2
  expect printed(anchored([(0, 0), (100, 100.03), (200, 200)])) == [
    "0.000000→100.030000→ann: segment 1, audio 0.000 to 100.000, speed 0.999700",
    "100.030000→200.000000→ann: segment 1, audio 100.000 to 200.000, speed 1.000300",
  ]
}

test "the cut is at the worst anchor, or the earliest of those" {
  (second, cut) = each((Seconds(200.03), "100.030000"), (200.030001, "200.030001"))
  labels = printed(anchored([(0, 0), (100, 100.03), (200, second), (300, 300)]))
  expect labels.size == 2 and labels[1].starts_with(cut)
}

test "offsets that differ by over 50 ms and 0.1% are a slip" {
  (at, detail) = each(
    (Seconds(10.06), "speed 0.994036"),
    (10.060001, "slipped +0.060 s"),
    (9.94, "speed 1.006036"),
    (9.939999, "slipped -0.060 s"),
  )
  expect printed(anchored([(0, 0), (10, at)]))
    == ["0.000000→{at}→ann: segment 1, audio 0.000 to 10.000, {detail}"]
}

test "a place that doesn't go forward is a slip, and the lesser time comes first" {
  expect printed(anchored([(0, 1), (0.01, 1), (2, -0.5)])) == [
    "-0.500000→1.000000→ann: segment 1, audio 0.010 to 2.000, slipped -3.490 s",
    "1.000000→1.000000→ann: segment 1, audio 0.000 to 0.010, slipped -0.010 s",
  ]
}

test "a segment with no audio divides nothing by zero" {
  expect printed(anchored([(0, 1), (0, 1)]))
    == ["1.000000→1.000000→ann: segment 1, audio 0.000 to 0.000, slipped +0.000 s"]
  expect printed(anchored([(0, 1), (0, 1.03)]))
    == ["1.000000→1.030000→ann: segment 1, audio 0.000 to 0.000, speed 0.000000"]
}

test "a tie in a speed is rounded to the even digit" {
  expect printed(anchored([(0, 0), (2.000001, 2)]))[0].ends_with("speed 1.000000")
  expect printed(anchored([(0, 0), (2.000003, 2)]))[0].ends_with("speed 1.000002")
}

fn absences(markers: [Text], choices: Choices = Choices {}) -> List<Text> {
  printed(markers, choices).filter(line => line.ends_with("away"))
}

test "a guest is away for 100 ms or more, and never between segments that touch" {
  second = Part { segment: 2 }
  expect absences(ann.runs(2.1, 3) + second.runs(1, 2)) == ["2.000000→2.100000→ann: away"]
  expect absences(ann.runs(2.099999, 3) + second.runs(1, 2)).is_empty()
  expect absences(ann.runs(2, 3) + second.runs(1, 2), Choices { min: 0s }).is_empty()
}

test "a segment covers from its least place to its greatest, however few anchors it has" {
  markers = anchored([(0, 5), (1, 3), (2, 9), (3, 6)])
    + [Part { segment: 2 }.start(1), Part { segment: 3 }.end(4, 12)]
    + [Part { segment: 4 }.dropout(1, 10, 0.2, 10)]
  expect absences(markers) == ["1.000000→3.000000→ann: away", "9.000000→12.000000→ann: away"]
}

test "a corrected wall clock doesn't cut a clip, and a loss is stretched with it" {
  markers = [
    ann.start(2),
    ann.alignment(300.03, 302.01, jump: 3600),
    ann.dropout(450.045, 452.01, 0.2, 10),
    ann.end(600.06, 602, lost: 10),
  ]
  expect printed(markers) == [
    "2.000000→602.000000→ann: segment 1, audio 0.000 to 600.060, speed 1.000100",
    "452.000000→452.199980→ann: lost 0.200 s, packets 10",
  ]
}

test "a loss is stretched with a slip too, whatever order the markers are in" {
  var left = anchored([(0, 0), (1, 1), (5, 8), (7, 10), (6, 9)]) + [ann.dropout(3, 3, 0.1, 5)]
  var markers = List<Text>()
  while not left.is_empty() { markers.push(left.remove(each(0..left.size))) }
  expect printed(markers) == [
    "0.000000→1.000000→ann: segment 1, audio 0.000 to 1.000, speed 1.000000",
    "1.000000→8.000000→ann: segment 1, audio 1.000 to 5.000, slipped +3.000 s",
    "4.500000→4.675000→ann: lost 0.100 s, packets 5",
    "8.000000→9.000000→ann: segment 1, audio 5.000 to 6.000, speed 1.000000",
  ]
}

fn loss_lines(markers: [Text], choices: Choices = Choices {}) -> List<Text> {
  printed(markers, choices).filter(line => line.contains("packets"))
}

test "each end of a loss is placed by itself, and the lesser comes first" {
  (media, times) = each(
    (Seconds(-0.1), "50.000000→10.100000"),  // It begins before the first anchor,
    (0, "10.000000→10.200000"),
    (1.9, "11.900000→11.900000"),
    (3, "11.000000→10.800000"),  // is in a slip that goes back,
    (3.8, "10.200000→10.000000"),
    (3.9, "10.100000→50.200000"),  // or ends after the last.
  )
  (one, some(other)) = times.cut_text("→") else panic("there are two times")
  expect loss_lines(anchored([(0, 10), (2, 12), (4, 10)]) + [ann.dropout(media, 50, 0.2, 10)])
    == ["{min(one, other)}→{max(one, other)}→ann: lost 0.200 s, packets 10"]
}

test "a dropout that lies within another doesn't cut their label short" {
  markers = [ann.dropout(1, 1, 5, 250), ann.dropout(2, 2, 0.02, 1), ann.dropout(6.5, 6.5, 0, 1)]
  expect loss_lines(markers[..2]) == ["1.000000→6.000000→ann: lost 5.020 s, packets 251"]
  expect loss_lines(markers) == ["1.000000→6.500000→ann: lost 5.020 s, packets 252"]
}

test "dropouts of different segments never share a label" {
  markers = [ann, Part { segment: 2 }, bo].map(part => part.dropout(1, 1, 0.06, 3))
  expect loss_lines(markers) == [
    "1.000000→1.000000→ann: segment 1, brief losses 0.060 s, packets 3",
    "1.000000→1.000000→ann: segment 2, brief losses 0.060 s, packets 3",
    "1.000000→1.000000→bo: segment 1, brief losses 0.060 s, packets 3",
  ]
}

test "a place is sorted exactly, and then rounded to the even microsecond" {
  markers =
    anchored([(0, 0), (4, 2)]) + [ann.dropout(0.000001, 0, 0.200002, 10), bo.dropout(0, 0, 1, 50)]
  expect loss_lines(markers) == [
    "0.000000→1.000000→bo: lost 1.000 s, packets 50",
    "0.000000→0.100002→ann: lost 0.200 s, packets 10",
  ]
}

test "the largest numbers that a marker can have are exact" {
  most = Seconds.units(1 << 60)
  markers = anchored([(0, -most), (most, most)])
    + List.filled(9, ann.dropout(1, most, most, Int.max_value()))
  expect printed(markers) == [
    "-1152921504606.846976→1152921504606.846976→ann: segment 1, audio 0.000 to 1152921504606.847, slipped +1152921504606.847 s",
    "-1152921504604.846976→2305843009213.693952→ann: lost 10376293541461.623 s, packets 83010348331692982263",
  ]
}

test "only --from cuts off what's before zero" {
  markers = ann.runs(-1, 2)
  expect printed(markers)
    == ["-1.000000→2.000000→ann: segment 1, audio 0.000 to 3.000, speed 1.000000"]
  expect printed(markers, Choices { from: 0s })
    == ["0.000000→2.000000→ann: segment 1, audio 1.000 to 3.000, speed 1.000000"]
}

test "a slip with no length is kept whole if it's just at --from" {
  markers = anchored([(0, 1), (2, 1)])
  expect printed(markers, Choices { from: 1s })
    == ["0.000000→0.000000→ann: segment 1, audio 0.000 to 2.000, slipped -2.000 s"]
  expect printed(markers, Choices { from: 1s + 1us }).is_empty()
}

test "a slip that goes backward is over at its greater place" {
  markers = anchored([(0, 10), (2, 6)])
  expect printed(markers, Choices { from: 9s })
    == ["0.000000→1.000000→ann: segment 1, audio 0.000 to 0.500, slipped -6.000 s"]
  expect printed(markers, Choices { from: 10s }).is_empty()
}

test "the audio at a cut is rounded once, to the even digit" {
  // A microsecond of this slip has a tenth of one of audio.
  markers = anchored([(0, 0), (1, 10)])
  (from, audio) = each((5ms, "0.000"), (5001us, "0.001"), (14_999us, "0.001"), (15ms, "0.002"))
  expect printed(markers, Choices { from })[0].ends_with("{audio} to 1.000, slipped +9.000 s")
}

test "--min judges an absence by the whole, however little is left" {
  markers = ann.runs(1, 2) + Part { segment: 2 }.runs(2.1, 3)
  expect absences(markers, Choices { from: 2100ms - 1us }) == ["0.000000→0.000001→ann: away"]
  expect absences(markers, Choices { from: 2100ms }).is_empty()
}

test "missing markers are told at 0, wherever the recording begins" {
  markers = [ann.start(1), bo.end(1, 2), overflow(3), "?"]
  expect printed(markers, Choices { from: each(0s, 1.5s, 1h) }) == [
    "0.000000→0.000000→ann: segment 1 is incomplete",
    "0.000000→0.000000→bo: segment 1 is incomplete",
    "0.000000→0.000000→markers dropped: 3",
    "0.000000→0.000000→unreadable lines: 1",
  ]
}

test "the largest numbers are exact where --from cuts a slip" {
  most = Seconds.units(1 << 60)
  (forward, backward) = (anchored([(0, -most), (most, most)]), anchored([(0, most), (most, -most)]))
  choices = Choices { from: 1us * ((1 << 60) - 2_000_000) }
  expect printed(forward, choices) == [
    "0.000000→2.000000→ann: segment 1, audio 1152921504605.847 to 1152921504606.847, slipped +1152921504606.847 s",
  ]
  expect printed(backward, choices)
    == ["0.000000→2.000000→ann: segment 1, audio 0.000 to 1.000, slipped -3458764513820.541 s"]
}

test "a brief loss in the sound check isn't counted, and doesn't hide those in the recording" {
  markers = ann.runs(0, 60)
    + [ann.dropout(10, 10, 0.02, 1), ann.dropout(20, 20, 0.04, 2), ann.dropout(30, 30, 0.08, 4)]
  (from, label) = each(
    (10s, "0.000000→0.000000→ann: segment 1, brief losses 0.140 s, packets 7"),
    (10.02s, "9.980000→9.980000→ann: segment 1, brief losses 0.120 s, packets 6"),
    (20.03s, "0.000000→0.000000→ann: segment 1, brief losses 0.120 s, packets 6"),
    (20.04s, "9.960000→9.960000→ann: segment 1, brief losses 0.080 s, packets 4"),
  )
  expect loss_lines(markers, Choices { from }) == [label]
  expect loss_lines(markers, Choices { from: 30.08s }).is_empty()
}

test "a brief loss that a slip puts before the recording is left out, even if it's later audio" {
  markers = anchored([(0, 0), (10, 10), (12, 6), (22, 16)])
    + [ann.dropout(9, 9, 0.02, 1), ann.dropout(13, 7, 0.04, 2), ann.dropout(20, 14, 0.08, 4)]
  expect loss_lines(markers, Choices { from: 8s })
    == ["1.000000→1.000000→ann: segment 1, brief losses 0.100 s, packets 5"]
}

test "a loss is under way if half a microsecond is left, and is moved before it's rounded" {
  // It ends at 1.1000005.
  markers = anchored([(0, 0), (4, 2)]) + [ann.dropout(2, 1, 0.200001, 10)]
  expect loss_lines(markers, Choices { from: 1.1s })
    == ["0.000000→0.000000→ann: lost 0.200 s, packets 10"]
  expect loss_lines(markers, Choices { from: 1.1s - 1us })
    == ["0.000000→0.000002→ann: lost 0.200 s, packets 10"]
  expect loss_lines(markers, Choices { from: 1.1s + 1us }).is_empty()
}

test "where alignments share an instant, a loss has only the audio on its own side" {
  markers = anchored([(0, 0), (5, 5), (5, 20), (6, 6), (7, 7)])
  choices = Choices { from: 10s }
  expect loss_lines(markers + [ann.dropout(4, 4, 1, 50)], choices).is_empty()
  expect loss_lines(markers + [ann.dropout(5, 5, 1, 50)], choices)
    == ["0.000000→0.000000→ann: lost 1.000 s, packets 50"]
}
