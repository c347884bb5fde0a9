import ./lines { Part, ann, overflow, session }
import ./readback { read_session }

// Returns the anchors of ann's segment 1 in whole seconds, which its markers' order can't change.
fn anchors_of(markers: [Text]) -> List<(Int, Int)> {
  record = read_session([session] + each(copy markers, markers.reversed())) else panic("no session")
  segment = record.guests.get("ann")?.get(1) else panic("no segment")
  segment.anchors().map(anchor => (anchor.media / 1_000_000, anchor.at / 1_000_000))
}

test "a session has the lines from its marker to the next, and the last is the default" {
  file = [overflow(1), "?", session, overflow(2), overflow(4), "?", session, overflow(8)]
  expect read_session(file, 1) == SessionRecord { dropped: 6, unreadable: 1 }
  expect read_session(file, each(2, none)) == SessionRecord { dropped: 8 }
  expect read_session(file, 3) is none and read_session(file[..2]) is none
}

test "a line that isn't a whole marker is counted, and changes nothing else" {
  line = each(
    "",
    session[..30],
    `{"type":"session"}`,
    `{"type":"applause"}`,
    ann.start(1) + ann.start(1),
    ann.start(1).replace("1.000000", "1.0000001"),
    ann.start(2_000_000_000_000),
    ann.alignment(-2_000_000_000_000, 1),
    ann.dropout(1, 1, -0.02, 1),
    ann.dropout(1, 1, 0.02, -1),
    ann.end(1, 1, lost: -1),
    overflow(-1),
  )
  expect read_session([session, line]) == SessionRecord { unreadable: 1 }
}

test "a marker that was cut short anywhere is counted as unreadable" {
  line = ann.dropout(1, 1, 0.02, 1)
  expect read_session([session, line[..each(0..line.size)]]) == SessionRecord { unreadable: 1 }
}

test "each guest's segments are kept apart" {
  parts = [ann, Part { segment: 2 }, Part { track: "bo" }]
  record = read_session([session] + parts.map(part => part.start(1))) else panic("no session")
  expect record.guests.map((name, segments) => (name, segments.keys()))
    == [("ann", [1, 2]), ("bo", [1])]
}

test "the anchors are the start, the end and the alignments strictly between" {
  alignments = [(5, 8), (0, 1), (-1, 1), (6, 7), (7, 10), (1, 3), (5, 7)].map(((media, at)) => {
    ann.alignment(Seconds(1) * media, Seconds(1) * at)
  })

  expect anchors_of(alignments + [ann.end(6, 9), ann.start(2)])
    == [(0, 2), (1, 3), (5, 7), (5, 8), (6, 9)]
  expect anchors_of(alignments) == [(1, 3), (5, 7), (5, 8), (6, 7), (7, 10)]
}

test "an end that isn't after the start is still in order" {
  expect anchors_of([ann.start(2), ann.end(0, 1)]) == [(0, 2), (0, 1)]
  expect anchors_of([ann.start(2), ann.end(-1, 1), ann.alignment(1, 3)]) == [(-1, 1), (0, 2)]
}

test "of several starts and ends, the outermost count" {
  expect anchors_of(ann.runs(1, 5) + ann.runs(2, 9)) == [(0, 1), (7, 9)]
}
