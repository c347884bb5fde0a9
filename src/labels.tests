import ./lines { Part, ann, overflow, session }
import ./recording { SessionPicker }

const bo = Part { track: "bo" }

// Returns the lines that a session with these markers gives, with an arrow for each tab.
fn printed(markers: [Text], choices: Choices = Choices {}) -> List<Text> {
  var picker = SessionPicker.new(none)
  for line in [session] + markers { picker.add_line(line) }
  recording = picker.recording else panic("there's a session")
  labels_of(recording, choices).map(label => label.line().trim_suffix("\n").replace("\t", "→"))
}

// Returns the text of each label that's at 0 and has no length.
fn warnings(markers: [Text], choices: Choices = Choices {}) -> List<Text> {
  printed(markers, choices).filter_map(line => Text(try line.strip_prefix("0.000000→0.000000→")))
}

test "a segment that lacks its start or its end is incomplete" {
  marker = each(ann.start(1), ann.end(1, 2), ann.alignment(1, 2), ann.dropout(1, 2, 0.2, 10))
  expect warnings([marker] + bo.runs(1, 2)) == ["ann: segment 1 is incomplete"]
}

test "a session's damage is told whichever guest is chosen" {
  markers = [overflow(Int.max_value()), "?", ann.start(1), overflow(3), ""] + bo.runs(1, 2)
  expect warnings(markers, Choices { guest: "bo" })
    == ["markers dropped: 9223372036854775810", "unreadable lines: 2"]
}

test "an end that counts packets which no dropout has never looks complete" {
  markers = [ann.start(1), ann.dropout(1, 2, 0.2, 10)]
  expect warnings(markers + [ann.end(5, 6, lost: 10)]).is_empty()
  expect warnings(markers + [ann.end(5, 6, lost: 11)]) == ["ann: segment 1 is incomplete"]
  expect warnings(markers + [ann.end(5, 6, lost: 11), overflow(1)]) == ["markers dropped: 1"]
}

test "control characters in a name become spaces" {
  track = "a\tb\r\n\u{0}\u{1f}~\u{7f}\u{9f}\u{a0}é"
  expect warnings([Part { track }.start(1)], Choices { guest: track })
    == ["a b    ~  \u{a0}é: segment 1 is incomplete"]
}
