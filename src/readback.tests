// Gives a marker file's lines to the real reader, for the tests.
import ./labels { Choices, Label, labels_of }
import ./lines
import ./session_record { SessionRecord, SessionPicker }

// Returns the session that's wanted, or else the last.
pub fn read_session(file: [Text], wanted: Int? = none) -> SessionRecord? {
  var picker = SessionPicker.new(wanted)
  for line in file { picker.add_line(line) }
  picker.record
}

// Returns the labels of a session that has these markers.
pub fn read_labels(markers: [Text], choices: Choices = Choices {}) -> List<Label> {
  labels_of(read_session([lines.session] + markers) else panic("there's a session"), choices)
}
