// What `--labels` does. It takes no lock and stops at the size that the file had when it was
// opened, so a server can go on writing.
import io
import ./labels { Choices, labels_of }
import ./session_record { SessionPicker }

// Returns the exit code.
pub fn print_labels(path: Path, session: Int?, choices: Choices) -> u8
    uses files.read, Stdin, Stdout, Log {
  var picker = SessionPicker.new(session)
  io.reader(path).each_line(line => picker.add_line(line)) catch e {
    return io.report(1, "drift-logger: can't read the markers: {e}")
  }

  count = picker.session_count
  if count == 0 { return io.report(1, "drift-logger: the file has no session") }
  record = picker.record
    else return io.report(2, "drift-logger: there's no such session, since the last is {count}")
  if choices.guest is some(name) and not record.guests.has(name) {
    return io.report(2, "drift-logger: that session has no guest named {name}")
  }

  io.with_stdout(add => for label in labels_of(record, choices) { add(label.line()) }) catch e {
    return io.report(1, "drift-logger: can't print the labels: {e}")
  }

  0
}
