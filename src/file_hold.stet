// Keeps other servers off a marker file, since each has a timeline of its own.
//
// The lock is on the file itself, whatever name it's reached by, and ends with the process. It's on
// one byte that no file reaches, and isn't an flock, so it holds up neither a save nor a reader.
import io

const locked_byte = 1 << 62

pub data InUse { path: Text }

InUse is Shown {
  fn text(self) -> LogLine { "another server is using {@path}" }
}

// Returns the file at `path`, which is held until it's dropped. That's none if it's `held` already,
// or is a stream, such as /dev/null, which isn't held.
pub fn hold(path: Path, held: io.File?) -> io.File? {
  if io.stat(path) is some(found) {
    is_held = held is some(file) and file.stat().is_same_file(found)
    if is_held or found.kind != :file { return none }
  }

  (handle, name) = (io.open_to_write(path).into_handle(), path.display())
  match Disk.lock(handle, locked_byte, 1, :exclusive) {
    :done => io.File.of(handle, name)
    :failed(:busy) => fail InUse { path: name }
    :failed(reason) => fail io.Error { path: name, reason }
  }
}
