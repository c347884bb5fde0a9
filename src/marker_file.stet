// Takes markers from the tracks to the file. A track never waits for the disk, since packets that
// overflowed its socket meanwhile would look like a dropout.
import cores
import io
import tasks
import ./file_hold { hold }
import ./marker { Marker, Overflow }

const save_interval = 100ms
const retry_interval = 1s
const lock_limit = 10s

// A save that has waited this long is logged.
const patience = 10s

// This is about 400,000 markers.
const max_backlog_bytes = 64 << 20

pub shared port Unsaved = Backlog { add, take_lines }

// The markers that wait to be saved, and how many came after those and didn't fit.
pub type Backlog { max_bytes: Int, lines: Text = "", dropped: Int = 0 }

pub fn Backlog.new(max_bytes: Int = max_backlog_bytes) -> Backlog { Backlog { max_bytes } }

pub fn Backlog.add(edit self, marker: Marker) {
  // A marker is kept, or else the backlog is full and it's counted.
  claim if old @lines.size < old @max_bytes {
    @lines == old @lines + marker.line() and @dropped == old @dropped
  } else {
    @lines == old @lines and @dropped == old @dropped + 1
  }

  if @lines.size < @max_bytes { @lines.add(marker.line()) } else { @dropped += 1 }
}

pub fn Backlog.take_lines(edit self) -> Text {
  // Every line is handed over once, and so is the count of those that were dropped.
  claim @lines == "" and @dropped == 0
  claim if old @dropped > 0 {
    result == old @lines + Marker.overflow(Overflow { markers: old @dropped }).line()
  } else {
    result == old @lines
  }

  if @dropped > 0 {
    @lines.add(Marker.overflow(Overflow { markers: @dropped }).line())
  }

  @dropped = 0
  replace(edit @lines, "")
}

// `batch` is kept after a failed save, to be tried again. `is_failing` is whether the log's last
// word is that markers can't be saved. `held` keeps other servers off the file.
pub type Writer { path: Path, held: io.File? = none, batch: Text = "", is_failing: Bool = false }

pub fn Writer.new(path: Path) -> Writer { Writer { path } }

spec fn was_saved(path: Path, lines: Str) -> Bool {
  any io.append_lines(to, added, _, _) returned _ { to == path and added == lines.bytes }
}

// Adds every unsaved marker to the file, even during a shutdown.
pub fn Writer.save(edit self) {
  // No more lines are taken until the last ones are in the file. The new ones are saved or kept.
  claim before Unsaved.take_lines() { old @batch.is_empty() or was_saved(old @path, old @batch) }
  claim after Unsaved.take_lines() returned lines {
    if succeeds { lines.is_empty() or was_saved(old @path, lines) } else { @batch == lines }
  }

  claim if succeeds { Unsaved.take_lines called and @batch.is_empty() }
  claim if Unsaved.take_lines never called { @batch == old @batch }

  @save_batch()
  @batch = Unsaved.take_lines()
  @save_batch()
}

fn Writer.save_batch(edit self) {
  if @batch.is_empty() { return }

  // A write has no time limit, since one that was abandoned might still land, and be repeated.
  newly_held = tasks.uncanceled(forever, () => {
    tasks.cancel_when_with(
      edit @is_failing,
      () => cores.without_blocking(() => append(@path, @held, @batch)),
      is_failing => report_hang(edit is_failing),
    )
  })

  if newly_held is not none { @held = newly_held }
  @batch.clear()
  if replace(edit @is_failing, false) { Log.line("saving markers again") }
}

// Returns the file if it had to be held afresh, as it does if the last was moved or removed.
fn append(path: Path, held: io.File?, lines: Str) -> io.File? {
  // Nothing is added to a file until this server holds it.
  claim before io.append_lines(to, _, _, _) { hold(path: to) returned _ }

  newly_held = hold(path, held)
  io.append_lines(path, lines, wait: lock_limit)
  newly_held
}

// Runs beside a write. It doesn't return until it's canceled, since that would cancel the write.
fn report_hang(edit is_failing: Bool) {
  if not is_failing and tasks.sleep(patience) is :woke {
    Log.line("can't save markers, and will keep trying: a save has waited {patience}")
    is_failing = true
  }

  _ = tasks.sleep(forever)
}

// Saves markers as they come, until the task is canceled.
pub fn Writer.keep_saving(edit self) {
  while tasks.sleep(if @is_failing { retry_interval } else { save_interval }) is :woke {
    @save() catch e {
      if not @is_failing { Log.line("can't save markers, and will keep trying: {e}") }
      @is_failing = true
    }
  }
}
