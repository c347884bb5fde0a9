// drift-logger --track NAME PORT RATE... --out FILE [--window TIME] [--host HOST]
// drift-logger --labels FILE [--session N] [--guest NAME] [--join TIME] [--min TIME] [--from TIME]
//
// Each track has a task, which gives its RTP and RTCP packets to a Track. Another saves markers.
import cli
import net
import serving
import sockets
import system
import tasks
import ./inlet { Inlet }
import ./label_command { print_labels }
import ./labels { Choices }
import ./marker { Session, seconds }
import ./marker_file { Unsaved }
import ./options { Options, default_join, default_min, default_window }
import ./reorder
import ./segment
import ./stream { Settings }
import ./track { Ignored, Track }

// A packet is only ever given up on where its marker is written, or held for its segment.
claim never uses reorder.Reorder.take_lost except [segment.Segment.mark_dropouts]

// Markers are only ever written where their file is held.
claim never uses files except [marker_file.append, label_command.print_labels]

// The longest that a track goes without looking at the time.
const tick = 20ms

const log_interval = 10s

// A shutdown gives up on the disk soon enough to say so before its signal, or a service manager,
// kills the server.
const last_save_limit = 25s
const shutdown_limit = 30s

// This is woken when a signal comes or a socket fails.
const stopping = tasks.Notify.new()

// The shared timeline. It follows the steady clock, so setting the server's date doesn't move it.
type Timeline { began: MonotonicTime }

fn Timeline.now(self) -> Duration { Clock.monotonic() - @began }

fn watch(name: Str, settings: Settings, inlet: Inlet, timeline: Timeline) {
  var track = Track.new(name, settings)
  var next_log = log_interval
  while not tasks.is_canceled() {
    now = take_turn(edit track, inlet, timeline)
    if now >= next_log {
      log_ignored(name, track.take_ignored())
      next_log = now + log_interval
    }
  }

  // Packets that were awaited at the shutdown still get their whole window.
  stopped = timeline.now()
  tasks.uncanceled(forever, () => {
    while take_turn(edit track, inlet, timeline) - stopped <= settings.window {}
  })

  log_ignored(name, track.take_ignored())
  for marker in track.stop() { Unsaved.add(marker) }
}

// Receives what has come, and passes on the markers that are due. Returns the time that it reached.
fn take_turn(edit track: Track, inlet: Inlet, timeline: Timeline) -> Duration {
  inlet.wait(tick, datagram => track.receive(datagram, timeline.now()))

  // The time is read before the sockets are emptied, so that however long the server was held up,
  // it never gives up on a packet that's waiting in one.
  now = timeline.now()
  inlet.drain(datagram => track.receive(datagram, timeline.now()))
  for marker in track.advance(now) { Unsaved.add(marker) }
  now
}

fn log_ignored(name: Str, ignored: Ignored) {
  if ignored.malformed > 0 {
    Log.line("track {name}: malformed or encrypted datagrams ignored: {ignored.malformed}")
  }

  if ignored.crowded_out > 0 {
    Log.line("track {name}: too many sources, so new ones' packets ignored: {ignored.crowded_out}")
  }
}

// Watches every track until the server is told to stop. Returns false if a socket failed first.
fn serve(options: Options, inlets: [Inlet], timeline: Timeline) -> Bool {
  window = options.window else default_window
  tasks.each_index(inlets.size, index => {
    (name, _, clock_rate) = options.tracks[index]
    watch(name, Settings { clock_rate, window }, inlets[index], timeline)
  }) catch e {
    Log.line("stopping: {e}")
    stopping.wake_all()
    return false
  }

  true
}

// Runs a session, from its first marker to its last. Returns the exit code.
fn run_session(options: Options, inlets: [Inlet]) -> u8 {
  out = options.out else panic("the server's options include --out")
  window = options.window else default_window
  var writer = marker_file.Writer.new(out.path())
  timeline = Timeline { began: Clock.monotonic() }
  Unsaved.add(:session(Session { started: Clock.now(), window: seconds(window) }))
  writer.save()

  Console.line("ready")
  (_, stopped_cleanly) =
    tasks.race(() => writer.keep_saving(), () => serve(options, inlets, timeline))
  writer.save()
  if stopped_cleanly { 0 } else { 1 }
}

fn run_until_signal(options: Options, inlets: [Inlet]) -> u8 {
  (exit_code, _) = sockets.until_signal([:term, :int, :hup], shutdown_limit, () => {
    tasks.cancel_when(() => run_session(options, inlets), announce_stop) catch e {
      Log.line("markers weren't saved: {e}")
      1
    }
  })

  exit_code
}

// Passes on the signal's cancel to `give_up_on_hung_disk`, which has to outlast it.
fn announce_stop() {
  _ = tasks.sleep(forever)
  stopping.wake_all()
}

// A write can't be canceled, so only ending the program gets past one that hangs.
fn give_up_on_hung_disk() {
  if stopping.wait() is :woke and tasks.sleep(last_save_limit) is :woke {
    Log.line("markers weren't saved: the disk still hung {last_save_limit} into the shutdown")
    tasks.quit(1)
  }
}

// The exit code is 2 for a bad command line, and 1 if a port or the marker file can't be used.
fn main() -> u8 {
  system.private_file_modes()
  options = cli.read<Options>("drift-logger") catch e { return cli.report(e) }
  if options.labels is some(file) {
    choices = Choices {
      guest: options.guest,
      join: options.join else default_join,
      min: options.min else default_min,
      from: options.from,
    }

    return print_labels(file.path(), options.session, choices)
  }

  _serving = serving.begin()
  host: net.Host = options.host else "127.0.0.1"
  inlets = options.tracks.map(((_, port, _)) => inlet.open(host, port))
  with Unsaved = marker_file.Backlog.new() {
    tasks.cancel_when(() => run_until_signal(options, inlets), give_up_on_hung_disk)
  }
}
