// drift-logger --track NAME PORT RATE... --out FILE [--window TIME] [--host HOST]
//
// Listens for copies of each guest's RTP packets, in a task for each track.
import cli
import serving
import sockets
import system
import tasks
import ./inlet { Inlet }
import ./marker { Session, seconds }
import ./marker_file { Unsaved }
import ./options { Options }
import ./rtp

// The longest that a track goes without looking at the time.
const tick = 20ms

const shutdown_limit = 30s

fn watch(name: Str, inlet: Inlet) {
  var latest: u32? = none
  while not tasks.is_canceled() {
    inlet.wait(tick, datagram => log_new_source(name, edit latest, datagram))
    inlet.drain(datagram => log_new_source(name, edit latest, datagram))
  }
}

fn log_new_source(name: Str, edit latest: u32?, datagram: [u8]) {
  header = rtp.parse(datagram) else return
  if latest != header.ssrc { Log.line("track {name}: hearing source {header.ssrc}") }
  latest = header.ssrc
}

// The exit code is 2 for a bad command line, and 1 if a port or the marker file can't be used.
fn main() -> u8 {
  system.private_file_modes()
  Options { tracks, out, window, host } = cli.read<Options>("drift-logger") catch e {
    return cli.report(e)
  }

  _serving = serving.begin()
  inlets = tracks.map(((_, port, _)) => inlet.open(host, port))
  with Unsaved = marker_file.Backlog.new() {
    var writer = marker_file.Writer.new(out.path())
    Unsaved.add(:session(Session { started: Clock.now(), window: seconds(window) }))
    writer.save()
    _ = sockets.until_signal([:term, :int], shutdown_limit, () => {
      Console.line("ready")
      _ = tasks.all(
        () => writer.keep_saving(),
        () => tasks.each_index(tracks.size, index => watch(tracks[index].0, inlets[index])),
      )
      writer.save()
    })
  }

  0
}
