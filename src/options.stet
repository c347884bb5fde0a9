// The command line.
import cli
import net

// A track's RTCP may come to the port after its RTP's, so that one has to exist too.
type MediaPort = Int where 1 <= it <= 65_534, "must be 1 to 65534"
pub type ClockRate = Int where 1 <= it <= 1_000_000, "must be 1 to 1000000"
pub type Window = Duration where 0s <= it <= 10s, "must be 0s to 10s"

// Writes alignment and dropout markers for remote guests' RTP tracks.
pub data Options {
  // a guest's name, the port for their packets, and their RTP clock rate in Hz
  tracks: List<(Text, MediaPort, ClockRate)>,
  out: cli.File,                 // the file to add markers to
  window: Window = 200ms,        // how long to wait for a packet that's out of order
  host: net.Host = "127.0.0.1",  // the address to listen on, if not 127.0.0.1
}
  where not @tracks.is_empty(), "give at least one --track",
    has_distinct_names(@tracks), "each track needs a name of its own"

pub Options is cli.Cli { tracks as "--track NAME PORT RATE" }

fn has_distinct_names(tracks: [(Text, MediaPort, ClockRate)]) -> Bool {
  tracks.all(((name, _, _)) => tracks.count(other => other.0 == name) == 1)
}
