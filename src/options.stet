// The command line.
import cli
import net

// A track's RTCP may come to the port after its RTP's, so that one has to exist too.
type MediaPort = Int where 1 <= it <= 65_534, "must be 1 to 65534"
pub type ClockRate = Int where 1 <= it <= 1_000_000, "must be 1 to 1000000"
pub type Window = Duration where 0s <= it <= 10s, "must be 0s to 10s"
type SessionNumber = Int where it >= 1, "must be 1 or more"

// The defaults are applied later, so that an option that doesn't belong can be told from none.
pub const default_window: Window = 200ms
pub const default_join = 500ms
pub const default_min = 100ms

// Writes alignment and dropout markers for remote guests' RTP tracks, or turns them into labels.
pub data Options {
  // a guest's name, the port for their packets, and their RTP clock rate in Hz
  tracks: List<(Text, MediaPort, ClockRate)>,
  out: cli.File?,  // the file to add markers to (required, except with --labels)
  window: Window?,  // how long to wait for a packet that's out of order (200ms by default)
  host: net.Host?,  // the address to listen on, if not 127.0.0.1
  labels: cli.File?,  // a marker file to print as an Audacity label track, in place of serving
  session: SessionNumber?,  // the session to label, counting from 1 (the last by default)
  guest: Text?,  // the only track to label
  join: Duration?,  // the most audio between dropouts that share a label (500ms by default)
  min: Duration?,  // the shortest loss or absence to get its own label (100ms by default)
  from: Duration?,  // where on the session's timeline your recording begins, to count labels from
}
  where @labels is none
      or (@tracks.is_empty() and @out is none and @window is none and @host is none),
    "--labels can't be used with --track, --out, --window or --host",
    @labels is not none
      or (@session is none and @guest is none and @join is none and @min is none and @from is none),
    "--session, --guest, --join, --min and --from need --labels",
    @labels is not none or @out is not none, "--out is needed",
    @labels is not none or not @tracks.is_empty(), "give at least one --track",
    has_distinct_names(@tracks), "each track needs a name of its own"

pub Options is cli.Cli {
  tracks as "--track NAME PORT RATE",
  labels as "--labels FILE",
  session as "--session N",
  guest as "--guest NAME"
}

fn has_distinct_names(tracks: [(Text, MediaPort, ClockRate)]) -> Bool {
  tracks.all(((name, _, _)) => tracks.count(other => other.0 == name) == 1)
}
