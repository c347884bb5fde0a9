// One guest's track. It takes datagrams and the time, and gives back markers.
import ./marker { Marker }
import ./rtcp
import ./rtp
import ./segment { Journal }
import ./source { Source }
import ./stream { Settings }

// A shorter silence is a dropout if packets went missing in it. A longer one ends the segment.
const silence_limit = 5m

pub type Track { settings: Settings, journal: Journal, sources: Map<u32, Source> = Map() }

pub fn Track.new(name: Str, settings: Settings) -> Track {
  Track { settings, journal: Journal.new(name) }
}

pub fn Track.receive(edit self, datagram: [u8], now: Duration) {
  if rtcp.is_rtcp(datagram) {
    messages = rtcp.parse(datagram) else return
    for message in messages { @receive_message(message, now) }
  } else {
    header = rtp.parse(datagram) else return
    @sources.get_or_insert(header.ssrc, Source.new(header.ssrc, @settings)).receive(header, now)
  }
}

fn Track.receive_message(edit self, message: rtcp.Message, now: Duration) {
  match message {
    :report(report) => {
      edit source = @sources.get_or_insert(report.ssrc, Source.new(report.ssrc, @settings))
      source.receive_report(report, now, edit @journal)
    }
    :goodbye(ssrc) => if edit @sources.get(ssrc) is some(source) { source.receive_goodbye(now) }
  }
}

// Returns the markers that are due. Every datagram that came before `now` has to be received first.
pub fn Track.advance(edit self, now: Duration) -> List<Marker> {
  for _, edit source in @sources { source.advance(now, silence_limit, edit @journal) }
  @sources.retain((_, source) => not source.is_idle())
  @journal.take_markers()
}

// Ends every segment, and returns the last markers.
pub fn Track.stop(take self) -> List<Marker> {
  for _, edit source in @sources { source.end_segment(:shutdown, edit @journal) }
  @journal.take_markers()
}
