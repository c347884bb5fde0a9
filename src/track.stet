// One guest's track. It takes datagrams and the time, and gives back markers.
import ./marker { Marker }
import ./rtcp
import ./rtp
import ./segment { Journal }
import ./source { Source }
import ./stream { Settings }

// A silence is this long with no packet, and ends a segment. Anything shorter is a mute, or a
// dropout if packets went missing in it.
const silence_limit = 5m
const crowded_silence_limit = 5s

// Anyone can make up identifiers. A source that may be a lone stray gives up its place to a newer
// one. Once half the places are taken by others, a silent source soon gives up its own, so a flood
// shuts new sources out only while it lasts.
const max_sources = 256

// Counts of the packets that a track couldn't use.
pub data Ignored { malformed: Int = 0, crowded_out: Int = 0 }

pub type Track {
  settings: Settings,
  journal: Journal,
  sources: Map<u32, Source> = Map(),
  newcomers: Deque<u32> = Deque(),  // the sources that may be lone strays, oldest first
  ignored: Ignored = Ignored {},
}
  claim every _, source in @sources { source.settings == @settings }

pub fn Track.new(name: Str, settings: Settings) -> Track {
  Track { settings, journal: Journal.new(name) }
}

pub fn Track.receive(edit self, datagram: [u8], now: Duration) {
  if rtcp.is_rtcp(datagram) and rtcp.parse(datagram) is some(messages) {
    for message in messages { @receive_message(message, now) }
  } else if not rtcp.is_rtcp(datagram) and rtp.parse(datagram) is some(header) {
    @admit(header.ssrc)
    if edit @sources.get(header.ssrc) is some(source) { source.receive(header, now) }
  } else {
    @ignored.malformed += 1
  }
}

fn Track.receive_message(edit self, message: rtcp.Message, now: Duration) {
  match message {
    :report(report) => {
      @admit(report.ssrc)
      edit source = @sources.get(report.ssrc) else return
      source.receive_report(report, now, edit @journal)
    }
    :goodbye(ssrc) => if edit @sources.get(ssrc) is some(source) { source.receive_goodbye(now) }
  }
}

// Adds a source if it's new, and there's room or room can be made.
fn Track.admit(edit self, ssrc: u32) {
  if @sources.has(ssrc) { return }
  if @sources.size >= max_sources {
    @ignored.crowded_out += 1
    if not @drop_newcomer() { return }
  }

  @sources[ssrc] = Source.new(ssrc, @settings)
  @newcomers.push_back(ssrc)
}

// Drops the oldest source that may be a lone stray. Returns false if there's none.
fn Track.drop_newcomer(edit self) -> Bool {
  while @newcomers.pop_front() is some(ssrc) {
    if not is_unconfirmed(@sources, ssrc) { continue }
    @sources.swap_remove(ssrc)
    return true
  }

  false
}

fn is_unconfirmed(sources: Map<u32, Source>, ssrc: u32) -> Bool {
  sources.get(ssrc) is some(source) and not source.is_confirmed()
}

// Returns the markers that are due. Every datagram that came before `now` has to be received first.
pub fn Track.advance(edit self, now: Duration) -> List<Marker> {
  is_crowded = @sources.count((_, source) => source.is_confirmed()) >= max_sources / 2
  limit = if is_crowded { @settings.window + crowded_silence_limit } else { silence_limit }
  for _, edit source in @sources { source.advance(now, limit, edit @journal) }
  @sources.retain((_, source) => not source.is_idle())
  @newcomers.retain(ssrc => is_unconfirmed(@sources, ssrc))
  @journal.take_markers()
}

// Returns what has been ignored since the last call.
pub fn Track.take_ignored(edit self) -> Ignored { replace(edit @ignored, Ignored {}) }

// Ends every segment, and returns the last markers.
pub fn Track.stop(take self) -> List<Marker> {
  for _, edit source in @sources { source.end_segment(:shutdown, edit @journal) }
  @journal.take_markers()
}
