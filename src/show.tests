// Plays a made-up show to a track, for the tests.
import ./marker { Aligned, Marker, Seconds }
import ./packets
import ./readback { read_labels }
import ./stream { Settings }
import ./track { Track }

pub const window = 200ms

// A delay that's under the window.
pub type JitterMillis = Int where 0 <= it < 200

// A sender of packets at 48 kHz. Its packet 0 has these counters, and is sent at `start`.
pub data Sender {
  ssrc: u32 = 7,
  sequence: u16 = 1000,
  timestamp: u32 = 50_000,
  start: Duration = 0s,
  packet_time: Duration = 20ms,
  clock: Moment = Moment.from_seconds(1_800_000_000),  // what its wall clock reads then
}

fn Sender.timestamp_of(self, index: Int) -> u32 {
  u32.wrap(@timestamp + (@packet_time * index).micros() * 48 / 1000)
}

pub fn Sender.packet(self, index: Int) -> List<u8> {
  packets.media(@ssrc, u16.wrap(@sequence + index), @timestamp_of(index))
}

// Returns the report that's sent at the same time as a packet.
pub fn Sender.report(self, index: Int) -> List<u8> {
  packets.sender_report(@ssrc, @clock + @packet_time * index, @timestamp_of(index))
}

// Returns the sender as it goes on once its media clock has stood still for a time.
pub fn Sender.after_freeze(self, time: Duration) -> Sender {
  Sender { ..self, start: @start + time, clock: @clock + time }
}

// Returns the sender as it goes on once it has sent no audio for a time. Its media clock kept
// running, so its next packet has the next sequence number, but a timestamp that's this much later.
pub fn Sender.after_mute(self, time: Duration) -> Sender {
  Sender { ..@after_freeze(time), timestamp: u32.wrap(@timestamp + time.micros() * 48 / 1000) }
}

// Returns the sender as it begins again from packet 0, with the same counters and a true wall time.
pub fn Sender.restarted_at(self, start: Duration) -> Sender { @after_freeze(start - @start) }

pub fn Sender.with_clock_error(self, error: Duration) -> Sender {
  Sender { ..self, clock: @clock + error }
}

pub data Show { arrivals: List<(Duration, List<u8>)> = [], window: Duration = window }

pub fn Show.add(edit self, at: Duration, take datagram: List<u8>) { @arrivals.push((at, datagram)) }

// Delivers the packets from `from` up to `to`, each `delay` after it was sent.
pub fn Show.send(edit self, sender: Sender, from: Int, to: Int, delay: Duration = 0s) {
  for index in from..to {
    @add(sender.start + sender.packet_time * index + delay, sender.packet(index))
  }
}

pub fn Show.report(edit self, sender: Sender, index: Int, delay: Duration = 0s) {
  @add(sender.start + sender.packet_time * index + delay, sender.report(index))
}

// The same as `send`, with a report just before every 250th packet.
pub fn Show.talk(edit self, sender: Sender, from: Int, to: Int, delay: Duration = 0s) {
  for index in from..to {
    if index % 250 == 0 { @report(sender, index, delay) }
    @send(sender, index, index + 1, delay)
  }
}

// Returns the markers, once the track has been stopped `linger` after the last arrival. The track
// looks at the time just before each arrival, which is the worst moment for a late packet.
pub fn Show.play(self, linger: Duration = 1s) -> List<Marker> {
  var track = Track.new("ann", Settings { clock_rate: 48_000, window: @window })
  var markers = List<Marker>(), now = 0s
  for (at, datagram) in @arrivals.sorted_by(arrival => arrival.0) {
    pass_time(edit track, now, at, edit markers)
    now = at
    track.receive(datagram, now)
  }

  pass_time(edit track, now, now + linger, edit markers)
  markers + track.stop()
}

fn pass_time(edit track: Track, from: Duration, to: Duration, edit markers: List<Marker>) {
  for step in 1..=(to - from) / 50ms { markers.append(track.advance(from + 50ms * step)) }
  markers.append(track.advance(to))
}

// Returns a few words for each marker. The details count packets as a plain `Sender {}` does.
pub fn outline(markers: [Marker], with_details: Bool = false) -> List<Text> {
  markers.map(marker => {
    (gist, details) = match marker {
      :segment_start(start) =>
        ("{start.segment} starts at {brief(start.at)}", "packet {index_of(start.sequence)}")
      :alignment(aligned) =>
        ("{aligned.segment} has offset {brief(aligned.offset)}", "audio {brief(aligned.media)}")
      :dropout(gap) => (
        "{gap.segment} lost {gap.packets} at {brief(gap.at)}",
        "{brief(gap.duration)} s from packet {index_of(gap.sequence)}",
      )
      :segment_end(end) => (
        "{end.segment} ends at {brief(end.at)}: {end.reason.name}",
        "{end.received} received, {end.lost} lost",
      )
      :session(_) | :overflow(_) => panic("a track doesn't write these")
    }

    if with_details { "{gist} ({details})" } else { gist }
  })
}

fn index_of(sequence: u16) -> u16 { sequence -% Sender {}.sequence }

pub fn brief(time: Seconds) -> Text { time.text().without_trailing_zeros() }

pub fn alignments(markers: [Marker]) -> List<Aligned> {
  markers.filter_map(marker => if marker is :alignment(aligned) { aligned } else { none })
}

pub fn offsets(markers: [Marker]) -> List<Seconds> {
  alignments(markers).map(aligned => aligned.offset)
}

// Returns the labels that an editor would get.
pub fn labeled(markers: [Marker]) -> List<Text> {
  read_labels(markers.map(marker => marker.line())).map(label => {
    "{brief(label.start.rounded())} to {brief(label.end.rounded())} {label.text}"
  })
}

// Returns how many dropouts each packet is in.
pub fn times_marked(markers: [Marker], sender: Sender, count: Int) -> List<Int> {
  var marked = List.filled(count, 0)
  for marker in markers {
    :dropout(gap) = marker else continue
    for step in 0..gap.packets { marked[Int(gap.sequence -% sender.sequence) + step] += 1 }
  }

  marked
}
