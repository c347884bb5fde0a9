// Silences in a stream, and whether a report was sent in one.
//
// A report that's sent just before a packet looks like one from a mute, until that packet comes.
// And a slow one from a mute may come after the packets that end it. So it's judged by the packets
// on both sides of the audio that it names.
part of stream

// A shorter pause in the packets is taken for jitter.
const min_silence = 100ms

// A step in the timestamp may have a silence in it, so no packet is taken to be longer than this.
const max_packet_time = 120ms

// A report goes with a packet if they're within this much, and the packet's length.
const max_slack = 10ms

// How long a report waits for audio that's overdue, which may only have been lost.
const max_audio_wait = 1s

// Reports are judged within half a minute, in which a guest has fewer silences than this.
const max_silences = 256

type PacketTime = Duration where it >= 0s

// `before` and `after` were the highest packet in turn, and `length` is how long packets were then.
data Silence { before: Arrival, after: Arrival, length: PacketTime }

// The last packet before a mute: its media time, its length, and the offset that it gives.
pub data Mute { last: Duration, length: PacketTime, offset: Duration }

// What the guest was doing as they sent a report.
pub type Doing = talking | muted(Mute)

fn Stream.packet_time(self) -> PacketTime { min(@time_of(@latest_ticks else 0), max_packet_time) }

// Notes a silence if a new highest packet is later, or further on, than lost packets account for.
fn Stream.follow_silence(edit self, before: Arrival) {
  claim identical(self, Stream { ..old self, silences: @silences })

  (after, length) = (@highest(), @packet_time())
  apart = max(after.at - before.at, @time_of(after.point.ticks - before.point.ticks))
  if apart - length * (after.point.position - before.point.position) <= min_silence { return }
  if @silences.size >= max_silences { _ = @silences.remove(0) }
  @silences.push(Silence { before, after, length })
}

// A report that came at `arrival`, and says that the audio at `media` has this offset.
pub data Sighting { media: Duration, arrival: Duration, offset: Duration }

// If the report's audio hasn't come yet, this takes it that no more will.
pub fn Stream.doing_at(self, report: Sighting) -> Doing {
  if @silence_at(report) is some(silence) {
    if @ends_silence(report, silence) { return :talking }
    return @doing_after(silence.before, silence.length, report)
  }

  if report.media < @media_time(@reorder.last.ticks) { return :talking }
  @doing_after(@highest(), @packet_time(), report)
}

// Whether packets may yet show that a report which seems to be from a mute isn't.
pub fn Stream.may_bear_out(self, report: Sighting, now: Duration) -> Bool {
  due = max(report.arrival, report.media + @offset_by(@highest()))
  now - due <= max_audio_wait and @silence_at(report) is none and @doing_at(report) is :muted(_)
}

// Returns the silence that a report's audio is in. Failing that, it's one that the report came in,
// since a report's clock may run on while the packets' has stopped.
fn Stream.silence_at(self, report: Sighting) -> Silence? {
  by_audio = @silences.get(@silences.partition_point(silence => {
    @media_time(silence.after.point.ticks) + silence.length + max_slack < report.media
  }))

  if by_audio is some(silence) and @begins_by(silence, report) { return silence }

  silence = try @silences.get(@silences.partition_point(silence => {
    silence.after.at - report.arrival <= min_silence
  }))

  if silence.before.at <= report.arrival and @begins_by(silence, report) { silence } else { none }
}

fn Stream.begins_by(self, silence: Silence, report: Sighting) -> Bool {
  @media_time(silence.before.point.ticks) <= report.media
}

// A report that goes with the last packet before a silence, as a goodbye's may, isn't from a mute.
fn Stream.doing_after(self, packet: Arrival, length: PacketTime, report: Sighting) -> Doing {
  (last, reach) = (@media_time(packet.point.ticks), length + max_slack)
  if report.media <= last + reach and (report.arrival - packet.at).abs() <= reach {
    return :talking
  }

  :muted(Mute { last, length, offset: @offset_by(packet) })
}

// Whether a report goes with the first packets after a silence, which may have been lost. It does
// if it comes on their schedule, or is slow but puts the audio there.
fn Stream.ends_silence(self, report: Sighting, silence: Silence) -> Bool {
  Silence { before, after, length } = silence
  (offset, reach) = (@offset_by(after), length + max_slack)
  missing = length * (after.point.position - before.point.position - 1)
  @lead(before, after).abs() <= max_skew
    and report.media >= @media_time(after.point.ticks) - missing - reach
    and ((report.arrival - report.media - offset).abs() <= reach or report.offset >= offset - reach)
}
