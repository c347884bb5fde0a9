// Mutes, in which a guest sends no audio, and whether a report was sent in one.
//
// A report that's sent just before a packet looks like one from a mute, until that packet comes.
// And a slow one from a mute may come after the packets that end it. So it's judged by the packets
// on both sides of the audio that it names.
part of stream

// A shorter break in the packets is taken for jitter.
const min_mute = 100ms

// A step in the timestamp may have a mute in it, so no packet is taken to be longer than this.
const max_packet_time = 120ms

// A report goes with a packet if they're within this much, and the packet's length.
const max_slack = 10ms

// How long a report waits for audio that's overdue, which may only have been lost.
const max_audio_wait = 1s

// Reports are judged within half a minute, in which a guest has fewer mutes than this.
const max_mutes = 256

// A packet's length, as a time.
type PacketTime = Duration where it >= 0s

// `before` and `after` were the highest packet in turn, and `packet_time` was the latest then.
data Mute { before: Arrival, after: Arrival, packet_time: PacketTime }

// The last packet before a mute: its media time, its length, and the offset that it gives.
pub data LastHeard { media: Duration, packet_time: PacketTime, offset: Duration }

// What the guest was doing as they sent a report.
pub type Doing = talking | muted(LastHeard)

fn Stream.latest_packet_time(self) -> PacketTime {
  min(@time_of(@latest_ticks else 0), max_packet_time)
}

// Notes a mute if a new highest packet is later, or further on, than lost packets account for.
fn Stream.follow_mute(edit self, before: Arrival) {
  claim identical(self, Stream { ..old self, mutes: @mutes })

  (after, packet_time) = (@highest(), @latest_packet_time())
  apart = max(after.at - before.at, @time_of(after.point.ticks - before.point.ticks))
  if apart - packet_time * (after.point.position - before.point.position) <= min_mute { return }
  if @mutes.size >= max_mutes { _ = @mutes.remove(0) }
  @mutes.push(Mute { before, after, packet_time })
}

// A report about the audio at `media`, and the offset that the reports gave once it had come.
pub data Sighting { media: Duration, arrival: Duration, offset: Duration }

// If the report's audio hasn't come yet, this takes it that no more will.
pub fn Stream.doing_at(self, report: Sighting) -> Doing {
  if @mute_at(report) is some(mute) {
    if @ends_mute(report, mute) { return :talking }
    return @doing_after(mute.before, mute.packet_time, report)
  }

  if report.media < @media_time(@reorder.last.ticks) { return :talking }
  @doing_after(@highest(), @latest_packet_time(), report)
}

// Whether packets may yet show that a report which seems to be from a mute isn't.
pub fn Stream.may_bear_out(self, report: Sighting, now: Duration) -> Bool {
  due = max(report.arrival, report.media + @offset_by(@highest()))
  now - due <= max_audio_wait and @mute_at(report) is none and @doing_at(report) is :muted(_)
}

// Returns the mute that a report's audio is in. Failing that, it's one that the report came in,
// since a report's clock may run on while the packets' has stopped.
fn Stream.mute_at(self, report: Sighting) -> Mute? {
  by_audio = @mutes.get(@mutes.partition_point(mute => {
    @media_time(mute.after.point.ticks) + mute.packet_time + max_slack < report.media
  }))

  if by_audio is some(mute) and @begins_by(mute, report) { return mute }

  mute = try @mutes.get(@mutes.partition_point(mute => mute.after.at - report.arrival <= min_mute))
  if mute.before.at <= report.arrival and @begins_by(mute, report) { mute } else { none }
}

fn Stream.begins_by(self, mute: Mute, report: Sighting) -> Bool {
  @media_time(mute.before.point.ticks) <= report.media
}

// A report that goes with the last packet before a mute, as a goodbye's may, isn't from the mute.
fn Stream.doing_after(self, packet: Arrival, packet_time: PacketTime, report: Sighting) -> Doing {
  (media, reach) = (@media_time(packet.point.ticks), packet_time + max_slack)
  if report.media <= media + reach and (report.arrival - packet.at).abs() <= reach {
    return :talking
  }

  :muted(LastHeard { media, packet_time, offset: @offset_by(packet) })
}

// Whether a report goes with the first packets after a mute, which may have been lost. It does
// if it comes on their schedule, or is slow but puts the audio there.
fn Stream.ends_mute(self, report: Sighting, mute: Mute) -> Bool {
  Mute { before, after, packet_time } = mute
  (offset, reach) = (@offset_by(after), packet_time + max_slack)
  missing = packet_time * (after.point.position - before.point.position - 1)
  @lead(before, after).abs() <= max_skew
    and report.media >= @media_time(after.point.ticks) - missing - reach
    and ((report.arrival - report.media - offset).abs() <= reach or report.offset >= offset - reach)
}
