// Where a segment's audio goes on the timeline. Its reports say where, but one that's sent in a
// mute says nothing of the audio before it.
//
// So a segment has two offsets. The reported one is Alignment's answer, which a Sighting records
// for each report. The marked one is what an alignment marker gives. A report's two are the same,
// unless it's from a mute.
import ./stream { LastHeard, Sighting }

// The audio up to `until` keeps this offset, whatever is reported later.
data Pin { until: Duration, offset: Duration }

pub type Placement {
  pub readonly latest: Sighting,  // the last report to get a marker, or else the segment's start
  pub readonly marked: Duration,  // the offset in that marker
  pins: List<Pin> = [],           // one for each mute, in order
}

pub fn Placement.new(offset: Duration) -> Placement {
  Placement { latest: Sighting { media: 0s, arrival: offset, offset }, marked: offset }
}

// Returns what to add to a media time to get its place. Audio after a mute goes later by what the
// mute's reports said, but no later than `by_packet`, which is the offset that its packets give.
pub fn Placement.offset_at(self, media: Duration, by_packet: Duration) -> Duration {
  @pin_at(media)?.offset else min(@latest.offset, max(by_packet, @marked))
}

fn Placement.pin_at(self, media: Duration) -> Pin? { @pins.first_where(pin => media <= pin.until) }

pub fn Placement.add_talking(edit self, report: Sighting) {
  // Its marker gives just what it said, and so does all the audio since the last mute.
  claim @marked == report.offset and @latest == report and @pins == old @pins

  (@latest, @marked) = (report, report.offset)
}

// A mute's first marker gives the offset that the audio before it has, and so holds that audio's
// labels in place. Its later ones follow only what could be drift.
pub fn Placement.add_muted(edit self, report: Sighting, last: LastHeard) {
  // Whatever the report says, none of the audio before the mute moves.
  claim every media: Duration {
    if media <= last.media {
      @offset_at(media, last.offset) == (old self).offset_at(media, last.offset)
    }
  }

  claim if (old self).pin_at(last.media) is none {
    @marked == (old self).offset_at(last.media, last.offset)
  }

  change = report.offset - @latest.offset
  if @pin_at(last.media) is none {
    @marked = @offset_at(last.media, last.offset)
    @pins.push(Pin { until: max(report.media, last.media + last.packet_time), offset: @marked })
  } else if change.abs() <= (report.media - @latest.media) / 1000 {
    @marked += change
  }

  @latest = report
}

// Forgets the mutes that come before all the audio that's still to be placed.
pub fn Placement.forget_before(edit self, media: Duration) {
  @pins.retain(pin => media <= pin.until)
}
