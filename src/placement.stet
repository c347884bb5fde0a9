// Where a segment's audio goes on the timeline. Its reports say where, but one that's sent in a
// mute says nothing of the audio before it.
import ./stream { LastHeard, Sighting }

// The audio up to `until` keeps this offset, whatever is reported later.
data Pin { until: Duration, offset: Duration }

// The last report was about `media`, and said `reported`. Its marker gave `marked`, which differs
// only in a mute.
pub type Placement {
  media: Duration = 0s,
  reported: Duration,
  pub readonly marked: Duration,
  pins: List<Pin> = [],  // one for each mute, in order
}

pub fn Placement.new(offset: Duration) -> Placement {
  Placement { reported: offset, marked: offset }
}

// Returns what to add to a media time to get its place. Audio after a mute goes later by what the
// mute's reports said, but no later than `by_packet`, which is the offset that its packets give.
pub fn Placement.offset_at(self, media: Duration, by_packet: Duration) -> Duration {
  @pin_at(media)?.offset else min(@reported, max(by_packet, @marked))
}

fn Placement.pin_at(self, media: Duration) -> Pin? { @pins.first_where(pin => media <= pin.until) }

pub fn Placement.add_talking(edit self, report: Sighting) {
  // Its marker gives just what it said, and so does all the audio since the last mute.
  claim @marked == report.offset and @reported == report.offset and @pins == old @pins

  (@media, @reported, @marked) = (report.media, report.offset, report.offset)
}

// A mute's first marker gives the offset that the audio before it has, and so holds that audio's
// labels in place. Its later ones follow only what could be drift.
pub fn Placement.add_muted(edit self, report: Sighting, last: LastHeard) {
  // Whatever the report says, none of the audio before the mute moves.
  claim every media: Duration {
    if media <= last.media {
      @offset_at(media, last.offset) == (old self).offset_at(media, last.offset)
    }
  }

  claim if (old self).pin_at(last.media) is none {
    @marked == (old self).offset_at(last.media, last.offset)
  }

  change = report.offset - @reported
  if @pin_at(last.media) is none {
    @marked = @offset_at(last.media, last.offset)
    @pins.push(Pin { until: max(report.media, last.media + last.packet_time), offset: @marked })
  } else if change.abs() <= (report.media - @media) / 1000 {
    @marked += change
  }

  (@media, @reported) = (report.media, report.offset)
}

// Forgets the mutes that come before all the audio that's still to be placed.
pub fn Placement.forget_before(edit self, media: Duration) {
  @pins.retain(pin => media <= pin.until)
}
