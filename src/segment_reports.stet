// What a segment does with a sender report. It's screened, weighed against the earlier ones, and
// given its marker once it's known whether the guest was muted.
part of segment

// How far from its own packets a report can place a segment, and still cause no surprise.
const max_surprise = 100ms

// Only a flood has this many reports waiting for their audio.
const max_waiting = 1024

// A report that has been weighed, and waits for its marker.
data Weighed {
  sighting: Sighting,
  wall_time: Moment,
  drift: Duration,
  drift_ppm: Ppm?,
  jump: Duration?,
}

// Returns where the reports so far put the audio, or else where the first packets did.
fn Segment.reported_offset(self) -> Duration { @alignment?.offset() else @placement.latest.offset }

// Gives a report an alignment marker, now or soon, unless it's stale. Returns false if it isn't
// this segment's, or may not be.
pub fn Segment.align(
  edit self,
  report: SenderReport,
  arrival: Duration,
  edit journal: Journal,
) -> Bool {
  spec was = (old self).reported_offset()
  claim result or (@reported_offset() == was and @alignment == old @alignment)

  // However slow a report is, it never moves a packet that overtook it to after that packet came.
  claim if @alignment != old @alignment
      and @stream.report_time(report.timestamp, arrival) is some(reported)
      and @stream.offset_since(reported) is some(by_packet)
      and is_modest(reported)
      and is_modest(by_packet) {
    @reported_offset() <= max(by_packet, was)
  }

  // Whatever run a lone report is from, it can't give a new segment a place that's over 100 ms from
  // where the segment's own packets put it.
  claim if old @alignment is none and old @surprise is none and is_modest(was) {
    min(was, @stream.arrival_offset()) - 100ms <= @reported_offset() <= was + 100ms
  }

  reading = @screen(report, arrival) else return false
  if @weigh(reading, arrival) { @mark_reports(:due_by(arrival), edit journal) }
  true
}

// Returns what a report says, unless it isn't this segment's, or may not be.
fn Segment.screen(edit self, report: SenderReport, arrival: Duration) -> Reading? {
  media = try @stream.report_time(report.timestamp, arrival)
  reading = @reading(media, report.wall_time, arrival)

  // A report from before a restart can fit by chance, so a surprising one needs another after it.
  earlier = replace(edit @surprise, if @is_surprised_by(reading) { media } else { none })
  if @surprise is not none and (earlier is none or earlier == media) { return none }
  reading
}

fn Segment.reading(self, media: Duration, wall_time: Moment, arrival: Duration) -> Reading {
  // However long a stall held a report, the segment keeps its place. If an earlier report shows
  // that there was a freeze as well, a later one can bear that out.
  if @stream.was_stalled_at(arrival) {
    placed = min(arrival, media + @reported_offset())
    leeway = if @alignment is none { 0s } else { arrival - placed }
    return Reading { media, wall_time, arrival: placed, leeway }
  }

  // A report from a mute may have the last packet's timestamp, and still have been sent long after.
  soonest = @soonest(media, arrival)
  leeway = if @stream.is_newest(media) { arrival - soonest } else { 0s }
  Reading { media, wall_time, arrival: soonest, leeway }
}

// Returns when a report would have come, had it been as quick as a packet that overtook it. That
// packet may be a stray, so it can hold the audio where it is, but can't move it earlier.
// A mute's slow reports haven't moved the audio, so they don't count for where it is.
fn Segment.soonest(self, media: Duration, arrival: Duration) -> Duration {
  by_packet = @stream.offset_since(media) else return arrival
  min(arrival, media + max(by_packet, min(@reported_offset(), @placement.marked)))
}

// Whether it puts the audio much earlier than anything has, or is the first and puts it much later.
// After the first, Alignment weighs a late one against the others.
fn Segment.is_surprised_by(self, reading: Reading) -> Bool {
  reading.offset() < min(@reported_offset(), @stream.arrival_offset()) - max_surprise
    or (@alignment is none and reading.offset() > @reported_offset() + max_surprise)
}

// Adds a reading to the alignment, and has its report wait for a marker. Returns false if it's
// stale.
fn Segment.weigh(edit self, reading: Reading, arrival: Duration) -> Bool {
  var jump: Duration? = none
  if edit @alignment is some(alignment) {
    match alignment.add(reading) {
      :stale => return false
      :steady => {}
      :jumped(by) => jump = by
    }
  } else {
    @alignment = Alignment.new(reading, @reported_offset())
  }

  alignment = @alignment else never
  @waiting.push_back(Weighed {
    sighting: Sighting { media: reading.media, arrival, offset: alignment.offset() },
    wall_time: reading.wall_time,
    drift: alignment.drift(),
    drift_ppm: alignment.drift_ppm(),
    jump,
  })

  true
}

// Writes the markers of reports that wait. One is due once no packet to come could show that it
// isn't from a mute.
pub fn Segment.mark_reports(edit self, which: Which, edit journal: Journal) {
  claim identical(self, Segment { ..old self, placement: @placement, waiting: @waiting })

  while @waiting.first()?.sighting is some(report) {
    if which is :due_by(time)
        and @waiting.size <= max_waiting
        and @stream.may_bear_out(report, time) {
      break
    }

    match @stream.doing_at(report) {
      :talking => @placement.add_talking(report)
      :muted(last) => @placement.add_muted(report, last)
    }

    weighed = @waiting.pop_front() else never
    journal.markers.push(:alignment(weighed.marker(journal.track, @number, @placement.marked)))
  }

  oldest = @unmarked.first()?.before else @stream.reorder.settled()
  @placement.forget_before(@stream.media_time(min(oldest.ticks, @stream.end().ticks)))
}

fn Weighed.marker(self, track: Str, segment: Int, offset: Duration) -> Aligned {
  Aligned {
    track,
    segment,
    at: seconds(offset + @sighting.media),
    media: seconds(@sighting.media),
    offset: seconds(offset),
    drift: seconds(@drift),
    drift_ppm: @drift_ppm,
    jump: @jump.map(by => seconds(by)),
    sender_time: @wall_time,
  }
}
