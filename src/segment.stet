// A stream that has been accepted as part of a track, and the markers that describe it. All of a
// segment's timing is kept here, so none of it can outlive the segment.
import ./alignment { Alignment, Reading, is_modest }
import ./marker { Aligned, Dropout, EndReason, Marker, Seconds, SegmentEnd, SegmentStart, seconds }
import ./placement { Placement }
import ./reorder { Gap, Point }
import ./rtcp { SenderReport }
import ./stream { Sighting, Stream }

// How far from its own packets a report can place a segment, and still cause no surprise.
const max_surprise = 100ms

// Only a flood has this many reports waiting for their audio.
const max_waiting = 1024

// Collects one track's markers, and numbers its segments.
pub type Journal { pub readonly track: Text, segment_count: Int = 0, markers: List<Marker> = [] }

pub fn Journal.new(track: Str) -> Journal { Journal { track } }

pub fn Journal.take_markers(edit self) -> List<Marker> { replace(edit @markers, []) }

// A report whose marker waits until it's known whether the guest was muted.
data Waiting { report: Sighting, marker: Aligned }

// Which of the markers that are waiting to write.
pub type Which = all | due_by(Duration)

pub type Segment {
  pub readonly stream: Stream,
  number: Int,
  placement: Placement,
  alignment: Alignment? = none,
  surprise: Duration? = none,  // the last report's media time, if that report was surprising
  waiting: Deque<Waiting> = Deque(),
  lost: Int = 0,
  unmarked: List<Gap> = [],  // the lost gaps that wait for a change in delay to be decided
}

pub fn Segment.begin(take stream: Stream, ssrc: u32, edit journal: Journal) -> Segment {
  // It's placed by its own packets alone.
  claim result.alignment is none and result.surprise is none
  claim result.reported_offset() == (old stream).arrival_offset()
    and result.placement == Placement.new(result.reported_offset())

  offset = stream.arrival_offset()
  announce(stream, offset, ssrc, edit journal)
}

// Ends the segment at its stream's oldest change in delay, and returns the one that follows it.
pub fn Segment.split(
  take self,
  ssrc: u32,
  is_shutdown: ProofOnly<Bool>,
  edit journal: Journal,
) -> Segment {
  proved require @stream.undecided_since() is not none

  // Only a shutdown can cut a window short here too.
  proved require is_shutdown or every gap in @stream.reorder.gaps { @stream.is_undecided(gap) }

  // No report from before the change places the audio after it.
  claim result.alignment is none and result.surprise is none

  // The next segment awaits the same packets, and holds every lost gap that wasn't marked here.
  claim identical(result.stream.reorder, (old self).stream.reorder)
  claim every gap in (old self).unmarked {
    if (old self).stream.is_undecided(gap) { result.unmarked.has(gap) }
  }

  @mark_end(:restart, edit journal)
  Segment { stream, unmarked, .. } = take self
  var rest = stream
  offset = rest.begin_afresh()
  Segment { ..announce(rest, offset, ssrc, edit journal), unmarked }
}

fn announce(take stream: Stream, offset: Duration, ssrc: u32, edit journal: Journal) -> Segment {
  journal.segment_count += 1
  journal.markers.push(:segment_start(SegmentStart {
    track: journal.track,
    segment: journal.segment_count,
    at: seconds(offset),
    ssrc,
    clock_rate: stream.settings.clock_rate,
    sequence: u16.wrap(stream.start().position),
    timestamp: u32.wrap(stream.start().ticks),
  }))

  Segment { stream, number: journal.segment_count, placement: Placement.new(offset) }
}

// Returns where the reports so far put the audio, or else where the first packets did.
fn Segment.reported_offset(self) -> Duration { @alignment?.offset() else @placement.latest.offset }

pub fn Segment.add(edit self, point: Point, now: Duration) { _ = @stream.receive(point, now) }

pub fn Segment.take_recovery(edit self) -> Bool { @stream.take_recovery() }

// Gives a report an alignment marker, now or soon, unless it's stale. Returns false if it isn't
// this segment's, or may not be.
pub fn Segment.align(
  edit self,
  report: SenderReport,
  arrival: Duration,
  edit journal: Journal,
) -> Bool {
  claim result
    or (@reported_offset() == (old self).reported_offset() and @alignment == old @alignment)

  // However slow a report is, it never moves a packet that overtook it to after that packet came.
  claim if @alignment != old @alignment
      and @stream.report_time(report.timestamp, arrival) is some(reported)
      and @stream.offset_since(reported) is some(by_packet)
      and is_modest(reported)
      and is_modest(by_packet) {
    @reported_offset() <= max(by_packet, (old self).reported_offset())
  }

  // Whatever run a lone report is from, it can't give a new segment a place that's over 100 ms from
  // where the segment's own packets put it.
  claim if old @alignment is none
      and old @surprise is none
      and is_modest((old self).reported_offset()) {
    min((old self).reported_offset(), @stream.arrival_offset()) - 100ms
      <= @reported_offset()
      <= (old self).reported_offset() + 100ms
  }

  media = @stream.report_time(report.timestamp, arrival) else return false
  reading = @reading(media, report.wall_time, arrival)

  // A report from before a restart can fit by chance, so a surprising one needs another after it.
  earlier = replace(edit @surprise, if @is_surprised_by(reading) { media } else { none })
  if @surprise is not none and (earlier is none or earlier == media) { return false }

  var alignment = @alignment else Alignment.new(reading, @reported_offset()), jump: Seconds? = none
  if @alignment is not none {
    match alignment.add(reading) {
      :stale => return true
      :steady => {}
      :jumped(by) => jump = seconds(by)
    }
  }

  offset = alignment.offset()
  marker = Aligned {
    track: journal.track,
    segment: @number,
    at: seconds(offset + media),
    media: seconds(media),
    offset: seconds(offset),
    drift: seconds(alignment.drift()),
    drift_ppm: alignment.drift_ppm(),
    jump,
    sender_time: report.wall_time,
  }

  @alignment = alignment
  @waiting.push_back(Waiting { report: Sighting { media, arrival, offset }, marker })
  @mark_reports(:due_by(arrival), edit journal)
  true
}

// Writes the markers of reports that wait. One is due once no packet could show where it was sent.
pub fn Segment.mark_reports(edit self, which: Which, edit journal: Journal) {
  claim identical(self, Segment { ..old self, placement: @placement, waiting: @waiting })

  while @waiting.first()?.report is some(report) {
    if which is :due_by(time)
        and @waiting.size <= max_waiting
        and @stream.may_bear_out(report, time) {
      break
    }

    match @stream.doing_at(report) {
      :talking => @placement.add_talking(report)
      :muted(last) => @placement.add_muted(report, last)
    }

    Waiting { marker, .. } = @waiting.pop_front() else never
    offset = @placement.marked
    journal.markers.push(:alignment(Aligned {
      ..marker,
      at: seconds(offset + report.media),
      offset: seconds(offset),
    }))
  }

  oldest = @unmarked.first()?.before else @stream.reorder.settled()
  @placement.forget_before(@stream.media_time(min(oldest.ticks, @stream.end().ticks)))
}

fn Segment.offset_at(self, media: Duration) -> Duration {
  @placement.offset_at(media, @stream.end_offset())
}

fn Segment.reading(self, media: Duration, wall_time: Moment, arrival: Duration) -> Reading {
  // However long a stall held a report, the segment keeps its place. If an earlier report shows
  // that there was a freeze as well, a later one can bear that out.
  if @stream.was_stalled_at(arrival) {
    placed = min(arrival, media + @reported_offset())
    leeway = if @alignment is none { 0s } else { arrival - placed }
    return Reading { media, wall_time, arrival: placed, leeway }
  }

  // A report from a mute may have the last packet's timestamp, and still have been sent long after.
  soonest = @soonest(media, arrival)
  leeway = if @stream.is_newest(media) { arrival - soonest } else { 0s }
  Reading { media, wall_time, arrival: soonest, leeway }
}

// Returns when a report would have come, had it been as quick as a packet that overtook it. That
// packet may be a stray, so it can hold the audio where it is, but can't move it earlier.
// A mute's slow reports haven't moved the audio, so they don't count for where it is.
fn Segment.soonest(self, media: Duration, arrival: Duration) -> Duration {
  by_packet = @stream.offset_since(media) else return arrival
  min(arrival, media + max(by_packet, min(@reported_offset(), @placement.marked)))
}

// Whether it puts the audio much earlier than anything has, or is the first and puts it much later.
// After the first, Alignment weighs a late one against the others.
fn Segment.is_surprised_by(self, reading: Reading) -> Bool {
  reading.offset() < min(@reported_offset(), @stream.arrival_offset()) - max_surprise
    or (@alignment is none and reading.offset() > @reported_offset() + max_surprise)
}

spec fn marks(marker: Marker, gap: Gap, segment: Int) -> Bool {
  marker is :dropout(dropout)
    and dropout.segment == segment
    and dropout.sequence == (gap.before.position + 1).floor_mod(1 << 16)
    and dropout.packets == gap.after.position - gap.before.position - 1
}

// Gives up on each gap whose window has passed, and marks it as soon as its segment is known.
pub fn Segment.mark_dropouts(edit self, now: Duration, edit journal: Journal) {
  // Each gap that's no longer awaited is held, or gets one marker, which names just its packets.
  spec open = old @unmarked + (old @stream).reorder.gaps
  spec written = (old journal).markers.size
  claim (old journal.markers).is_prefix_of(journal.markers)
  claim @unmarked + @stream.reorder.gaps == open[journal.markers.size - written..]
  claim every i in written..journal.markers.size {
    marks(journal.markers[i], open[i - written], @number)
  }

  claim if @stream.undecided_since() is none { @unmarked.is_empty() }
  claim @stream.advanced == old @stream.advanced and @stream.settings == old @stream.settings
  claim if now - @stream.advanced > @stream.settings.window { @stream.reorder.gaps.is_empty() }

  @unmarked.append(@stream.take_lost(now))
  @mark_held(:all, edit journal)
}

// Marks the lost gaps that are known to be this segment's. One is due once its window has passed.
pub fn Segment.mark_held(edit self, which: Which, edit journal: Journal) {
  spec held = old @unmarked
  spec written = (old journal).markers.size
  claim (old journal.markers).is_prefix_of(journal.markers)
  claim journal.markers.size - written == held.size - @unmarked.size
  claim @unmarked == held[journal.markers.size - written..]
  claim every i in written..journal.markers.size {
    marks(journal.markers[i], held[i - written], @number)
  }

  claim if which is :all and @unmarked.first() is some(gap) { @stream.is_undecided(gap) }
  claim every gap in held {
    if @stream.is_undecided(gap) { @unmarked.has(gap) }
  }

  claim identical(self, Segment { ..old self, unmarked: @unmarked, lost: @lost })

  count = @unmarked.find_where(gap => {
    @stream.is_undecided(gap)
      or (which is :due_by(time) and time - gap.opened <= @stream.settings.window)
  }) else @unmarked.size

  for gap in @unmarked[..count] {
    (from, to) = @stream.missing_audio(gap)
    @lost += gap.size()
    journal.markers.push(:dropout(Dropout {
      track: journal.track,
      segment: @number,
      at: seconds(@offset_at(from) + from),
      media: seconds(from),
      duration: seconds(to - from),
      packets: gap.size(),
      sequence: u16.wrap(gap.before.position + 1),
    }))
  }

  @unmarked.remove_range(0, count)
}

// If packets are still awaited, as at a shutdown, the segment ends before them, since nobody can
// say whether they were lost.
pub fn Segment.end(take self, reason: EndReason, edit journal: Journal) {
  // Only a shutdown can cut a window short, or leave a missing packet unmarked.
  proved require reason == :shutdown or @stream.reorder.gaps.is_empty()

  // Nothing that waits for a change to be decided is left behind.
  proved require @stream.undecided_since() is none

  @mark_end(reason, edit journal)
}

fn Segment.mark_end(edit self, reason: EndReason, edit journal: Journal) {
  // A segment's last dropouts are marked before its end.
  claim if @stream.undecided_since() is none { @unmarked.is_empty() }

  // Those that lie beyond a change in delay are left for the next segment.
  claim identical(@stream, old @stream)
  claim every gap in old @unmarked {
    if (old @stream).is_undecided(gap) { @unmarked.has(gap) }
  }

  @mark_reports(:all, edit journal)
  @mark_held(:all, edit journal)
  media = @stream.settled_time()

  // Packets that were lost across a change in delay end the segment, but go with its last.
  offset = @offset_at(min(media, @stream.media_time(@stream.end().ticks)))
  journal.markers.push(:segment_end(SegmentEnd {
    track: journal.track,
    segment: @number,
    at: seconds(offset + media),
    media: seconds(media),
    reason,
    received: @stream.settled_count(),
    lost: @lost,
  }))
}
