// A stream that has been accepted as part of a track, and the markers that describe it. All of a
// segment's timing is kept here, so none of it can outlive the segment.
part segment_reports

import ./alignment { Alignment, Reading, is_modest }
import ./marker { Aligned, Dropout, EndReason, Marker, Ppm, SegmentEnd, SegmentStart, seconds }
import ./placement { Placement }
import ./reorder { Gap, Point }
import ./rtcp { SenderReport }
import ./stream { Sighting, Stream }

// Collects one track's markers, and numbers its segments.
pub type Journal { pub readonly track: Text, segment_count: Int = 0, markers: List<Marker> = [] }

pub fn Journal.new(track: Str) -> Journal { Journal { track } }

pub fn Journal.take_markers(edit self) -> List<Marker> { replace(edit @markers, []) }

// Says which of the waiting markers to write.
pub type Which = all | due_by(Duration)

pub type Segment {
  pub readonly stream: Stream,
  number: Int,
  placement: Placement,
  alignment: Alignment? = none,
  surprise: Duration? = none,  // the last report's media time, if that report was surprising
  waiting: Deque<Weighed> = Deque(),
  lost: Int = 0,
  unmarked: List<Gap> = [],  // the lost gaps that wait for a change in delay to be decided
}
  // The newest report has the reported offset, whether it still waits or has been marked.
  claim if @alignment is some(alignment) {
    alignment.offset() == (@waiting.last()?.sighting else @placement.latest).offset
  } else {
    @waiting.is_empty()
  }

pub fn Segment.begin(take stream: Stream, ssrc: u32, edit journal: Journal) -> Segment {
  // It's placed by its own packets alone.
  claim result.alignment is none and result.surprise is none
  claim result.reported_offset() == (old stream).arrival_offset()
    and result.placement == Placement.new(result.reported_offset())

  offset = stream.arrival_offset()
  announce(stream, offset, ssrc, edit journal)
}

// Ends the segment at its stream's oldest change in delay, and returns the one that follows it.
pub fn Segment.split(
  take self,
  ssrc: u32,
  is_shutdown: ProofOnly<Bool>,
  edit journal: Journal,
) -> Segment {
  proved require @stream.undecided_since() is not none

  // Only a shutdown can cut a window short here too.
  proved require is_shutdown or every gap in @stream.reorder.gaps { @stream.is_undecided(gap) }

  // No report from before the change places the audio after it.
  claim result.alignment is none and result.surprise is none

  // The next segment awaits the same packets, and holds every lost gap that wasn't marked here.
  claim identical(result.stream.reorder, (old self).stream.reorder)
  claim every gap in (old self).unmarked {
    if (old self).stream.is_undecided(gap) { result.unmarked.has(gap) }
  }

  @mark_end(:restart, edit journal)
  Segment { stream, unmarked, .. } = take self
  var rest = stream
  offset = rest.begin_afresh()
  Segment { ..announce(rest, offset, ssrc, edit journal), unmarked }
}

fn announce(take stream: Stream, offset: Duration, ssrc: u32, edit journal: Journal) -> Segment {
  journal.segment_count += 1
  journal.markers.push(:segment_start(SegmentStart {
    track: journal.track,
    segment: journal.segment_count,
    at: seconds(offset),
    ssrc,
    clock_rate: stream.settings.clock_rate,
    sequence: u16.wrap(stream.start().position),
    timestamp: u32.wrap(stream.start().ticks),
  }))

  Segment { stream, number: journal.segment_count, placement: Placement.new(offset) }
}

pub fn Segment.add(edit self, point: Point, now: Duration) { _ = @stream.receive(point, now) }

pub fn Segment.take_recovery(edit self) -> Bool { @stream.take_recovery() }

fn Segment.offset_at(self, media: Duration) -> Duration {
  @placement.offset_at(media, @stream.end_offset())
}

spec fn marks(marker: Marker, gap: Gap, segment: Int) -> Bool {
  marker is :dropout(dropout)
    and dropout.segment == segment
    and dropout.sequence == (gap.before.position + 1).floor_mod(1 << 16)
    and dropout.packets == gap.after.position - gap.before.position - 1
}

// Gives up on each gap whose window has passed, and marks it as soon as its segment is known.
pub fn Segment.mark_dropouts(edit self, now: Duration, edit journal: Journal) {
  // Each gap that's no longer awaited is held, or gets one marker, which names just its packets.
  spec open = old @unmarked + (old @stream).reorder.gaps
  spec written = (old journal).markers.size
  claim (old journal.markers).is_prefix_of(journal.markers)
  claim @unmarked + @stream.reorder.gaps == open[journal.markers.size - written..]
  claim every i in written..journal.markers.size {
    marks(journal.markers[i], open[i - written], @number)
  }

  claim if @stream.undecided_since() is none { @unmarked.is_empty() }
  claim @stream.advanced == old @stream.advanced and @stream.settings == old @stream.settings
  claim if now - @stream.advanced > @stream.settings.window { @stream.reorder.gaps.is_empty() }

  @unmarked.append(@stream.take_lost(now))
  @mark_held(:all, edit journal)
}

// Marks the lost gaps that are known to be this segment's. One is due once its window has passed.
pub fn Segment.mark_held(edit self, which: Which, edit journal: Journal) {
  spec held = old @unmarked
  spec written = (old journal).markers.size
  claim (old journal.markers).is_prefix_of(journal.markers)
  claim journal.markers.size - written == held.size - @unmarked.size
  claim @unmarked == held[journal.markers.size - written..]
  claim every i in written..journal.markers.size {
    marks(journal.markers[i], held[i - written], @number)
  }

  claim if which is :all and @unmarked.first() is some(gap) { @stream.is_undecided(gap) }
  claim every gap in held {
    if @stream.is_undecided(gap) { @unmarked.has(gap) }
  }

  claim identical(self, Segment { ..old self, unmarked: @unmarked, lost: @lost })

  count = @unmarked.find_where(gap => {
    @stream.is_undecided(gap)
      or (which is :due_by(time) and time - gap.opened <= @stream.settings.window)
  }) else @unmarked.size

  for gap in @unmarked[..count] {
    (from, to) = @stream.missing_audio(gap)
    @lost += gap.size()
    journal.markers.push(:dropout(Dropout {
      track: journal.track,
      segment: @number,
      at: seconds(@offset_at(from) + from),
      media: seconds(from),
      duration: seconds(to - from),
      packets: gap.size(),
      sequence: u16.wrap(gap.before.position + 1),
    }))
  }

  @unmarked.remove_range(0, count)
}

// If packets are still awaited, as at a shutdown, the segment ends before them, since nobody can
// say whether they were lost.
pub fn Segment.end(take self, reason: EndReason, edit journal: Journal) {
  // Only a shutdown can cut a window short, or leave a missing packet unmarked.
  proved require reason == :shutdown or @stream.reorder.gaps.is_empty()

  // Nothing that waits for a change to be decided is left behind.
  proved require @stream.undecided_since() is none

  @mark_end(reason, edit journal)
}

fn Segment.mark_end(edit self, reason: EndReason, edit journal: Journal) {
  // A segment's last dropouts are marked before its end.
  claim if @stream.undecided_since() is none { @unmarked.is_empty() }

  // Those that lie beyond a change in delay are left for the next segment.
  claim identical(@stream, old @stream)
  claim every gap in old @unmarked {
    if (old @stream).is_undecided(gap) { @unmarked.has(gap) }
  }

  @mark_reports(:all, edit journal)
  @mark_held(:all, edit journal)
  media = @stream.settled_time()

  // Packets that were lost across a change in delay end the segment, but go with its last.
  offset = @offset_at(min(media, @stream.media_time(@stream.end().ticks)))
  journal.markers.push(:segment_end(SegmentEnd {
    track: journal.track,
    segment: @number,
    at: seconds(offset + media),
    media: seconds(media),
    reason,
    received: @stream.settled_count(),
    lost: @lost,
  }))
}
