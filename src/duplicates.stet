// What a source has had lately, so that a second copy is known for one even if its segment has
// ended. Otherwise it could begin the next segment, or pass for one of that segment's first.
import ./counters { extend_sequence_up_to, extend_timestamp }
import ./options { ClockRate }
import ./reorder { Point }
import ./rtcp { SenderReport }
import ./rtp { Header }
import ./stream { Arrival, Span, Stream, max_skew }

// Only a flood ends this many segments in 5 s, or sends this many reports.
const max_kept = 64

// A segment's packets, with the schedule that gives each its time.
pub type TimedSpan { span: Span, schedule: Arrival, clock_rate: ClockRate }

// It stops at any change in delay that's undecided.
pub fn TimedSpan.of(stream: Stream) -> TimedSpan {
  TimedSpan {
    span: stream.span(),
    schedule: stream.end_arrival(),
    clock_rate: stream.settings.clock_rate,
  }
}

fn TimedSpan.time_of(self, ticks: Int) -> Duration {
  @schedule.at + 1s * (ticks - @schedule.point.ticks) / @clock_rate
}

// Whether a packet is one of these, and has come within 5 s of its time. It may have been marked
// lost, and then stays so.
pub fn TimedSpan.has(self, header: Header, now: Duration) -> Bool {
  // No wrap in either counter hides one.
  claim every point: Point {
    if point.position.floor_mod(1 << 16) == header.sequence
        and point.ticks.floor_mod(1 << 32) == header.timestamp
        and max(@span.first.position, @span.last.position - 65_535)
          <= point.position
          <= @span.last.position
        and max(@span.first.ticks, @span.last.ticks - (1 << 31))
          <= point.ticks
          <= @span.last.ticks {
      result == (-5s <= now - @time_of(point.ticks) <= 5s)
    }
  }

  ticks = extend_timestamp(header.timestamp, @span.last.ticks)
  extend_sequence_up_to(header.sequence, @span.last.position) >= @span.first.position
    and @span.first.ticks <= ticks <= @span.last.ticks
    and (now - @time_of(ticks)).abs() <= max_skew
}

pub type Recent {
  ended: Deque<TimedSpan> = Deque(),
  reports: Deque<(SenderReport, Duration)> = Deque(),
}

pub fn Recent.new() -> Recent { Recent {} }

pub fn Recent.is_empty(self) -> Bool { @ended.is_empty() and @reports.is_empty() }

// Adds a segment that's ending.
pub fn Recent.add_segment(edit self, stream: Stream) {
  if @ended.size >= max_kept { _ = @ended.pop_front() }
  @ended.push_back(TimedSpan.of(stream))
}

pub fn Recent.has_packet(self, header: Header, now: Duration) -> Bool {
  @ended.any(timed => timed.has(header, now))
}

// Returns false for a duplicate.
pub fn Recent.add_report(edit self, report: SenderReport, now: Duration) -> Bool {
  if @reports.any(((other, _)) => other == report) { return false }
  if @reports.size >= max_kept { _ = @reports.pop_front() }
  @reports.push_back((report, now))
  true
}

// Forgets whatever it's too late to copy.
pub fn Recent.advance(edit self, now: Duration) {
  @ended.retain(timed => now - timed.time_of(timed.span.last.ticks) <= max_skew)
  @reports.retain(((_, arrival)) => now - arrival <= max_skew)
}
