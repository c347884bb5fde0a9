// What a source has had lately, so that a second copy is known for one even if its segment has
// ended. Otherwise it could begin the next segment, or pass for one of that segment's first.
import ./counters { extend_sequence_up_to, extend_timestamp }
import ./options { ClockRate }
import ./reorder { Point }
import ./rtcp { SenderReport }
import ./rtp { Header }
import ./stream { Arrival, Stream, max_skew }

// Only a flood ends this many segments in 5 s, or sends this many reports.
const max_kept = 64

// A segment's packets from `first` to `last`, whose times go by `schedule`.
pub type Span { first: Point, last: Point, schedule: Arrival, clock_rate: ClockRate }

// It stops at any change in delay that's undecided.
pub fn Span.of(stream: Stream) -> Span {
  Span {
    first: stream.start(),
    last: stream.end(),
    schedule: stream.end_arrival(),
    clock_rate: stream.settings.clock_rate,
  }
}

fn Span.time_of(self, ticks: Int) -> Duration {
  @schedule.at + 1s * (ticks - @schedule.point.ticks) / @clock_rate
}

// Whether a packet is one of these, and has come within 5 s of its time. It may have been marked
// lost, and then stays so.
pub fn Span.has(self, header: Header, now: Duration) -> Bool {
  // No wrap in either counter hides one.
  claim every point: Point {
    if point.position.floor_mod(1 << 16) == header.sequence
        and point.ticks.floor_mod(1 << 32) == header.timestamp
        and max(@first.position, @last.position - 65_535) <= point.position <= @last.position
        and max(@first.ticks, @last.ticks - (1 << 31)) <= point.ticks <= @last.ticks {
      result == (-5s <= now - @time_of(point.ticks) <= 5s)
    }
  }

  ticks = extend_timestamp(header.timestamp, @last.ticks)
  extend_sequence_up_to(header.sequence, @last.position) >= @first.position
    and @first.ticks <= ticks <= @last.ticks
    and (now - @time_of(ticks)).abs() <= max_skew
}

pub type Recent { ended: Deque<Span> = Deque(), reports: Deque<(SenderReport, Duration)> = Deque() }

pub fn Recent.new() -> Recent { Recent {} }

pub fn Recent.is_empty(self) -> Bool { @ended.is_empty() and @reports.is_empty() }

// Adds a segment that's ending.
pub fn Recent.add_segment(edit self, stream: Stream) {
  if @ended.size >= max_kept { _ = @ended.pop_front() }
  @ended.push_back(Span.of(stream))
}

pub fn Recent.has_packet(self, header: Header, now: Duration) -> Bool {
  @ended.any(span => span.has(header, now))
}

// Returns false for a duplicate.
pub fn Recent.add_report(edit self, report: SenderReport, now: Duration) -> Bool {
  if @reports.any(((other, _)) => other == report) { return false }
  if @reports.size >= max_kept { _ = @reports.pop_front() }
  @reports.push_back((report, now))
  true
}

// Forgets whatever it's too late to copy.
pub fn Recent.advance(edit self, now: Duration) {
  @ended.retain(span => now - span.time_of(span.last.ticks) <= max_skew)
  @reports.retain(((_, arrival)) => now - arrival <= max_skew)
}
