// Packets that came, but that a source's segment didn't get: they were dropped as strays, or were
// in a segment that has ended.
//
// They may be the guest's own, and have overtaken the others by over 5 s. The segment then comes to
// a gap where they belong, and mustn't mark them lost.
import ./reorder { Point }
import ./rtp { Header }
import ./segment { Segment }
import ./stream { Stream }

// This is 20 s of a guest's packets.
const max_runs = 1024

// The packets from `first` to `last`, which came at `at`. It's related once its counters have
// turned out to belong with a segment's.
data Run { first: Point, last: Point, at: Duration, is_related: Bool = false }

// The runs are in the order that they were added.
pub type Bypassed { runs: Deque<Run> = Deque() }

pub fn Bypassed.new() -> Bypassed { Bypassed {} }

pub fn Bypassed.add_packet(edit self, header: Header, arrival: Duration) {
  point = Point { position: header.sequence, ticks: header.timestamp }
  @add(Run { first: point, last: point, at: arrival })
}

// Adds a segment that's ending. Any packets that it lost have had their dropout, and need no other.
pub fn Bypassed.add_segment(edit self, segment: Segment) {
  stream = segment.stream
  @add(Run { first: stream.start(), last: stream.end(), at: stream.advanced })
  for doubted in stream.doubted {
    @add(Run { first: doubted.point, last: doubted.point, at: doubted.at })
  }
}

fn Bypassed.add(edit self, run: Run) {
  if @runs.size >= max_runs { _ = @runs.pop_front() }
  @runs.push_back(run)
}

pub fn Bypassed.forget_before(edit self, time: Duration) {
  while @runs.first() is some(run) and run.at < time { _ = @runs.pop_front() }
}

// Gives the segment the packets that it awaits.
pub fn Bypassed.fill_gaps(edit self, edit segment: Segment) {
  if segment.stream.reorder.gaps.is_empty() { return }

  // A sender that restarts with the same counters has gaps in an old run too. But that run is off
  // its schedule, and doesn't begin in a gap. Runs may overlap, so all are judged before any is
  // used.
  for index in 0..@runs.size {
    edit run = @runs[index]
    (first, last) = run.ends_in(segment.stream)
    if segment.stream.has_gap_for(first) or segment.stream.is_on_schedule(last.ticks, run.at) {
      run.is_related = true
    }
  }

  for run in @runs {
    if not run.is_related { continue }
    (first, last) = run.ends_in(segment.stream)
    fill(edit segment, first, last)
  }
}

// Returns its first and last packets as a stream would count them. A run may be many cycles long,
// so only its last is looked up.
fn Run.ends_in(self, stream: Stream) -> (Point, Point) {
  last = stream.locate(@last)
  first = Point {
    position: last.position - (@last.position - @first.position),
    ticks: last.ticks - (@last.ticks - @first.ticks),
  }

  (first, last)
}

fn fill(edit segment: Segment, first: Point, last: Point) {
  // The timestamps inside a run aren't kept, so its packets are taken to be evenly spaced.
  step = (last.ticks - first.ticks) / max(last.position - first.position, 1)
  gaps = segment.stream.reorder.gaps
  from = gaps.partition_point(gap => gap.after.position <= first.position)
  to = gaps.partition_point(gap => gap.before.position < last.position)
  for gap in copy gaps[from..to] {
    if gap.after.ticks < first.ticks or last.ticks < gap.before.ticks { continue }
    lowest = max(gap.before.position + 1, first.position)
    for position in lowest..=min(gap.after.position - 1, last.position) {
      even = first.ticks + step * (position - first.position)
      ticks = min(max(even, gap.before.ticks), gap.after.ticks)
      segment.add(Point { position, ticks }, segment.stream.advanced)
    }
  }
}
