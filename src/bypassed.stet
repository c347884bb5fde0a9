// Packets that came, but that a source's segment didn't get: they were dropped as strays, or were
// in a segment that has ended as a restart.
//
// They may be the guest's own, and have overtaken the others by over 5 s. The segment then comes to
// a gap where they belong, and mustn't mark them lost.
import ./reorder { Point }
import ./rtp { Header }
import ./segment { Segment }
import ./stream { Span, Stream }

// This is 20 s of a guest's packets.
const max_entries = 1024

// Packets whose last came at `at`. They're related once their counters have turned out to belong
// with a segment's.
data Entry { span: Span, at: Duration, is_related: Bool = false }

// The entries are in the order that they were added.
pub type Bypassed { entries: Deque<Entry> = Deque() }

pub fn Bypassed.new() -> Bypassed { Bypassed {} }

pub fn Bypassed.add_packet(edit self, header: Header, arrival: Duration) {
  point = Point { position: header.sequence, ticks: header.timestamp }
  @add(Span { first: point, last: point }, arrival)
}

// Adds a segment that's ending. Any packets that it lost have had their dropout, and need no other.
pub fn Bypassed.add_segment(edit self, stream: Stream) {
  @add(stream.span(), stream.advanced)
  for doubted in stream.doubted {
    @add(Span { first: doubted.point, last: doubted.point }, doubted.at)
  }
}

fn Bypassed.add(edit self, span: Span, at: Duration) {
  if @entries.size >= max_entries { _ = @entries.pop_front() }
  @entries.push_back(Entry { span, at })
}

pub fn Bypassed.forget_before(edit self, time: Duration) {
  while @entries.first() is some(entry) and entry.at < time { _ = @entries.pop_front() }
}

// Gives the segment the packets that it awaits.
pub fn Bypassed.fill_gaps(edit self, edit segment: Segment) {
  if segment.stream.reorder.gaps.is_empty() { return }

  // A sender that restarts with the same counters has gaps in an old run too. But that run is off
  // its schedule, and doesn't begin in a gap. Entries may overlap, so all are judged before any is
  // used.
  for index in 0..@entries.size {
    edit entry = @entries[index]
    Span { first, last } = segment.stream.locate(entry.span)
    if segment.stream.has_gap_for(first) or segment.stream.is_on_schedule(last.ticks, entry.at) {
      entry.is_related = true
    }
  }

  for entry in @entries {
    if entry.is_related { fill(edit segment, segment.stream.locate(entry.span)) }
  }
}

fn fill(edit segment: Segment, span: Span) {
  Span { first, last } = span

  // The timestamps inside a span aren't kept, so its packets are taken to be evenly spaced.
  step = (last.ticks - first.ticks) / max(last.position - first.position, 1)
  gaps = segment.stream.reorder.gaps
  from = gaps.partition_point(gap => gap.after.position <= first.position)
  to = gaps.partition_point(gap => gap.before.position < last.position)
  for gap in copy gaps[from..to] {
    if gap.after.ticks < first.ticks or last.ticks < gap.before.ticks { continue }
    lowest = max(gap.before.position + 1, first.position)
    for position in lowest..=min(gap.after.position - 1, last.position) {
      even = first.ticks + step * (position - first.position)
      ticks = min(max(even, gap.before.ticks), gap.after.ticks)
      segment.add(Point { position, ticks }, segment.stream.advanced)
    }
  }
}
