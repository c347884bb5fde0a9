// The waiting window: which of a stream's packets are still awaited, and when to give up on them.
//
// Here and in the other rules, `now` is the time since the session began.

// Where a packet lies in its stream. These are its sequence number and its timestamp, counted on
// past each wrap.
pub data Point { position: Int, ticks: Int }

// The packets strictly between two that arrived. Their window opened when a later packet came.
pub data Gap { before: Point, after: Point, opened: Duration }

pub fn Gap.size(self) -> Int { @after.position - @before.position - 1 }

pub fn Gap.has(self, position: Int) -> Bool { @before.position < position < @after.position }

// `first` and `last` are the lowest and the highest packets so far, and `began` is when the
// earliest came. The gaps are in order.
pub type Reorder {
  pub readonly first: Point,
  pub readonly last: Point,
  pub readonly began: Duration,
  gaps: List<Gap> = [],
}

pub fn Reorder.new(point: Point, now: Duration) -> Reorder {
  Reorder { first: point, last: point, began: now }
}

// Returns the index of the gap that has this packet. The gaps have to be in order.
pub fn find_gap(gaps: [Gap], position: Int) -> Int? {
  index = gaps.partition_point(gap => gap.after.position <= position)
  if index < gaps.size and gaps[index].has(position) { index } else { none }
}

// Returns the gap in which this packet is still awaited.
pub fn Reorder.gap_at(self, position: Int) -> Gap? { @gaps[try find_gap(@gaps, position)] }

// Returns the highest packet that has nothing awaited before it.
pub fn Reorder.settled(self) -> Point { @gaps.first()?.before else @last }

// Records an arrival. Returns false for a duplicate, or for a packet that was given up on.
pub fn Reorder.add(edit self, point: Point, now: Duration) -> Bool {
  if point.position > @last.position {
    @open_gap(@gaps.size, Gap { before: @last, after: point, opened: now })
    @last = point
  } else if point.position < @first.position {
    @open_gap(0, Gap { before: point, after: @first, opened: @began })
    @first = point
  } else {
    index = find_gap(@gaps, point.position) else return false
    gap = @gaps.remove(index)
    @open_gap(index, Gap { ..gap, before: point })
    @open_gap(index, Gap { ..gap, after: point })
  }

  true
}

fn Reorder.open_gap(edit self, index: Int, gap: Gap) {
  if gap.size() > 0 { @gaps.insert(index, gap) }
}

// Gives up on the gaps whose window has passed, and returns them in order.
pub fn Reorder.take_lost(edit self, now: Duration, window: Duration) -> List<Gap> {
  count = @gaps.find_where(gap => now - gap.opened <= window) else @gaps.size
  lost = copy @gaps[..count]
  @gaps.remove_range(0, count)
  lost
}
