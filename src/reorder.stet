// The waiting window: which of a stream's packets are still awaited, and when to give up on them.
//
// Here and in the other rules, `now` is the time since the session began.

// Where a packet lies in its stream. These are its sequence number and its timestamp, counted on
// past each wrap.
pub data Point { position: Int, ticks: Int }

// The packets strictly between two that arrived. Their window opened when a later packet came.
pub data Gap { before: Point, after: Point, opened: Duration }

pub fn Gap.size(self) -> Int { @after.position - @before.position - 1 }

pub fn Gap.has(self, position: Int) -> Bool { @before.position < position < @after.position }

spec fn are_in_order(gaps: [Gap]) -> Bool {
  every i in 0..gaps.size {
    gaps[i].before.position + 1 < gaps[i].after.position
      and every j in i + 1..gaps.size { gaps[i].after.position <= gaps[j].before.position }
  }
}

pub spec fn is_in(gaps: [Gap], position: Int) -> Bool {
  any gap in gaps { gap.before.position < position < gap.after.position }
}

// `first` and `last` are the lowest and the highest packets so far, and `began` is when the
// earliest came.
pub type Reorder {
  pub readonly first: Point,
  pub readonly last: Point,
  pub readonly began: Duration,
  pub readonly gaps: List<Gap> = [],
  pub readonly arrived: ProofOnly<List<Int>>,                // every position that was ever added
  pub readonly lost: ProofOnly<List<Gap>> = proof_only([]),  // every gap that was given up on
}
  claim @first.position <= @last.position and are_in_order(@gaps)
  claim every gap in @gaps {
    @first.position <= gap.before.position and gap.after.position <= @last.position
  }
  claim every n in @arrived {
    @first.position <= n <= @last.position and not is_in(@gaps, n)
  }

  // Every packet is accounted for, and one that was given up on is never awaited again.
  claim every n in @first.position..=@last.position {
    @arrived.has(n) or is_in(@gaps, n) or is_in(@lost, n)
  }
  claim every n: Int {
    if is_in(@lost, n) { @first.position < n < @last.position and not is_in(@gaps, n) }
  }

// Whether it covers all that `earlier` did, and awaits none of those packets afresh.
pub spec fn Reorder.follows(self, earlier: Reorder) -> Bool {
  @first.position <= earlier.first.position
    and earlier.last.position <= @last.position
    and every n in earlier.first.position..=earlier.last.position {
      if is_in(@gaps, n) { is_in(earlier.gaps, n) }
    }
}

pub fn Reorder.new(point: Point, now: Duration) -> Reorder {
  claim result.first == point and result.last == point and result.gaps.is_empty()

  Reorder { first: point, last: point, began: now, arrived: proof_only([point.position]) }
}

// Returns the index of the gap that has this packet. The gaps have to be in order.
pub fn find_gap(gaps: [Gap], position: Int) -> Int? {
  claim if result is some(found) { 0 <= found < gaps.size and gaps[found].has(position) }
  claim if result is none and are_in_order(gaps) { not is_in(gaps, position) }

  index = gaps.partition_point(gap => gap.after.position <= position)
  if index < gaps.size and gaps[index].has(position) { index } else { none }
}

// Returns the gap in which this packet is still awaited.
pub fn Reorder.gap_at(self, position: Int) -> Gap? { @gaps[try find_gap(@gaps, position)] }

// Returns the highest packet that has nothing awaited before it.
pub fn Reorder.settled(self) -> Point { @gaps.first()?.before else @last }

// Records an arrival. Returns false for a duplicate, or for a packet that was given up on.
pub fn Reorder.add(edit self, point: Point, now: Duration) -> Bool {
  // The packets that it skips are now awaited, this one isn't, and nothing else changes.
  claim every n: Int {
    is_in(@gaps, n)
      == (n != point.position
        and (is_in(old @gaps, n)
          or old @last.position < n < point.position
          or point.position < n < old @first.position))
  }

  // A window opens with the packet that skips ahead, and no later packet shortens it.
  claim every gap in @gaps {
    if gap.before.position >= old @last.position {
      gap.opened == now
    } else if gap.after.position <= old @first.position {
      gap.opened == @began
    } else {
      any wider in old @gaps {
        wider.opened == gap.opened
          and wider.before.position <= gap.before.position
          and gap.after.position <= wider.after.position
      }
    }
  }

  claim @arrived == old @arrived + [point.position] and @lost == old @lost

  @arrived = proof_only(@arrived + [point.position])
  if point.position > @last.position {
    open_gap(edit @gaps, @gaps.size, Gap { before: @last, after: point, opened: now })
    @last = point
  } else if point.position < @first.position {
    open_gap(edit @gaps, 0, Gap { before: point, after: @first, opened: @began })
    @first = point
  } else {
    index = find_gap(@gaps, point.position) else return false
    gap = @gaps.remove(index)
    open_gap(edit @gaps, index, Gap { ..gap, before: point })
    open_gap(edit @gaps, index, Gap { ..gap, after: point })
  }

  true
}

fn open_gap(edit gaps: List<Gap>, index: Int, gap: Gap) {
  if gap.size() > 0 { gaps.insert(index, gap) }
}

// Gives up on the gaps whose window has passed, and returns them in order.
pub fn Reorder.take_lost(edit self, now: Duration, window: Duration) -> List<Gap> {
  claim old @gaps == result + @gaps and @lost == old @lost + result and @arrived == old @arrived
  claim if @gaps.first() is some(gap) { now - gap.opened <= window }

  // No packet is given up on early, or after it has come, or twice.
  claim every gap in result { now - gap.opened > window }
  claim every n: Int {
    if is_in(result, n) { not @arrived.has(n) and not is_in(old @lost, n) }
  }

  count = @gaps.find_where(gap => now - gap.opened <= window) else @gaps.size
  overdue = copy @gaps[..count]
  @gaps.remove_range(0, count)
  @lost = proof_only(@lost + overdue)
  overdue
}
