// Finds the anchor that a clip puts furthest out, without looking at each one.
//
// Anchors that zigzag are cut one at a time, so a scan for each cut would take quadratic time. But
// the furthest of any points from a line is a corner of their convex hull. So a list is halved
// again and again, and each part keeps its hull, in which a binary search finds that corner.
import ./session_record { Anchor }
import ./stretch { Stretch }

// This few are quicker to scan.
const max_scanned = 32

// The anchors from `from` up to `to`, whose `at`s have to go forward. `later` and `earlier` are the
// two sides of their hull, as indexes. A part that's scanned has neither those nor halves.
pub type Hulls {
  from: Int,
  to: Int,
  later: List<Int> = [],
  earlier: List<Int> = [],
  halves: List<Hulls> = [],
}
  claim are_within(@later, @from, @to) and are_within(@earlier, @from, @to)

spec fn are_within(indexes: [Int], from: Int, to: Int) -> Bool {
  every index in indexes { from <= index < to }
}

pub fn Hulls.new(anchors: [Anchor], from: Int, to: Int) -> Hulls {
  decreases to - from

  if to - from <= max_scanned { return Hulls { from, to } }

  middle = (from + to) / 2
  Hulls {
    from,
    to,
    later: side_of(anchors, from, to, 1),
    earlier: side_of(anchors, from, to, -1),
    // allow(deep-input): Each level is half the size of the last.
    halves: [Hulls.new(anchors, from, middle), Hulls.new(anchors, middle, to)],
  }
}

// Returns the corners whose errors have this sign, in the stretch between their neighbors.
fn side_of(anchors: [Anchor], from: Int, to: Int, sign: Int) -> List<Int> {
  claim are_within(result, from, to)

  var corners = List<Int>()
  for index in from..to {
    while corners.last_items(2) is [before, corner] {
      stretch = Stretch { first: anchors[before], last: anchors[index] }
      if stretch.error(anchors[corner]) * sign > 0 { break }
      _ = corners.pop()
    }

    corners.push(index)
  }

  corners
}

// Returns the first corner of a side that's as far out that way as any.
fn peak_of(anchors: [Anchor], corners: [Int], stretch: Stretch, sign: Int) -> Int {
  claim corners.has(result)

  var low = 0, high = corners.size - 1
  while low < high {
    middle = (low + high) / 2
    rise = stretch.error(anchors[corners[middle + 1]]) - stretch.error(anchors[corners[middle]])
    if rise * sign > 0 { low = middle + 1 } else { high = middle }
  }

  corners[low]
}

// Returns the anchor that a clip from one to another puts furthest out, or the earliest of those.
pub fn Hulls.worst(self, anchors: [Anchor], from: Int, to: Int) -> Int {
  claim from <= result < to

  stretch = Stretch { first: anchors[from], last: anchors[to] }
  var suspects = List<Int>()
  @add_suspects(anchors, stretch, from, to, edit suspects)
  suspects.max_by(index => stretch.error(anchors[index]).abs()) else panic("a clip has anchors")
}

// Adds, in order, each anchor from `from` up to `to` that may be the worst.
fn Hulls.add_suspects(
  self,
  anchors: [Anchor],
  stretch: Stretch,
  from: Int,
  to: Int,
  edit suspects: List<Int>,
) {
  claim if are_within(old suspects, from, to) { are_within(suspects, from, to) }

  if to <= @from or @to <= from { return }

  if @halves.is_empty() {
    for index in max(from, @from)..min(to, @to) { suspects.push(index) }
  } else if from <= @from and @to <= to {
    (one, other) = (peak_of(anchors, @later, stretch, 1), peak_of(anchors, @earlier, stretch, -1))
    suspects.extend([min(one, other), max(one, other)])
  } else {
    for half in @halves { half.add_suspects(anchors, stretch, from, to, edit suspects) }
  }
}
