// Divides a segment's audio into clips, which are stretched evenly, and the slips between them.
import ./hulls { Hulls }
import ./place { Place }
import ./recording { Anchor }
import ./stretch { Stretch }

// In microseconds, neighbors' offsets may differ by this much, and by a thousandth of their audio.
const max_step = 50_000

// How far a clip may put an anchor from its place.
const max_error = 20_000

pub type Kind = clip | slip

// The audio from one anchor to a later one, by their indexes.
pub data Piece { kind: Kind, from: Int, to: Int }

// Returns the later anchor's offset minus the earlier's.
pub fn offset_change(earlier: Anchor, later: Anchor) -> Int {
  (later.at - later.media) - (earlier.at - earlier.media)
}

fn is_slip(earlier: Anchor, later: Anchor) -> Bool {
  later.at <= earlier.at
    or 1000 * (i128(offset_change(earlier, later)).abs() - max_step) > later.media - earlier.media
}

fn is_out(stretch: Stretch, anchor: Anchor) -> Bool {
  stretch.error(anchor).abs() > i128(max_error) * stretch.audio()
}

// Returns the clips and slips in order. The anchors have to be in order of `media`.
pub fn pieces_of(anchors: [Anchor]) -> List<Piece> {
  var pieces = List<Piece>(), run_start = 0
  for index in 1..anchors.size {
    if not is_slip(anchors[index - 1], anchors[index]) { continue }
    add_clips(anchors, run_start, index - 1, edit pieces)
    pieces.push(Piece { kind: :slip, from: index - 1, to: index })
    run_start = index
  }

  add_clips(anchors, run_start, anchors.size - 1, edit pieces)
  pieces
}

// Cuts a run that has no slip into clips. `ends` has the cuts that are still ahead, nearest last.
fn add_clips(anchors: [Anchor], first: Int, last: Int, edit pieces: List<Piece>) {
  if last <= first { return }

  hulls = Hulls.new(anchors, first, last)
  var from = first, ends: List<Int> = [last]
  while ends.last() is some(to) {
    stretch = Stretch { first: anchors[from], last: anchors[to] }
    worst = hulls.worst(anchors, from, to)
    if is_out(stretch, anchors[worst]) {
      ends.push(worst)
    } else {
      pieces.push(Piece { kind: :clip, from, to })
      from = to
      _ = ends.pop()
    }
  }
}

// Returns where the first piece that has this audio puts it, or none if it's outside them all.
pub fn place_of(anchors: [Anchor], pieces: [Piece], media: Int) -> Place? {
  piece = try pieces.get(pieces.partition_point(piece => anchors[piece.to].media < media))
  stretch = Stretch { first: anchors[piece.from], last: anchors[piece.to] }
  into = media - stretch.first.media
  if into < 0 { return none }
  if into == 0 { return Place(stretch.first.at) }
  Place.beyond(stretch.first.at, i128(into) * stretch.length(), stretch.audio())
}
