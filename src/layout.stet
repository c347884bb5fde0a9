// Divides a segment's audio into clips, which are stretched evenly, and the slips between them.
import ./hulls { Hulls }
import ./place { Place }
import ./session_record { Anchor, SegmentRecord, is_in_order }
import ./stretch { Stretch }

// In microseconds, neighbors' offsets may differ by this much, and by a thousandth of their audio.
const max_step = 50_000

// How far a clip may put an anchor from its place.
const max_error = 20_000

pub type Kind = clip | slip

// The audio from one anchor to a later one, by their indexes.
pub data Piece { kind: Kind, from: Int, to: Int }

// A segment's anchors, and the clips and slips between them, in order.
pub type Layout { anchors: List<Anchor>, pub readonly pieces: List<Piece> }

pub fn Layout.of(segment: SegmentRecord) -> Layout {
  anchors = segment.anchors()
  pieces = pieces_of(anchors)
  Layout { anchors, pieces }
}

// Returns the later anchor's offset minus the earlier's.
pub fn offset_change(earlier: Anchor, later: Anchor) -> Int {
  (later.at - later.media) - (earlier.at - earlier.media)
}

fn is_slip(earlier: Anchor, later: Anchor) -> Bool {
  later.at <= earlier.at
    or 1000 * (i128(offset_change(earlier, later)).abs() - max_step) > later.media - earlier.media
}

fn is_out(stretch: Stretch, anchor: Anchor) -> Bool {
  claim result == not is_close(stretch.first, stretch.last, anchor)

  stretch.error(anchor).abs() > i128(max_error) * stretch.audio()
}

// The claims spell out their limits and their arithmetic, so that they share no mistake with the
// code.
spec fn has_slip(earlier: Anchor, later: Anchor) -> Bool {
  audio = later.media - earlier.media
  later.at <= earlier.at or 1000 * (later.at - earlier.at - audio).abs() > 50_000_000 + audio
}

// Whether the audio from `first` to `last`, stretched evenly, puts an anchor within 20 ms.
spec fn is_close(first: Anchor, last: Anchor, anchor: Anchor) -> Bool {
  audio = last.media - first.media
  placed = first.at * audio + (anchor.media - first.media) * (last.at - first.at)
  (placed - anchor.at * audio).abs() <= 20_000 * audio
}

spec fn is_sound(anchors: [Anchor], piece: Piece) -> Bool {
  Piece { kind, from, to } = piece
  0 <= from < to < anchors.size
    and (kind == :clip or to == from + 1)
    and (every i in from..to { has_slip(anchors[i], anchors[i + 1]) == (kind == :slip) })
    and every i in from..=to { is_close(anchors[from], anchors[to], anchors[i]) }
}

// Whether each piece takes up where the last left off, from the first anchor to this one.
spec fn reach(pieces: [Piece], end: Int) -> Bool {
  (pieces.first()?.from else 0) == 0
    and (pieces.last()?.to else 0) == end
    and every i in 1..pieces.size { pieces[i].from == pieces[i - 1].to }
}

// Returns the clips and slips in order.
fn pieces_of(anchors: [Anchor]) -> List<Piece> {
  proved require is_in_order(anchors)

  // They cover the audio once, no clip has a slip in it, and every anchor is within 20 ms.
  claim reach(result, max(anchors.size - 1, 0))
  claim every piece in result { is_sound(anchors, piece) }

  var pieces = List<Piece>(), clips_start = 0
  for index in 1..anchors.size {
    invariant 0 <= clips_start < index and reach(pieces, clips_start)

    if not is_slip(anchors[index - 1], anchors[index]) { continue }
    add_clips(anchors, clips_start, index - 1, edit pieces)
    pieces.push(Piece { kind: :slip, from: index - 1, to: index })
    clips_start = index
  }

  add_clips(anchors, clips_start, anchors.size - 1, edit pieces)
  pieces
}

// Cuts anchors with no slip into clips. `ends` has the cuts that are still ahead, nearest last.
fn add_clips(anchors: [Anchor], first: Int, last: Int, edit pieces: List<Piece>) {
  proved require is_in_order(anchors) and 0 <= first and last < anchors.size
  proved require every i in first..last { not has_slip(anchors[i], anchors[i + 1]) }
  proved require reach(pieces, first) and every piece in pieces { is_sound(anchors, piece) }
  claim reach(pieces, max(first, last)) and every piece in pieces { is_sound(anchors, piece) }

  if last <= first { return }

  hulls = Hulls.new(anchors, first, last)
  var from = first, ends: List<Int> = [last]
  while ends.last() is some(to) {
    invariant first <= from and (ends.first() else from) == last
    invariant every i in 0..ends.size {
      every j in 0..i { ends[i] < ends[j] }
    }

    invariant reach(pieces, from) and every piece in pieces { is_sound(anchors, piece) }

    stretch = Stretch { first: anchors[from], last: anchors[to] }
    worst = hulls.worst(anchors, from, to)
    if is_out(stretch, anchors[worst]) {
      ends.push(worst)
    } else {
      // The search isn't proved, so each finished clip is checked, which takes one pass in all.
      if anchors[from..to].any(anchor => is_out(stretch, anchor)) { panic("a cut was missed") }
      pieces.push(Piece { kind: :clip, from, to })
      from = to
      _ = ends.pop()
    }
  }
}

pub fn Layout.stretch_of(self, piece: Piece) -> Stretch {
  Stretch { first: @anchors[piece.from], last: @anchors[piece.to] }
}

// Returns the part of the timeline that the segment covers, or none if it has no anchor.
pub fn Layout.extent(self) -> (Int, Int)? {
  places = @anchors.map(anchor => anchor.at)
  (try places.min(), try places.max())
}

// Returns where the first piece that has this audio puts it, or none if it's outside them all.
pub fn Layout.place_of(self, media: Int) -> Place? {
  piece = try @pieces.get(@pieces.partition_point(piece => @anchors[piece.to].media < media))
  stretch = @stretch_of(piece)
  into = media - stretch.first.media
  if into < 0 { return none }
  if into == 0 { return Place(stretch.first.at) }
  Place.beyond(stretch.first.at, i128(into) * stretch.length(), stretch.audio())
}

// Whether a piece begins or ends after `time`, within the audio between two media times. Pieces are
// stretched evenly, so the latest of that audio is at such a turn, or at one of its own ends.
pub fn Layout.turns_after(self, from: Int, to: Int, time: Duration) -> Bool {
  for piece in @pieces[@pieces.partition_point(piece => @anchors[piece.to].media <= from)..] {
    Stretch { first, last } = @stretch_of(piece)
    if first.media >= to { break }
    if first.media >= from and first.at > time.micros() { return true }
    if last.media <= to and last.at > time.micros() { return true }
  }

  false
}
