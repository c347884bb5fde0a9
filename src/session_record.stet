// Reads one session back from a marker file, and sorts its markers by guest and segment.
import json
import ./marker { Marker, Seconds }

// A time in microseconds. The server writes Durations, which have this range, and it lets two
// differences be multiplied exactly in an i128.
pub type Micros = Int where -(1 << 60) <= it <= 1 << 60
pub type LostMicros = Micros where it >= 0
pub type Count = Int where it >= 0

// Puts an instant of a segment's audio at a place on the timeline.
pub data Anchor { media: Micros, at: Micros }

pub data Loss { media: Micros, at: Micros, duration: LostMicros, packets: Count }

pub fn Loss.end(self) -> Int { @media + @duration }

// What a segment's markers say. `lost` is how many packets its end counts as lost.
pub data SegmentRecord {
  start: Micros? = none,  // its `at`
  end: Anchor? = none,
  alignments: List<Anchor> = [],
  dropouts: List<Loss> = [],
  lost: Count = 0,
}

pub spec fn is_in_order(anchors: [Anchor]) -> Bool {
  every later in 0..anchors.size {
    every earlier in 0..later { anchors[earlier].media <= anchors[later].media }
  }
}

// Returns the start, the end and the alignments strictly between, in order of `media`.
pub fn SegmentRecord.anchors(self) -> List<Anchor> {
  claim is_in_order(result)

  var anchors = @alignments.filter(anchor => {
    anchor.media > 0 and (@end is none or (@end is some(end) and anchor.media < end.media))
  })

  anchors.sort_by(anchor => (anchor.media, anchor.at))
  if @start is some(at) { anchors.insert(0, Anchor { media: 0, at }) }

  // A timestamp that went back can put the end before the start.
  if @end is some(end) {
    anchors.insert(if end.media < 0 { 0 } else { anchors.size }, end)
  }

  anchors
}

// One session. Each guest has their segments by number.
pub data SessionRecord {
  guests: Map<Text, Map<Int, SegmentRecord>> = Map(),
  dropped: i128 = 0,
  unreadable: Int = 0,
}

fn SessionRecord.segment(edit self, guest: Str, number: Int) -> edit SegmentRecord {
  @guests.get_or_insert(guest, Map()).get_or_insert(number, SegmentRecord {})
}

// Returns false, and changes nothing, if the marker has a number that no server writes.
fn SessionRecord.add(edit self, marker: Marker) -> Bool {
  match marker {
    :session(_) => {}
    :segment_start(start) => {
      at = Micros.of(start.at.units) else return false
      edit segment = @segment(start.track, start.segment)
      segment.start = min(at, segment.start else at)
    }
    :alignment(aligned) => {
      anchor = anchor_of(aligned.media, aligned.at) else return false
      @segment(aligned.track, aligned.segment).alignments.push(anchor)
    }
    :dropout(gap) => {
      Anchor { media, at } = anchor_of(gap.media, gap.at) else return false
      duration = LostMicros.of(gap.duration.units) else return false
      packets = Count.of(gap.packets) else return false
      @segment(gap.track, gap.segment).dropouts.push(Loss { media, at, duration, packets })
    }
    :segment_end(end) => {
      anchor = anchor_of(end.media, end.at) else return false
      lost = Count.of(end.lost) else return false
      edit segment = @segment(end.track, end.segment)
      segment.lost = max(segment.lost, lost)
      if segment.end is some(other) and (other.media, other.at) > (anchor.media, anchor.at) {
        return true
      }

      segment.end = anchor
    }
    :overflow(overflow) => @dropped += Count.of(overflow.markers) else return false
  }

  true
}

fn anchor_of(media: Seconds, at: Seconds) -> Anchor? {
  Anchor { media: try Micros.of(media.units), at: try Micros.of(at.units) }
}

fn read_marker(line: [u8]) -> Marker? { json.try_decode<Marker>(try line.utf8()) }

// Takes a file's lines in order, and keeps only the session that's wanted, or else the last.
pub type SessionPicker {
  wanted: Int?,
  pub readonly session_count: Int = 0,
  pub readonly record: SessionRecord? = none,
}

pub fn SessionPicker.new(wanted: Int?) -> SessionPicker { SessionPicker { wanted } }

pub fn SessionPicker.add_line(edit self, line: [u8]) {
  marker = read_marker(line)
  if marker is some(:session(_)) { @session_count += 1 }
  if @wanted is some(number) and number != @session_count { return }
  if marker is some(:session(_)) { @record = SessionRecord {} }

  edit record = @record else return
  is_whole = marker is some(whole) and record.add(whole)
  if not is_whole { record.unreadable += 1 }
}
