// The streams that might become a source's next segment.
//
// A packet that's unrelated to the segment may be a restart, or may be a stray. So it begins a
// candidate, which only takes over if another packet follows it and the old segment has gone quiet.
// Below, `heard` is when the segment's highest packet came.
import ./bypassed { Bypassed }
import ./rtp { Header }
import ./segment { Segment }
import ./stream { Fit, Settings, Stream }

const max_candidates = 4

// How long an old run's packets may go on coming after a restart's first, if the window is shorter.
const max_overlap = 5s

// `checked` is when the source last looked for markers that were due, before the packet came.
pub data Packet { header: Header, arrival: Duration, checked: Duration }

// It keeps its packets, to be played again to whichever segment they turn out to belong to.
// `outlasted` is when a segment was last heard, if that was over a window after the candidate
// began.
data Candidate { stream: Stream, packets: List<Packet>, outlasted: Duration? = none }

// Whether it was still going as the segment went quiet. Packets from before then may be strays.
fn Candidate.has_gone_on(self) -> Bool {
  heard = @outlasted else return true
  @stream.advanced >= heard
    and @packets.last_items(2).all(packet => heard - packet.arrival <= @stream.settings.window)
}

// The old segment has to be quiet for a window, so that it's awaiting nothing.
fn Candidate.may_take_over(self, heard: Duration?, now: Duration) -> Bool {
  if not is_established(@stream, now) or not @has_gone_on() { return false }
  last = heard else return true
  now - last > @stream.settings.window and @stream.advanced >= last
}

// Whether it only seemed unrelated to a segment's stream.
fn Candidate.belongs_to(self, stream: Stream) -> Bool {
  Packet { header, arrival, .. } = @packets[0]

  // Packets that come out of order as a source begins can be too far apart to make one stream.
  if stream.is_related(header, arrival) { return true }

  // Packets can also overtake a stream before it has shown how long its own are.
  if stream.goes_on_with(header, arrival) { return true }

  // A stall's backlog can be too late to fit the segment, and be followed by live packets that do.
  // What's new in it then lies in the segment's gap, and mustn't be marked lost.
  not stream.reorder.gaps.is_empty()
    and @packets.any(packet => stream.fit(packet.header, packet.arrival)?.distance == 0)
}

fn Candidate.bypass(self, edit bypassed: Bypassed) {
  for packet in @packets { bypassed.add_packet(packet.header, packet.arrival) }
}

// A stream waits one window before it's announced, so that its first packet is known.
fn is_established(stream: Stream, now: Duration) -> Bool {
  stream.received >= 2 and now - stream.reorder.began > stream.settings.window
}

// They're in the order that they began.
pub type Candidates { pub readonly settings: Settings, list: List<Candidate> = [] }
  claim every candidate in @list { candidate.stream.settings == @settings }
  claim every method { @settings == old @settings }

pub fn Candidates.new(settings: Settings) -> Candidates { Candidates { settings } }

pub fn Candidates.is_empty(self) -> Bool { @list.is_empty() }

// Whether one has two packets that go together, which a lone stray hasn't.
pub fn Candidates.has_confirmed(self) -> Bool {
  @list.any(candidate => candidate.stream.received >= 2)
}

// Whether such a one awaits this packet, or would have it just now.
pub fn Candidates.is_due(self, header: Header, now: Duration) -> Bool {
  @list.any(candidate => candidate.stream.received >= 2 and candidate.stream.is_due(header, now))
}

fn Candidates.overlap(self) -> Duration { max(max_overlap, @settings.window) }

// The candidate that a packet fits best, and where it lies there.
pub data Closest { index: Int, fit: Fit }

pub fn Candidates.closest(self, header: Header, now: Duration) -> Closest? {
  var closest: Closest? = none
  for index, candidate in @list {
    fit = candidate.stream.fit(header, now) else continue
    if closest is some(other) and other.fit.distance <= fit.distance { continue }
    closest = Closest { index, fit }
  }

  closest
}

pub fn Candidates.add_to(edit self, closest: Closest, packet: Packet) {
  edit candidate = @list[closest.index]
  if candidate.stream.receive(closest.fit.point, packet.arrival) { candidate.packets.push(packet) }
}

// Begins a candidate with a packet that fits none. The weakest makes way if there are too many.
pub fn Candidates.begin(edit self, packet: Packet, edit bypassed: Bypassed) {
  Packet { header, arrival, .. } = packet
  if @list.size >= max_candidates
      and @list.find_min_by(candidate => candidate.stream.received) is some(weakest) {
    // A packet that's only late doesn't push out one that overtook it.
    if @list[weakest].stream.is_related(header, arrival) { return }
    @list.remove(weakest).bypass(edit bypassed)
  }

  @list.push(Candidate { stream: Stream.new(@settings, header, arrival), packets: [packet] })
}

// Takes out the first candidate that may replace the segment, and returns its packets.
pub fn Candidates.take_successor(edit self, heard: Duration?, now: Duration) -> List<Packet>? {
  claim if result is not none and heard is some(last) { now - last > @settings.window }

  index = try @list.find_where(candidate => candidate.may_take_over(heard, now))
  @list.remove(index).packets
}

// Returns when the first candidate that could be announced began to wait for the segment. No more
// of that wait counts than an old run may overlap a new one.
pub fn Candidates.held_up_since(self, now: Duration) -> Duration? {
  waiting = try @list.first_where(candidate => is_established(candidate.stream, now))
  max(waiting.stream.reorder.began + @settings.window, now - @overlap())
}

// Moves to the segment each candidate whose packets have turned out to be its own.
pub fn Candidates.merge_into(edit self, edit segment: Segment, edit bypassed: Bypassed) {
  @list.retain(candidate => {
    if not candidate.belongs_to(segment.stream) { return true }
    for packet in candidate.packets { packet.add_or_bypass(edit segment, edit bypassed) }
    false
  })
}

// Notes which candidates the segment has gone on for over a window after.
pub fn Candidates.note_outlasted(edit self, heard: Duration) {
  for edit candidate in @list {
    if heard - candidate.stream.reorder.began > @settings.window { candidate.outlasted = heard }
  }
}

// A candidate's packets were strays if the segment went on for too long after it began.
pub fn Candidates.drop_strays(edit self, heard: Duration, edit bypassed: Bypassed) {
  overlap = @overlap()
  @list.retain(candidate => {
    is_stray = heard - candidate.stream.reorder.began > overlap
    if is_stray { candidate.bypass(edit bypassed) }
    not is_stray
  })
}

pub fn Candidates.drop_silent(edit self, now: Duration, silence_limit: Duration) {
  @list.retain(candidate => now - candidate.stream.advanced <= silence_limit)
}

// Duplicates that come over 5 s late aren't known for what they are, and begin a candidate. Once
// their segment has ended, its sender's counters may carry on from them, so they'd begin the next.
// This drops any that the ending segment's stream had, and outlasted.
pub fn Candidates.drop_duplicates_of(edit self, stream: Stream) {
  @list.retain(
    candidate => candidate.has_gone_on() or not stream.covers(candidate.packets[0].header)
  )
}

// Returns a candidate's stream as it was when it could first be announced, and how many of its
// packets that took.
pub fn first_stream(settings: Settings, packets: [Packet]) -> (Stream, Int) {
  claim result.0.settings == settings

  var stream = Stream.new(settings, packets[0].header, packets[0].arrival), count = 1
  while packets.get(count) is some(packet) and not is_established(stream, packet.checked) {
    fit = stream.fit(packet.header, packet.arrival) else panic("it fitted the first time")
    _ = stream.receive(fit.point, packet.arrival)
    count += 1
  }

  (stream, count)
}

// Adds a candidate's packet to a segment, or to the bypassed ones if it has no place there.
pub fn Packet.add_or_bypass(self, edit segment: Segment, edit bypassed: Bypassed) {
  // The segment's start has been announced, so it can't move.
  if segment.stream.fit(@header, @arrival) is some(fit)
      and fit.point.position > segment.stream.reorder.first.position {
    segment.add(fit.point, @arrival)
  } else {
    bypassed.add_packet(@header, @arrival)
  }
}
