// One source identifier (SSRC): its current segment, and the streams that might become its next.
//
// A packet that's unrelated to the segment may be a restart, or may be a stray. So it begins a
// candidate, which only takes over if another packet follows it and the old segment has gone quiet.
import ./bypassed { Bypassed }
import ./duplicates { Recent, Span }
import ./early_reports { EarlyReport, EarlyReports }
import ./marker { EndReason }
import ./rtcp { SenderReport }
import ./rtp { Header }
import ./segment { Journal, Segment }
import ./stream { Fit, Settings, Stream }

const max_candidates = 4

// How long an old run's packets may go on coming after a restart's first, if the window is shorter.
const max_overlap = 5s

// `checked` is when the source last looked for markers that were due, before the packet came.
data Packet { header: Header, arrival: Duration, checked: Duration }

// It keeps its packets, in case they turn out to be the segment's after all. `outlasted` is when a
// segment was last heard, if that was over a window after the candidate began.
data Candidate { stream: Stream, packets: List<Packet>, outlasted: Duration? = none }

fn Candidate.add(edit self, packet: Packet, fit: Fit) {
  if @stream.receive(fit.point, packet.arrival) { @packets.push(packet) }
}

// Whether it was still going as the segment went quiet. Packets from before then may be strays.
fn Candidate.has_gone_on(self) -> Bool {
  heard = @outlasted else return true
  @stream.advanced >= heard
    and @packets.last_items(2).all(packet => heard - packet.arrival <= @stream.settings.window)
}

// A stream waits one window before it's announced, so that its first packet is known.
fn is_established(stream: Stream, now: Duration) -> Bool {
  stream.received >= 2 and now - stream.reorder.began > stream.settings.window
}

fn Candidate.set_aside(self, edit bypassed: Bypassed) {
  for packet in @packets { bypassed.add_packet(packet.header, packet.arrival) }
}

// The candidates are in the order that they began.
pub type Source {
  ssrc: u32,
  pub readonly settings: Settings,
  segment: Segment? = none,
  candidates: List<Candidate> = [],
  bypassed: Bypassed = Bypassed.new(),
  recent: Recent = Recent.new(),
  early_reports: EarlyReports = EarlyReports.new(),
  goodbye: Duration? = none,  // when the sender said that it was leaving
  checked: Duration = 0s,     // when it last looked for markers that were due
}
  claim if @segment is some(segment) { segment.stream.settings == @settings }
  claim every candidate in @candidates { candidate.stream.settings == @settings }
  claim every method { @settings == old @settings }

// Whether the segment, if there is one, is awaiting no packet.
spec fn Source.is_settled(self) -> Bool {
  if @segment is some(segment) { segment.stream.reorder.gaps.is_empty() } else { true }
}

// Whether it is, or else has been heard from within a window.
spec fn Source.is_up_to_date(self, now: Duration) -> Bool {
  @is_settled() or (@segment is some(segment) and now - segment.stream.advanced <= @settings.window)
}

pub fn Source.new(ssrc: u32, settings: Settings) -> Source { Source { ssrc, settings } }

pub fn Source.is_idle(self) -> Bool {
  @segment is none and @candidates.is_empty() and @early_reports.is_empty() and @recent.is_empty()
}

// Whether it has sent two packets that go together, which a lone stray hasn't.
pub fn Source.is_confirmed(self) -> Bool { @segment is not none or @has_confirmed_candidate() }

fn Source.has_confirmed_candidate(self) -> Bool {
  @candidates.any(candidate => candidate.stream.received >= 2)
}

// A packet goes to the stream that it's closest to. A stall's backlog that begins with duplicates
// begins a candidate, so the later packets fit both.
pub fn Source.receive(edit self, header: Header, now: Duration) {
  if @is_duplicate(header, now) { return }

  closest = @closest_candidate(header, now)
  if edit @segment is some(segment) and segment.stream.fit(header, now) is some(fit) {
    is_outdone = closest is some((_, other)) and other.distance < fit.distance
    if not is_outdone { return segment.add(fit.point, now) }
  }

  packet = Packet { header, arrival: now, checked: @checked }
  if closest is some((index, fit)) { return @candidates[index].add(packet, fit) }
  if @candidates.size >= max_candidates
      and @candidates.find_min_by(candidate => candidate.stream.received) is some(weakest) {
    // A packet that's only late doesn't push out one that overtook it.
    if @candidates[weakest].stream.is_related(header, now) { return }
    @candidates.remove(weakest).set_aside(edit @bypassed)
  }

  @candidates.push(Candidate { stream: Stream.new(@settings, header, now), packets: [packet] })
}

// Whether it's from a segment that has ended, or from before a change in delay that may end one. A
// later restart from the same counters keeps the packets that are due in it.
fn Source.is_duplicate(self, header: Header, now: Duration) -> Bool {
  var was_had = @recent.has_packet(header, now)
  if @segment is some(segment) {
    if @undecided_since() is not none and Span.of(segment.stream).has(header, now) {
      was_had = true
    }

    if was_had and segment.stream.is_due(header, now) { return false }
  }

  was_had and not @candidates.any(candidate => {
    candidate.stream.received >= 2 and candidate.stream.is_due(header, now)
  })
}

fn Source.closest_candidate(self, header: Header, now: Duration) -> (Int, Fit)? {
  var closest: (Int, Fit)? = none
  for index, candidate in @candidates {
    fit = candidate.stream.fit(header, now) else continue
    if closest is some((_, other)) and other.distance <= fit.distance { continue }
    closest = (index, fit)
  }

  closest
}

pub fn Source.receive_report(
  edit self,
  report: SenderReport,
  now: Duration,
  edit journal: Journal,
) {
  if @recent.add_report(report, now) { @route_report(report, now, edit journal) }
}

// A report goes to the segment, or else waits among the early ones.
fn Source.route_report(edit self, report: SenderReport, arrival: Duration, edit journal: Journal) {
  if edit @segment is some(segment) {
    @early_reports.pass_after_stall(edit segment, edit journal)
    if segment.align(report, arrival, edit journal) { return }
  }

  is_segment_pending = @undecided_since() is not none or @has_confirmed_candidate()
  @early_reports.add(EarlyReport { report, arrival }, is_segment_pending)
}

// Returns the time that early reports are aged by. It stands still while their segment may be held
// up, by a change in delay that's undecided or by an old run that's still going.
fn Source.report_clock(self, now: Duration) -> Duration {
  min(@undecided_since() else now, @held_up_since(now) else now)
}

// Returns when the first candidate that could be announced began to wait for the segment. No more
// of that wait counts than an old run may overlap a new one.
fn Source.held_up_since(self, now: Duration) -> Duration? {
  waiting = try @candidates.first_where(candidate => is_established(candidate.stream, now))
  max(waiting.stream.reorder.began + @settings.window, now - max(max_overlap, @settings.window))
}

fn Source.undecided_since(self) -> Duration? { @segment?.stream.undecided_since() }

pub fn Source.receive_goodbye(edit self, now: Duration) { @goodbye = now }

// Writes the markers that are due. The segment ends once it has been silent for `silence_limit`.
pub fn Source.advance(edit self, now: Duration, silence_limit: Duration, edit journal: Journal) {
  proved require silence_limit >= @settings.window

  @checked = now
  @recent.advance(now)
  @mark_dropouts(now, edit journal)
  while @candidates.find_where(candidate => @may_take_over(candidate, now)) is some(index) {
    invariant @is_up_to_date(now) and @settings == old @settings

    @take_over(@candidates.remove(index).packets, edit journal)
    @mark_dropouts(now, edit journal)
  }

  while @segment is some(segment) and segment.stream.needs_fresh_place(now) {
    @split_segment(proof_only(false), edit journal)
    @mark_dropouts(now, edit journal)
  }

  @act_on_goodbye(now, edit journal)
  @drop_strays(now, silence_limit)
  @early_reports.expire(@report_clock(now), @settings.window)
  if @segment is some(segment) and now - segment.stream.advanced > silence_limit {
    @end_segment(:silence, edit journal)
  }
}

// A candidate was a stray if the old segment went on for too long after it began.
fn Source.drop_strays(edit self, now: Duration, silence_limit: Duration) {
  overlap = max(max_overlap, @settings.window)
  if @segment?.stream.advanced is some(advanced) {
    for edit candidate in @candidates {
      if advanced - candidate.stream.reorder.began > @settings.window {
        candidate.outlasted = advanced
      }
    }

    @candidates.retain(candidate => {
      is_stray = advanced - candidate.stream.reorder.began > overlap
      if is_stray { candidate.set_aside(edit @bypassed) }
      not is_stray
    })
  }

  @bypassed.forget_before(now - silence_limit)
  @candidates.retain(candidate => now - candidate.stream.advanced <= silence_limit)
}

// Goes through a candidate's packets and reports again, at the times that they came. So its segment
// gets the markers that it would have had with no old one to wait for.
fn Source.take_over(edit self, packets: [Packet], edit journal: Journal) {
  proved require @is_settled()

  if @goodbye is some(said) and said <= packets[0].arrival {
    @goodbye = none
    @end_segment(:goodbye, edit journal)
  } else {
    @end_segment(:restart, edit journal)
  }

  (stream, count) = first_stream(@settings, packets)
  @segment = Segment.begin(stream, @ssrc, edit journal)

  var reports = replace(edit @early_reports, EarlyReports.new()), checked = packets[0].checked
  for packet in packets[count..] {
    @replay_reports(edit reports, packet.arrival, edit journal)
    if packet.checked != checked { @mark_dropouts(packet.checked, edit journal) }
    checked = packet.checked
    if edit @segment is some(segment) { give(edit segment, packet, edit @bypassed) }
  }

  @replay_reports(edit reports, forever, edit journal)
}

fn Source.replay_reports(
  edit self,
  edit reports: EarlyReports,
  before: Duration,
  edit journal: Journal,
) {
  while reports.take_before(before) is some(early) {
    @route_report(early.report, early.arrival, edit journal)
  }
}

// Returns a candidate's stream as it was when it could first be announced, and how many packets
// that took.
fn first_stream(settings: Settings, packets: [Packet]) -> (Stream, Int) {
  claim result.0.settings == settings

  var stream = Stream.new(settings, packets[0].header, packets[0].arrival), count = 1
  while packets.get(count) is some(packet) and not is_established(stream, packet.checked) {
    fit = stream.fit(packet.header, packet.arrival) else panic("it fitted the first time")
    _ = stream.receive(fit.point, packet.arrival)
    count += 1
  }

  (stream, count)
}

// Begins a fresh segment at the oldest change in delay.
fn Source.split_segment(edit self, is_shutdown: ProofOnly<Bool>, edit journal: Journal) {
  proved require @segment is some(segment)
    and segment.stream.undecided_since() is not none
    and (is_shutdown
      or every gap in segment.stream.reorder.gaps { segment.stream.is_undecided(gap) })
  claim if (old self).is_settled() { @is_settled() }

  earlier = @segment.take() else return
  @bypassed.add_segment(earlier)
  @recent.add_segment(earlier.stream)
  var segment = earlier.split(@ssrc, is_shutdown, edit journal)
  @early_reports.pass_to(edit segment, edit journal)
  @segment = segment
}

// A goodbye can overtake the last packets, so the segment ends only after a quiet window. If
// packets are still coming a window later, the sender hasn't left.
fn Source.act_on_goodbye(edit self, now: Duration, edit journal: Journal) {
  proved require @is_up_to_date(now)
  claim @is_up_to_date(now)

  said = @goodbye else return
  advanced = @segment?.stream.advanced else said
  if advanced - said > @settings.window {
    @goodbye = none
  } else if now - max(said, advanced) > @settings.window {
    @goodbye = none
    @end_segment(:goodbye, edit journal)
  }
}

fn Source.mark_dropouts(edit self, now: Duration, edit journal: Journal) {
  claim @is_up_to_date(now)

  edit segment = @segment else return
  @candidates.retain(candidate => not reclaim(edit segment, candidate.packets, edit @bypassed))
  @bypassed.fill_gaps(edit segment)
  @early_reports.pass_after_stall(edit segment, edit journal)
  segment.mark_reports(now, edit journal)
  segment.mark_dropouts(now, edit journal)
}

// Gives the segment a candidate's packets if they're its own, and returns whether they were.
fn reclaim(edit segment: Segment, packets: [Packet], edit bypassed: Bypassed) -> Bool {
  if not belong_to(segment.stream, packets) { return false }
  for packet in packets { give(edit segment, packet, edit bypassed) }
  true
}

fn give(edit segment: Segment, packet: Packet, edit bypassed: Bypassed) {
  // The segment's start has been announced, so it can't move.
  if segment.stream.fit(packet.header, packet.arrival) is some(fit)
      and fit.point.position > segment.stream.reorder.first.position {
    segment.add(fit.point, packet.arrival)
  } else {
    bypassed.add_packet(packet.header, packet.arrival)
  }
}

fn belong_to(stream: Stream, packets: [Packet]) -> Bool {
  // Packets that come out of order as a source begins can be too far apart to make one stream.
  if stream.is_related(packets[0].header, packets[0].arrival) { return true }

  // Packets can also overtake a stream before it has shown how long its own are.
  if stream.goes_on_with(packets[0].header, packets[0].arrival) { return true }

  // A stall's backlog can be too late to fit the segment, and be followed by live packets that do.
  // What's new in it then lies in the segment's gap, and mustn't be marked lost.
  not stream.reorder.gaps.is_empty()
    and packets.any(packet => stream.fit(packet.header, packet.arrival)?.distance == 0)
}

pub fn Source.end_segment(edit self, reason: EndReason, edit journal: Journal) {
  proved require reason == :shutdown or @is_settled()
  claim @segment is none

  // Late packets have no more time to get back on schedule.
  while @undecided_since() is not none {
    invariant (reason == :shutdown or @is_settled()) and @settings == old @settings

    @split_segment(proof_only(reason == :shutdown), edit journal)
  }

  segment = @segment.take() else return
  if reason == :restart { @bypassed.add_segment(segment) }
  @recent.add_segment(segment.stream)

  // Very late duplicates that it outlasted mustn't begin the next, whose counters may carry on.
  @candidates.retain(candidate => {
    candidate.has_gone_on() or not segment.stream.covers(candidate.packets[0].header)
  })

  segment.end(reason, edit journal)
}

// The old segment has to be quiet for a window, so that it's awaiting nothing.
fn Source.may_take_over(self, candidate: Candidate, now: Duration) -> Bool {
  if not is_established(candidate.stream, now) or not candidate.has_gone_on() { return false }
  heard = @segment?.stream.advanced else return true
  now - heard > @settings.window and candidate.stream.advanced >= heard
}
