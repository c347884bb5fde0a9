// One source identifier (SSRC). It routes each packet and report, and says when one segment ends
// and the next begins.
import ./bypassed { Bypassed }
import ./candidates { Candidates, Packet, first_stream }
import ./duplicates { Recent, TimedSpan }
import ./early_reports { EarlyReport, EarlyReports }
import ./goodbye { Goodbye }
import ./marker { EndReason }
import ./rtcp { SenderReport }
import ./rtp { Header }
import ./segment { Journal, Segment }
import ./stream { Settings, Stream }

pub type Source {
  ssrc: u32,
  pub readonly settings: Settings,
  segment: Segment? = none,
  candidates: Candidates,
  bypassed: Bypassed = Bypassed.new(),
  recent: Recent = Recent.new(),
  early_reports: EarlyReports = EarlyReports.new(),
  goodbye: Goodbye = Goodbye.new(),
  checked: Duration = 0s,  // when it last looked for markers that were due
}
  claim if @segment is some(segment) { segment.stream.settings == @settings }
  claim @candidates.settings == @settings
  claim every method { @settings == old @settings }

// Whether the segment, if there is one, is awaiting no packet.
spec fn Source.is_settled(self) -> Bool {
  if @segment is some(segment) { segment.stream.reorder.gaps.is_empty() } else { true }
}

// Whether it is, or else has been heard from within a window.
spec fn Source.is_up_to_date(self, now: Duration) -> Bool {
  @is_settled() or (@segment is some(segment) and now - segment.stream.advanced <= @settings.window)
}

pub fn Source.new(ssrc: u32, settings: Settings) -> Source {
  Source { ssrc, settings, candidates: Candidates.new(settings) }
}

pub fn Source.is_idle(self) -> Bool {
  @segment is none and @candidates.is_empty() and @early_reports.is_empty() and @recent.is_empty()
}

// Whether it has sent two packets that go together, which a lone stray hasn't.
pub fn Source.is_confirmed(self) -> Bool { @segment is not none or @candidates.has_confirmed() }

// A packet goes to the stream that it's closest to. A stall's backlog that begins with duplicates
// begins a candidate, so the later packets fit both.
pub fn Source.receive(edit self, header: Header, now: Duration) {
  if @is_duplicate(header, now) { return }

  closest = @candidates.closest(header, now)
  if edit @segment is some(segment) and segment.stream.fit(header, now) is some(fit) {
    is_outdone = closest is some(other) and other.fit.distance < fit.distance
    if not is_outdone { return segment.add(fit.point, now) }
  }

  packet = Packet { header, arrival: now, checked: @checked }
  match closest {
    some(found) => @candidates.add_to(found, packet)
    none => @candidates.begin(packet, edit @bypassed)
  }
}

// Whether it's from a segment that has ended, or from before a change in delay that may end one. A
// later restart from the same counters keeps the packets that are due in it.
fn Source.is_duplicate(self, header: Header, now: Duration) -> Bool {
  var was_had = @recent.has_packet(header, now)
  if @segment is some(segment) {
    if @undecided_since() is not none and TimedSpan.of(segment.stream).has(header, now) {
      was_had = true
    }

    if was_had and segment.stream.is_due(header, now) { return false }
  }

  was_had and not @candidates.is_due(header, now)
}

pub fn Source.receive_report(
  edit self,
  report: SenderReport,
  now: Duration,
  edit journal: Journal,
) {
  if @recent.add_report(report, now) { @route_report(report, now, edit journal) }
}

// A report goes to the segment, or else waits among the early ones.
fn Source.route_report(edit self, report: SenderReport, arrival: Duration, edit journal: Journal) {
  if edit @segment is some(segment) {
    @early_reports.pass_after_stall(edit segment, edit journal)
    if segment.align(report, arrival, edit journal) { return }
  }

  is_segment_pending = @undecided_since() is not none or @candidates.has_confirmed()
  @early_reports.add(EarlyReport { report, arrival }, is_segment_pending)
}

// Returns the time that early reports are aged by. It stands still while their segment may be held
// up, by a change in delay that's undecided or by an old run that's still going.
fn Source.report_clock(self, now: Duration) -> Duration {
  min(@undecided_since() else now, @candidates.held_up_since(now) else now)
}

// Returns when the segment's highest packet came.
fn Source.last_heard(self) -> Duration? { @segment?.stream.advanced }

fn Source.undecided_since(self) -> Duration? { @segment?.stream.undecided_since() }

pub fn Source.receive_goodbye(edit self, now: Duration) { @goodbye.receive(now) }

// Writes the markers that are due. The segment ends once it has been silent for `silence_limit`.
pub fn Source.advance(edit self, now: Duration, silence_limit: Duration, edit journal: Journal) {
  proved require silence_limit >= @settings.window

  @checked = now
  @recent.advance(now)
  @update_segment(now, edit journal)
  while @candidates.take_successor(@last_heard(), now) is some(packets) {
    // A successor only comes after a quiet window, so an up-to-date segment is awaiting nothing.
    invariant @is_up_to_date(now) and @settings == old @settings

    @take_over(packets, edit journal)
    @update_segment(now, edit journal)
  }

  while @segment is some(segment) and segment.stream.needs_fresh_place(now) {
    @split_segment(proof_only(false), edit journal)
    @update_segment(now, edit journal)
  }

  if @goodbye.take_if_due(@last_heard(), now, @settings.window) {
    @end_segment(:goodbye, edit journal)
  }

  @drop_leftovers(now, silence_limit)
  if @last_heard() is some(heard) and now - heard > silence_limit {
    @end_segment(:silence, edit journal)
  }
}

// Has the candidates, the bypassed packets and the early reports each drop what's no longer needed.
fn Source.drop_leftovers(edit self, now: Duration, silence_limit: Duration) {
  if @last_heard() is some(heard) {
    @candidates.note_outlasted(heard)
    @candidates.drop_strays(heard, edit @bypassed)
  }

  @candidates.drop_silent(now, silence_limit)
  @bypassed.forget_before(now - silence_limit)
  if not @early_reports.is_empty() { @early_reports.expire(@report_clock(now), @settings.window) }
}

// Gives the segment whatever has turned out to be its own, and then writes its markers that are
// due.
fn Source.update_segment(edit self, now: Duration, edit journal: Journal) {
  claim @is_up_to_date(now)

  edit segment = @segment else return
  @candidates.merge_into(edit segment, edit @bypassed)
  @bypassed.fill_gaps(edit segment)
  @early_reports.pass_after_stall(edit segment, edit journal)
  segment.mark_reports(:due_by(now), edit journal)
  segment.mark_dropouts(now, edit journal)
}

// Ends the segment, if there is one, and begins the next with a candidate's packets.
fn Source.take_over(edit self, packets: [Packet], edit journal: Journal) {
  proved require @is_settled()

  said_goodbye = @goodbye.take_if_said_by(packets[0].arrival)
  @end_segment(if said_goodbye { :goodbye } else { :restart }, edit journal)
  @replay(packets, edit journal)
}

// Goes through a candidate's packets and the early reports again, at the times that they came. So
// its segment gets the markers that it would have had with no old one to wait for.
fn Source.replay(edit self, packets: [Packet], edit journal: Journal) {
  (stream, count) = first_stream(@settings, packets)
  @segment = Segment.begin(stream, @ssrc, edit journal)

  var reports = replace(edit @early_reports, EarlyReports.new())
  var checked = packets[0].checked
  for packet in packets[count..] {
    @replay_reports(edit reports, packet.arrival, edit journal)
    if packet.checked != checked { @update_segment(packet.checked, edit journal) }
    checked = packet.checked
    if edit @segment is some(segment) { packet.add_or_bypass(edit segment, edit @bypassed) }
  }

  @replay_reports(edit reports, forever, edit journal)
}

fn Source.replay_reports(
  edit self,
  edit reports: EarlyReports,
  before: Duration,
  edit journal: Journal,
) {
  while reports.take_before(before) is some(early) {
    @route_report(early.report, early.arrival, edit journal)
  }
}

// Begins a fresh segment at the oldest change in delay.
fn Source.split_segment(edit self, is_shutdown: ProofOnly<Bool>, edit journal: Journal) {
  proved require @segment is some(segment)
    and segment.stream.undecided_since() is not none
    and (is_shutdown
      or every gap in segment.stream.reorder.gaps { segment.stream.is_undecided(gap) })
  claim if (old self).is_settled() { @is_settled() }

  earlier = @segment.take() else return
  @remember(earlier.stream, :restart)
  var segment = earlier.split(@ssrc, is_shutdown, edit journal)
  @early_reports.pass_to(edit segment, edit journal)
  @segment = segment
}

pub fn Source.end_segment(edit self, reason: EndReason, edit journal: Journal) {
  proved require reason == :shutdown or @is_settled()
  claim @segment is none

  // Late packets have no more time to get back on schedule.
  while @undecided_since() is not none {
    invariant (reason == :shutdown or @is_settled()) and @settings == old @settings

    @split_segment(proof_only(reason == :shutdown), edit journal)
  }

  segment = @segment.take() else return
  @remember(segment.stream, reason)
  @candidates.drop_duplicates_of(segment.stream)
  segment.end(reason, edit journal)
}

// Remembers the packets of a segment that's ending, which is done for two reasons.
fn Source.remember(edit self, stream: Stream, reason: EndReason) {
  // However it ends, copies of them may come for 5 s more, and mustn't begin another.
  @recent.add_segment(stream)

  // A restart is only inferred, so they may just have overtaken the next segment's. That one can
  // take minutes to reach them, and mustn't mark them lost. After any other end, the run is over.
  if reason == :restart { @bypassed.add_segment(stream) }
}
