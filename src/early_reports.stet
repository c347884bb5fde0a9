// A source's reports that no segment has taken yet.
//
// A sender's first report often comes before its first packet, and any report may come while its
// segment is still a candidate, or lies beyond a change in delay that's undecided.
import ./options { Window }
import ./rtcp { SenderReport }
import ./segment { Journal, Segment }
import ./stream { max_skew }

// Only a flood sends this many while a segment is on its way.
const max_for_pending_segment = 1024

// With none on its way, they may all be strays.
const max_otherwise = 8

pub data EarlyReport { report: SenderReport, arrival: Duration }

// They're in the order that they came.
pub type EarlyReports { reports: Deque<EarlyReport> = Deque() }

pub fn EarlyReports.new() -> EarlyReports { EarlyReports {} }

pub fn EarlyReports.is_empty(self) -> Bool { @reports.is_empty() }

// Keeps a report, and drops the oldest if there are too many.
pub fn EarlyReports.add(edit self, early: EarlyReport, is_segment_pending: Bool) {
  @reports.push_back(early)
  limit = if is_segment_pending { max_for_pending_segment } else { max_otherwise }
  while @reports.size > limit { _ = @reports.pop_front() }
}

// Drops the reports that were too old for any segment at `time`. A report may lead its first packet
// by 5 s. That packet then waits a window to be announced, and the old segment one to go quiet.
pub fn EarlyReports.expire(edit self, time: Duration, window: Window) {
  oldest = time - (max_skew + 2 * window)
  while @take_before(oldest) is not none {}
}

// Takes out the oldest report, if it came before this time.
pub fn EarlyReports.take_before(edit self, time: Duration) -> EarlyReport? {
  if (try @reports.first()).arrival < time { @reports.pop_front() } else { none }
}

// Passes each report to the segment, and keeps those that it turns down. A report can move the
// audio, so each is taken in its turn among the dropouts that the segment has held.
pub fn EarlyReports.pass_to(edit self, edit segment: Segment, edit journal: Journal) {
  @reports.retain(early => {
    segment.mark_held(:due_by(early.arrival), edit journal)
    not segment.align(early.report, early.arrival, edit journal)
  })
}

// The same, but only if a stall has just ended, which the reports were waiting for.
pub fn EarlyReports.pass_after_stall(edit self, edit segment: Segment, edit journal: Journal) {
  if segment.take_recovery() { @pass_to(edit segment, edit journal) }
}
