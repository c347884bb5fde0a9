// Changes of over 5 s in a stream's delay.
//
// A stream goes on through such a change if its counters carry on, so one window covers both sides
// of it. What's left to decide is where the later audio belongs. If it soon catches up, the network
// had stalled, and it keeps its place. If not, the sender may have frozen, so it gets a fresh one.
part of stream

// How long late packets have to get back on schedule.
const max_stall = 10s

// No guest has this many changes undecided, but a flood could, and each costs time for each packet.
const max_changes = 64

// A change that hasn't been decided yet.
data Change {
  before: Arrival,       // the highest packet until then, which gives the old schedule
  began: Duration,       // when the first packet after it came
  is_late: Bool,         // whether the delay grew
  received_before: Int,  // how many packets below `first` have come
  last_before: Point,    // the highest of those
  first: Point,          // the lowest packet on the new schedule
  quickest: Arrival,     // the quickest from there to the next change
  placing: Arrival,      // the quickest in the first window, which would place a fresh segment
}

// What became of the last change. Until a time, a report about the audio from a point on may have
// waited in the same queue as the packets, and so be any amount late.
data Verdict { was_stall: Bool, from: Point, until: Duration }

// Whether a packet that's beyond the highest is the guest's, however far off schedule it is.
fn Stream.is_sequel(self, arrival: Arrival) -> Bool {
  if arrival.point.position <= @reorder.last.position or @changes.size >= max_changes {
    return false
  }

  // A mute among the packets that a queue held or dropped can hide the link with the highest.
  @carries_on(@highest(), arrival)
    or @doubted.any(doubted => @carries_on(doubted, arrival))
    or (@is_in_step(arrival.point) and @changes.any(change => {
      @ends_stall(change, arrival) or @carries_on(change.before, arrival)
    }))
}

// The same, for a header.
pub fn Stream.goes_on_with(self, header: Header, arrival: Duration) -> Bool {
  @is_sequel(Arrival { point: @nearest_point(header), at: arrival })
}

// Whether the timestamp has moved by just the packets' length, or by more, but no more than the
// time that has passed. No header gives a length, so the latest and the shortest are both tried.
fn Stream.carries_on(self, from: Arrival, to: Arrival) -> Bool {
  latest = @latest_ticks else return false
  shortest = @shortest_ticks else latest
  packets = to.point.position - from.point.position
  step = to.point.ticks - from.point.ticks
  0 < packets < sequence_range / 2
    and step < timestamp_range / 2
    and (step == packets * latest
      or step == packets * shortest
      or (step > packets * min(latest, shortest) and @time_of(step) <= to.at - from.at))
}

fn Stream.ends_stall(self, change: Change, arrival: Arrival) -> Bool {
  claim if result { @may_be_back(change, arrival.point, arrival.at) }

  change.is_late
    and arrival.at - change.began <= max_stall
    and @lead(change.before, arrival).abs() <= max_skew
}

// Notes a change that a new highest packet begins, or forgets the ones that it shows to be a stall.
fn Stream.follow_delay(edit self, previous: Arrival) {
  claim identical(self, Stream {
    ..old self,
    changes: @changes,
    verdict: @verdict,
    has_recovered: @has_recovered,
  })

  arrival = @highest()
  lead = @lead(previous, arrival)
  if @changes.find_where(change => @ends_stall(change, arrival)) is some(index) {
    if index == 0 {
      stall = @changes[0]
      @verdict = Verdict {
        was_stall: true,
        from: stall.before.point,
        until: stall.began + max_stall,
      }

      @has_recovered = true
    }

    @changes.truncate(index)
  } else if lead.abs() > max_skew {
    @changes.push(Change {
      before: previous,
      began: arrival.at,
      is_late: lead < 0s,
      received_before: @received,
      last_before: previous.point,
      first: arrival.point,
      quickest: arrival,
      placing: arrival,
    })
  }
}

// Counts a packet on its own side of each change.
fn Stream.count(edit self, arrival: Arrival) {
  claim identical(self, Stream {
    ..old self,
    received: @received,
    quickest: @quickest,
    changes: @changes,
  })

  @received += 1
  point = arrival.point
  for index in reverse 0..@changes.size {
    var change = @changes[index]
    if change.last_before.position < point.position < change.first.position {
      if @is_after(change, arrival) { change.first = point } else { change.last_before = point }
    }

    is_before = point.position < change.first.position
    if is_before {
      change.received_before += 1
    } else {
      change.quickest = @quicker(change.quickest, arrival)
      if arrival.at - change.began <= @settings.window { change.placing = change.quickest }
    }

    @changes[index] = change
    if not is_before { return }
  }

  @quickest = @quicker(@quickest, arrival)
}

// Whether a packet that was awaited across a change keeps to the new schedule.
fn Stream.is_after(self, change: Change, arrival: Arrival) -> Bool {
  @lead(change.quickest, arrival).abs() <= min(max_skew, @lead(change.before, arrival).abs())
}

// Returns when the oldest change that's undecided began.
pub fn Stream.undecided_since(self) -> Duration? { @changes.first()?.began }

// Whether a gap lies beyond such a change, so that its segment isn't known yet.
pub fn Stream.is_undecided(self, gap: Gap) -> Bool {
  @changes.first() is some(change) and gap.before.position >= change.first.position
}

// Whether a report came while the delay was still changing, and fits the audio since it began to.
fn Stream.came_with_change(self, report: Arrival) -> Bool {
  verdict = @verdict else return false
  report.at <= verdict.until
    and @time_of(verdict.from.ticks - report.point.ticks) <= max_skew
    and @lead(@quickest, report) <= max_skew
}

// Whether what came at this time may have been held up by a stall that's now over.
pub fn Stream.was_stalled_at(self, time: Duration) -> Bool {
  @verdict is some(verdict) and verdict.was_stall and time <= verdict.until
}

// Returns whether a stall has ended since the last call.
pub fn Stream.take_recovery(edit self) -> Bool { replace(edit @has_recovered, false) }

// Whether the oldest change was no stall, and nothing before it is still awaited.
pub fn Stream.needs_fresh_place(self, now: Duration) -> Bool {
  change = @changes.first() else return false
  now - change.began > (if change.is_late { max_stall } else { @settings.window })
    and @reorder.settled().position >= change.first.position
    // A packet that was back in time may be waiting for a neighbor to bear it out.
    and not @doubted.any(back => @ends_stall(change, back) and now - back.at <= @settings.window)
}

// Makes the stream's audio begin at its oldest change. Returns where that is on the timeline.
pub fn Stream.begin_afresh(edit self) -> Duration {
  proved require @undecided_since() is not none

  change = @changes.remove(0)
  @fresh_start = change.first
  @verdict = Verdict { was_stall: false, from: change.first, until: @advanced }
  @quickest = change.quickest
  @received -= change.received_before
  for edit later in @changes { later.received_before -= change.received_before }
  @offset_by(change.placing)
}
