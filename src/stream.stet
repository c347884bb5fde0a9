// A run of packets whose counters belong together, and the test of whether another is one of them.
//
// A sequence number alone can't tell a long dropout from a restart. But in a dropout the timestamp
// keeps pace with both the sequence number and the server's clock, and after a restart it doesn't.
// If it keeps pace with the sequence number alone, the delay has changed (see delay.stet).
//
// A stray may fit too. If one that's ahead were believed, the packets up to it would be given up on
// before they had been sent. So a surprising packet is kept in doubt until another bears it out.
part delay, mutes

import ./alignment { is_modest }
import ./counters { extend_sequence, extend_sequence_up_to, extend_timestamp }
import ./options { ClockRate, Window }
import ./reorder { Gap, Point, Reorder, find_gap, is_in }
import ./rtp { Header }

// How far a timestamp may be from where the server's clock says that it should be.
pub const max_skew = 5s

// How far a sequence number may move with no time to account for it. It's RFC 3550's MAX_MISORDER.
const max_misorder = 100

// No audio packet is taken to be shorter than this.
const min_packet_time = 1ms

// How early a packet may be and still cause no surprise.
const max_lead = 100ms

// Two surprising packets bear each other out if they're this close in number, and in how late.
const max_pair_distance = 3
const max_pair_lead = 1s

// More than this many in doubt are no longer strays.
const max_doubted = 16

const sequence_range = 1 << 16
const timestamp_range = 1 << 32

pub data Settings { clock_rate: ClockRate, window: Window }

pub data Arrival { point: Point, at: Duration }

// The packets from `first` to `last`.
pub data Span { first: Point, last: Point }

// A packet's length, in ticks.
type PacketTicks = Int where it > 0

pub type Stream {
  pub readonly settings: Settings,
  pub readonly reorder: Reorder,
  pub readonly received: Int = 1,  // how many packets have come, from `start` on
  pub readonly advanced: Duration,  // when the highest packet came
  quickest: Arrival,  // the packet that the network delayed least
  shortest_ticks: PacketTicks? = none,  // the shortest step from one packet to the next
  latest_ticks: PacketTicks? = none,  // the latest step, for each packet that it spans
  given_up: List<Gap> = [],  // the lost gaps that a sequence number can still name
  pub readonly doubted: List<Arrival> = [],  // the surprising packets, in order
  changes: List<Change> = [],  // the changes in delay that are undecided, in order
  verdict: Verdict? = none,  // what became of the last one
  has_recovered: Bool = false,  // whether a stall has just ended
  fresh_start: Point? = none,  // the first packet after the last change that was no stall
  mutes: List<Mute> = [],  // the latest, in order
}
  // A packet that's in doubt lies beyond every gap, so it can't be marked lost meanwhile.
  claim every arrival in @doubted { arrival.point.position > @reorder.last.position }

  // So once it has been quiet for a window, every window has passed.
  claim @reorder.began <= @advanced and every gap in @reorder.gaps { gap.opened <= @advanced }
  claim every method { @settings == old @settings }

pub fn Stream.new(settings: Settings, header: Header, now: Duration) -> Stream {
  point = Point { position: header.sequence, ticks: header.timestamp }
  Stream {
    settings,
    reorder: Reorder.new(point, now),
    advanced: now,
    quickest: Arrival { point, at: now },
  }
}

// Whole seconds are split off first, so that no count of ticks can overflow.
fn Stream.time_of(self, ticks: Int) -> Duration {
  // It's exact, but for rounding toward zero, unless it's too long for a Duration.
  claim if ticks >= 0 {
    result.micros() == min(ticks * 1_000_000 / @settings.clock_rate, 1 << 60)
  }

  claim if ticks <= 0 {
    -result.micros() == min(-ticks * 1_000_000 / @settings.clock_rate, 1 << 60)
  }

  rate = @settings.clock_rate
  1s * (ticks / rate) + 1us * (ticks % rate * 1_000_000 / rate)
}

// Returns the packet that the stream's audio is counted from.
pub fn Stream.start(self) -> Point { @fresh_start else @reorder.first }

// Returns the highest packet, or the highest before a change in delay that's undecided.
pub fn Stream.end(self) -> Point { @changes.first()?.last_before else @reorder.last }

pub fn Stream.span(self) -> Span { Span { first: @start(), last: @end() } }

fn Stream.highest(self) -> Arrival { Arrival { point: @reorder.last, at: @advanced } }

// Returns the packet that gives the schedule up to there.
pub fn Stream.end_arrival(self) -> Arrival { @changes.first()?.before else @highest() }

// Returns how far into the stream's audio a timestamp is.
pub fn Stream.media_time(self, ticks: Int) -> Duration { @time_of(ticks - @start().ticks) }

// Returns where the stream's audio begins on the timeline, going only by when its packets came.
pub fn Stream.arrival_offset(self) -> Duration { @offset_by(@quickest) }

// The same, going only by the highest packet. Returns none if that's from before this media time.
pub fn Stream.offset_since(self, media: Duration) -> Duration? {
  highest = @media_time(@reorder.last.ticks)
  if highest >= media { @advanced - highest } else { none }
}

// The same, going only by the highest packet before any change in delay that's undecided.
pub fn Stream.end_offset(self) -> Duration { @offset_by(@end_arrival()) }

fn Stream.offset_by(self, arrival: Arrival) -> Duration {
  arrival.at - @media_time(arrival.point.ticks)
}

fn Stream.quicker(self, one: Arrival, other: Arrival) -> Arrival {
  if @offset_by(other) < @offset_by(one) { other } else { one }
}

// Whether the highest packet begins at this media time.
pub fn Stream.is_newest(self, media: Duration) -> Bool { @media_time(@reorder.last.ticks) == media }

pub fn Stream.is_on_schedule(self, ticks: Int, now: Duration) -> Bool {
  (@time_of(ticks - @reorder.last.ticks) - (now - @advanced)).abs() <= max_skew
}

// `distance` is 0 for an awaited packet, and grows with how far outside the stream any other is.
pub data Fit { point: Point, distance: Int }

// Whether a sender would write this header for a packet that's less than a cycle before `last`.
spec fn is_written_as(point: Point, header: Header, last: Point) -> Bool {
  point.position.floor_mod(1 << 16) == header.sequence
    and point.ticks.floor_mod(1 << 32) == header.timestamp
    and last.position - point.position < 1 << 16
    and -(1 << 31) <= point.ticks - last.ticks < 1 << 31
}

// The claims measure audio by this, and spell out their limits, so that they share no mistake with
// the code.
spec fn Stream.micros_between(self, from: Point, to: Point) -> Int {
  if to.ticks >= from.ticks {
    (to.ticks - from.ticks) * 1_000_000 / @settings.clock_rate
  } else {
    -((from.ticks - to.ticks) * 1_000_000 / @settings.clock_rate)
  }
}

// How far a packet's timestamp is ahead of where the server's clock puts it.
spec fn Stream.lead_micros(self, point: Point, now: Duration) -> Int {
  @micros_between(@reorder.last, point) - (now.micros() - @advanced.micros())
}

spec fn Stream.keeps_time(self, point: Point, now: Duration) -> Bool {
  -5_000_000 <= @lead_micros(point, now) <= 5_000_000
}

// Whether the counters carry on, if each packet has this many ticks.
spec fn Stream.follows_on(self, from: Arrival, point: Point, now: Duration, ticks: Int) -> Bool {
  packets = point.position - from.point.position
  step = point.ticks - from.point.ticks
  0 < packets < 32_768
    and step < 1 << 31
    and (step == packets * ticks
      or (step > packets * ticks
        and @micros_between(from.point, point) <= (now - from.at).micros()))
}

// The same, for a length that the stream has seen.
spec fn Stream.may_follow_on(self, from: Arrival, point: Point, now: Duration) -> Bool {
  @latest_ticks is some(latest)
    and (@follows_on(from, point, now, latest)
      or @follows_on(from, point, now, @shortest_ticks else latest))
}

// Whether a late stream is back on its old schedule in time. That's left open if the schedule is
// over a thousand years old.
spec fn Stream.may_be_back(self, change: Change, point: Point, now: Duration) -> Bool {
  waited = now - change.before.at
  lead = @micros_between(change.before.point, point) - waited.micros()
  change.is_late
    and now - change.began <= 10s
    and (-5_000_000 <= lead <= 5_000_000 or not is_modest(waited))
}

// Whether no gap could be mistaken for the place of a packet that's beyond the highest.
spec fn Stream.is_clear_of_gaps(self, point: Point) -> Bool {
  (every gap in @reorder.gaps { point.position - gap.before.position <= 1 << 16 })
    and every gap in @given_up { gap.after.ticks < point.ticks }
}

// Returns where a packet lies in this stream, or none if its counters are unrelated.
pub fn Stream.fit(self, header: Header, now: Duration) -> Fit? {
  // The next sequence number never skips ahead, whether or not it has wrapped.
  claim if header.sequence == (@reorder.last.position + 1).floor_mod(1 << 16)
      and result is some(fit) {
    fit.point.position <= @reorder.last.position + 1
  }

  // Neither a wrap nor an outage is taken for a restart: a later packet is given its true place, if
  // it keeps time and the packets that it skips had a millisecond each.
  claim every point: Point {
    if is_written_as(point, header, @reorder.last)
        and 0 < point.position - @reorder.last.position < 1 << 15
        and (point.position == @reorder.last.position + 1
          or @micros_between(@reorder.last, point)
            >= 1000 * (point.position - @reorder.last.position))
        and @keeps_time(point, now)
        and @is_clear_of_gaps(point) {
      result is some(fit) and fit.point == point
    }
  }

  // Nor is a change in delay: a packet whose counters carry on is given its true place, whenever it
  // comes.
  claim every point: Point {
    if is_written_as(point, header, @reorder.last)
        and @may_follow_on(@highest(), point, now)
        and @changes.size < 64
        and @is_clear_of_gaps(point) {
      result is some(fit) and fit.point == point
    }
  }

  // A restart isn't taken for an outage: a packet only extends the stream if its counters carry on,
  // or if it keeps time and skips no more than 100 packets and one for each millisecond. While a
  // change is undecided, it may go with the packets from before that instead.
  claim if result is some(fit) and fit.point.position > @reorder.last.position {
    @may_follow_on(@highest(), fit.point, now)
      or (any doubted in @doubted { @may_follow_on(doubted, fit.point, now) })
      or (1000 * (fit.point.position - @reorder.last.position - 100)
          <= max(@micros_between(@reorder.last, fit.point), 0)
        and (@keeps_time(fit.point, now) or any change in @changes {
          @may_be_back(change, fit.point, now) or @may_follow_on(change.before, fit.point, now)
        }))
  }

  // Within the first window, a packet that the first overtook is given its true place too.
  claim every point: Point {
    if is_written_as(point, header, @reorder.last)
        and @reorder.first.position - 100 <= point.position < @reorder.first.position
        and now.micros() - @reorder.began.micros() <= @settings.window.micros()
        and @reorder.last.position - point.position <= 1 << 15
        and @micros_between(point, @reorder.last)
          >= 1000 * (@reorder.last.position - point.position)
        and @keeps_time(point, now) {
      result is some(fit) and fit.point == point
    }
  }

  // An awaited packet is always recognized, whatever the time and whichever counters have wrapped.
  claim every gap in @reorder.gaps {
    every point: Point {
      if is_written_as(point, header, @reorder.last)
          and gap.before.position < point.position < gap.after.position
          and gap.before.ticks <= point.ticks <= gap.after.ticks {
        result is some(fit) and fit.point == point and fit.distance == 0
      }
    }
  }

  (first, last) = (@reorder.first, @reorder.last)
  ticks = extend_timestamp(header.timestamp, last.ticks)

  // An awaited packet needn't be on schedule, since its gap may be minutes wide.
  behind = Point { position: extend_sequence_up_to(header.sequence, last.position), ticks }
  if @awaits(behind) { return Fit { point: behind, distance: 0 } }

  // A packet that was marked lost is no sign of a restart, however late it comes. But it fits only
  // as a last resort, since a sender that restarts with the same counters sends those again.
  if @gave_up_on(behind) { return Fit { point: behind, distance: sequence_range } }

  point = @nearest_point(header)
  if not @is_related(header, now) and not @is_sequel(Arrival { point, at: now }) { return none }
  if point.position < first.position and not @may_begin_at(point, now) { return none }
  Fit {
    point,
    distance: 1 + max(max(point.position - last.position, first.position - point.position), 0),
  }
}

// Whether a packet is awaited, or is just what the sender would be sending now.
pub fn Stream.is_due(self, header: Header, now: Duration) -> Bool {
  Fit { point, distance } = @fit(header, now) else return false
  distance == 0
    or (point.position > @reorder.last.position and @is_expected(Arrival { point, at: now }))
}

// Whether a packet's counters go with this stream's, even if it came too late to have a place.
pub fn Stream.is_related(self, header: Header, arrival: Duration) -> Bool {
  point = @nearest_point(header)
  @is_on_schedule(point.ticks, arrival) and @is_in_step(point)
}

// Whether both of a packet's counters are between the stream's first and its highest.
pub fn Stream.covers(self, header: Header) -> Bool {
  Point { position, ticks } = @nearest_point(header)
  @reorder.first.position <= position <= @reorder.last.position
    and @reorder.first.ticks <= ticks <= @reorder.last.ticks
}

fn Stream.nearest_point(self, header: Header) -> Point {
  Point {
    position: extend_sequence(header.sequence, @reorder.last.position),
    ticks: extend_timestamp(header.timestamp, @reorder.last.ticks),
  }
}

// Returns the media time of a report's timestamp, or none if it isn't from this stream's clock, or
// is from beyond a change that's undecided.
pub fn Stream.report_time(self, timestamp: u32, arrival: Duration) -> Duration? {
  ticks = extend_timestamp(timestamp, @reorder.last.ticks)
  if @changes.first() is some(change) and ticks >= change.first.ticks { return none }
  highest = @end_arrival()
  report = Arrival { point: Point { ..highest.point, ticks }, at: arrival }
  if @lead(highest, report).abs() > max_skew and not @came_with_change(report) { return none }
  @media_time(ticks)
}

fn Stream.awaits(self, point: Point) -> Bool {
  gap = @reorder.gap_at(point.position) else return false
  @time_of(gap.before.ticks - point.ticks) <= max_skew
    and @time_of(point.ticks - gap.after.ticks) <= max_skew
}

// Returns another stream's packets as this one would count them. They may be many cycles long, so
// only the last is looked up.
pub fn Stream.locate(self, other: Span) -> Span {
  last = Point {
    position: extend_sequence(u16.wrap(other.last.position), @reorder.last.position),
    ticks: extend_timestamp(u32.wrap(other.last.ticks), @reorder.last.ticks),
  }

  first = Point {
    position: last.position - (other.last.position - other.first.position),
    ticks: last.ticks - (other.last.ticks - other.first.ticks),
  }

  Span { first, last }
}

// Whether a packet is awaited, and its timestamp is between its neighbors'.
pub fn Stream.has_gap_for(self, point: Point) -> Bool {
  @reorder.gap_at(point.position) is some(gap)
    and gap.before.ticks <= point.ticks <= gap.after.ticks
}

fn Stream.gave_up_on(self, point: Point) -> Bool {
  index = find_gap(@given_up, point.position) else return false
  @given_up[index].before.ticks <= point.ticks <= @given_up[index].after.ticks
}

// Whether the timestamp has moved far enough to account for the sequence number's move. A later
// packet may have an earlier timestamp, as a key press has (RFC 4733).
fn Stream.is_in_step(self, point: Point) -> Bool {
  packets = point.position - @reorder.last.position
  time = @time_of(point.ticks - @reorder.last.ticks)
  if packets > 0 {
    packets <= max_misorder + max(time / min_packet_time, 0)
  } else {
    time <= 0s and -packets <= max_misorder - time / min_packet_time
  }
}

// The packet that came first may have overtaken a few others.
fn Stream.may_begin_at(self, point: Point, now: Duration) -> Bool {
  now - @reorder.began <= @settings.window
    and @reorder.first.position - point.position <= max_misorder
}

// Takes a packet at the point that `fit` found for it. Returns false if it tells nothing new.
pub fn Stream.receive(edit self, point: Point, now: Duration) -> Bool {
  // The packet is no longer awaited, so it can't be marked lost.
  claim not is_in(@reorder.gaps, point.position)

  // With nothing in doubt, a packet that skips others and is over half a window early moves
  // nothing.
  claim if old @doubted.is_empty()
      and point.position > old @reorder.last.position + 1
      and 0 <= point.ticks - old @reorder.last.ticks < 1 << 31
      and (old self).lead_micros(point, now) > @settings.window.micros() / 2 {
    identical(self, Stream { ..old self, doubted: @doubted })
  }

  // With nothing in doubt, the next packet opens no gap, whether or not its counters have wrapped.
  claim if old @doubted.is_empty() and point.position == old @reorder.last.position + 1 {
    every n: Int { is_in(@reorder.gaps, n) == is_in(old @reorder.gaps, n) }
  }

  // With nothing in doubt, the window for the packets that it skips doesn't open before it came.
  claim if old @doubted.is_empty() {
    every gap in @reorder.gaps {
      if gap.before.position >= old @reorder.last.position { gap.opened >= now }
    }
  }

  if point.position <= @reorder.last.position { return @add(point, now) }

  arrival = Arrival { point, at: now }
  var partner: Arrival? = none
  if not @is_expected(arrival) {
    if @doubted.any(other => other.point == point) { return false }
    partner = @doubted.first_where(other => @are_pair(other, arrival))
    if partner is none and @doubted.size < max_doubted {
      index = @doubted.partition_point(other => other.point.position < point.position)
      @doubted.insert(index, arrival)
      return true
    }
  }

  doubted = replace(edit @doubted, [])
  if partner is some(earlier) { @believe(earlier) }
  @believe(arrival)
  if not doubted.is_empty() { @settle_doubts(doubted) }
  true
}

// Returns how much sooner a packet came than its timestamp and another's arrival would suggest.
fn Stream.lead(self, from: Arrival, to: Arrival) -> Duration {
  @time_of(to.point.ticks - from.point.ticks) - (to.at - from.at)
}

// Whether a packet that's beyond the highest is just what the sender would be sending now.
fn Stream.is_expected(self, arrival: Arrival) -> Bool {
  // It takes two packets to show a change in delay.
  if not @is_on_schedule(arrival.point.ticks, max(arrival.at, @advanced)) { return false }

  highest = @highest()
  packets = arrival.point.position - highest.point.position
  step = arrival.point.ticks - highest.point.ticks
  is_steady = @shortest_ticks is some(ticks) and step == packets * ticks
  if packets == 1 and is_steady { return true }

  lead = @lead(highest, arrival)
  if packets == 1 {
    return step >= (@shortest_ticks else 1) and lead.abs() <= max_lead
  }

  // If it's a stray after all, the packets that it skips still come well within their window.
  is_steady and -@settings.window <= lead <= min(max_lead, @settings.window / 2)
}

fn Stream.are_pair(self, one: Arrival, other: Arrival) -> Bool {
  1 <= (other.point.position - one.point.position).abs() <= max_pair_distance
    and @lead(one, other).abs() <= max_pair_lead
}

// A packet that was in doubt counts as having come no sooner than the stream's last advance.
fn Stream.believe(edit self, arrival: Arrival) {
  proved require @doubted.is_empty()

  _ = @add(arrival.point, max(arrival.at, @advanced))
}

// Believes the doubted packets that the stream has reached or skipped, and forgets the strays.
fn Stream.settle_doubts(edit self, doubted: [Arrival]) {
  proved require @doubted.is_empty()
  claim @reorder.follows(old @reorder)

  for arrival in doubted {
    invariant @reorder.follows(old @reorder) and @doubted.is_empty()

    if arrival.point.position > @reorder.last.position and @is_expected(arrival) {
      @believe(arrival)
    }
  }

  for arrival in doubted {
    if @awaits(arrival.point) { @believe(arrival) }
  }

  @doubted = doubted.filter(arrival => {
    arrival.point.position > @reorder.last.position
      and @time_of(@reorder.last.ticks - arrival.point.ticks) <= max_skew
  })
}

// Records a packet that's believed. Returns false for a duplicate, or one that was given up on.
fn Stream.add(edit self, point: Point, now: Duration) -> Bool {
  proved require point.position <= @reorder.last.position
    or (@doubted.is_empty() and now >= @advanced)

  previous = @highest()
  if not @reorder.add(point, now) { return false }

  packets = point.position - previous.point.position
  if packets > 0 {
    @advanced = now
    @follow_delay(previous)
    @follow_mute(previous)
  }

  @count(Arrival { point, at: now })

  step = (point.ticks - previous.point.ticks) / packets
  if step > 0 and (packets > 0 or @latest_ticks is none) { @latest_ticks = step }
  if step > 0 and packets == 1 { @shortest_ticks = min(step, @shortest_ticks else step) }
  true
}

pub fn Stream.take_lost(edit self, now: Duration) -> List<Gap> {
  claim old @reorder.gaps == result + @reorder.gaps
  claim every gap in result { now - gap.opened > @settings.window }
  claim @advanced == old @advanced
  claim if now - @advanced > @settings.window { @reorder.gaps.is_empty() }

  lost = @reorder.take_lost(now, @settings.window)
  @given_up.extend(lost)
  oldest = @reorder.last.position - sequence_range
  @given_up.remove_range(0, @given_up.partition_point(gap => gap.after.position <= oldest))
  lost
}

// Returns the media times at which a gap's missing audio begins and ends. No header says how long
// the packet before it was, so that's taken to be as short as any, which errs toward a wider mark.
pub fn Stream.missing_audio(self, gap: Gap) -> (Duration, Duration) {
  require gap.size() > 0

  span = max(gap.after.ticks - gap.before.ticks, 0)
  even_share = span / (gap.size() + 1)
  heard = min(even_share, @shortest_ticks else even_share)
  (@media_time(gap.before.ticks + heard), @media_time(gap.before.ticks + span))
}

// Returns the media time up to which every packet has either come or been given up on. It stops at
// a change that's undecided.
pub fn Stream.settled_time(self) -> Duration {
  awaited = @reorder.gaps.first_where(gap => {
    gap.before.position >= @start().position and not @is_undecided(gap)
  })

  // The packets that were lost across the change belong with those before it.
  last = awaited?.before else @end()
  if awaited is none
      and @changes.first()?.first is some(next)
      and next.position > last.position + 1 {
    return @media_time(next.ticks)
  }

  @media_time(last.ticks + (@shortest_ticks else 0))
}

// Returns how many packets have come, up to any such change.
pub fn Stream.settled_count(self) -> Int { @changes.first()?.received_before else @received }
