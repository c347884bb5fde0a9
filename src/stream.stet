// A run of packets whose counters belong together, and the test of whether another is one of them.
//
// A sequence number alone can't tell a long dropout from a restart. But in a dropout the timestamp
// keeps pace with both the sequence number and the server's clock, and after a restart it doesn't.
//
// A stray may fit too. If one that's ahead were believed, the packets up to it would be given up on
// before they had been sent. So a surprising packet is kept in doubt until another bears it out.
import ./counters { extend_sequence, extend_sequence_up_to, extend_timestamp }
import ./options { ClockRate }
import ./reorder { Gap, Point, Reorder, find_gap }
import ./rtp { Header }

// How far a timestamp may be from where the server's clock says that it should be.
pub const max_skew = 5s

// How far a sequence number may move with no time to account for it. It's RFC 3550's MAX_MISORDER.
const max_misorder = 100

// No audio packet is taken to be shorter than this.
const min_packet_time = 1ms

// How early a packet may be and still cause no surprise.
const max_lead = 100ms

// Two surprising packets bear each other out if they're this close in number, and in how late.
const max_pair_distance = 3
const max_pair_lead = 1s

// More than this many in doubt are no longer strays.
const max_doubted = 16

const sequence_range = 1 << 16

pub data Settings { clock_rate: ClockRate, window: Duration }

data Arrival { point: Point, at: Duration }

pub type Stream {
  pub readonly settings: Settings,
  pub readonly reorder: Reorder,
  pub readonly received: Int = 1,
  pub readonly advanced: Duration,  // when the highest packet came
  quickest: Arrival,                // the packet that the network delayed least
  packet_ticks: Int? = none,        // the shortest step from one packet to the next
  given_up: List<Gap> = [],         // the lost gaps that a sequence number can still name
  doubted: List<Arrival> = [],      // the surprising packets, in order
}

pub fn Stream.new(settings: Settings, header: Header, now: Duration) -> Stream {
  point = Point { position: header.sequence, ticks: header.timestamp }
  Stream {
    settings,
    reorder: Reorder.new(point, now),
    advanced: now,
    quickest: Arrival { point, at: now },
  }
}

// Whole seconds are split off first, so that no count of ticks can overflow.
fn Stream.time_of(self, ticks: Int) -> Duration {
  rate = @settings.clock_rate
  1s * (ticks / rate) + 1us * (ticks % rate * 1_000_000 / rate)
}

// Returns how far into the stream's audio a timestamp is.
pub fn Stream.media_time(self, ticks: Int) -> Duration { @time_of(ticks - @reorder.first.ticks) }

// Returns where the stream's audio begins on the timeline, going only by when its packets came.
pub fn Stream.arrival_offset(self) -> Duration { @quickest.at - @media_time(@quickest.point.ticks) }

// The same, going only by the highest packet. Returns none if that's from before this media time.
pub fn Stream.offset_since(self, media: Duration) -> Duration? {
  highest = @media_time(@reorder.last.ticks)
  if highest >= media { @advanced - highest } else { none }
}

fn Stream.is_on_schedule(self, ticks: Int, now: Duration) -> Bool {
  (@time_of(ticks - @reorder.last.ticks) - (now - @advanced)).abs() <= max_skew
}

// `distance` is 0 for an awaited packet, and grows with how far outside the stream any other is.
pub data Fit { point: Point, distance: Int }

// Whether a sender would write this header for a packet that's less than a cycle before `last`.
spec fn is_written_as(point: Point, header: Header, last: Point) -> Bool {
  point.position.floor_mod(1 << 16) == header.sequence
    and point.ticks.floor_mod(1 << 32) == header.timestamp
    and last.position - point.position < 1 << 16
    and -(1 << 31) <= point.ticks - last.ticks < 1 << 31
}

// Returns where a packet lies in this stream, or none if its counters are unrelated.
pub fn Stream.fit(self, header: Header, now: Duration) -> Fit? {
  // The next sequence number never skips ahead, whether or not it has wrapped.
  claim if header.sequence == (@reorder.last.position + 1).floor_mod(1 << 16)
      and result is some(fit) {
    fit.point.position <= @reorder.last.position + 1
  }

  // An awaited packet is always recognized, whatever the time and whichever counters have wrapped.
  claim every gap in @reorder.gaps {
    every point: Point {
      if is_written_as(point, header, @reorder.last)
          and gap.before.position < point.position < gap.after.position
          and gap.before.ticks <= point.ticks <= gap.after.ticks {
        result is some(fit) and fit.point == point and fit.distance == 0
      }
    }
  }

  (first, last) = (@reorder.first, @reorder.last)
  ticks = extend_timestamp(header.timestamp, last.ticks)

  // An awaited packet needn't be on schedule, since its gap may be minutes wide.
  behind = Point { position: extend_sequence_up_to(header.sequence, last.position), ticks }
  if @awaits(behind) { return Fit { point: behind, distance: 0 } }

  // A packet that was marked lost is no sign of a restart, however late it comes. But it fits only
  // as a last resort, since a sender that restarts with the same counters sends those again.
  if @gave_up_on(behind) { return Fit { point: behind, distance: sequence_range } }

  point = Point { position: extend_sequence(header.sequence, last.position), ticks }
  if not @is_on_schedule(ticks, now) or not @is_in_step(point) { return none }
  if point.position < first.position and not @may_begin_at(point, now) { return none }
  Fit {
    point,
    distance: 1 + max(max(point.position - last.position, first.position - point.position), 0),
  }
}

// Returns the media time of a report's timestamp, or none if it isn't from this stream's clock.
pub fn Stream.report_time(self, timestamp: u32, arrival: Duration) -> Duration? {
  ticks = extend_timestamp(timestamp, @reorder.last.ticks)
  if @is_on_schedule(ticks, arrival) { @media_time(ticks) } else { none }
}

fn Stream.awaits(self, point: Point) -> Bool {
  gap = @reorder.gap_at(point.position) else return false
  @time_of(gap.before.ticks - point.ticks) <= max_skew
    and @time_of(point.ticks - gap.after.ticks) <= max_skew
}

fn Stream.gave_up_on(self, point: Point) -> Bool {
  index = find_gap(@given_up, point.position) else return false
  @given_up[index].before.ticks <= point.ticks <= @given_up[index].after.ticks
}

// Whether the timestamp has moved far enough to account for the sequence number's move. A later
// packet may have an earlier timestamp, as a key press has (RFC 4733).
fn Stream.is_in_step(self, point: Point) -> Bool {
  packets = point.position - @reorder.last.position
  time = @time_of(point.ticks - @reorder.last.ticks)
  if packets > 0 {
    packets <= max_misorder + max(time / min_packet_time, 0)
  } else {
    time <= 0s and -packets <= max_misorder - time / min_packet_time
  }
}

// The packet that came first may have overtaken a few others.
fn Stream.may_begin_at(self, point: Point, now: Duration) -> Bool {
  now - @reorder.began <= @settings.window
    and @reorder.first.position - point.position <= max_misorder
}

// Takes a packet at the point that `fit` found for it. Returns false if it tells nothing new.
pub fn Stream.receive(edit self, point: Point, now: Duration) -> Bool {
  if point.position <= @reorder.last.position { return @add(point, now) }

  arrival = Arrival { point, at: now }
  if not @is_expected(arrival) {
    if @doubted.any(other => other.point == point) { return false }
    if @doubted.first_where(other => @are_pair(other, arrival)) is some(partner) {
      @believe(partner)
    } else if @doubted.size < max_doubted {
      index = @doubted.partition_point(other => other.point.position < point.position)
      @doubted.insert(index, arrival)
      return true
    }
  }

  @believe(arrival)
  if not @doubted.is_empty() { @settle_doubts() }
  true
}

// Returns how much sooner a packet came than its timestamp and another's arrival would suggest.
fn Stream.lead(self, from: Arrival, to: Arrival) -> Duration {
  @time_of(to.point.ticks - from.point.ticks) - (to.at - from.at)
}

// Whether a packet that's beyond the highest is just what the sender would be sending now.
fn Stream.is_expected(self, arrival: Arrival) -> Bool {
  highest = Arrival { point: @reorder.last, at: @advanced }
  packets = arrival.point.position - highest.point.position
  step = arrival.point.ticks - highest.point.ticks
  is_steady = @packet_ticks is some(ticks) and step == packets * ticks
  if packets == 1 and is_steady { return true }

  lead = @lead(highest, arrival)
  if packets == 1 {
    return step >= (@packet_ticks else 1) and lead.abs() <= max_lead
  }

  // If it's a stray after all, the packets that it skips still come well within their window.
  is_steady and -@settings.window <= lead <= min(max_lead, @settings.window / 2)
}

fn Stream.are_pair(self, one: Arrival, other: Arrival) -> Bool {
  1 <= (other.point.position - one.point.position).abs() <= max_pair_distance
    and @lead(one, other).abs() <= max_pair_lead
}

// A packet that was in doubt counts as having come no sooner than the stream's last advance.
fn Stream.believe(edit self, arrival: Arrival) {
  _ = @add(arrival.point, max(arrival.at, @advanced))
}

// Believes the doubted packets that the stream has reached or skipped, and forgets the strays.
fn Stream.settle_doubts(edit self) {
  for arrival in replace(edit @doubted, []) {
    if arrival.point.position <= @reorder.last.position {
      if @awaits(arrival.point) { @believe(arrival) }
    } else if @is_expected(arrival) {
      @believe(arrival)
    } else if @time_of(@reorder.last.ticks - arrival.point.ticks) <= max_skew {
      @doubted.push(arrival)
    }
  }
}

// Records a packet that's believed. Returns false for a duplicate, or one that was given up on.
fn Stream.add(edit self, point: Point, now: Duration) -> Bool {
  last = @reorder.last
  if not @reorder.add(point, now) { return false }

  @received += 1
  if point.position > last.position { @advanced = now }
  if now - @media_time(point.ticks) < @arrival_offset() { @quickest = Arrival { point, at: now } }

  step = point.ticks - last.ticks
  if point.position == last.position + 1 and step > 0 {
    @packet_ticks = min(step, @packet_ticks else step)
  }

  true
}

pub fn Stream.take_lost(edit self, now: Duration) -> List<Gap> {
  lost = @reorder.take_lost(now, @settings.window)
  @given_up.extend(lost)
  oldest = @reorder.last.position - sequence_range
  @given_up.remove_range(0, @given_up.partition_point(gap => gap.after.position <= oldest))
  lost
}

// Returns the media times at which a gap's missing audio begins and ends. No header says how long
// the packet before it was, so that's taken to be as short as any, which errs toward a wider mark.
pub fn Stream.missing_audio(self, gap: Gap) -> (Duration, Duration) {
  require gap.size() > 0

  span = max(gap.after.ticks - gap.before.ticks, 0)
  even_share = span / (gap.size() + 1)
  heard = min(even_share, @packet_ticks else even_share)
  (@media_time(gap.before.ticks + heard), @media_time(gap.before.ticks + span))
}

// Returns the media time up to which every packet has either come or been given up on.
pub fn Stream.settled_time(self) -> Duration {
  @media_time(@reorder.settled().ticks + (@packet_ticks else 0))
}
