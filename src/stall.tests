// A guest whose counters carry on across a change of over 5 s in their delay.
import ./marker { Marker, Seconds }
import ./packets
import ./show { Sender, Show, outline, times_marked }

const ann = Sender {}

// Delivers the packets from `from` up to `to`, `apart` from each other, beginning at `at`.
fn Show.release(edit self, from: Int, to: Int, at: Duration, apart: Duration = 0s) {
  for index in from..to { @add(at + apart * (index - from), ann.packet(index)) }
}

test "the backlog after a stall is never marked lost" {
  stall = each(1s, 4.99s, 5s, 5.01s, 5.1s, 8s)
  var show = Show {}
  show.send(ann, 0, 50)
  for index in 50..1000 { show.add(max(20ms * index, 1s + stall), ann.packet(index)) }
  expect outline(show.play()) == ["1 starts at 0", "1 ends at 20: shutdown"]
}

test "after a stall that overflowed a queue, only the packets that never came are marked" {
  var show = Show {}
  show.send(ann, 0, 50)
  for index in 50..80 { show.add(19.99s, ann.packet(index)) }
  show.send(ann, 1000, 1050)
  expect outline(show.play()) == ["1 starts at 0", "1 lost 920 at 1.6", "1 ends at 21: shutdown"]
}

test "a backlog isn't marked lost because it begins with a duplicate" {
  var show = Show {}
  show.send(ann, 0, 50)
  for index in 49..80 { show.add(19.99s, ann.packet(index)) }
  show.send(ann, 1000, 1050)
  expect outline(show.play()) == ["1 starts at 0", "1 lost 920 at 1.6", "1 ends at 21: shutdown"]
}

// The network holds everything for a while, in a queue that drops what doesn't fit. It may begin
// again with packets that it had already delivered.
type Packets = Int where 0 <= it <= 1000

test "no stall makes a packet that came look lost" (
  before: Packets,
  queued: Packets,
  dropped: Packets,
  repeated: Packets,
) {
  (stall, overflow, live) = (before + 1, before + 1 + queued, before + 1 + queued + dropped)
  var show = Show {}
  show.send(ann, 0, stall)
  for index in max(stall - repeated, 0)..overflow { show.add(20ms * live, ann.packet(index)) }
  show.send(ann, live, live + 20)

  var received = 0
  for marker in show.play() {
    if marker is :dropout(gap) {
      expect gap.sequence == 1000 + overflow and gap.packets == dropped
    }

    if marker is :segment_end(end) { received += end.received }
  }

  expect received >= queued + 20
}

test "a loss after a stall's backlog is marked, and the segment keeps its place" {
  var show = Show {}
  show.send(ann, 0, 100)
  show.release(100, 150, 9s, apart: 10ms)
  show.release(450, 501, 9.5s, apart: 10ms)
  show.send(ann, 501, 800)
  expect outline(show.play(), with_details: true) == [
    "1 starts at 0 (packet 0)",
    "1 lost 300 at 3 (6 s from packet 150)",
    "1 ends at 16: shutdown (500 received, 300 lost)",
  ]
}

test "a loss before a stall's backlog is marked, and the segment keeps its place" {
  is_lost = each(true, false)
  var show = Show {}
  show.send(ann, 0, 100)
  show.release(if is_lost { 110 } else { 100 }, 450, 9s)
  show.send(ann, 450, 600)
  expect outline(show.play(), with_details: true)[1..]
    == if is_lost {
      ["1 lost 10 at 2 (0.2 s from packet 100)", "1 ends at 12: shutdown (590 received, 10 lost)"]
    } else {
      ["1 ends at 12: shutdown (600 received, 0 lost)"]
    }
}

test "a delay that lasts begins a segment, and the loss before it belongs to the earlier one" {
  var show = Show {}
  show.send(ann, 0, 100)
  show.send(ann, 150, 900, delay: 6s)
  show.report(ann, 250, delay: 6s)
  expect outline(show.play(), with_details: true) == [
    "1 starts at 0 (packet 0)",
    "1 lost 50 at 2 (1 s from packet 100)",
    "1 ends at 3: restart (100 received, 50 lost)",
    "2 starts at 9 (packet 150)",
    "2 has offset 9 (audio 2)",
    "2 ends at 24: shutdown (750 received, 0 lost)",
  ]
}

test "a packet that missed its window stays lost across a change in delay, and costs no others" {
  var show = Show {}
  show.send(ann, 0, 97)
  show.send(ann, 98, 100)
  show.send(ann, 100, 900, delay: 6s)
  show.add(8.05s, ann.packet(97))
  expect outline(show.play(), with_details: true) == [
    "1 starts at 0 (packet 0)",
    "1 lost 1 at 1.94 (0.02 s from packet 97)",
    "1 ends at 2: restart (99 received, 1 lost)",
    "2 starts at 8 (packet 100)",
    "2 ends at 24: shutdown (800 received, 0 lost)",
  ]
}

test "a packet that's within its window counts once across a change in delay" {
  var show = Show {}
  show.send(ann, 0, 99)
  show.send(ann, 100, 900, delay: 6s)
  show.add(8.05s, ann.packet(99))
  expect outline(show.play(), with_details: true) == [
    "1 starts at 0 (packet 0)",
    "1 ends at 1.98: restart (99 received, 0 lost)",
    "2 starts at 7.98 (packet 99)",
    "2 ends at 24: shutdown (801 received, 0 lost)",
  ]
}

test "a fresh segment begins when a long delay ends" {
  var show = Show {}
  show.send(ann, 0, 100, delay: 6s)
  show.send(ann, 400, 700)
  expect outline(show.play(), with_details: true) == [
    "1 starts at 6 (packet 0)",
    "1 lost 300 at 8 (6 s from packet 100)",
    "1 ends at 14: restart (100 received, 300 lost)",
    "2 starts at 8 (packet 400)",
    "2 ends at 14: shutdown (300 received, 0 lost)",
  ]
}

test "a goodbye or a shutdown doesn't wait to see whether late packets catch up" {
  (says_goodbye, linger) = each((true, 1s), (false, 1s), (false, 0s))
  var show = Show {}
  show.send(ann, 0, 100)
  show.send(ann, 110, 150, delay: 6s)
  show.send(ann, 155, 200, delay: 6s)
  if says_goodbye { show.add(10s, packets.goodbye(ann.ssrc)) }
  expect outline(show.play(linger), with_details: true) == [
    "1 starts at 0 (packet 0)",
    "1 lost 10 at 2 (0.2 s from packet 100)",
    "1 ends at 2.2: restart (100 received, 10 lost)",
    "2 starts at 8.2 (packet 110)",
    "2 lost 5 at 9 (0.1 s from packet 150)",
    "2 ends at 10: {if says_goodbye { "goodbye" } else { "shutdown" }} (85 received, 5 lost)",
  ]
}

test "a shutdown in the window across a change ends the earlier segment before the awaited packets" {
  var show = Show {}
  show.send(ann, 0, 100)
  show.send(ann, 110, 115, delay: 6s)
  expect outline(show.play(linger: 0s), with_details: true)[1..] == [
    "1 ends at 2: restart (100 received, 0 lost)",
    "2 starts at 8.2 (packet 110)",
    "2 ends at 8.3: shutdown (5 received, 0 lost)",
  ]
}

test "packets have just 10 s to get back on schedule, even after a loss" {
  (back, segments) = each((900, 1), (901, 3))
  var show = Show {}
  show.send(ann, 0, 100)
  show.send(ann, 100, 500, delay: 6s)
  show.send(ann, back, 1000)
  markers = show.play()
  expect markers.count(marker => marker is :segment_start(_)) == segments
  expect times_marked(markers, ann, 1000).sum() == back - 500
}

test "a second stall before the first is over is part of it" {
  var show = Show {}
  show.send(ann, 0, 100)
  show.send(ann, 100, 120, delay: 6s)
  show.release(130, 750, 15s)
  show.send(ann, 750, 800)
  expect outline(show.play(), with_details: true)[1..] == [
    "1 lost 10 at 2.4 (0.2 s from packet 120)",
    "1 ends at 16: shutdown (790 received, 10 lost)",
  ]
}

test "a stall is over even if the guest muted in it" {
  var show = Show {}
  show.send(ann, 0, 100)
  show.release(100, 150, 9s, apart: 10ms)
  show.send(ann.after_mute(7s), 155, 250)
  expect outline(show.play(), with_details: true)[1..]
    == ["1 lost 5 at 3 (7.1 s from packet 150)", "1 ends at 12: shutdown (245 received, 5 lost)"]
}

test "an unrelated timestamp is a restart, even while a change in delay is undecided" {
  timestamp: u32 = each(
    4_285_967_296,
    9_000_000,
    50_000 + 48_000 * 16,  // This is just over 5 s ahead of the old schedule,
    4_294_917_296,         // and this is just over 5 s behind the new one.
  )
  var show = Show {}
  show.send(ann, 0, 100)
  show.send(ann, 100, 200, delay: 6s)
  show.send(Sender { sequence: 1210, timestamp, start: 10.5s }, 0, 200)
  expect outline(show.play(), with_details: true) == [
    "1 starts at 0 (packet 0)",
    "1 ends at 2: restart (100 received, 0 lost)",
    "2 starts at 8 (packet 100)",
    "2 ends at 10: restart (100 received, 0 lost)",
    "3 starts at 10.5 (packet 210)",
    "3 ends at 14.5: shutdown (200 received, 0 lost)",
  ]
}

test "a lone stray that carries on changes no marker, however far off its time it is" {
  (index, at) = each((100, 9s), (105, 9s), (400, 1s), (20_000, 1s))
  var show = Show {}
  show.send(ann, 0, 100)
  show.send(ann.after_mute(8s), 100, 600)
  expected = show.play()
  show.add(at, ann.packet(index))
  expect show.play() == expected
}

// For a while, packets take one way across the network. It drops the first few, and the others
// come no further apart than they were sent. So a way that's quicker overtakes the one before.
type PacketCount = Int where 0 <= it <= 400
type DelayMillis = Int where 0 <= it <= 20_000
type ApartMillis = Int where 0 <= it <= 20
data Way { dropped: PacketCount, carried: PacketCount, delay: DelayMillis, apart: ApartMillis }
type Ways = List<Way> where it.size <= 5

// Returns when each packet comes. The first 20 lead all the others, and the last 20 end the show.
fn arrival_times(first_delay: Duration, ways: [Way]) -> List<Duration?> {
  var times = List<Duration?>()
  for index in 0..20 + first_delay / 20ms { times.push(20ms * index + first_delay) }
  for way in ways {
    times.grow_by(way.dropped, none)
    opens = 20ms * times.size + 1ms * way.delay
    for index in 0..way.carried {
      times.push(max(20ms * times.size, opens + 1ms * way.apart * index))
    }
  }

  delay = 1ms * (ways.last()?.delay else 0)
  for _ in 0..20 { times.push(20ms * times.size + delay) }
  times
}

// Returns whether each packet came, and no more than a window after any later one.
fn are_in_time(times: [Duration?], window: Duration) -> List<Bool> {
  var in_time = List.filled(times.size, false), opened = 24h
  for index, time in reverse times {
    at = time else continue
    in_time[index] = at - opened <= window
    opened = min(opened, at)
  }

  in_time
}

test "whatever happens to the delay, each packet counts once, and none that's in time is lost" (
  first_delay: DelayMillis,
  ways: Ways,
  wrap: PacketCount,
) {
  sender = Sender { sequence: u16.wrap(-3 * wrap), timestamp: u32.wrap(-2000 * wrap) }
  times = arrival_times(1ms * first_delay, ways)
  var show = Show { window: each(200ms, 10s) }
  for index, time in times {
    if time is some(at) { show.add(at, sender.packet(index)) }
  }

  markers = show.play(linger: 11s)
  (marked, in_time) = (times_marked(markers, sender, times.size), are_in_time(times, show.window))
  for index, time in times {
    expect marked[index] <= if in_time[index] { 0 } else { 1 }
    if time is none { expect marked[index] == 1 }
  }

  // Each segment takes up where the last left off, and has just its own packets' dropouts.
  var first = 0, lost = 0, next = 0
  for marker in markers {
    match marker {
      :segment_start(start) => {
        (first, lost) = (Int(start.sequence -% sender.sequence), 0)
        expect first == next
      }
      :dropout(gap) => {
        expect gap.media == Seconds(0.02) * (Int(gap.sequence -% sender.sequence) - first)
        lost += gap.packets
      }
      :segment_end(end) => {
        next = first + end.received + end.lost
        expect end.media == Seconds(0.02) * (next - first)
        expect end.lost == lost and lost == marked[first..next].sum()
      }
      else => panic("no other marker is due")
    }
  }

  expect next == times.size
}

type StallMillis = Int where 5001 <= it <= 20_000
type ReportsApart = Int where 25 <= it <= 250

// After packet 99, the network drops some packets, stalls, and then works through its backlog.
// Reports wait in the same queue.
test "a stall keeps its segment's place just if it's over in time, and no report is dropped" (
  stall_ms: StallMillis,
  dropped: PacketCount,
  apart_ms: ApartMillis,
  reports_apart: ReportsApart,
) {
  (first_late, count) = (100 + dropped, 1600 + dropped)
  began = 20ms * first_late + 1ms * stall_ms
  var show = Show {}, is_back = false, place = began, reports = 0
  show.send(ann, 0, 100)
  for index in first_late..count {
    at = max(20ms * index, began + 1ms * apart_ms * (index - first_late))
    if (index - first_late) % reports_apart == 0 and at - began <= 10s {
      show.add(at, ann.report(index))
      reports += 1
    }

    show.add(at, ann.packet(index))
    if at - 20ms * index <= 5s and at - began <= 10s { is_back = true }
    if at - began <= show.window { place = min(place, at - 20ms * (index - first_late)) }
  }

  markers = show.play()
  starts = markers.filter_map(marker => {
    :segment_start(start) = marker else return none
    (start.sequence - 1000, start.at)
  })

  expect starts[0] == (0, 0)
  expect starts[1..] == if is_back { [] } else { [(u16(first_late), marker.seconds(place))] }

  expect markers.count(marker => marker is :alignment(_)) == reports
  for marker in markers {
    :alignment(aligned) = marker else continue
    expect aligned.segment == starts.size and (aligned.offset == 0 or not is_back)
  }
}

test "a report on a quicker way than a stall's packets is kept, and so is one from before a change" {
  var stalled = Show {}, quickened = Show {}
  stalled.send(ann, 0, 100)
  stalled.release(100, 800, 9s, apart: 10ms)
  stalled.report(ann, 500)
  expect outline(stalled.play(), with_details: true)[1] == "1 has offset 0 (audio 10)"

  quickened.send(ann, 0, 100, delay: 6s)
  quickened.send(ann, 400, 700)
  quickened.report(ann, 99, delay: 6.1s)
  expect outline(quickened.play(), with_details: true)[1] == "1 has offset 6 (audio 1.98)"
}

test "a report in a stall's backlog doesn't hide a mute" {
  resumed = ann.after_freeze(1s)
  var show = Show {}
  show.send(ann, 0, 100)
  show.report(ann, 50)
  show.add(10s, resumed.report(150))
  show.release(100, 450, 10s)
  show.send(resumed, 450, 1200)
  show.report(resumed, 1000)
  expect outline(show.play(), with_details: true)[2..4]
    == ["1 has offset 0 (audio 3)", "1 has offset 1 (audio 20)"]
}

test "held dropouts are placed by the reports that had come by then" {
  resumed = ann.after_freeze(1s)
  var show = Show {}
  show.send(ann, 0, 100)
  show.send(ann, 100, 150, delay: 6s)
  show.send(ann, 151, 200, delay: 6s)
  show.report(ann, 110, delay: 6s)
  show.send(resumed, 200, 300, delay: 6s)
  show.report(resumed, 250, delay: 6s)
  show.send(resumed, 301, 800, delay: 6s)
  expect outline(show.play(), with_details: true)[3..7] == [
    "2 has offset 8 (audio 0.2)",
    "2 lost 1 at 9 (0.02 s from packet 150)",
    "2 has offset 9 (audio 3)",
    "2 lost 1 at 13 (0.02 s from packet 300)",
  ]
}

// Ann mutes for this long before packet 200, while a quicker way overtakes her slow one.
test "packets that a mute kept from carrying on aren't marked lost once the slow way is past it" {
  (mute, quick_mute) = (each(100ms, 1s), each(0s, 1s))
  resumed = ann.after_mute(mute)
  last = resumed.after_mute(quick_mute)
  var show = Show {}
  show.send(ann, 0, 200, delay: 6s)
  show.send(resumed, 200, 400, delay: 6s)
  show.send(resumed, 400, 600)
  show.send(last, 600, 1000)
  expect times_marked(show.play(), ann, 1000)[400..].sum() == 0
}

test "a packet that overtook the first by over 5 s isn't marked lost" {
  var show = Show {}
  show.send(ann, 0, 300, delay: 6s)
  show.send(ann, 300, 301)
  show.send(ann, 301, 400, delay: 6s)
  expect outline(show.play(), with_details: true)[1..]
    == ["1 ends at 14: shutdown (400 received, 0 lost)"]
}

type MuteMillis = Int where 0 <= it <= 2000
type Mutes = List<(PacketCount, MuteMillis)> where it.size <= 6

// Each mute comes after packet 3n, for the n that it gives. The first packets never come, so
// a quicker way may be in use from the start. Returns the markers, and which packets were in time.
fn play_mixed(
  first_delay: Int,
  ways: [Way],
  mutes: [(PacketCount, MuteMillis)],
  skipped: Int,
) -> (List<Marker>, List<Bool>) {
  var times = arrival_times(1ms * first_delay, ways), show = Show {}
  for index, edit time in times {
    muted = 1ms * mutes.sum(((at, length)) => if 3 * at < index { length } else { 0 })
    time = if index < skipped { none } else { time.map(at => at + muted) }
    if time is some(at) { show.add(at, ann.after_mute(muted).packet(index)) }
  }

  (show.play(), are_in_time(times, show.window))
}

fn is_any_lost(markers: [Marker], in_time: [Bool]) -> Bool {
  marked = times_marked(markers, ann, in_time.size)
  for index, is_in_time in in_time {
    if is_in_time and marked[index] > 0 { return true }
  }

  false
}

// Returns the markers up to the first segment that begins among an earlier one's packets. That's
// just what a restart with the same counters looks like, which README.md gives as a limit.
fn until_counters_repeat(markers: [Marker]) -> [Marker] {
  var first = 0, covered = List<(Int, Int)>()
  for index, marker in markers {
    if marker is :segment_end(end) { covered.push((first, first + end.received + end.lost)) }
    :segment_start(start) = marker else continue
    first = start.sequence
    if covered.any(((from, to)) => from <= first < to) { return markers[..index] }
  }

  markers
}

test "whether or not the counters carry on, no packet that's in time is lost" (
  first_delay: DelayMillis,
  ways: Ways,
  mutes: Mutes,
  skipped: PacketCount,
) {
  (markers, in_time) = play_mixed(first_delay, ways, mutes, skipped)
  expect not is_any_lost(until_counters_repeat(markers), in_time)
}

fn way(
  carried: PacketCount,
  delay: DelayMillis,
  apart: ApartMillis = 0,
  dropped: PacketCount = 0,
) -> Way {
  Way { dropped, carried, delay, apart }
}

test "no packet that's in time is lost when ways take turns at being the segment" {
  (markers, in_time) = match each(0..8) {
    0 => play_mixed(5001, [way(2, 0), way(0, 181)], [], 20)
    1 => play_mixed(5001, [way(1, 0), way(0, 1)], [(91, 25), (11, 1)], 0)
    2 => play_mixed(0, [way(1, 5001), way(1, 0), way(123, 4840, 1), way(0, 0)], [], 20)
    3 => play_mixed(0, [way(2, 5001), way(2, 0), way(1, 0, dropped: 4), way(0, 5002)], [], 20)
    4 => play_mixed(5300, [way(228, 5052, 3), way(0, 0)], [(96, 292)], 0)
    5 => play_mixed(5001, [way(99, 2021), way(2, 420), way(0, 0)], [], 122)
    6 => play_mixed(10_067, [way(13, 5066, 11), way(245, 0), way(0, 5067)], [(95, 181)], 0)
    else => play_mixed(10_262, [way(117, 5261, 4), way(0, 0, dropped: 137)], [(98, 181)], 0)
  }

  expect not is_any_lost(markers, in_time)
}
