const settings = Settings { clock_rate: 48_000, window: 200ms }

fn header(sequence: Int, ticks: Int) -> Header {
  Header { ssrc: 1, sequence: u16.wrap(sequence), timestamp: u32.wrap(ticks) }
}

fn Stream.hear(edit self, sequence: Int, ticks: Int, now: Duration) {
  fit = @fit(header(sequence, ticks), now) else panic("the packet should fit")
  _ = @add(fit.point, now)
}

// Packets of 20 ms, from these counters, each arriving on time.
fn steady(count: Int, sequence: Int = 0, ticks: Int = 0) -> Stream {
  var stream = Stream.new(settings, header(sequence, ticks), 0s)
  for index in 1..count {
    stream.hear(sequence + index, ticks + 960 * index, 20ms * index)
  }

  stream
}

test "counters that wrap leave no gap" {
  var stream = steady(10, each(65_526..65_536), (1 << 32) - 960 * each(1..10))
  expect stream.take_lost(1m).is_empty()
  expect stream.settled_time() == 200ms
}

test "the counters can wrap many times" {
  var stream = steady(200_000, 65_000, 0xffff_0000)
  expect stream.take_lost(2h).is_empty() and stream.settled_time() == 4000s
}

test "a packet can be overtaken across the wrap" {
  var stream = steady(2, 65_533)
  stream.hear(0, 960 * 3, 60ms)
  stream.hear(65_535, 960 * 2, 70ms)
  expect stream.take_lost(1m).is_empty()
}

test "minutes of loss are a gap, whose first packet can still come" {
  var stream = steady(10)
  stream.hear(12_000, 960 * 12_000, 4m)
  stream.hear(10, 960 * 10, 4m + 100ms)
  [gap] = stream.take_lost(5m) else panic("expected one gap")
  expect gap.size() == 11_989 and stream.missing_audio(gap) == (220ms, 4m)
}

test "a mute is no gap, and a loss beside it begins where the audio stopped" {
  var stream = steady(10)
  stream.hear(10, 48_000 * 30, 30s)
  expect stream.take_lost(31s).is_empty()

  stream.hear(12, 48_000 * 40, 40s)
  [gap] = stream.take_lost(41s) else panic("expected one gap")
  expect stream.missing_audio(gap) == (30.02s, 40s)
}

test "a key press holds its timestamp while the audio goes on" {
  var stream = steady(10)
  stream.hear(10, 960 * 5, 200ms)
  stream.hear(12, 960 * 5, 220ms)
  stream.hear(11, 960 * 10, 230ms)
  expect stream.take_lost(1m).is_empty()
}

test "unrelated counters don't fit" {
  stream = steady(500, 1000, 480_000)
  (sequence, ticks, now) = each(
    (40_000, 77_777_777, 10s),  // Both are new.
    (9000, 960_000, 10s),       // The sequence number alone jumps ahead,
    (1450, 960_000, 10s),       // or back.
    (1500, 9_000_000, 10s),     // The timestamp alone jumps ahead,
    (1500, 0, 10s),             // or back.
    (1000, 480_000, 10s),       // They begin again where they first did.
    (1550, 970_000, 70s),       // After a minute, the timestamp is short of those packets.
    (1500, 3_840_000, 60s),     // It's further on than they, or the time, can account for.
  )
  expect stream.fit(header(sequence, ticks), now) is none
}

test "counters that carry on fit at any time" {
  stream = steady(500)  // Its highest packet is 499, and came at 9.98 s.
  (packets, ticks, now, carries_on) = each(
    (1, 960, 70s, true),
    (50, 50 * 960, 70s, true),
    (50, 50 * 960 - 1, 70s, false),
    (50, 48_000 * 30, 70s, true),  // There was a mute as well.
    (32_767, 32_767 * 960, 10s, true),
    (32_767, 32_767 * 960 + 1, 10s, false),
    (32_768, 32_768 * 960, 10s, false),
  )
  point = Point { position: 499 + packets, ticks: 499 * 960 + ticks }
  expect stream.fit(header(point.position, point.ticks), now)?.point
    == if carries_on { point } else { none }
}

test "counters carry on although a guest's packets have become longer" {
  var stream = steady(10)
  stream.hear(10, 960 * 12, 240ms)
  expect stream.fit(header(210, 960 * 612), 300ms) is not none
}

test "a restart's packet isn't taken for an awaited one, or for one from before the start" {
  var stream = steady(5, 1000, 480_000)
  stream.hear(1010, 480_000 + 960 * 10, 200ms)
  (sequence, ticks) = each(
    (1007, 480_000 + 48_000 * 6),  // It's awaited, but the timestamp is far ahead,
    (1007, 480_000 - 48_000 * 6),  // or far behind.
    (899, 480_000 - 960 * 101),    // The first packet didn't overtake as many as that.
  )
  expect stream.fit(header(sequence, ticks), 200ms) is none
}

test "a sequence number that goes far back, with no time to account for it, isn't a duplicate" {
  expect steady(500).fit(header(300, 960 * 498), 10s) is none
}

// Gives it one of the steady packets by way of the test for strays. Returns the highest believed.
fn Stream.offer(edit self, position: Int, now: Duration, ticks_off: Int = 0) -> Int {
  _ = @receive(Point { position, ticks: 960 * position + ticks_off }, now)
  @reorder.last.position
}

test "a packet that skips ahead is believed at once only if it's on time" {
  (lead, is_believed) = each((100ms, true), (101ms, false), (-200ms, true), (-201ms, false))
  var stream = steady(10)
  expect stream.offer(20, 400ms - lead) == if is_believed { 20 } else { 9 }
}

test "the next packet after a mute is believed at once only if it's on time" {
  (lead, is_believed) = each((100ms, true), (101ms, false), (-100ms, true), (-101ms, false))
  var stream = steady(10)
  expect stream.offer(10, 1.2s - lead, ticks_off: 48_000) == if is_believed { 10 } else { 9 }
}

test "a doubted packet is borne out by a close neighbor, and not by its own copy" {
  (position, now, highest) =
    each((103, 260ms, 103), (97, 200ms, 100), (104, 280ms, 9), (101, 1.3s, 9), (100, 210ms, 9))
  var stream = steady(10)
  expect stream.offer(100, 200ms) == 9
  for _ in 0..20 { expect stream.offer(position, now) == highest }
}

test "a doubted packet counts once the stream reaches it" {
  var stream = steady(10)
  expect stream.offer(11, 1s) == 9 and stream.offer(10, 1.01s) == 11
  expect stream.received == 12
}

test "up to sixteen packets are kept in doubt, and each for only a few seconds" {
  var stream = steady(10)
  for index in 1..=16 { expect stream.offer(1000 + 10 * index, 200ms, -960_000) == 9 }

  var crowded = copy stream
  expect crowded.offer(1200, 200ms, -960_000) == 1200 and crowded.received == 27

  for position in 10..500 { _ = stream.offer(position, 20ms * position) }
  expect stream.doubted.is_empty() and stream.received == 500
}

// A Stream has no `==`, because of the history that's kept for proofs.
fn Stream.state(self) -> (Point, Point, List<Gap>, Int, Duration, Arrival, Int?) {
  (@reorder.first, @reorder.last, @reorder.gaps, @received, @advanced, @quickest, @shortest_ticks)
}

test "a duplicate fits, and changes nothing" {
  var stream = steady(10)
  stream.hear(each(0, 5, 9), 0, 1s)
  expect stream.state() == steady(10).state()
}

test "the quickest packet places the stream" {
  var stream = Stream.new(settings, header(1, 960), 1.09s)
  stream.hear(0, 0, 1.1s)
  stream.hear(2, 1920, 1.1s)
  stream.hear(3, 2880, 1.15s)
  expect stream.arrival_offset() == 1.06s
}
