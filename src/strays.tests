// Packets that have a guest's identifier, but that the guest didn't just send.
import ./packets
import ./show { JitterMillis, Sender, Show, offsets, outline }

const ann = Sender {}

// Returns a packet with Ann's identifier, whose counters are ahead of one of hers.
fn stray(index: Int, packets_ahead: Int, time_ahead: Duration) -> List<u8> {
  timestamp = ann.timestamp + 960 * index + 48 * time_ahead.ms()
  packets.media(ann.ssrc, u16.wrap(ann.sequence + index + packets_ahead), u32.wrap(timestamp))
}

test "strays, duplicates and very late packets don't break up a segment" {
  var show = Show {}
  show.send(ann, 0, 1000)
  show.send(ann, 990, 1000, delay: 1s)
  show.send(ann, 100, 110, delay: 8s)
  show.send(Sender { ssrc: 99, start: 3s }, 0, 1)
  for index in 1..10 {
    show.send(Sender { timestamp: 400_000_000 * u32(index), start: 30ms * index }, 0, 1)
  }

  expect outline(show.play(linger: 1m)) == ["1 starts at 0", "1 ends at 20: shutdown"]
}

test "a stray that's a little ahead of a guest changes none of their markers" {
  packets_ahead = each(1, 2, 5, 12, 50, 99, 150, 3000)
  time_ahead = each(-4.99s, 0s, 40ms, 100ms, 240ms, 1s, 4s, 5s)
  var show = Show {}
  show.send(ann, 0, 400)
  show.send(ann, 403, 500)
  expected = show.play()
  show.add(1s + 1ms, stray(50, packets_ahead, time_ahead))
  expect show.play() == expected
}

type PacketsAhead = Int where -200 <= it <= 200
type MillisAhead = Int where -6000 <= it <= 6000

test "a lone stray never costs a guest a dropout or a segment" (
  packets_ahead: PacketsAhead,
  ms_ahead: MillisAhead,
  is_in_step: Bool,
  delays: List<JitterMillis>,
) {
  var show = Show {}
  show.send(ann, 0, 50)
  for at, delay in delays { show.send(ann, 50 + at, 51 + at, 1ms * (delay / 3)) }
  show.send(ann, 50 + delays.size, 400 + delays.size)
  time_ahead = if is_in_step { 20ms * packets_ahead } else { 1ms * ms_ahead }
  show.add(1s + 1ms, stray(50, packets_ahead, time_ahead))
  expect show.play() is [:segment_start(_), :segment_end(end)] and end.received == 400 + delays.size
}

test "strays that keep coming, a few a second, don't break up a segment" {
  var show = Show {}
  show.send(ann, 0, 1000)
  for index in 50..900 by 10 { show.add(20ms * index, stray(index, 50, 1s)) }
  expect outline(show.play()) == ["1 starts at 0", "1 ends at 20: shutdown"]
}

test "a stray doesn't break up a segment that's just beginning, or is muted" {
  var show = Show {}
  show.send(ann, 0, 50)
  show.send(ann.after_mute(3s), 50, 150)
  show.add(each(10ms, 50ms, 1s, 3s), stray(each(0, 49), 20, each(20ms, 900ms)))
  expect outline(show.play()) == ["1 starts at 0", "1 ends at 6: shutdown"]
}

test "strays that agree aren't a restart if the guest is heard after them" {
  var show = Show {}
  show.send(ann, 0, 50)
  show.send(Sender { timestamp: 9_000_000, start: 900ms }, 0, 2)
  expect outline(show.play()) == ["1 starts at 0", "1 ends at 1: shutdown"]
}

test "a stray from while the guest was talking doesn't pair with one in a later mute" {
  var show = Show {}
  show.send(ann, 0, 50)
  show.add(500ms, packets.media(ann.ssrc, 1, 9_000_000))
  show.add(1.5s, packets.media(ann.ssrc, 2, 9_048_000))
  expect outline(show.play()) == ["1 starts at 0", "1 ends at 1: shutdown"]
}

test "strays that seem to overtake a report don't move the audio" {
  var show = Show {}
  show.send(ann, 0, 300)
  for ahead in [100, 101] { show.add(1s, stray(50, ahead, 20ms * ahead)) }
  show.report(ann, 55)
  expect offsets(show.play()) == [0]
}
