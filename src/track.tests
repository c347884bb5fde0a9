// A track as a whole: crowds of sources, and senders who do anything at all.
import ./packets
import ./show { JitterMillis, Sender, Show, offsets, outline, window }

const ann = Sender {}

// A thousand made-up sources each send two packets, so that they aren't lone strays.
fn Show.flood(edit self, at: Duration) {
  for ssrc in 1000..2000 {
    for index in 0..2 { @add(at, Sender { ssrc: u32(ssrc) }.packet(index)) }
  }
}

test "a flood of made-up sources spares a guest, and leaves room for the next soon after" {
  var show = Show {}
  show.send(ann, 0, 500)
  show.send(ann, 501, 600)
  show.flood(1s)
  show.send(Sender { ssrc: 8, start: 7s }, 0, 50)

  lines = outline(show.play())
  expect lines.count(line => line.contains("starts")) == max_sources + 1
  expect lines.filter(line => line.starts_with("1 "))
    == ["1 starts at 0", "1 lost 1 at 10", "1 ends at 12: shutdown"]
  expect lines.has("{max_sources + 1} starts at 7")
}

test "a guest's short outage is still a dropout during a flood" {
  var show = Show {}
  show.send(ann, 0, 50)
  show.flood(1s)
  show.send(ann, 300, 350)
  expect outline(show.play()).filter(line => line.starts_with("1 "))
    == ["1 starts at 0", "1 lost 250 at 1", "1 ends at 7: shutdown"]
}

test "lone strays don't end a guest's segment during a long outage" {
  var show = Show {}
  show.send(ann, 0, 50)
  for ssrc in 1000..1130 { show.send(Sender { ssrc: u32(ssrc), start: 7s }, 0, 1) }
  show.send(ann, 500, 550)
  expect outline(show.play()) == ["1 starts at 0", "1 lost 450 at 1", "1 ends at 11: shutdown"]
}

test "lone strays don't shut out a guest who joins among them" {
  var show = Show {}
  for n in 0..1000 {
    show.send(Sender { ssrc: u32(1000 + n), start: 5ms * n }, 0, 1)
  }

  show.send(Sender { start: 2s }, 0, 50)
  show.send(Sender { start: 2s }, 55, 100)
  expect outline(show.play()) == ["1 starts at 2", "1 lost 5 at 3", "1 ends at 4: shutdown"]
}

test "a guest's second packet secures their place at once" {
  var track = Track.new("ann", Settings { clock_rate: 48_000, window })
  for index in 0..2 { track.receive(ann.packet(index), 20ms * index) }
  for ssrc in 1000..2000 { track.receive(Sender { ssrc: u32(ssrc) }.packet(0), 20ms) }
  expect outline(track.advance(1s)) == ["1 starts at 0"]
}

// Strays come in bursts, each with an identifier of its own, and at least 100 ms apart.
type BurstSize = Int where 0 <= it <= 200
type RestTenths = Int where 0 <= it <= 30
data Burst { rest: RestTenths, size: BurstSize, are_reports: Bool }
type Bursts = List<Burst> where it.size <= 12

test "lone strays with other identifiers change none of a guest's markers" (bursts: Bursts) {
  sender = Sender { start: 1s }
  var show = Show {}
  show.report(sender, 0)
  show.send(sender, 0, 50)
  show.send(sender, 2000, 2050)
  expected = show.play()

  var at = 0s, ssrc = u32(1000)
  for burst in bursts {
    for _ in 0..burst.size {
      ssrc += 1
      show.add(
        at,
        if burst.are_reports { Sender { ssrc }.report(0) } else { Sender { ssrc }.packet(0) },
      )
    }

    at += 100ms * (1 + burst.rest)
  }

  expect show.play() == expected
}

test "a source is forgotten once it has nothing left to wait for" {
  var track = Track.new("ann", Settings { clock_rate: 48_000, window })
  for ssrc in 0..max_sources + 3 { track.receive(Sender { ssrc: u32(ssrc) }.report(0), 0s) }
  expect track.take_ignored() == Ignored { crowded_out: 3 }
  expect track.advance(1m).is_empty() and track.sources.is_empty() and track.newcomers.is_empty()
}

// Small steps keep the counters close enough to be taken for related.
type Move =
  | media(other_source: Bool, sequence_step: i8, timestamp_step: i16)
  | leap(sequence: u16, timestamp: u32)
  | report(other_source: Bool, wall_seconds: u32)
  | goodbye(other_source: Bool)
  | noise(List<u8>)
  | wait(ms: u8)
  | long_wait(seconds: u8)

test "whatever a sender does, each segment's markers lie between its start and its end" (
  moves: List<Move>,
) {
  var show = Show {}, now = 0s, sequence = u16(0), timestamp = u32(0)
  for move in moves {
    match move {
      :media(other_source, sequence_step, timestamp_step) => {
        sequence +%= u16.wrap(sequence_step)
        timestamp +%= u32.wrap(timestamp_step)
        show.add(now, packets.media(ssrc_of(other_source), sequence, timestamp))
      }
      :leap(new_sequence, new_timestamp) => (sequence, timestamp) = (new_sequence, new_timestamp)
      :report(other_source, wall_seconds) => {
        wall_time = Moment.from_seconds(wall_seconds)
        show.add(now, packets.sender_report(ssrc_of(other_source), wall_time, timestamp))
      }
      :goodbye(other_source) => show.add(now, packets.goodbye(ssrc_of(other_source)))
      :noise(bytes) => show.add(now, bytes)
      :wait(ms) => now += 1ms * ms
      :long_wait(seconds) => now += 1s * seconds
    }
  }

  var lost_in_open = Map<Int, Int>(), started = 0
  for marker in show.play() {
    match marker {
      :segment_start(start) => {
        started += 1
        expect start.segment == started
        lost_in_open[started] = 0
      }
      :alignment(aligned) => expect lost_in_open.has(aligned.segment)
      :dropout(gap) => {
        expect lost_in_open.has(gap.segment) and gap.packets > 0 and gap.duration >= 0
        lost_in_open.get_or_insert(gap.segment, 0) += gap.packets
      }
      :segment_end(end) => expect lost_in_open.swap_remove(end.segment) == end.lost
      :session(_) | :overflow(_) => panic("a track doesn't write these")
    }
  }

  expect lost_in_open.is_empty()
}

fn ssrc_of(other_source: Bool) -> u32 {
  if other_source { 8 } else { 7 }
}
