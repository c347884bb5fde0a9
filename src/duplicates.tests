// Second copies of a guest's packets, which may come after their segment has ended.
import ./marker { Marker }
import ./packets
import ./show { Sender, Show, labeled, outline }

const ann = Sender { start: 1s }

// Ann talks from 1 s to 6 s, and says goodbye.
fn first_run() -> Show {
  var show = Show {}
  show.talk(ann, 0, 250)
  show.add(6s, packets.goodbye(ann.ssrc))
  show
}

fn totals(markers: [Marker]) -> List<(Int, Int)> {
  markers.filter_map(marker => if marker is :segment_end(end) {
    (end.received, end.lost)
  } else {
    none
  })
}

test "a duplicate after a goodbye is ignored" {
  var show = first_run()
  for index in 240..each(241, 242) { show.add(6.5s, ann.packet(index)) }
  show.talk(ann.after_mute(10s), 250, 500)

  markers = show.play()
  expect totals(markers) == [(250, 0), (250, 0)]
  expect labeled(markers) == [
    "1 to 6 ann: segment 1, audio 0.000 to 5.000, speed 1.000000",
    "6 to 16 ann: away",
    "16 to 21 ann: segment 2, audio 0.000 to 5.000, speed 1.000000",
  ]
}

test "duplicates from before a change in delay don't begin a segment" {
  var show = Show {}
  show.send(ann, 0, 100, delay: 6s)
  show.send(ann, 400, 450)
  for index in [90, 91] { show.add(11s, ann.packet(index)) }
  expect outline(show.play(), with_details: true) == [
    "1 starts at 7 (packet 0)",
    "1 lost 300 at 9 (6 s from packet 100)",
    "1 ends at 15: restart (100 received, 300 lost)",
    "2 starts at 9 (packet 400)",
    "2 ends at 10: shutdown (50 received, 0 lost)",
  ]
}

test "a later restart from the same counters still begins afresh" {
  start = each(16s, 6.5s)
  again = ann.restarted_at(start)
  var show = first_run()
  show.talk(again, 0, 100)
  show.talk(again, 110, 250)

  lines = outline(show.play())
  expect lines.has("2 starts at {start.float_seconds()}")
  expect lines.has("2 lost 10 at {(start + 2s).float_seconds()}")
}

// How a run ends, and what comes after it.
type Ending = leaves | comes_back | restarts | changes_identifier | speeds_up | goes_on
type ApartMillis = Int where 0 <= it <= 7000

// A copy is of one of the last datagrams of the first run, or of the first of the next.
type Index = Int where 0 <= it <= 300
type LateMillis = Int where 0 <= it <= 5000
type Copies = List<(Index, LateMillis)> where it.size <= 8

// Returns a show whose first run has a loss, and whose second has a freeze. The second
// begins `apart` after the first has ended.
fn two_runs(ending: Ending, apart: Duration, sequence: u16) -> Show {
  first = Sender { ..ann, sequence, start: 7s }
  var show = Show {}
  show.talk(first, 0, 200)
  show.talk(first, 205, 251)
  if ending is :leaves | :comes_back { show.add(12.02s, packets.goodbye(ann.ssrc)) }

  later = first.after_freeze(apart)
  next = match ending {
    :leaves => return show
    :comes_back => first.after_mute(apart)
    :restarts => Sender { ..later, timestamp: 1_000_000_000 }
    :changes_identifier => Sender { ..later, ssrc: 8 }
    // It loses 700 packets as its delay falls by their 14 s.
    :speeds_up => Sender {
      ..later,
      sequence: sequence +% 700,
      timestamp: first.timestamp + 700 * 960,
    }
    :goes_on => later
  }

  show.talk(next, 251, 300)
  show.talk(next.after_freeze(2s), 300, 600)
  show
}

test "a duplicate that comes within 5 s of its time changes no marker, however its segment ends" (
  ending: Ending,
  apart_ms: ApartMillis,
  sequence: u16,
  copies: Copies,
) {
  var show = two_runs(ending, 1ms * apart_ms, sequence)
  expected = show.play(linger: 6s)

  // A goodbye has nothing in it to tell its copy from a new one.
  originals = show.arrivals.filter(arrival => arrival.1 != packets.goodbye(ann.ssrc))
  for (index, late_ms) in copies {
    // Its neighbor may be copied too, since it takes two packets to begin a segment.
    for (at, datagram) in originals[min(index, originals.size - 1)..].first_items(1 + late_ms % 2) {
      show.add(at + 1ms * late_ms, datagram)
    }
  }

  expect show.play(linger: 6s) == expected
}

test "a packet that was marked lost isn't marked again because it turns up after a goodbye" {
  var show = two_runs(:comes_back, 7s, 1000)
  expected = show.play()
  show.send(Sender { ..ann, start: 7s }, 200, each(201, 205), delay: 2s)
  expect show.play() == expected
}

test "a restart from the same counters passes for duplicates for just 5 s" {
  (start, second) = each((6s, "2 starts at 8"), (6s + 1us, "2 starts at 6.000001"))
  var show = Show {}
  show.send(ann, 0, 100)
  show.add(3s, packets.goodbye(ann.ssrc))
  show.send(Sender { start }, 0, 150)
  expect outline(show.play())[2] == second
}

test "a later restart keeps a packet that jitter brings within 5 s, but takes no duplicate" {
  again = Sender { start: 6.01s }
  var show = Show {}
  show.send(ann, 0, 200)
  show.add(5s, packets.goodbye(ann.ssrc))
  show.send(again, 0, 50)
  show.send(again, 50, 51, delay: -15ms)
  show.send(again, 51, 300)
  expected = show.play()
  expect totals(expected) == [(200, 0), (300, 0)]

  show.send(ann, 190, 193, delay: 2s)
  expect show.play() == expected
}
