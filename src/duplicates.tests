// Second copies of a guest's packets, which may come after their segment has ended.
import ./marker { Marker }
import ./packets
import ./show { Sender, Show, labeled, outline }

const ann = Sender { start: 1s }

// Ann talks from 1 s to 6 s, and says goodbye.
fn first_run() -> Show {
  var show = Show {}
  show.talk(ann, 0, 250)
  show.add(6s, packets.goodbye(ann.ssrc))
  show
}

fn totals(markers: [Marker]) -> List<(Int, Int)> {
  markers.filter_map(marker => if marker is :segment_end(end) {
    (end.received, end.lost)
  } else {
    none
  })
}

test "a duplicate after a goodbye is ignored" {
  var show = first_run()
  for index in 240..each(241, 242) { show.add(6.5s, ann.packet(index)) }
  show.talk(Sender { ..ann, sequence: ann.sequence - 500 }, 750, 1000)

  markers = show.play()
  expect totals(markers) == [(250, 0), (250, 0)]
  expect labeled(markers) == [
    "1 to 6 ann: segment 1, audio 0.000 to 5.000, speed 1.000000",
    "6 to 16 ann: away",
    "16 to 21 ann: segment 2, audio 0.000 to 5.000, speed 1.000000",
  ]
}

test "a later restart from the same counters still begins afresh" {
  start = each(16s, 6.5s)
  again = Sender { start, clock: ann.clock + (start - 1s) }
  var show = first_run()
  show.talk(again, 0, 100)
  show.talk(again, 110, 250)

  lines = outline(show.play())
  expect lines.has("2 starts at {start.float_seconds()}")
  expect lines.has("2 lost 10 at {(start + 2s).float_seconds()}")
}
