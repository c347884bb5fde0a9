// A guest whose counters carry on across a change of over 5 s in their delay.
import ./marker { Marker, Seconds }
import ./show { Sender, Show, brief }

const ann = Sender {}

// Delivers the packets from `from` up to `to`, `apart` from each other, beginning at `at`.
fn Show.release(edit self, from: Int, to: Int, at: Duration, apart: Duration = 0s) {
  for index in from..to { @add(at + apart * (index - from), ann.packet(index)) }
}

// Returns a line for each marker, with the index of any packet that it names.
fn details(markers: [Marker]) -> List<Text> {
  markers.map(marker => match marker {
    :segment_start(start) =>
      "{start.segment} starts at {brief(start.at)} with {start.sequence - 1000}"
    :alignment(aligned) =>
      "{aligned.segment} has offset {brief(aligned.offset)} for {brief(aligned.media)}"
    :dropout(gap) => "{gap.segment} lost {gap.packets} from {gap.sequence - 1000} at {brief(gap.at)} for {brief(gap.duration)}"
    :segment_end(end) => "{end.segment} ends at {brief(end.at)} with {end.received} and {end.lost} lost: {end.reason.name}"
    :session(_) | :overflow(_) => panic("a track doesn't write these")
  })
}

test "a loss after a stall's backlog is marked, and the segment keeps its place" {
  var show = Show {}
  show.send(ann, 0, 100)
  show.release(100, 150, 9s, apart: 10ms)
  show.release(450, 501, 9.5s, apart: 10ms)
  show.send(ann, 501, 800)
  expect details(show.play()) == [
    "1 starts at 0 with 0",
    "1 lost 300 from 150 at 3 for 6",
    "1 ends at 16 with 500 and 300 lost: shutdown",
  ]
}

test "so is a loss before the backlog" {
  is_lost = each(true, false)
  var show = Show {}
  show.send(ann, 0, 100)
  show.release(if is_lost { 110 } else { 100 }, 450, 9s)
  show.send(ann, 450, 600)
  expect details(show.play())[1..]
    == if is_lost {
      ["1 lost 10 from 100 at 2 for 0.2", "1 ends at 12 with 590 and 10 lost: shutdown"]
    } else {
      ["1 ends at 12 with 600 and 0 lost: shutdown"]
    }
}

test "a delay that lasts begins a segment, and the loss before it belongs to the earlier one" {
  var show = Show {}
  show.send(ann, 0, 100)
  show.send(ann, 150, 900, delay: 6s)
  show.report(ann, 250, delay: 6s)
  expect details(show.play()) == [
    "1 starts at 0 with 0",
    "1 lost 50 from 100 at 2 for 1",
    "1 ends at 3 with 100 and 50 lost: restart",
    "2 starts at 9 with 150",
    "2 has offset 9 for 2",
    "2 ends at 24 with 750 and 0 lost: shutdown",
  ]
}

test "a packet that missed its window stays lost across the change, and costs no others" {
  var show = Show {}
  show.send(ann, 0, 97)
  show.send(ann, 98, 100)
  show.send(ann, 100, 900, delay: 6s)
  show.add(8.05s, ann.packet(97))
  expect details(show.play()) == [
    "1 starts at 0 with 0",
    "1 lost 1 from 97 at 1.94 for 0.02",
    "1 ends at 2 with 99 and 1 lost: restart",
    "2 starts at 8 with 100",
    "2 ends at 24 with 800 and 0 lost: shutdown",
  ]
}

test "a packet that's within its window counts once across the change" {
  var show = Show {}
  show.send(ann, 0, 99)
  show.send(ann, 100, 900, delay: 6s)
  show.add(8.05s, ann.packet(99))
  expect details(show.play()) == [
    "1 starts at 0 with 0",
    "1 ends at 1.98 with 99 and 0 lost: restart",
    "2 starts at 7.98 with 99",
    "2 ends at 24 with 801 and 0 lost: shutdown",
  ]
}

test "a delay that ends begins a segment too" {
  var show = Show {}
  show.send(ann, 0, 100, delay: 6s)
  show.send(ann, 400, 700)
  expect details(show.play()) == [
    "1 starts at 6 with 0",
    "1 lost 300 from 100 at 8 for 6",
    "1 ends at 14 with 100 and 300 lost: restart",
    "2 starts at 8 with 400",
    "2 ends at 14 with 300 and 0 lost: shutdown",
  ]
}
