// A guest who says that they're leaving.
import ./packets
import ./show { Sender, Show, outline }

const ann = Sender {}

test "a goodbye ends a segment, but not before the packets that it overtook" {
  var show = Show {}
  show.send(ann, 0, 47)
  show.add(1s, packets.goodbye(ann.ssrc))
  show.add(1.1s, ann.packet(49))
  show.add(1.3s, ann.packet(48))
  expect outline(show.play()) == ["1 starts at 0", "1 lost 1 at 0.94", "1 ends at 1: goodbye"]
}

test "a goodbye ends a segment that's shorter than the window" {
  var show = Show {}
  show.send(ann, 0, 3)
  show.add(50ms, packets.goodbye(ann.ssrc))
  expect outline(show.play()) == ["1 starts at 0", "1 ends at 0.06: goodbye"]
}

test "a goodbye waits as long as the window is" {
  var show = Show { window: 3s }
  show.send(ann, 0, 249)
  show.add(5s, packets.goodbye(ann.ssrc))
  show.add(7.9s, ann.packet(249))
  expect outline(show.play(linger: 4s)) == ["1 starts at 0", "1 ends at 5: goodbye"]
}

test "a goodbye doesn't end the segment after it" {
  var show = Show {}
  show.send(ann, 0, 50)
  show.add(1s, packets.goodbye(ann.ssrc))
  show.send(Sender { timestamp: 9_000_000, start: 1s }, 0, 3)
  expect outline(show.play())
    == ["1 starts at 0", "1 ends at 1: goodbye", "2 starts at 1", "2 ends at 1.06: shutdown"]
}

test "a goodbye is forgotten if the packets go on" {
  var show = Show {}
  show.send(ann, 0, 100)
  show.add(1s, packets.goodbye(each(ann.ssrc, 99)))
  show.send(ann, 150, 200)
  expect outline(show.play()) == ["1 starts at 0", "1 lost 50 at 2", "1 ends at 4: shutdown"]
}
