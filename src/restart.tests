// A guest who restarts with the same identifier, while the old run's last packets are still coming.
import ./marker { Marker }
import ./packets
import ./show { Sender, Show, labeled, outline }

const ann = Sender { start: 1s }
const again = Sender { sequence: 30_000, timestamp: 1_000_000_000, start: 11s }

// The old run's last 50 packets come evenly from 10 s to this time.
fn old_run(last: Duration) -> Show {
  var show = Show {}
  show.talk(ann, 0, 450)
  for index in 450..500 {
    show.add(10s + (last - 10s) * (index - 450) / 49, ann.packet(index))
  }

  show
}

test "a restart keeps its first seconds, and their dropouts" {
  var show = old_run(13.92s)
  show.talk(again, 0, 50)
  show.talk(again, 75, 750)

  markers = show.play()
  [
    :segment_start(_),
    :segment_end(first),
    :segment_start(start),
    :dropout(gap),
    :segment_end(end),
  ] = markers.filter(marker => marker is not :alignment(_)) else panic("expected two segments")
  expect first.at == 11 and first.received == 500 and first.lost == 0
  expect start.at == 11 and start.sequence == 30_000
  expect gap.at == 12 and gap.duration == 0.5 and gap.sequence == 30_050
  expect end.at == 26 and end.received == 725 and end.lost == 25
  expect not labeled(markers).any(label => label.contains("away"))
}

test "two packets that the old run outlasts are strays, however it ends" {
  var show = old_run(13.92s)
  show.talk(again, 0, 2)
  reason = each("shutdown", "goodbye", "silence")
  if reason == "goodbye" { show.add(14s, packets.goodbye(ann.ssrc)) }
  expect outline(show.play(linger: if reason == "silence" { 6m } else { 1s }))
    == ["1 starts at 1", "1 has offset 1", "1 has offset 1", "1 ends at 11: {reason}"]
}
