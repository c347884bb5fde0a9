// A guest who restarts with the same identifier, while the old run's last packets are still coming.
import ./marker { Marker }
import ./packets
import ./show { Sender, Show, labeled, outline }

const ann = Sender { start: 1s }
const again = Sender { sequence: 30_000, timestamp: 1_000_000_000, start: 11s }

// The old run's last 50 packets come evenly from 10 s to this time.
fn old_run(last: Duration) -> Show {
  var show = Show {}
  show.talk(ann, 0, 450)
  for index in 450..500 {
    show.add(10s + (last - 10s) * (index - 450) / 49, ann.packet(index))
  }

  show
}

test "a restart keeps its first seconds, and their dropouts" {
  var show = old_run(13.92s)
  show.talk(again, 0, 50)
  show.talk(again, 75, 750)

  markers = show.play()
  [
    :segment_start(_),
    :segment_end(first),
    :segment_start(start),
    :dropout(gap),
    :segment_end(end),
  ] = markers.filter(marker => marker is not :alignment(_)) else panic("expected two segments")
  expect first.at == 11 and first.received == 500 and first.lost == 0
  expect start.at == 11 and start.sequence == 30_000
  expect gap.at == 12 and gap.duration == 0.5 and gap.sequence == 30_050
  expect end.at == 26 and end.received == 725 and end.lost == 25
  expect not labeled(markers).any(label => label.contains("away"))
}

test "two packets that the old run outlasts are strays, however it ends" {
  var show = old_run(13.92s)
  show.talk(again, 0, 2)
  reason = each("shutdown", "goodbye", "silence")
  if reason == "goodbye" { show.add(14s, packets.goodbye(ann.ssrc)) }
  expect outline(show.play(linger: if reason == "silence" { 6m } else { 1s }))
    == ["1 starts at 1", "1 has offset 1", "1 has offset 1", "1 ends at 11: {reason}"]
}

// What happens to each half second of the new run, which begins with a report.
type LateMillis = Int where 0 <= it <= 600
type Trouble = fine | loses_one | delays_one(LateMillis) | freezes(LateMillis) | skips(LateMillis)
type Troubles = List<Trouble> where it.size <= 12
type OverlapMillis = Int where 0 <= it <= 5000

fn Show.new_run(edit self, first: Sender, troubles: [Trouble]) {
  var sender = first
  for at, trouble in troubles {
    (from, to) = (25 * at, 25 * at + 25)
    @report(sender, from)
    @send(sender, from, from + 10)
    match trouble {
      :freezes(ms) => sender = sender.after_freeze(1ms * ms)
      :skips(ms) => sender.timestamp += u32(48 * ms)
      else => {}
    }

    delay = if trouble is :delays_one(ms) { 1ms * ms } else { 0s }
    if trouble is not :loses_one { @send(sender, from + 10, from + 11, delay) }
    @send(sender, from + 11, to)
  }

  @talk(sender, 25 * troubles.size, 400)
}

// Returns a segment's markers but for its identifier, in no particular order.
fn lines_of(markers: [Marker], segment: Int) -> List<Text> {
  lines = markers.map(marker => marker.line().replace(`"ssrc":8`, `"ssrc":7`))
  lines.filter(line => line.contains("\"segment\":{segment},")).sorted()
}

test "if the old run is over within 5 s, a restart gets just the markers of a new identifier" (
  overlap: OverlapMillis,
  troubles: Troubles,
) {
  var same = old_run(11s + 1ms * overlap)
  same.window = each(200ms, 2s)
  var other = copy same
  same.new_run(again, troubles)
  other.new_run(Sender { ..again, ssrc: 8 }, troubles)

  markers = same.play(linger: 3s)
  expect lines_of(markers, 2) == lines_of(other.play(linger: 3s), 2)
  expect outline(markers).has("1 ends at 11: restart") and lines_of(markers, 3).is_empty()
}

type StrayCount = Int where 1 <= it <= 100
type EarlierMillis = Int where 250 <= it <= 6000

test "strays that a guest outlasts change no marker, even with another once the guest is quiet" (
  count: StrayCount,
  earlier: EarlierMillis,
  says_goodbye: Bool,
) {
  var show = Show {}
  show.talk(ann, 0, 500)
  if says_goodbye { show.add(11s, packets.goodbye(ann.ssrc)) }
  expected = show.play(linger: 3s)

  stray = Sender { ..again, start: 11s - 1ms * earlier - 20ms * count }
  show.send(stray, 0, count)
  next = (12s - stray.start) / 20ms
  if each(false, true) { show.send(stray, next, next + 1) }
  expect show.play(linger: 3s) == expected
}

test "a restart keeps its first packet, and a report that leads it, for just 5 s" {
  (overlap, sequence) = each((5s, 30_000), (5.01s, 30_251))
  var show = old_run(11s + overlap)
  show.report(again, -200)
  show.send(again, 0, 400)

  markers = show.play()
  expect markers.any(marker => marker is :segment_start(start) and start.sequence == sequence)
  expect outline(markers).has("2 has offset 11") == (overlap == 5s)
}

test "very late duplicates that a guest outlasts don't begin their segment after a goodbye" {
  var show = Show {}
  show.talk(ann, 0, 500)
  show.add(11s, packets.goodbye(ann.ssrc))
  show.talk(ann.after_freeze(6s), 500, 750)
  expected = show.play()
  show.send(ann, 100, each(101, 103), delay: 6s)
  expect show.play() == expected
}

test "a new run keeps its first packets, even if it's muted as the old one says goodbye" {
  var show = old_run(13.92s)
  show.add(14s, packets.goodbye(ann.ssrc))
  show.send(again, 0, 50)
  show.send(again.after_mute(4s), 50, 100)
  expect outline(show.play()).last_items(3)
    == ["1 ends at 11: goodbye", "2 starts at 11", "2 ends at 17: shutdown"]
}

test "a new run keeps its first packets, even if it has the old one's counters" {
  same = ann.restarted_at(11s)
  var show = old_run(13.92s)
  show.send(same, 0, 50)
  show.send(same, 75, 750)
  expect outline(show.play()).last_items(3)
    == ["2 starts at 11", "2 lost 25 at 12", "2 ends at 26: shutdown"]
}
