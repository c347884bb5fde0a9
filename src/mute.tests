// A guest who stops sending audio for a while, but goes on sending reports.
import ./marker { Marker, Seconds }
import ./packets
import ./show { JitterMillis, Sender, Show, alignments, labeled, offsets, outline }
import ./stream { Settings }
import ./track { Track }

// Ann begins 1 s into the session, and Bo at once.
const ann = Sender { start: 1s }
const bo = Sender {}

// Ann talks until 15.8 s, and loses ten packets at 15 s.
fn before_mute() -> Show {
  var show = Show {}
  show.talk(ann, 0, 700)
  show.talk(ann, 710, 740)
  show
}

// Returns Ann as she'd go on at this time, if her media clock had stopped with her audio.
fn going_on_at(time: Duration) -> Sender { ann.after_freeze(time - 15.8s) }

const labels_before: List<Text> = [
  "1 to 15.8 ann: segment 1, audio 0.000 to 14.800, speed 1.000000",
  "15 to 15.2 ann: lost 0.200 s, packets 10",
]

test "reports from a mute leave the end in place, if the media clock has stopped" {
  var show = before_mute()
  for time in [20s, 25s, 30s] { show.report(going_on_at(time), 740) }
  show.add(31s, packets.goodbye(ann.ssrc))

  markers = show.play()
  expect markers.last() is some(:segment_end(end)) and end.media == 14.8 and end.at == 15.8
  expect labeled(markers) == labels_before
  expect alignments(markers).map(aligned => aligned.media) == [0, 5, 10, 14.8]
}

test "reports from a mute leave the end in place, if the guest comes back in a fresh segment" {
  var show = before_mute()
  for time in [20s, 25s, 30s] { show.report(going_on_at(time), 740) }
  show.talk(going_on_at(35.8s), 740, 1740)
  expect labeled(show.play())
    == labels_before + [
      "15.8 to 35.8 ann: away",
      "35.8 to 55.8 ann: segment 2, audio 0.000 to 20.000, speed 1.000000",
    ]
}

test "a mute inside a segment moves only the audio after it" {
  var show = before_mute()
  show.report(going_on_at(20s), 740)
  show.talk(going_on_at(20.4s), 740, 1500)

  markers = show.play()
  expect alignments(markers).any(aligned => aligned.media == 15 and aligned.offset == 5.6)
  expect labeled(markers)
    == labels_before + [
      "15.8 to 20.6 ann: segment 1, audio 14.800 to 15.000, slipped +4.600 s",
      "20.6 to 35.6 ann: segment 1, audio 15.000 to 30.000, speed 1.000000",
    ]
}

test "a mute of 200 ms gets a slip of its own, and leaves an earlier loss in place" {
  var show = before_mute()
  show.report(going_on_at(15.9s), 740)
  show.talk(going_on_at(16s), 740, 1500)

  markers = show.play()
  [muted, next, ..] = alignments(markers)[3..] else panic("two reports follow the first three")
  expect muted.media == 14.8 and muted.offset == 1 and next.media == 15 and next.offset == 1.2
  expect labeled(markers)
    == labels_before + [
      "15.8 to 16.2 ann: segment 1, audio 14.800 to 15.000, slipped +0.200 s",
      "16.2 to 31.2 ann: segment 1, audio 15.000 to 30.000, speed 1.000000",
    ]
}

test "a freeze that only a mute's report tells of moves no audio" {
  var show = Show {}
  show.talk(ann, 0, 600)
  for (from, to) in [(600, 700), (710, 740)] { show.talk(ann.after_freeze(3s), from, to) }
  show.report(going_on_at(20s), 740)
  show.add(21s, packets.goodbye(ann.ssrc))

  markers = show.play()
  expect alignments(markers).last() is some(muted) and muted.jump == -4.2 and muted.offset == 1
  expect labeled(markers) == labels_before
}

test "a quick report in an outage passes for a mute's, and leaves the dropout in place" {
  var show = Show {}
  for (from, to) in [(0, 200), (350, 750)] { show.talk(ann, from, to, 50ms) }
  show.report(ann, 250)
  expect outline(show.play(), with_details: true) == [
    "1 starts at 1.05 (packet 0)",
    "1 has offset 1.05 (audio 0)",
    "1 has offset 1.05 (audio 5)",
    "1 lost 150 at 5.05 (3 s from packet 200)",
    "1 has offset 1 (audio 10)",
    "1 ends at 16: shutdown (600 received, 150 lost)",
  ]
}

// Ann's media clock keeps running, this much too fast, and she reports every 5 s from 20 s.
fn Show.run_on(edit self, last: Duration, delay: Duration, ppm: Int) {
  for step in 0..=(last - 20s) / 5s {
    sent = 20s + 5s * step
    media = sent - 1s + (sent - 15.8s) * ppm / 1_000_000
    timestamp = ann.timestamp + u32(media.micros() * 48 / 1000)
    @add(sent + delay, packets.sender_report(ann.ssrc, ann.clock + (sent - 1s), timestamp))
  }
}

test "reports from a mute leave the end in place, if they're slow or the media clock drifts" {
  (last, delay, ppm, leaves) =
    each((95s, 2s, 0, 98s), (290s, 0s, -300, 291s), (290s, 0s, 300, 291s))
  var show = before_mute()
  show.run_on(last, delay, ppm)
  show.add(leaves, packets.goodbye(ann.ssrc))

  markers = show.play()
  expect outline(markers).last() == "1 ends at 15.8: goodbye"
  expect labeled(markers) == labels_before
  expect alignments(markers).size == last / 5s
}

// What a report from a mute says of the media clock. One that runs may be off by some milliseconds.
type Error = Int where -300 <= it <= 300
type MediaClock = at_last_packet | at_end | running(Error)

type Percent = Int where 0 <= it <= 100
type DelayMillis = Int where 0 <= it <= 3000
type WallMillis = Int where -4000 <= it <= 4000
data Muted { when: Percent, delay: DelayMillis, clock: MediaClock, wall_error: WallMillis }
type MutedReports = List<Muted> where it.size <= 15

// Ann talks until 4 s, with a loss at 3.5 s. It all takes 150 ms to come, so a report can be
// quicker.
fn short_talk(window: Duration) -> Show {
  var show = Show { window }
  show.talk(ann, 0, 125, 150ms)
  show.talk(ann, 135, 150, 150ms)
  show
}

// She goes on at 8 s with a media clock that kept running, and reports at 11 s and 16 s.
fn Show.end_mute(edit self) {
  resumed = ann.after_mute(4s)
  for index in [300, 550] { @report(resumed, index, 150ms) }
  @send(resumed, 150, 600, 150ms)
}

// It's sent from 4.4 s on, and by the time given.
fn Muted.sent(self, by: Duration) -> Duration { 4.4s + (by - 4.4s) * @when / 100 }

fn Show.report_muted(edit self, report: Muted, by: Duration) {
  sent = report.sent(by)
  media = match report.clock {
    :at_last_packet => 2.98s
    :at_end => 3s
    :running(error) => sent - 1s + 1ms * error
  }

  wall_time = ann.clock + (sent - 1s) + 1ms * report.wall_error
  datagram = packets.sender_report(ann.ssrc, wall_time, ann.timestamp + u32(48 * media.ms()))
  @add(sent + 1ms * report.delay, datagram)
}

test "whatever a last mute's reports say, they change no label and no other marker" (
  reports: MutedReports,
  says_goodbye: Bool,
) {
  var show = short_talk(each(200ms, 10s))
  if says_goodbye { show.add(20s, packets.goodbye(ann.ssrc)) }
  expected = show.play(linger: 11s)
  by = each(8s, 16s)
  for report in reports { show.report_muted(report, by) }

  markers = show.play(linger: 11s)
  expect markers.filter(marker => marker is not :alignment(_))
    == expected.filter(marker => marker is not :alignment(_))
  expect labeled(markers) == labeled(expected)
}

// The audio before the mute is between two anchors with its own offset, and so is its loss. Labels
// may still stretch it with later audio that has drifted, within a clip's 20 ms.
fn expect_in_place(markers: [Marker]) {
  expect outline(markers).has("1 lost 10 at 3.65")

  [before, muted, ..] = alignments(markers) else panic("there's a marker from the mute")
  expect before.offset == 1.15 and muted.offset == 1.15 and muted.media >= 2.98

  label = labeled(markers).first_where(label => label.contains("lost")) else panic("it's labeled")
  start = label.cut(' ').0.to_float() else panic("a label begins with its start")
  expect (start - 3.65).abs() <= 0.02
}

test "whatever a mute's reports say, the audio before it stays put when the guest goes on" (
  reports: MutedReports,
  has_clock_stopped: Bool,
) {
  var show = short_talk(each(200ms, 10s))
  show.report(ann.after_freeze(300ms), 150, 150ms)
  for report in reports {
    // These can't be told from a report that's sent as she goes on, and NOTES.md says so.
    is_at_end = (report.sent(7.5s) + 1ms * report.delay - 8.15s).abs() <= 30ms
      or (report.wall_error > 0 and report.delay > 0)
    if not is_at_end { show.report_muted(report, 7.5s) }
  }

  // She goes on at 8 s.
  if has_clock_stopped { show.talk(ann.after_freeze(4s), 150, 800, 150ms) } else { show.end_mute() }

  expect_in_place(show.play(linger: 11s))
}

test "the audio before a mute stays put, although the mute's later markers follow a little drift" {
  var show = short_talk(200ms)
  for (when, error) in [(0, 0), (0, 1), (33, 0)] {
    show.report_muted(Muted { when, delay: 0, clock: :running(error), wall_error: 0 }, 7.5s)
  }

  show.end_mute()
  expect_in_place(show.play())
}

test "a mute's report is known for one, even if it's slower or quicker than the packets around it" {
  (packet_delay, report_delay) = each((0s, 600ms), (4.3s, 0s))
  var show = Show {}
  for (from, to) in [(0, 700), (710, 740)] { show.send(ann, from, to, packet_delay) }
  for index in [0, 250, 500] { show.report(ann, index) }
  show.report(going_on_at(20s), 740, report_delay)
  show.send(going_on_at(20.4s), 740, 800, packet_delay)
  expect labeled(show.play()).has("15 to 15.2 ann: lost 0.200 s, packets 10")
}

test "a mute's reports still place the audio after it, until the next report" {
  var show = before_mute()
  show.report(going_on_at(20s), 740)
  for (from, to) in [(740, 744), (746, 750)] { show.send(going_on_at(20.4s), from, to) }
  expect outline(show.play()).last_items(2) == ["1 lost 2 at 20.08", "1 ends at 20.2: shutdown"]
}

test "a mute's slow reports or drift leave no slip when the guest goes on" {
  (last, delay, ppm) = each((95s, 2s, 0), (290s, 0s, -300), (290s, 0s, 300))
  var show = before_mute()
  show.run_on(last, delay, ppm)

  // She goes on from packet 740, 3 s after her last report, and her next may be slow too.
  start = last + 3s
  media = start - 1s + (start - 15.8s) * ppm / 1_000_000
  timestamp = ann.timestamp + u32(media.micros() * 48 / 1000)
  again = Sender { sequence: 1740, timestamp, start, clock: ann.clock + (start - 1s) }
  show.send(again, 0, 400)
  if each(false, true) { show.report(again, 100, delay) }

  markers = show.play()
  expect not labeled(markers).any(label => label.contains("slipped"))
  expect markers.last() is some(:segment_end(end))
    and (end.at - marker.seconds(start + 8s)).abs() <= 0.003
}

test "a report isn't from a mute because its packets were lost, or it's the last thing sent" {
  resumed = ann.after_freeze(3s)
  var show = Show {}
  show.talk(ann, 0, 600)
  show.send(resumed, 600, 740)
  match each(0..3) {
    0 => show.send(resumed, 770, 800)
    1 => show.send(resumed, 740, 750)
    else => show.send(resumed, 740, 751)
  }

  show.report(resumed, 750)
  expect offsets(show.play()).last() == 4
}

test "a loss across a change in delay doesn't let a mute's report move the end" {
  var show = before_mute()
  show.report(going_on_at(20s), 740)
  show.send(going_on_at(35.8s), 750, 1500)
  expect outline(show.play()).has("1 ends at 16: restart")
}

test "a mute's marker waits 1 s for audio, or less if a flood of others is behind it" {
  var track = Track.new("ann", Settings { clock_rate: 48_000, window: 200ms })
  for index in 0..50 { track.receive(ann.packet(index), 1s + 20ms * index) }
  track.receive(ann.report(0), 2s)
  _ = track.advance(2s)

  for ticks in 0..1030 {
    track.receive(Sender { ..ann, timestamp: ann.timestamp + u32(ticks) }.report(100), 3s)
  }

  expect track.advance(4s).size == 6
  expect track.advance(4.03s).size == 1024
}

test "a report during a mute doesn't keep the next one from moving the audio" {
  resumed = bo.after_freeze(3s)
  var show = Show {}
  show.send(bo, 0, 100)
  show.send(resumed, 100, 550)
  show.send(resumed, 555, 700)
  show.report(bo, 50)
  show.report(bo.after_freeze(2.02s), 99)  // It's sent at 4 s, with a true wall time.
  for index in [200, 350] { show.report(resumed, index) }
  expect outline(show.play()) == [
    "1 starts at 0",
    "1 has offset 0",
    "1 has offset 0",
    "1 has offset 3",
    "1 has offset 3",
    "1 lost 5 at 14",
    "1 ends at 17: shutdown",
  ]
}

type MuteMillis = Int where 200 <= it <= 4900
type Tenths = Int where 0 <= it <= 10
type MuteReports = List<(Tenths, JitterMillis)> where it.size <= 3

// The media clock stops after packet 99. Its reports meanwhile give that packet's start or its end.
test "whatever reports a mute has, the first one after it puts the audio where it was spoken" (
  mute_ms: MuteMillis,
  during: MuteReports,
  gives_end: Bool,
) {
  (mute, stopped_at) = (1ms * mute_ms, if gives_end { 100 } else { 99 })
  resumed = bo.after_freeze(mute)
  var show = Show {}
  show.send(bo, 0, 100)
  show.send(resumed, 100, 400)
  show.report(bo, 50)
  for (tenths, delay) in during {
    show.report(bo.after_freeze(mute * tenths / 10), stopped_at, 1ms * delay)
  }

  for index in [200, 350] { show.report(resumed, index) }
  expect offsets(show.play()).last_items(2) == [marker.seconds(mute), marker.seconds(mute)]
}

test "a segment's first report may be from a mute, and the next still moves the later audio" (
  mute_ms: MuteMillis,
  tenths: Tenths,
  delay: JitterMillis,
) {
  mute = 1ms * mute_ms
  resumed = bo.after_freeze(mute)
  var show = Show {}
  show.send(bo, 0, 100)
  show.send(resumed, 100, 400)
  into_mute = mute * tenths / 11
  show.report(bo.after_freeze(into_mute), 99, min(1ms * delay, mute - into_mute))
  for index in [200, 350] { show.report(resumed, index) }
  expect offsets(show.play()) == [0, marker.seconds(mute), marker.seconds(mute)]
}

test "a slow report from before a mute moves nothing, even if the wall clock is that far out" {
  (is_first, error) = (each(false, true), each(0s, 2s))
  var show = Show {}
  show.send(bo, 0, 100)
  show.send(bo.after_mute(3s), 100, 450)
  if not is_first { show.report(bo, 50) }
  show.report(bo.with_clock_error(error), 99, delay: 2s)
  for index in [150, 400] {
    show.report(bo.after_mute(3s).with_clock_error(error), index)
  }

  expect offsets(show.play()) == List.filled(if is_first { 3 } else { 4 }, Seconds(0))
}

test "a mute's surprising reports get their markers from the second on, and move nothing" {
  (packet_delay, report_delay) = each((2s, 0s), (0s, 2s))
  var show = Show {}
  show.send(bo, 0, 100, packet_delay)
  for index in [100, 150, 200] { show.report(bo, index, report_delay) }
  expect offsets(show.play()) == [marker.seconds(packet_delay), marker.seconds(packet_delay)]
}
