import json
import ./rtcp { SenderReport }
import ./rtp { Header }
import ./stream { Settings }

// These packets are 20 ms long. Packet 0 has sequence number 65,533, and comes 10 s into the
// session.
fn stream_of(later: [Int]) -> Stream {
  settings = Settings { clock_rate: 8000, window: 200ms }
  var stream = Stream.new(settings, Header { ssrc: 7, sequence: 65_533, timestamp: 1000 }, 10s)
  for index in later {
    _ = stream.receive(
      Point { position: 65_533 + index, ticks: 1000 + 160 * index },
      10s + 20ms * index,
    )
  }

  stream
}

test "a segment's markers are written as README.md describes" {
  var journal = Journal.new("ann")
  var segment = Segment.begin(stream_of([1, 2, 6, 7]), 7, edit journal)
  segment.mark_dropouts(11s, edit journal)
  segment.end(:silence, edit journal)
  expect journal.take_markers().map(marker => json.encode(marker)) == [
    `{"type":"segment_start","track":"ann","segment":1,"at":10.000000,"ssrc":7,"clock_rate":8000,"sequence":65533,"timestamp":1000}`,
    `{"type":"dropout","track":"ann","segment":1,"at":10.060000,"media":0.060000,"duration":0.060000,"packets":3,"sequence":0}`,
    `{"type":"segment_end","track":"ann","segment":1,"at":10.160000,"media":0.160000,"reason":"silence","received":5,"lost":3}`,
  ]
}

test "alignment markers are written as README.md describes" {
  var journal = Journal.new("ann")
  var segment = Segment.begin(stream_of([1]), 7, edit journal)

  // The audio gains 1 ms in 5 s, a report is repeated, and then the wall clock is set forward.
  for (timestamp, wall, arrival) in [
    (1000, 0s, 10s),
    (41_008, 5s, 15s),
    (41_008, 5s, 16s),
    (81_008, 70s, 20s),
  ] {
    while segment.stream.advanced < arrival {
      Point { position, ticks } = segment.stream.end()
      segment.add(
        Point { position: position + 1, ticks: ticks + 160 },
        segment.stream.advanced + 20ms,
      )
    }

    report = SenderReport { ssrc: 7, wall_time: Moment.epoch() + wall, timestamp: u32(timestamp) }
    expect segment.align(report, arrival, edit journal)
  }

  expect journal.take_markers()[1..].map(marker => json.encode(marker)) == [
    `{"type":"alignment","track":"ann","segment":1,"at":10.000000,"media":0.000000,"offset":10.000000,"drift":0.000000,"sender_time":"1970-01-01T00:00:00.000Z"}`,
    `{"type":"alignment","track":"ann","segment":1,"at":15.000000,"media":5.001000,"offset":9.999000,"drift":0.001000,"drift_ppm":200.00,"sender_time":"1970-01-01T00:00:05.000Z"}`,
    `{"type":"alignment","track":"ann","segment":1,"at":20.000000,"media":10.001000,"offset":9.999000,"drift":0.000000,"jump":-60.000000,"sender_time":"1970-01-01T00:01:10.000Z"}`,
  ]
}

test "a segment ends before any packet that's still awaited" {
  var journal = Journal.new("ann")
  var segment = Segment.begin(stream_of([1, 2, 6, 7]), 7, edit journal)
  segment.mark_dropouts(10.2s, edit journal)
  segment.end(:shutdown, edit journal)
  expect journal.take_markers() is [:segment_start(_), :segment_end(end)] and end.media == 0.06
}
