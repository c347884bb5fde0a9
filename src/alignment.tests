const wall_start = Moment.from_seconds(1_800_000_000)

// Reports go out every 5 s, from 100 s into the session. The media clock is 100 ppm fast.
fn reading(index: Int, delay: Duration = 30ms, clock_error: Duration = 0s) -> Reading {
  Reading {
    media: 5.0005s * index,
    wall_time: wall_start + 5s * index + clock_error,
    arrival: 100s + 5s * index + delay,
  }
}

fn after_reports(count: Int) -> Alignment {
  var alignment = Alignment.new(reading(0))
  for index in 1..count { expect alignment.add(reading(index)) == :steady }
  alignment
}

test "a fast media clock drifts ahead, and its offset falls to match" {
  alignment = after_reports(721)
  expect alignment.drift() == 360ms and alignment.offset() == 100.03s - 360ms
  expect alignment.drift_ppm() == 100.00
}

test "one report gives an offset, but no rate of drift" {
  expect after_reports(1).offset() == 100.03s and after_reports(1).drift_ppm() is none
}

test "a rate of drift needs 4 s of reports" {
  span = each(4s - 1us, 4s)
  var alignment = after_reports(1)
  _ = alignment.add(Reading { media: span, wall_time: wall_start + span, arrival: 101s + span })
  expect (alignment.drift_ppm() is not none) == (span == 4s)
}

test "a jump is over 50 ms and 0.1%" {
  step = each(-1, 1) * each(55ms, 55ms + 1us)
  var alignment = after_reports(1)
  outcome = alignment.add(Reading { media: 5s, wall_time: wall_start + 5s - step, arrival: 106s })
  expect outcome == if step.abs() == 55ms { :steady } else { :jumped(step) }
}

test "a slow report moves nothing" {
  var alignment = after_reports(3)
  expect alignment.add(reading(3, delay: 2s)) == :steady
  expect alignment.offset() == after_reports(4).offset()
  expect alignment.drift() == after_reports(4).drift()
}

test "a repeated or overtaken report is ignored" {
  var alignment = after_reports(3)
  expect alignment.add(reading(each(1, 2), delay: 1s)) == :stale and alignment == after_reports(3)
}

test "a wall clock that's corrected doesn't move the audio, or count as drift" {
  clock_error = each(-1h, -1s, 100ms, 1h)
  var alignment = after_reports(3)
  expect alignment.add(reading(3, clock_error: clock_error)) == :jumped(500us - clock_error)
  expect alignment.add(reading(4, clock_error: clock_error)) == :steady
  expect alignment.offset() == after_reports(5).offset() and alignment.drift() == 500us
}

test "a correction of any size moves nothing, even if the reports after it are slow" {
  clock_error = each(-1, 1) * each(6ms, 20ms, 49ms, 100ms, 1s, 3s, 1h)
  (count, delay) = (each(1, 3, 20), each(30ms, 2s))
  var alignment = after_reports(count)
  for index in count..count + 20 {
    _ = alignment.add(reading(index, if index < count + 3 { delay } else { 30ms }, clock_error))

    // All that's unknown is the drift between the two reports on either side of the correction.
    error = alignment.offset() - after_reports(index + 1).offset()
    expect error == if delay == 2s and index < count + 3 { 500us } else { 0s }
  }
}

test "a freeze is followed although its report is a little quicker or slower than the others" {
  delay = each(0ms, 70ms)
  var alignment = after_reports(3)
  _ = alignment.add(Reading { ..reading(3, delay), media: reading(3).media - 300ms })
  expect alignment.offset() == after_reports(4).offset() + 300ms + min(delay - 30ms, 0s)
}

test "a correction that's over doesn't hide a later freeze" {
  clock_error = each(-1h, 1h)
  var alignment = after_reports(3)
  _ = alignment.add(reading(3, clock_error: clock_error))
  _ = alignment.add(Reading { ..reading(4, 30ms, clock_error), media: reading(4).media - 300ms })
  expect alignment.offset() == after_reports(5).offset() + 300ms
}

test "a freeze whose report is slow is followed at the next quick one" {
  freeze = each(20ms, 300ms)
  var alignment = after_reports(3)
  _ = alignment.add(Reading { ..reading(3, delay: 2s), media: reading(3).media - freeze })
  _ = alignment.add(Reading { ..reading(4), media: reading(4).media - freeze })
  expect alignment.offset() == after_reports(5).offset() + freeze
}

test "a network that has become slower is followed after twelve reports" {
  var alignment = after_reports(3)
  for index in 3..20 {
    _ = alignment.add(reading(index, delay: 130ms))
    expect alignment.offset() - after_reports(index + 1).offset()
      == if index < 14 { 0s } else { 100ms }
  }
}

test "audio that froze is moved at once" {
  var alignment = after_reports(3)
  expect alignment.add(Reading { ..reading(3), media: reading(3).media - 300ms })
    == :jumped(-299.5ms)
  expect alignment.offset() == after_reports(4).offset() + 300ms
}

test "a wall clock that runs slow is followed to within a minute's error" {
  var alignment = Alignment.new(reading(0))
  for index in 1..721 {
    _ = alignment.add(reading(index, clock_error: -250us * index))
  }

  expect (alignment.offset() - after_reports(721).offset()).abs() <= 3ms
}
