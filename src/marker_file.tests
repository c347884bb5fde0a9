import ./marker { Session }

test "markers that don't fit in the backlog are counted in the file" {
  session = Marker.session(Session { started: Moment.epoch(), window: 0.2 })
  var backlog = Backlog.new(max_bytes: 2 * session.line().size)
  for _ in 0..5 { backlog.add(session) }
  expect backlog.take_lines() == session.line().repeat(2) + `{"type":"overflow","markers":3}` + "\n"

  backlog.add(session)
  expect backlog.take_lines() == session.line()
  expect backlog.take_lines() == ""
}

test "the backlog holds 64 MiB" { expect Backlog.new().max_bytes == 64 * 1024 * 1024 }
