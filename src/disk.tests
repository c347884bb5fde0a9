// How the server saves its markers, and what it says when the disk is full, failing or hung.
import server/scenarios {
  DiskFault, checkpoint, power_loss, run_command, send_sigterm, set_disk_fault, start,
  start_command, wait, write_file,
}
import ./packets
import ./scenes { command_line, saved_dropouts, saved_markers, send, with_no_server, with_server }
import ./show { Sender }

with scenarios

test "each run adds to the file, beginning with a session marker" {
  with_server(() => {
    power_loss()
    wait(1m)
    start(command_line.words().map(word => Text(word)))
    [:session(first), :session(second)] = saved_markers() else panic("expected two sessions")
    expect second.started - first.started >= 1m and second.window == 0.2
  })
}

test "the server doesn't start if it can't write the file" {
  with_no_server(() => {
    result = run_command("--track ann 5004 8000 --out nowhere/markers.jsonl")
    expect result.exit_code == 1 and result.stderr.contains("nowhere") and result.stdout == ""
  })
}

test "a marker is on the disk soon after it's certain" {
  with_server(() => {
    wait(100ms * each(0..10))
    for index in [0, 1, 3] { send("ann", Sender {}.packet(index)) }
    wait(330ms)  // This is the window, a tick and a tenth of a second.
    power_loss()
    expect saved_dropouts() == [("ann", 1002, 1)]
  })
}

test "markers wait out a bad disk, and are saved once each" {
  with_server(() => {
    since = checkpoint()
    set_disk_fault(each(:full, :error, :slow(3s)))
    for index in [0, 1, 3] { send("ann", Sender {}.packet(index)) }
    wait(1s)
    for index in [50, 52, 51] { send("ann", Sender {}.packet(index)) }
    wait(2s)
    set_disk_fault(:ok)
    wait(10s)
    power_loss()
    expect saved_dropouts() == [("ann", 1002, 1), ("ann", 1004, 46)]
    expect since.was_logged("can't save markers") == since.was_logged("saving markers again")
  })
}

test "a disk that hangs doesn't hold up a track" {
  with_server(() => {
    set_disk_fault(:stalled("markers.jsonl"))
    for index in 0..750 {
      if index != 5 { send("ann", Sender {}.packet(index)) }
    }

    set_disk_fault(:ok)
    wait(30s)
    send_sigterm()
    expect saved_markers() is [:session(_), :segment_start(_), :dropout(_), :segment_end(end)]
      and end.received == 749
  })
}

test "a save that hangs is logged once it has waited 10 s, and again when it succeeds" {
  with_server(() => {
    since = checkpoint()
    set_disk_fault(:stalled("markers.jsonl"))

    // The first save begins 0.2 s to 0.33 s from now, once the segment has been announced.
    began = Clock.monotonic()
    var index = 0
    while Clock.monotonic() - began < 15.3s {
      if index != 5 { send("ann", Sender {}.packet(index)) }
      index += 1
      if Clock.monotonic() - began < 10.2s { expect since.log_lines().is_empty() }
      if Clock.monotonic() - began > 10.4s { expect since.log_lines().size == 1 }
    }

    expect since.log_lines().size == 1 and since.was_logged("can't save markers")
    set_disk_fault(:ok)
    wait(1s)
    expect since.log_lines().size == 2 and since.was_logged("saving markers again")
    send_sigterm()
    expect since.log_lines().size == 2 and since.exit_codes() == [0]
    expect saved_markers() is [:session(_), :segment_start(_), :dropout(_), :segment_end(_)]
  })
}

test "a shutdown that gives up on a hung save says so, and exits with 1" {
  with_server(() => {
    since = checkpoint()
    set_disk_fault(:stalled("markers.jsonl"))
    for index in [0, 1, 3] { send("ann", Sender {}.packet(index)) }
    wait(12s)
    send_sigterm()
    expect since.was_logged("markers weren't saved") and since.exit_codes() == [1]
  })
}

test "however the disk fails and the server stops, every marker is saved or I'm told" {
  fault = each(DiskFault.full, :error, :stalled("markers.jsonl"))
  (lasts, recovers) = (each(0s, 5s, 11s), each(false, true))
  is_socket_failure = each(false, true)
  with_server(() => {
    for index in [0, 1, 3] { send("ann", Sender {}.packet(index)) }
    for index in [0, 1] { send("bo", packets.media(7, u16(index), 160 * u32(index))) }
    if each(false, true) { wait(1s) }  // Then there's nothing to save until the server stops.

    since = checkpoint()
    set_disk_fault(fault, optional: true)
    wait(lasts)
    if recovers { set_disk_fault(:ok) }
    if is_socket_failure {
      Udp.receive_now.answer_next(:closed)
      wait(30s)
    } else {
      send_sigterm()
    }

    expect since.exit_codes() == [if recovers and not is_socket_failure { 0 } else { 1 }]
    expect since.was_logged("markers weren't saved") == not recovers
    if recovers {
      expect since.was_logged("can't save markers") == since.was_logged("saving markers again")
    }

    // There's the session, two starts and ends, and a dropout.
    if recovers and not is_socket_failure { expect saved_markers().size == 6 }
  })
}

test "a disk that hangs as the server starts is reported" {
  with_no_server(() => {
    since = checkpoint()
    write_file("markers.jsonl", "")
    set_disk_fault(:stalled("markers.jsonl"))
    server = start_command(command_line)
    wait(11s)
    expect since.was_logged("can't save markers")
    server.signal(each(:term, :int, :hup))
    expect server.wait_for_exit(29s) == 1 and since.was_logged("markers weren't saved")
  })
}

test "markers that can't be saved by the shutdown make it fail" {
  with_server(() => {
    since = checkpoint()
    set_disk_fault(:full)
    for index in [0, 1, 3] { send("ann", Sender {}.packet(index)) }
    wait(1s)
    expect since.was_logged("can't save markers")
    send_sigterm()
    expect since.exit_codes() == [1]
  })
}
