// These tests run the real main on a simulated network, disk and clock.
import net
import sim
import tasks
import server/scenarios {
  CommandResult, DiskFault, HostProcess, checkpoint, main_host, power_loss, read_file, remove_file,
  run_command, send_sigterm, set_disk_fault, start, start_command, udp_connect_to, wait,
  write_bytes, write_file,
}
import ./marker { Marker, Seconds }
import ./packets
import ./scenes {
  command_line, expect_refusal, label_texts, saved_dropouts, saved_markers, send, with_no_server,
  with_options, with_server,
}
import ./show { Sender }

with scenarios

test "each run adds to the file, beginning with a session marker" {
  with_server(() => {
    power_loss()
    wait(1m)
    start(command_line.words().map(word => Text(word)))
    [:session(first), :session(second)] = saved_markers() else panic("expected two sessions")
    expect second.started - first.started >= 1m and second.window == 0.2
  })
}

test "the server doesn't start if it can't write the file" {
  with_no_server(() => {
    result = run_command("--track ann 5004 8000 --out nowhere/markers.jsonl")
    expect result.exit_code == 1 and result.stderr.contains("nowhere") and result.stdout == ""
  })
}

const late_guest = "--track bo 8092 8000 --out markers.jsonl"

fn session_count() -> Int { saved_markers().count(marker => marker is :session(_)) }

test "a second server can't use the marker file until the first has stopped or been killed" {
  with_no_server(() => {
    first = start_command("--track ann 8090 48000 --out markers.jsonl")
    wait(1s)
    before = read_file("markers.jsonl")
    second = start_command(late_guest)
    expect second.wait_for_exit(1s) == 1
    expect_refusal(late_guest, 1, "another server is using")
    expect read_file("markers.jsonl") == before

    udp_connect_to("ann", 8090)
    for index in [0, 1, 3] { send("ann", Sender {}.packet(index)) }
    wait(1s)
    expect saved_dropouts() == [("ann", 1002, 1)] and label_texts("markers.jsonl").size == 2

    first.signal(each(:term, :kill))
    _ = first.wait_for_exit(5s)
    _third = start_command(late_guest)
    wait(1s)
    expect session_count() == 2
  })
}

// Servers that are started together race for the file.
type Crowd = Int where 1 <= it <= 3
type Event = started(Crowd) | stopped | killed
type Events = List<Event> where it.size <= 6

test "however servers come and go, just one has the marker file, and only it adds a session" (
  events: Events,
) {
  with_no_server(() => {
    var running = List<HostProcess>(), sessions = 0, port = 8090
    for event in events {
      if event is :started(count) {
        if running.is_empty() { sessions += 1 }
        for index in 0..count {
          port += 2
          name = if index % 2 == 0 { "markers.jsonl" } else { "./markers.jsonl" }
          running.push(start_command("--track ann {port} 8000 --out {name}"))
        }

        wait(1s)
        for server in running {
          expect (server.exit_code(), server.stdout()) is (none, "ready\n") | (some(1), "")
        }

        running.retain(server => server.exit_code() is none)
        expect running.size == 1 and session_count() == sessions
      } else if running.pop() is some(server) {
        server.signal(if event is :stopped { :term } else { :kill })
        _ = server.wait_for_exit(5s)
      }
    }
  })
}

test "a file that takes the place of one that was removed isn't shared either" {
  is_first_sooner = each(true, false)
  with_no_server(() => {
    first = start_command("--track ann 8090 48000 --out markers.jsonl")
    wait(1s)
    udp_connect_to("ann", 8090)
    remove_file("markers.jsonl")
    if is_first_sooner {
      for index in [0, 1] { send("ann", Sender {}.packet(index)) }
    }

    wait(1s)

    second = start_command(late_guest)
    wait(1s)
    for index in [100, 101] { send("ann", Sender {}.packet(index)) }
    wait(1s)
    if is_first_sooner {
      expect second.exit_code() == 1 and session_count() == 0
    } else {
      expect saved_markers() is [:session(_)] and first.stderr().contains("another server is using")
    }
  })
}

test "guests who send at once get their own dropouts, at their own clock rates" {
  with_server(() => {
    simulate(only: [], () => {
      _ = tasks.all(
        () => for index in [0, 1, 3, 2, 5] { send("ann", Sender {}.packet(index)) },
        () => for index in [0, 1, 4] { send("bo", packets.media(7, u16(index), 160 * u32(index))) },
      )
    })

    wait(1s)
    expect saved_dropouts().sorted() == [("ann", 1004, 1), ("bo", 2, 2)]
    for marker in saved_markers() {
      if marker is :dropout(gap) { expect gap.duration == Seconds(0.02) * gap.packets }
    }
  })
}

test "every track waits for as long as --window says" {
  (options, window) = each(("", 200ms), ("--window 60ms", 60ms), ("--window 10s", 10s))
  (name, step) = each(("ann", 960), ("bo", 160))
  with_options(options, () => {
    for index in [0, 1, 4, 5] { send(name, packets.media(7, u16(index), u32(step * index))) }

    // Packet 4 came 40 ms ago. Packet 2 is 10 ms inside its window, and packet 3 is 30 ms outside.
    wait(window - 50ms)
    send(name, packets.media(7, 2, u32(step * 2)))
    wait(20ms)
    send(name, packets.media(7, 3, u32(step * 3)))
    wait(1s)
    expect saved_dropouts() == [(name, 3, 1)]
    expect saved_markers() is [:session(session), ..] and session.window == marker.seconds(window)
  })
}

test "a shutdown waits for as long as --window says" {
  with_options("--window 10s", () => {
    since = checkpoint()
    for index in [0, 1, 4, 5] { send("ann", Sender {}.packet(index)) }
    _ = tasks.all(
      () => send_sigterm(),
      () => {
        wait(9.9s)
        send("ann", Sender {}.packet(3))
      },
    )

    expect since.exit_codes() == [0] and saved_dropouts() == [("ann", 1002, 1)]
  })
}

test "guests line up although their wall clocks are an hour apart" {
  with_server(() => {
    udp_connect_to("bo's control", 8092)
    _ = tasks.map([("ann", 960, 0s), ("bo", 160, 1h)], ((name, step, clock_error)) => {
      for index in 0..20 {
        timestamp = u32(step * index)
        send(name, packets.media(7, u16(index), timestamp))
      }

      send("{name}'s control", packets.sender_report(7, Clock.now() + clock_error, u32(step * 20)))
    })

    wait(1s)
    [:alignment(one), :alignment(other)] = saved_markers().filter(marker => marker is :alignment(_))
      else panic("expected a marker for each guest")
    expect one.track != other.track and one.media == 0.4 and other.media == 0.4
    expect one.at == other.at and (one.sender_time - other.sender_time).abs() == 1h
  })
}

test "malformed datagrams are counted in the log, and harm nothing" {
  with_server(() => {
    since = checkpoint()
    send("ann", Sender {}.packet(0))
    send("ann", "GET / HTTP/1.1")
    send("ann", Sender {}.packet(1)[..11])
    send("ann's control", Sender {}.report(1)[..27])
    for index in [1, 3] { send("ann", Sender {}.packet(index)) }
    wait(11s)
    expect since.was_logged("track ann: malformed or encrypted datagrams ignored: 3")
    expect saved_dropouts() == [("ann", 1002, 1)]
  })
}

test "a shutdown gives awaited packets their window, and then saves every marker" {
  with_server(() => {
    since = checkpoint()
    for index in [0, 1, 4] { send("ann", Sender {}.packet(index)) }
    _ = tasks.all(
      () => send_sigterm(),
      () => {
        wait(100ms)
        send("ann", Sender {}.packet(3))
        send("ann", Sender {}.packet(6))  // The server stops before it can know about packet 5.
      },
    )

    expect since.exit_codes() == [0]
    expect saved_dropouts() == [("ann", 1002, 1)]
    expect saved_markers().last() is some(:segment_end(end)) and end.media == 0.1
  })
}

test "a packet that comes in time isn't lost because the server was held up" {
  with_server(() => {
    for index in [0, 1, 4] { send("ann", Sender {}.packet(index)) }
    _ = tasks.all(
      () => main_host().pause(2s),
      () => {
        for index in [5, 6, 3, 2] { send("ann", Sender {}.packet(index)) }
      },
    )

    wait(3s)
    send_sigterm()
    expect saved_dropouts().is_empty()
    expect saved_markers().last() is some(:segment_end(end)) and end.received == 7
  })
}

test "nor is one that waits behind many others, at either port" {
  port = each("ann", "ann's control")
  with_options("--window 10s", () => {
    for index in [0, 1, 3, 4] { send("ann", Sender {}.packet(index)) }
    _ = tasks.all(
      () => main_host().pause(15s),
      () => {
        for _ in 0..50 { send(port, Sender {}.packet(4)) }
        send(port, Sender {}.packet(2))
      },
    )

    wait(20s)
    send_sigterm()
    expect saved_dropouts().is_empty()
    expect saved_markers().last() is some(:segment_end(end)) and end.received == 5
  })
}

shared port Hold = Countdown { set, is_due }

type Countdown { left: Int = 0 }

fn Countdown.set(edit self, count: Int) { @left = count }

fn Countdown.is_due(edit self) -> Bool {
  @left -= 1
  @left == 0
}

// Holds the server up for 1 s, once it has found a socket empty as often as Hold says.
type HeldUp {}

HeldUp is Udp {
  forward listen,
    connect,
    connect_public,
    write,
    write_all,
    send,
    send_public,
    receive,
    reply,
    reply_all,
    close

  fn receive_now(self, socket: net.Socket, edit into: List<u8>, max_bytes: Int) -> Udp.receive_now {
    outcome = Udp.receive_now(socket, edit into, max_bytes)
    if outcome is :empty and Hold.is_due() { Sim.delay(1000) }
    outcome
  }
}

test "nor is one that comes while it's held up just after emptying a socket"
    with Hold = Countdown {} {
  arguments = "--track ann 8090 48000 --out markers.jsonl".words().list()
  scenarios.run(() => with Udp = HeldUp {} { main() }, settings: arguments, () => {
    udp_connect_to("ann", 8090)
    for index in 0..100 { send("ann", Sender {}.packet(index)) }
    for index in [101, 102] { send("ann", Sender {}.packet(index)) }
    Hold.set(each(1, 2))
    wait(50ms)
    send("ann", Sender {}.packet(100))
    wait(3s)
    send_sigterm()
    expect saved_dropouts().is_empty()
    expect saved_markers().last() is some(:segment_end(end)) and end.received == 103
  })
}

test "what was ignored since the last line of the log is told at a shutdown" {
  with_server(() => {
    since = checkpoint()
    var reports = List<u8>()
    for ssrc in 0..258 { reports.append(Sender { ssrc: u32(ssrc) }.report(0)) }
    send("ann's control", reports)
    send("bo", "?")
    send_sigterm()
    expect since.was_logged("track ann: too many sources, so new ones' packets ignored: 2")
    expect since.was_logged("track bo: malformed or encrypted datagrams ignored: 1")
  })
}

test "Ctrl-C saves the last markers too, and so does closing the terminal" {
  with_no_server(() => {
    server = start_command(command_line)
    wait(1s)
    udp_connect_to("ann", 8090)
    for index in [0, 1, 3] { send("ann", Sender {}.packet(index)) }
    server.signal(each(:int, :hup))
    expect server.wait_for_exit(5s) == 0 and saved_dropouts() == [("ann", 1002, 1)]
  })
}

test "a socket that fails is reported, and stops the server" {
  with_server(() => {
    since = checkpoint()
    Udp.receive_now.answer_next(:closed)
    wait(5s)
    expect since.was_logged("stopping: a socket failed") and since.exit_codes() == [1]
  })
}

test "a marker is on the disk soon after it's certain" {
  with_server(() => {
    wait(100ms * each(0..10))
    for index in [0, 1, 3] { send("ann", Sender {}.packet(index)) }
    wait(330ms)  // This is the window, a tick and a tenth of a second.
    power_loss()
    expect saved_dropouts() == [("ann", 1002, 1)]
  })
}

test "markers wait out a bad disk, and are saved once each" {
  with_server(() => {
    since = checkpoint()
    set_disk_fault(each(:full, :error, :slow(3s)))
    for index in [0, 1, 3] { send("ann", Sender {}.packet(index)) }
    wait(1s)
    for index in [50, 52, 51] { send("ann", Sender {}.packet(index)) }
    wait(2s)
    set_disk_fault(:ok)
    wait(10s)
    power_loss()
    expect saved_dropouts() == [("ann", 1002, 1), ("ann", 1004, 46)]
    expect since.was_logged("can't save markers") == since.was_logged("saving markers again")
  })
}

test "a disk that hangs doesn't hold up a track" {
  with_server(() => {
    set_disk_fault(:stalled("markers.jsonl"))
    for index in 0..750 {
      if index != 5 { send("ann", Sender {}.packet(index)) }
    }

    set_disk_fault(:ok)
    wait(30s)
    send_sigterm()
    expect saved_markers() is [:session(_), :segment_start(_), :dropout(_), :segment_end(end)]
      and end.received == 749
  })
}

test "a save that hangs is logged once it has waited 10 s, and again when it succeeds" {
  with_server(() => {
    since = checkpoint()
    set_disk_fault(:stalled("markers.jsonl"))

    // The first save begins 0.2 s to 0.33 s from now, once the segment has been announced.
    began = Clock.monotonic()
    var index = 0
    while Clock.monotonic() - began < 15.3s {
      if index != 5 { send("ann", Sender {}.packet(index)) }
      index += 1
      if Clock.monotonic() - began < 10.2s { expect since.log_lines().is_empty() }
      if Clock.monotonic() - began > 10.4s { expect since.log_lines().size == 1 }
    }

    expect since.log_lines().size == 1 and since.was_logged("can't save markers")
    set_disk_fault(:ok)
    wait(1s)
    expect since.log_lines().size == 2 and since.was_logged("saving markers again")
    send_sigterm()
    expect since.log_lines().size == 2 and since.exit_codes() == [0]
    expect saved_markers() is [:session(_), :segment_start(_), :dropout(_), :segment_end(_)]
  })
}

test "a shutdown that gives up on a hung save says so, and exits with 1" {
  with_server(() => {
    since = checkpoint()
    set_disk_fault(:stalled("markers.jsonl"))
    for index in [0, 1, 3] { send("ann", Sender {}.packet(index)) }
    wait(12s)
    send_sigterm()
    expect since.was_logged("markers weren't saved") and since.exit_codes() == [1]
  })
}

test "however the disk fails and the server stops, every marker is saved or I'm told" {
  fault = each(DiskFault.full, :error, :stalled("markers.jsonl"))
  (lasts, recovers) = (each(0s, 5s, 11s), each(false, true))
  is_socket_failure = each(false, true)
  with_server(() => {
    for index in [0, 1, 3] { send("ann", Sender {}.packet(index)) }
    for index in [0, 1] { send("bo", packets.media(7, u16(index), 160 * u32(index))) }
    if each(false, true) { wait(1s) }  // Then there's nothing to save until the server stops.

    since = checkpoint()
    set_disk_fault(fault, optional: true)
    wait(lasts)
    if recovers { set_disk_fault(:ok) }
    if is_socket_failure {
      Udp.receive_now.answer_next(:closed)
      wait(30s)
    } else {
      send_sigterm()
    }

    expect since.exit_codes() == [if recovers and not is_socket_failure { 0 } else { 1 }]
    expect since.was_logged("markers weren't saved") == not recovers
    if recovers {
      expect since.was_logged("can't save markers") == since.was_logged("saving markers again")
    }

    // There's the session, two starts and ends, and a dropout.
    if recovers and not is_socket_failure { expect saved_markers().size == 6 }
  })
}

test "a disk that hangs as the server starts is reported too" {
  with_no_server(() => {
    since = checkpoint()
    write_file("markers.jsonl", "")
    set_disk_fault(:stalled("markers.jsonl"))
    server = start_command(command_line)
    wait(11s)
    expect since.was_logged("can't save markers")
    server.signal(each(:term, :int, :hup))
    expect server.wait_for_exit(29s) == 1 and since.was_logged("markers weren't saved")
  })
}

test "markers that can't be saved by the shutdown make it fail" {
  with_server(() => {
    since = checkpoint()
    set_disk_fault(:full)
    for index in [0, 1, 3] { send("ann", Sender {}.packet(index)) }
    wait(1s)
    expect since.was_logged("can't save markers")
    send_sigterm()
    expect since.exit_codes() == [1]
  })
}

test "a bad command line is refused" {
  with_no_server(() => {
    (arguments, complaint) = each(
      ("", "at least one --track"),
      ("--track ann 5004 0", "must be 1 to 1000000"),
      ("--track ann 5004 8000 --window 11s", "must be 0s to 10s"),
      ("--track ann 65535 8000", "must be 1 to 65534"),
      ("--track ann 5004 8000 --track ann 5006 8000", "a name of its own"),
    )
    result = run_command("--out markers.jsonl {arguments}")
    expect result.exit_code == 2 and result.stderr.contains(complaint)
  })
}

test "tracks can't share a port" {
  with_no_server(() => {
    result = run_command("--track ann 5004 8000 --track bo 5005 8000 --out markers.jsonl")
    expect result.exit_code == 1 and result.stderr.contains("5005")
  })
}
