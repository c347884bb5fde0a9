// These tests run the real main on a simulated network, disk and clock.
import json
import net
import sim
import tasks
import server/scenarios {
  CommandResult, DiskFault, HostProcess, checkpoint, main_host, power_loss, read_file, remove_file,
  run_command, send_sigterm, set_disk_fault, start, start_command, udp_connect_to, wait,
  write_bytes, write_file,
}
import ./lines
import ./marker { Marker, Seconds }
import ./packets
import ./show { Sender }

with scenarios

const command_line = "--track ann 8090 48000 --track bo 8092 8000 --out markers.jsonl"

fn with_server(scene: fn()) { with_options("", scene) }

fn with_options(options: Str, scene: fn()) {
  arguments = "{command_line} {options}"
  scenarios.run(main, settings: arguments.words().list(), () => {
    udp_connect_to("ann", 8090)
    udp_connect_to("ann's control", 8091)
    udp_connect_to("bo", 8092)
    scene()
  })
}

// Sends a datagram, and lets 20 ms pass. The server never replies.
fn send(sender: Str, datagram: [u8]) {
  expect write_bytes(sender, datagram, 20ms).bytes().is_empty()
}

fn saved_markers() -> List<Marker> {
  text = read_file("markers.jsonl") else panic("the server creates the file")
  text.lines().map(line => json.decode<Marker>(line))
}

test "each run adds to the file, beginning with a session marker" {
  with_server(() => {
    power_loss()
    wait(1m)
    start(command_line.words().map(word => Text(word)))
    [:session(first), :session(second)] = saved_markers() else panic("expected two sessions")
    expect second.started - first.started >= 1m and second.window == 0.2
  })
}

test "the server doesn't start if it can't write the file" {
  scenarios.run(main, autostart: false, () => {
    result = run_command("--track ann 5004 8000 --out nowhere/markers.jsonl")
    expect result.exit_code == 1 and result.stderr.contains("nowhere") and result.stdout == ""
  })
}

const late_guest = "--track bo 8092 8000 --out markers.jsonl"

fn session_count() -> Int { saved_markers().count(marker => marker is :session(_)) }

test "a second server can't use the marker file until the first has stopped or been killed" {
  scenarios.run(main, autostart: false, () => {
    first = start_command("--track ann 8090 48000 --out markers.jsonl")
    wait(1s)
    before = read_file("markers.jsonl")
    second = start_command(late_guest)
    expect second.wait_for_exit(1s) == 1
    expect_refusal(late_guest, 1, "another server is using")
    expect read_file("markers.jsonl") == before

    udp_connect_to("ann", 8090)
    for index in [0, 1, 3] { send("ann", Sender {}.packet(index)) }
    wait(1s)
    expect saved_dropouts() == [("ann", 1002, 1)] and label_texts("markers.jsonl").size == 2

    first.signal(each(:term, :kill))
    _ = first.wait_for_exit(5s)
    _third = start_command(late_guest)
    wait(1s)
    expect session_count() == 2
  })
}

// Servers that are started together race for the file.
type Crowd = Int where 1 <= it <= 3
type Event = started(Crowd) | stopped | killed
type Events = List<Event> where it.size <= 6

test "however servers come and go, just one has the marker file, and only it adds a session" (
  events: Events,
) {
  scenarios.run(main, autostart: false, () => {
    var running = List<HostProcess>(), sessions = 0, port = 8090
    for event in events {
      if event is :started(count) {
        if running.is_empty() { sessions += 1 }
        for index in 0..count {
          port += 2
          name = if index % 2 == 0 { "markers.jsonl" } else { "./markers.jsonl" }
          running.push(start_command("--track ann {port} 8000 --out {name}"))
        }

        wait(1s)
        for server in running {
          expect (server.exit_code(), server.stdout()) is (none, "ready\n") | (some(1), "")
        }

        running.retain(server => server.exit_code() is none)
        expect running.size == 1 and session_count() == sessions
      } else if running.pop() is some(server) {
        server.signal(if event is :stopped { :term } else { :kill })
        _ = server.wait_for_exit(5s)
      }
    }
  })
}

test "a file that takes the place of one that was removed isn't shared either" {
  is_first_sooner = each(true, false)
  scenarios.run(main, autostart: false, () => {
    first = start_command("--track ann 8090 48000 --out markers.jsonl")
    wait(1s)
    udp_connect_to("ann", 8090)
    remove_file("markers.jsonl")
    if is_first_sooner {
      for index in [0, 1] { send("ann", Sender {}.packet(index)) }
    }

    wait(1s)

    second = start_command(late_guest)
    wait(1s)
    for index in [100, 101] { send("ann", Sender {}.packet(index)) }
    wait(1s)
    if is_first_sooner {
      expect second.exit_code() == 1 and session_count() == 0
    } else {
      expect saved_markers() is [:session(_)] and first.stderr().contains("another server is using")
    }
  })
}

fn saved_dropouts() -> List<(Text, u16, Int)> {
  saved_markers().filter_map(marker => {
    :dropout(gap) = marker else return none
    (gap.track, gap.sequence, gap.packets)
  })
}

test "guests who send at once get their own dropouts, at their own clock rates" {
  with_server(() => {
    simulate(only: [], () => {
      _ = tasks.all(
        () => for index in [0, 1, 3, 2, 5] { send("ann", Sender {}.packet(index)) },
        () => for index in [0, 1, 4] { send("bo", packets.media(7, u16(index), 160 * u32(index))) },
      )
    })

    wait(1s)
    expect saved_dropouts().sorted() == [("ann", 1004, 1), ("bo", 2, 2)]
    for marker in saved_markers() {
      if marker is :dropout(gap) { expect gap.duration == Seconds(0.02) * gap.packets }
    }
  })
}

test "every track waits for as long as --window says" {
  (options, window) = each(("", 200ms), ("--window 60ms", 60ms), ("--window 10s", 10s))
  (name, step) = each(("ann", 960), ("bo", 160))
  with_options(options, () => {
    for index in [0, 1, 4, 5] { send(name, packets.media(7, u16(index), u32(step * index))) }

    // Packet 4 came 40 ms ago. Packet 2 is 10 ms inside its window, and packet 3 is 30 ms outside.
    wait(window - 50ms)
    send(name, packets.media(7, 2, u32(step * 2)))
    wait(20ms)
    send(name, packets.media(7, 3, u32(step * 3)))
    wait(1s)
    expect saved_dropouts() == [(name, 3, 1)]
    expect saved_markers() is [:session(session), ..] and session.window == marker.seconds(window)
  })
}

test "a shutdown waits for as long as --window says" {
  with_options("--window 10s", () => {
    since = checkpoint()
    for index in [0, 1, 4, 5] { send("ann", Sender {}.packet(index)) }
    _ = tasks.all(
      () => send_sigterm(),
      () => {
        wait(9.9s)
        send("ann", Sender {}.packet(3))
      },
    )

    expect since.exit_codes() == [0] and saved_dropouts() == [("ann", 1002, 1)]
  })
}

test "guests line up although their wall clocks are an hour apart" {
  with_server(() => {
    udp_connect_to("bo's control", 8092)
    _ = tasks.map([("ann", 960, 0s), ("bo", 160, 1h)], ((name, step, clock_error)) => {
      for index in 0..20 {
        timestamp = u32(step * index)
        send(name, packets.media(7, u16(index), timestamp))
      }

      send("{name}'s control", packets.sender_report(7, Clock.now() + clock_error, u32(step * 20)))
    })

    wait(1s)
    [:alignment(one), :alignment(other)] = saved_markers().filter(marker => marker is :alignment(_))
      else panic("expected a marker for each guest")
    expect one.track != other.track and one.media == 0.4 and other.media == 0.4
    expect one.at == other.at and (one.sender_time - other.sender_time).abs() == 1h
  })
}

test "malformed datagrams are counted in the log, and harm nothing" {
  with_server(() => {
    since = checkpoint()
    send("ann", Sender {}.packet(0))
    send("ann", "GET / HTTP/1.1")
    send("ann", Sender {}.packet(1)[..11])
    send("ann's control", Sender {}.report(1)[..27])
    for index in [1, 3] { send("ann", Sender {}.packet(index)) }
    wait(11s)
    expect since.was_logged("track ann: malformed or encrypted datagrams ignored: 3")
    expect saved_dropouts() == [("ann", 1002, 1)]
  })
}

test "a shutdown gives awaited packets their window, and then saves every marker" {
  with_server(() => {
    since = checkpoint()
    for index in [0, 1, 4] { send("ann", Sender {}.packet(index)) }
    _ = tasks.all(
      () => send_sigterm(),
      () => {
        wait(100ms)
        send("ann", Sender {}.packet(3))
        send("ann", Sender {}.packet(6))  // The server stops before it can know about packet 5.
      },
    )

    expect since.exit_codes() == [0]
    expect saved_dropouts() == [("ann", 1002, 1)]
    expect saved_markers().last() is some(:segment_end(end)) and end.media == 0.1
  })
}

test "a packet that comes in time isn't lost because the server was held up" {
  with_server(() => {
    for index in [0, 1, 4] { send("ann", Sender {}.packet(index)) }
    _ = tasks.all(
      () => main_host().pause(2s),
      () => {
        for index in [5, 6, 3, 2] { send("ann", Sender {}.packet(index)) }
      },
    )

    wait(3s)
    send_sigterm()
    expect saved_dropouts().is_empty()
    expect saved_markers().last() is some(:segment_end(end)) and end.received == 7
  })
}

test "nor is one that waits behind many others, at either port" {
  port = each("ann", "ann's control")
  with_options("--window 10s", () => {
    for index in [0, 1, 3, 4] { send("ann", Sender {}.packet(index)) }
    _ = tasks.all(
      () => main_host().pause(15s),
      () => {
        for _ in 0..50 { send(port, Sender {}.packet(4)) }
        send(port, Sender {}.packet(2))
      },
    )

    wait(20s)
    send_sigterm()
    expect saved_dropouts().is_empty()
    expect saved_markers().last() is some(:segment_end(end)) and end.received == 5
  })
}

shared port Hold = Countdown { set, is_due }

type Countdown { left: Int = 0 }

fn Countdown.set(edit self, count: Int) { @left = count }

fn Countdown.is_due(edit self) -> Bool {
  @left -= 1
  @left == 0
}

// Holds the server up for 1 s, once it has found a socket empty as often as Hold says.
type HeldUp {}

HeldUp is Udp {
  forward listen,
    connect,
    connect_public,
    write,
    write_all,
    send,
    send_public,
    receive,
    reply,
    reply_all,
    close

  fn receive_now(self, socket: net.Socket, edit into: List<u8>, max_bytes: Int) -> Udp.receive_now {
    outcome = Udp.receive_now(socket, edit into, max_bytes)
    if outcome is :empty and Hold.is_due() { Sim.delay(1000) }
    outcome
  }
}

test "nor is one that comes while it's held up just after emptying a socket"
    with Hold = Countdown {} {
  arguments = "--track ann 8090 48000 --out markers.jsonl".words().list()
  scenarios.run(() => with Udp = HeldUp {} { main() }, settings: arguments, () => {
    udp_connect_to("ann", 8090)
    for index in 0..100 { send("ann", Sender {}.packet(index)) }
    for index in [101, 102] { send("ann", Sender {}.packet(index)) }
    Hold.set(each(1, 2))
    wait(50ms)
    send("ann", Sender {}.packet(100))
    wait(3s)
    send_sigterm()
    expect saved_dropouts().is_empty()
    expect saved_markers().last() is some(:segment_end(end)) and end.received == 103
  })
}

test "what was ignored since the last line of the log is told at a shutdown" {
  with_server(() => {
    since = checkpoint()
    var reports = List<u8>()
    for ssrc in 0..258 { reports.append(Sender { ssrc: u32(ssrc) }.report(0)) }
    send("ann's control", reports)
    send("bo", "?")
    send_sigterm()
    expect since.was_logged("track ann: too many sources, so new ones' packets ignored: 2")
    expect since.was_logged("track bo: malformed or encrypted datagrams ignored: 1")
  })
}

test "Ctrl-C saves the last markers too, and so does closing the terminal" {
  scenarios.run(main, autostart: false, () => {
    server = start_command(command_line)
    wait(1s)
    udp_connect_to("ann", 8090)
    for index in [0, 1, 3] { send("ann", Sender {}.packet(index)) }
    server.signal(each(:int, :hup))
    expect server.wait_for_exit(5s) == 0 and saved_dropouts() == [("ann", 1002, 1)]
  })
}

test "a socket that fails is reported, and stops the server" {
  with_server(() => {
    since = checkpoint()
    Udp.receive_now.answer_next(:closed)
    wait(5s)
    expect since.was_logged("stopping: a socket failed") and since.exit_codes() == [1]
  })
}

test "a marker is on the disk soon after it's certain" {
  with_server(() => {
    wait(100ms * each(0..10))
    for index in [0, 1, 3] { send("ann", Sender {}.packet(index)) }
    wait(330ms)  // This is the window, a tick and a tenth of a second.
    power_loss()
    expect saved_dropouts() == [("ann", 1002, 1)]
  })
}

test "markers wait out a bad disk, and are saved once each" {
  with_server(() => {
    since = checkpoint()
    set_disk_fault(each(:full, :error, :slow(3s)))
    for index in [0, 1, 3] { send("ann", Sender {}.packet(index)) }
    wait(1s)
    for index in [50, 52, 51] { send("ann", Sender {}.packet(index)) }
    wait(2s)
    set_disk_fault(:ok)
    wait(10s)
    power_loss()
    expect saved_dropouts() == [("ann", 1002, 1), ("ann", 1004, 46)]
    expect since.was_logged("can't save markers") == since.was_logged("saving markers again")
  })
}

test "a disk that hangs doesn't hold up a track" {
  with_server(() => {
    set_disk_fault(:stalled("markers.jsonl"))
    for index in 0..750 {
      if index != 5 { send("ann", Sender {}.packet(index)) }
    }

    set_disk_fault(:ok)
    wait(30s)
    send_sigterm()
    expect saved_markers() is [:session(_), :segment_start(_), :dropout(_), :segment_end(end)]
      and end.received == 749
  })
}

test "a save that hangs is logged once it has waited 10 s, and again when it succeeds" {
  with_server(() => {
    since = checkpoint()
    set_disk_fault(:stalled("markers.jsonl"))

    // The first save begins 0.2 s to 0.33 s from now, once the segment has been announced.
    began = Clock.monotonic()
    var index = 0
    while Clock.monotonic() - began < 15.3s {
      if index != 5 { send("ann", Sender {}.packet(index)) }
      index += 1
      if Clock.monotonic() - began < 10.2s { expect since.log_lines().is_empty() }
      if Clock.monotonic() - began > 10.4s { expect since.log_lines().size == 1 }
    }

    expect since.log_lines().size == 1 and since.was_logged("can't save markers")
    set_disk_fault(:ok)
    wait(1s)
    expect since.log_lines().size == 2 and since.was_logged("saving markers again")
    send_sigterm()
    expect since.log_lines().size == 2 and since.exit_codes() == [0]
    expect saved_markers() is [:session(_), :segment_start(_), :dropout(_), :segment_end(_)]
  })
}

test "a shutdown that gives up on a hung save says so, and exits with 1" {
  with_server(() => {
    since = checkpoint()
    set_disk_fault(:stalled("markers.jsonl"))
    for index in [0, 1, 3] { send("ann", Sender {}.packet(index)) }
    wait(12s)
    send_sigterm()
    expect since.was_logged("markers weren't saved") and since.exit_codes() == [1]
  })
}

test "however the disk fails and the server stops, every marker is saved or I'm told" {
  fault = each(DiskFault.full, :error, :stalled("markers.jsonl"))
  (lasts, recovers) = (each(0s, 5s, 11s), each(false, true))
  is_socket_failure = each(false, true)
  with_server(() => {
    for index in [0, 1, 3] { send("ann", Sender {}.packet(index)) }
    for index in [0, 1] { send("bo", packets.media(7, u16(index), 160 * u32(index))) }
    if each(false, true) { wait(1s) }  // Then there's nothing to save until the server stops.

    since = checkpoint()
    set_disk_fault(fault, optional: true)
    wait(lasts)
    if recovers { set_disk_fault(:ok) }
    if is_socket_failure {
      Udp.receive_now.answer_next(:closed)
      wait(30s)
    } else {
      send_sigterm()
    }

    expect since.exit_codes() == [if recovers and not is_socket_failure { 0 } else { 1 }]
    expect since.was_logged("markers weren't saved") == not recovers
    if recovers {
      expect since.was_logged("can't save markers") == since.was_logged("saving markers again")
    }

    // There's the session, two starts and ends, and a dropout.
    if recovers and not is_socket_failure { expect saved_markers().size == 6 }
  })
}

test "a disk that hangs as the server starts is reported too" {
  scenarios.run(main, autostart: false, () => {
    since = checkpoint()
    write_file("markers.jsonl", "")
    set_disk_fault(:stalled("markers.jsonl"))
    server = start_command(command_line)
    wait(11s)
    expect since.was_logged("can't save markers")
    server.signal(each(:term, :int, :hup))
    expect server.wait_for_exit(29s) == 1 and since.was_logged("markers weren't saved")
  })
}

test "markers that can't be saved by the shutdown make it fail" {
  with_server(() => {
    since = checkpoint()
    set_disk_fault(:full)
    for index in [0, 1, 3] { send("ann", Sender {}.packet(index)) }
    wait(1s)
    expect since.was_logged("can't save markers")
    send_sigterm()
    expect since.exit_codes() == [1]
  })
}

test "a bad command line is refused" {
  scenarios.run(main, autostart: false, () => {
    (arguments, complaint) = each(
      ("", "at least one --track"),
      ("--track ann 5004 0", "must be 1 to 1000000"),
      ("--track ann 5004 8000 --window 11s", "must be 0s to 10s"),
      ("--track ann 65535 8000", "must be 1 to 65534"),
      ("--track ann 5004 8000 --track ann 5006 8000", "a name of its own"),
    )
    result = run_command("--out markers.jsonl {arguments}")
    expect result.exit_code == 2 and result.stderr.contains(complaint)
  })
}

test "tracks can't share a port" {
  scenarios.run(main, autostart: false, () => {
    result = run_command("--track ann 5004 8000 --track bo 5005 8000 --out markers.jsonl")
    expect result.exit_code == 1 and result.stderr.contains("5005")
  })
}

fn write_markers(file: [Text]) { write_file("show.jsonl", file.join("\n")) }

fn expect_labels(options: Str, labels: [Str]) {
  stdout = labels.map(label => label.replace("→", "\t") + "\n").join("")
  expect run_command("--labels show.jsonl {options}") == CommandResult { stdout }
}

fn expect_refusal(arguments: Str, exit_code: Int, complaint: Str) {
  result = run_command(arguments)
  expect result.exit_code == exit_code and result.stdout == "" and result.stderr.contains(complaint)
}

test "a session with no markers has no labels, and a file with no session is refused" {
  scenarios.run(main, autostart: false, () => {
    expect_refusal("--labels show.jsonl", 1, "no such file")
    expect read_file("show.jsonl") is none

    write_markers(each([], lines.ann.runs(0, 1)))
    expect_refusal("--labels show.jsonl {each("", "--session 2", "--guest cy")}", 1, "no session")

    write_markers([lines.session])
    expect_labels("", [])
  })
}

test "--session and --guest choose among those that are there" {
  scenarios.run(main, autostart: false, () => {
    bo = lines.Part { track: "bo" }
    write_markers([lines.session, lines.ann.start(1), bo.start(1), lines.session, bo.start(1), "?"])
    expect_labels("--session 1 --guest ann", ["0.000000→0.000000→ann: segment 1 is incomplete"])
    expect_labels(each("", "--session 2"), [
      "0.000000→0.000000→bo: segment 1 is incomplete",
      "0.000000→0.000000→unreadable lines: 1",
    ])

    expect_refusal("--labels show.jsonl --session 3", 2, "the last is 2")
    expect_refusal("--labels show.jsonl --guest ann", 2, "no guest named ann")
  })
}

test "the options for labels don't mix with the server's, even at their defaults" {
  scenarios.run(main, autostart: false, () => {
    write_markers([lines.session])
    option = each("--track ann 5004 8000", "--out out.jsonl", "--window 200ms", "--host 127.0.0.1")
    expect_refusal("--labels show.jsonl {option}", 2, "--labels can't be used with")
    expect_refusal(
      "{each("", command_line)} {each("--session 1", "--guest ann", "--join 500ms", "--min 100ms")}",
      2,
      "need --labels",
    )
    expect_refusal("--labels show.jsonl --session 0", 2, "must be 1 or more")
    expect_refusal(
      "--labels show.jsonl {each("--join", "--min")} -1ms",
      2,
      "has to be a length of time",
    )
    expect_refusal("--track ann 5004 8000", 2, "--out is needed")
    expect read_file("out.jsonl") is none and read_file("markers.jsonl") is none
  })
}

test "a hole between a guest's segments is labeled, if it's as long as --min" {
  scenarios.run(main, autostart: false, () => {
    var file = [lines.session] + lines.Part { track: "bo" }.runs(3, 7)
    spans: List<(Seconds, Seconds)> = [(0, 2), (8, 20), (9, 10), (20.05, 25.05)]
    for index, (from, to) in spans {
      file.append(lines.Part { segment: index + 1 }.runs(from, to))
    }

    write_markers(file)

    labels: List<Str> = [
      "0.000000→2.000000→ann: segment 1, audio 0.000 to 2.000, speed 1.000000",
      "2.000000→8.000000→ann: away",
      "3.000000→7.000000→bo: segment 1, audio 0.000 to 4.000, speed 1.000000",
      "8.000000→20.000000→ann: segment 2, audio 0.000 to 12.000, speed 1.000000",
      "9.000000→10.000000→ann: segment 3, audio 0.000 to 1.000, speed 1.000000",
      "20.050000→25.050000→ann: segment 4, audio 0.000 to 5.000, speed 1.000000",
    ]
    expect_labels(each("", "--min 51ms"), labels)
    expect_labels("--min 50ms", labels[..5] + ["20.000000→20.050000→ann: away"] + labels[5..])
    expect_labels("--guest ann", labels[..2] + labels[3..])
    expect_refusal("--labels show.jsonl --guest cy", 2, "no guest named cy")
  })
}

test "dropouts share labels as --join and --min say" {
  scenarios.run(main, autostart: false, () => {
    dropouts: List<(Seconds, Int)> = [(10, 3), (10.56, 2), (20, 1), (30, 4)]
    write_markers(
      [lines.session, lines.ann.start(0), lines.ann.end(60, 60, lost: 10)]
        + dropouts.map(((at, count)) => lines.ann.dropout(at, at, Seconds(0.02) * count, count))
    )

    clip = "0.000000→60.000000→ann: segment 1, audio 0.000 to 60.000, speed 1.000000"
    expect_labels("", [
      clip,
      "10.000000→10.600000→ann: lost 0.100 s, packets 5",
      "20.000000→20.000000→ann: segment 1, brief losses 0.100 s, packets 5",
    ])

    expect_labels("--join 0s --min 0s", [
      clip,
      "10.000000→10.060000→ann: lost 0.060 s, packets 3",
      "10.560000→10.600000→ann: lost 0.040 s, packets 2",
      "20.000000→20.020000→ann: lost 0.020 s, packets 1",
      "30.000000→30.080000→ann: lost 0.080 s, packets 4",
    ])

    expect_labels(each("--join 499.999ms", "--min 100.001ms"), [
      clip,
      "10.000000→10.000000→ann: segment 1, brief losses 0.200 s, packets 10",
    ])
  })
}

test "a session that crashed keeps its labels, and its damage stays out of the next one's" {
  scenarios.run(main, autostart: false, () => {
    crashed = [
      lines.session,
      lines.ann.start(1),
      lines.ann.alignment(5, 6),
      lines.ann.dropout(7, 8, 0.2, 10),
      lines.overflow(12),
      lines.ann.end(9, 10)[..40],
      lines.session,
    ]
    write_markers(crashed + lines.ann.runs(3, 7))
    expect_labels("", ["3.000000→7.000000→ann: segment 1, audio 0.000 to 4.000, speed 1.000000"])
    expect_refusal("--labels show.jsonl --session 3", 2, "no such session")
    expect_labels("--session 1", [
      "0.000000→0.000000→ann: segment 1 is incomplete",
      "0.000000→0.000000→markers dropped: 12",
      "0.000000→0.000000→unreadable lines: 1",
      "1.000000→6.000000→ann: segment 1, audio 0.000 to 5.000, speed 1.000000",
      "8.000000→8.200000→ann: lost 0.200 s, packets 10",
    ])
  })
}

fn write_drifting_show() {
  write_markers([
    lines.session,
    lines.ann.start(2),
    lines.ann.dropout(100.01, 102, 0.2, 10),
    lines.ann.dropout(450.045, 452, 0.2, 10),
    lines.ann.end(600.06, 602, lost: 20),
  ])
}

test "--from moves the labels, cuts a clip that's under way and drops a loss that's over" {
  scenarios.run(main, autostart: false, () => {
    write_drifting_show()
    expect_labels("--from 1.5s", [
      "0.500000→600.500000→ann: segment 1, audio 0.000 to 600.060, speed 1.000100",
      "100.500000→100.699980→ann: lost 0.200 s, packets 10",
      "450.500000→450.699980→ann: lost 0.200 s, packets 10",
    ])

    expect_labels("--from 5m2s", [
      "0.000000→300.000000→ann: segment 1, audio 300.030 to 600.060, speed 1.000100",
      "150.000000→150.199980→ann: lost 0.200 s, packets 10",
    ])
  })
}

test "--from cuts a slip, which still says how far the whole slipped" {
  scenarios.run(main, autostart: false, () => {
    ann = lines.ann
    write_markers([
      lines.session,
      ann.start(0),
      ann.alignment(1, 1),
      ann.alignment(5, 8),
      ann.end(6, 9),
    ])
    expect_labels("--from 4.5s", [
      "0.000000→3.500000→ann: segment 1, audio 3.000 to 5.000, slipped +3.000 s",
      "3.500000→4.500000→ann: segment 1, audio 5.000 to 6.000, speed 1.000000",
    ])

    expect_labels("--from 8s", [
      "0.000000→1.000000→ann: segment 1, audio 5.000 to 6.000, speed 1.000000",
    ])
  })
}

test "--from keeps the first part of a slip that goes backward, and sorts by the new times" {
  scenarios.run(main, autostart: false, () => {
    ann = lines.ann
    write_markers([
      lines.session,
      ann.start(0),
      ann.alignment(10, 10),
      ann.alignment(12, 6),
      ann.end(22, 16),
    ])
    expect_labels("--from 8s", [
      "0.000000→2.000000→ann: segment 1, audio 10.000 to 11.000, slipped -6.000 s",
      "0.000000→2.000000→ann: segment 1, audio 8.000 to 10.000, speed 1.000000",
      "0.000000→8.000000→ann: segment 1, audio 14.000 to 22.000, speed 1.000000",
    ])
  })
}

test "a loss isn't over by --from if a slip puts some of its audio after that" {
  scenarios.run(main, autostart: false, () => {
    ann = lines.ann
    write_markers([
      lines.session,
      ann.start(0),
      ann.alignment(10, 10),
      ann.alignment(12, 6),
      ann.dropout(7, 7, 6, 300),
      ann.end(22, 16, lost: 300),
    ])

    pieces: List<Str> = [
      "0.000000→2.000000→ann: segment 1, audio 10.000 to 11.000, slipped -6.000 s",
      "0.000000→2.000000→ann: segment 1, audio 8.000 to 10.000, speed 1.000000",
      "0.000000→8.000000→ann: segment 1, audio 14.000 to 22.000, speed 1.000000",
    ]
    expect_labels("--from 8s", ["0.000000→0.000000→ann: lost 6.000 s, packets 300"] + pieces)
    expect_labels(
      "--from 8s --min 7s",
      ["0.000000→0.000000→ann: segment 1, brief losses 6.000 s, packets 300"] + pieces,
    )

    expect_labels("--from 10s", [
      "0.000000→6.000000→ann: segment 1, audio 16.000 to 22.000, speed 1.000000",
    ])
  })
}

test "a loss that's under way at --from keeps its totals" {
  scenarios.run(main, autostart: false, () => {
    write_markers([
      lines.session,
      lines.ann.start(0),
      lines.ann.dropout(10, 10, 0.06, 3),
      lines.ann.dropout(10.56, 10.56, 0.04, 2),
      lines.ann.end(60, 60, lost: 5),
    ])

    expect_labels("--from 10.5s", [
      "0.000000→0.100000→ann: lost 0.100 s, packets 5",
      "0.000000→49.500000→ann: segment 1, audio 10.500 to 60.000, speed 1.000000",
    ])

    expect_labels("--from 10.6s", [
      "0.000000→49.400000→ann: segment 1, audio 10.600 to 60.000, speed 1.000000",
    ])
  })
}

test "--from may be in an absence, after a guest has left, or after the session" {
  scenarios.run(main, autostart: false, () => {
    write_markers(
      [lines.session]
        + lines.ann.runs(0, 2)
        + lines.Part { segment: 2 }.runs(8, 20)
        + lines.Part { track: "bo" }.runs(3, 7)
    )

    expect_labels("--from 7.95s", [
      "0.000000→0.050000→ann: away",
      "0.050000→12.050000→ann: segment 2, audio 0.000 to 12.000, speed 1.000000",
    ])

    expect_labels(each("--from 7.95s --guest bo", "--from 1h"), [])
  })
}

test "--from takes a time of zero or more, and needs --labels" {
  scenarios.run(main, autostart: false, () => {
    write_drifting_show()
    expect_labels(each("", "--from 0s"), [
      "2.000000→602.000000→ann: segment 1, audio 0.000 to 600.060, speed 1.000100",
      "102.000000→102.199980→ann: lost 0.200 s, packets 10",
      "452.000000→452.199980→ann: lost 0.200 s, packets 10",
    ])

    expect_refusal(
      "--labels show.jsonl --from {each("-1s", "noon")}",
      2,
      "--from has to be a length of time",
    )
    expect_refusal(
      "--from {each("1s", "0s")} --track ann 5004 48000 --out markers.jsonl",
      2,
      "--from need --labels",
    )
    expect read_file("markers.jsonl") is none
    expect run_command("--help").stdout.contains("--from TIME")
  })
}

test "labels can be made while a server is writing, and don't disturb it" {
  with_server(() => {
    for index in 0..100 {
      if not 50 <= index < 60 { send("ann", Sender {}.packet(index)) } else { wait(20ms) }
    }

    before = read_file("markers.jsonl")
    [incomplete, lost] = label_texts("markers.jsonl") else panic("expected two labels")
    expect incomplete == "ann: segment 1 is incomplete" and lost == "ann: lost 0.200 s, packets 10"
    expect read_file("markers.jsonl") == before

    send_sigterm()
    expect label_texts("markers.jsonl")
      == ["ann: segment 1, audio 0.000 to 2.000, speed 1.000000", lost]
  })
}

fn label_texts(path: Str) -> List<Text> {
  result = run_command("--labels {path}")
  expect result.exit_code == 0 and result.stderr == ""
  result.stdout.lines().map(line => Text(line.split('\t').get(2) else panic("it has three fields")))
}
