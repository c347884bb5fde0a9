// The whole server: its options, sockets, log and shutdown.
import net
import sim
import tasks
import server/scenarios {
  checkpoint, main_host, run_command, send_sigterm, start_command, udp_connect_to, wait,
}
import ./marker { Seconds }
import ./packets
import ./scenes {
  command_line, saved_dropouts, saved_markers, send, with_no_server, with_options, with_server,
}
import ./show { Sender }

with scenarios

test "guests who send at once get their own dropouts, at their own clock rates" {
  with_server(() => {
    simulate(only: [], () => {
      _ = tasks.all(
        () => for index in [0, 1, 3, 2, 5] { send("ann", Sender {}.packet(index)) },
        () => for index in [0, 1, 4] { send("bo", packets.media(7, u16(index), 160 * u32(index))) },
      )
    })

    wait(1s)
    expect saved_dropouts().sorted() == [("ann", 1004, 1), ("bo", 2, 2)]
    for marker in saved_markers() {
      if marker is :dropout(gap) { expect gap.duration == Seconds(0.02) * gap.packets }
    }
  })
}

test "every track waits for as long as --window says" {
  (options, window) = each(("", 200ms), ("--window 60ms", 60ms), ("--window 10s", 10s))
  (name, step) = each(("ann", 960), ("bo", 160))
  with_options(options, () => {
    for index in [0, 1, 4, 5] { send(name, packets.media(7, u16(index), u32(step * index))) }

    // Packet 4 came 40 ms ago. Packet 2 is 10 ms inside its window, and packet 3 is 30 ms outside.
    wait(window - 50ms)
    send(name, packets.media(7, 2, u32(step * 2)))
    wait(20ms)
    send(name, packets.media(7, 3, u32(step * 3)))
    wait(1s)
    expect saved_dropouts() == [(name, 3, 1)]
    expect saved_markers() is [:session(session), ..] and session.window == marker.seconds(window)
  })
}

test "a shutdown waits for as long as --window says" {
  with_options("--window 10s", () => {
    since = checkpoint()
    for index in [0, 1, 4, 5] { send("ann", Sender {}.packet(index)) }
    _ = tasks.all(
      () => send_sigterm(),
      () => {
        wait(9.9s)
        send("ann", Sender {}.packet(3))
      },
    )

    expect since.exit_codes() == [0] and saved_dropouts() == [("ann", 1002, 1)]
  })
}

test "guests line up although their wall clocks are an hour apart" {
  with_server(() => {
    udp_connect_to("bo's control", 8092)
    _ = tasks.map([("ann", 960, 0s), ("bo", 160, 1h)], ((name, step, clock_error)) => {
      for index in 0..20 {
        timestamp = u32(step * index)
        send(name, packets.media(7, u16(index), timestamp))
      }

      send("{name}'s control", packets.sender_report(7, Clock.now() + clock_error, u32(step * 20)))
    })

    wait(1s)
    [:alignment(one), :alignment(other)] = saved_markers().filter(marker => marker is :alignment(_))
      else panic("expected a marker for each guest")
    expect one.track != other.track and one.media == 0.4 and other.media == 0.4
    expect one.at == other.at and (one.sender_time - other.sender_time).abs() == 1h
  })
}

test "malformed datagrams are counted in the log, and harm nothing" {
  with_server(() => {
    since = checkpoint()
    send("ann", Sender {}.packet(0))
    send("ann", "GET / HTTP/1.1")
    send("ann", Sender {}.packet(1)[..11])
    send("ann's control", Sender {}.report(1)[..27])
    for index in [1, 3] { send("ann", Sender {}.packet(index)) }
    wait(11s)
    expect since.was_logged("track ann: malformed or encrypted datagrams ignored: 3")
    expect saved_dropouts() == [("ann", 1002, 1)]
  })
}

test "a shutdown gives awaited packets their window, and then saves every marker" {
  with_server(() => {
    since = checkpoint()
    for index in [0, 1, 4] { send("ann", Sender {}.packet(index)) }
    _ = tasks.all(
      () => send_sigterm(),
      () => {
        wait(100ms)
        send("ann", Sender {}.packet(3))
        send("ann", Sender {}.packet(6))  // The server stops before it can know about packet 5.
      },
    )

    expect since.exit_codes() == [0]
    expect saved_dropouts() == [("ann", 1002, 1)]
    expect saved_markers().last() is some(:segment_end(end)) and end.media == 0.1
  })
}

test "a packet that comes in time isn't lost because the server was held up" {
  with_server(() => {
    for index in [0, 1, 4] { send("ann", Sender {}.packet(index)) }
    _ = tasks.all(
      () => main_host().pause(2s),
      () => {
        for index in [5, 6, 3, 2] { send("ann", Sender {}.packet(index)) }
      },
    )

    wait(3s)
    send_sigterm()
    expect saved_dropouts().is_empty()
    expect saved_markers().last() is some(:segment_end(end)) and end.received == 7
  })
}

test "a packet isn't lost because it waits behind many others, at either port" {
  port = each("ann", "ann's control")
  with_options("--window 10s", () => {
    for index in [0, 1, 3, 4] { send("ann", Sender {}.packet(index)) }
    _ = tasks.all(
      () => main_host().pause(15s),
      () => {
        for _ in 0..50 { send(port, Sender {}.packet(4)) }
        send(port, Sender {}.packet(2))
      },
    )

    wait(20s)
    send_sigterm()
    expect saved_dropouts().is_empty()
    expect saved_markers().last() is some(:segment_end(end)) and end.received == 5
  })
}

shared port Hold = Countdown { set, is_due }

type Countdown { left: Int = 0 }

fn Countdown.set(edit self, count: Int) { @left = count }

fn Countdown.is_due(edit self) -> Bool {
  @left -= 1
  @left == 0
}

// Holds the server up for 1 s, once it has found a socket empty as often as Hold says.
type HeldUp {}

HeldUp is Udp {
  forward listen,
    connect,
    connect_public,
    write,
    write_all,
    send,
    send_public,
    receive,
    reply,
    reply_all,
    close

  fn receive_now(self, socket: net.Socket, edit into: List<u8>, max_bytes: Int) -> Udp.receive_now {
    outcome = Udp.receive_now(socket, edit into, max_bytes)
    if outcome is :empty and Hold.is_due() { Sim.delay(1000) }
    outcome
  }
}

test "a packet isn't lost because the server was held up just after emptying its socket"
    with Hold = Countdown {} {
  arguments = "--track ann 8090 48000 --out markers.jsonl".words().list()
  scenarios.run(() => with Udp = HeldUp {} { main() }, settings: arguments, () => {
    udp_connect_to("ann", 8090)
    for index in 0..100 { send("ann", Sender {}.packet(index)) }
    for index in [101, 102] { send("ann", Sender {}.packet(index)) }
    Hold.set(each(1, 2))
    wait(50ms)
    send("ann", Sender {}.packet(100))
    wait(3s)
    send_sigterm()
    expect saved_dropouts().is_empty()
    expect saved_markers().last() is some(:segment_end(end)) and end.received == 103
  })
}

test "what was ignored since the last line of the log is told at a shutdown" {
  with_server(() => {
    since = checkpoint()
    var reports = List<u8>()
    for ssrc in 0..258 { reports.append(Sender { ssrc: u32(ssrc) }.report(0)) }
    send("ann's control", reports)
    send("bo", "?")
    send_sigterm()
    expect since.was_logged("track ann: too many sources, so new ones' packets ignored: 2")
    expect since.was_logged("track bo: malformed or encrypted datagrams ignored: 1")
  })
}

test "Ctrl-C and closing the terminal both save the last markers" {
  with_no_server(() => {
    server = start_command(command_line)
    wait(1s)
    udp_connect_to("ann", 8090)
    for index in [0, 1, 3] { send("ann", Sender {}.packet(index)) }
    server.signal(each(:int, :hup))
    expect server.wait_for_exit(5s) == 0 and saved_dropouts() == [("ann", 1002, 1)]
  })
}

test "a socket that fails is reported, and stops the server" {
  with_server(() => {
    since = checkpoint()
    Udp.receive_now.answer_next(:closed)
    wait(5s)
    expect since.was_logged("stopping: a socket failed") and since.exit_codes() == [1]
  })
}

test "a bad command line is refused" {
  with_no_server(() => {
    (arguments, complaint) = each(
      ("", "at least one --track"),
      ("--track ann 5004 0", "must be 1 to 1000000"),
      ("--track ann 5004 8000 --window 11s", "must be 0s to 10s"),
      ("--track ann 65535 8000", "must be 1 to 65534"),
      ("--track ann 5004 8000 --track ann 5006 8000", "a name of its own"),
    )
    result = run_command("--out markers.jsonl {arguments}")
    expect result.exit_code == 2 and result.stderr.contains(complaint)
  })
}

test "tracks can't share a port" {
  with_no_server(() => {
    result = run_command("--track ann 5004 8000 --track bo 5005 8000 --out markers.jsonl")
    expect result.exit_code == 1 and result.stderr.contains("5005")
  })
}
