// Runs the built server on real sockets, with the largest datagram and a long run of packets.
// Tests of behavior, races and failures are in src/.
import exec
import file_details
import io
import json
import net
import settings
import system
import tasks

const clock_rate = 48_000
const packet_ticks = 48  // These are 1 ms packets, the shortest that the server expects.
const packet_count = 3000

// Both counters wrap at packet 1000.
fn timestamp(index: Int) -> u32 { u32.wrap(packet_ticks * (index - 1000)) }

fn media(ssrc: u32, index: Int, size: Int = 172) -> List<u8> {
  var bytes: List<u8> = [0x80, 111]
  bytes.put_be16(u16.wrap(index - 1000))
  bytes.put_be32(timestamp(index))
  bytes.put_be32(ssrc)
  bytes.grow_to(size, 0)
  bytes
}

fn report_and_goodbye(ssrc: u32, index: Int) -> List<u8> {
  var bytes: List<u8> = [0x80, 200, 0, 6]
  bytes.put_be32(ssrc)
  bytes.put_be64(4_000_000_000 << 32)
  bytes.put_be32(timestamp(index))
  bytes.grow_by(8, 0)
  concat([bytes, [0x81, 203, 0, 1], ssrc.be_bytes()])
}

fn connect(port: Int) -> net.Socket {
  :ok(socket) = Udp.connect("127.0.0.1", net.Port(port)) else panic("couldn't connect")
  socket
}

fn send(socket: net.Socket, datagram: [u8]) {
  if Udp.write(socket, datagram) is not :sent { panic("couldn't send") }
}

fn play_guest(port: Int) {
  (rtp, rtcp) = (connect(port), connect(port + 1))
  for index in 0..packet_count {
    match index {
      999 => send(rtp, media(1, 1000))
      1000 => send(rtp, media(1, 999))
      1500 => send(rtp, media(1, index, size: 65_507))
      2000..=2009 => {}
      else => send(rtp, media(1, index))
    }

    if index % 20 == 0 { _ = tasks.sleep(20ms) }
  }

  send(rtcp, List.filled(65_507, u8(0xc8)))
  send(rtcp, report_and_goodbye(1, packet_count))
}

fn summary(line: Str) -> Text {
  marker = json.parse(line)
  match marker.at("type").text() {
    "dropout" => "dropout of {marker.at("packets").int()} at {marker.at("media").float()}"
    "alignment" => "alignment at {marker.at("media").float()}"
    "segment_end" => "{marker.at("reason").text()} after {marker.at("received").int()}"
    else => marker.at("type").text()
  }
}

fn server_command(program: system.Setting, port: Int, out: Str) -> exec.Command {
  exec.any_program(program, [
    "--track",
    "ann",
    "{port}",
    "{clock_rate}",
    "--out",
    out,
    "--window",
    "2s",
  ])
}

fn start_server(program: system.Setting, port: Int) -> exec.Child {
  command = server_command(program, port, "markers.jsonl")
  :started(server) = exec.start(command, exec.Start { output: :pipe, error: :inherit })
    else panic("the server didn't start")
  if Exec.stream(server, :output)?.next() is none { panic("the server didn't start") }
  server
}

// A second server is refused by any of the file's names, until the first is killed.
fn check_one_server(program: system.Setting, port: Int) {
  first = start_server(program, port)
  before = io.read_text("markers.jsonl")
  file_details.make_symlink("markers.jsonl", "soft")
  file_details.make_hard_link("markers.jsonl", "hard")
  for name in ["markers.jsonl", "soft", "hard"] {
    second = exec.run(server_command(program, port + 2, name), timeout: 20s)
    is_refused = second.status is :exited(1) and second.error.contains("another server is using")
    if not is_refused or not second.unchecked_output.is_empty() { panic("{name} wasn't refused") }
  }

  if io.read_text("markers.jsonl") != before { panic("a second server added to the file") }
  _ = exec.stop(first, :kill, 20s)
  _ = exec.stop(start_server(program, port + 2), :kill, 20s)
}

// A stream isn't held, so two servers can write to one, and neither has anything to log.
fn check_shared_stream(program: system.Setting, port: Int) {
  servers = [port, port + 2].map(own => {
    command = server_command(program, own, "/dev/null")
    :started(server) = exec.start(command, exec.Start { output: :pipe, error: :pipe })
      else panic("a server didn't start")
    if Exec.stream(server, :output)?.next() != "ready\n".bytes { panic("a server wasn't ready") }
    server
  })

  for server in take servers {
    log = Exec.stream(server, :error) else panic("its log is a pipe")
    if exec.stop(server, :term, 20s) is not :exited(0) { panic("a server didn't stop cleanly") }
    if log.next() is not none { panic("a server logged something") }
  }
}

fn main() {
  program = Env.get("PROGRAM") else panic("PROGRAM isn't set")
  port = (settings.port("PORT") else panic("PORT isn't set")).number()
  server = start_server(program, port)
  play_guest(port)
  _ = tasks.sleep(500ms)
  if exec.stop(server, :term, 20s) is not :exited(0) { panic("the server didn't stop cleanly") }

  // Whether the report or the end of the dropout's window came first depends on the machine.
  found = io.read_text("markers.jsonl").lines().map(summary).sorted()
  expected: List<Text> = [
    "alignment at 3", "dropout of 10 at 2", "goodbye after 2990", "segment_start", "session",
  ]
  if found != expected { panic("wrong markers: {found}") }
  if file_details.metadata("markers.jsonl", true)?.mode != 0o600 { panic("the file isn't private") }

  check_one_server(program, port)
  check_shared_stream(program, port)
}
