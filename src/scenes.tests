// Runs the real main on a simulated network, disk and clock, for the tests.
import json
import server/scenarios { read_file, run_command, udp_connect_to, write_bytes }
import ./main
import ./marker { Marker }

pub const command_line = "--track ann 8090 48000 --track bo 8092 8000 --out markers.jsonl"

pub fn with_server(scene: fn()) { with_options("", scene) }

pub fn with_options(options: Str, scene: fn()) {
  arguments = "{command_line} {options}"
  scenarios.run(main.main, settings: arguments.words().list(), () => {
    udp_connect_to("ann", 8090)
    udp_connect_to("ann's control", 8091)
    udp_connect_to("bo", 8092)
    scene()
  })
}

// For a scene that starts each command itself.
pub fn with_no_server(scene: fn()) { scenarios.run(main.main, autostart: false, scene) }

// Sends a datagram, and lets 20 ms pass. The server never replies.
pub fn send(sender: Str, datagram: [u8]) {
  expect write_bytes(sender, datagram, 20ms).bytes().is_empty()
}

pub fn saved_markers() -> List<Marker> {
  text = read_file("markers.jsonl") else panic("the server creates the file")
  text.lines().map(line => json.decode<Marker>(line))
}

pub fn saved_dropouts() -> List<(Text, u16, Int)> {
  saved_markers().filter_map(marker => {
    :dropout(gap) = marker else return none
    (gap.track, gap.sequence, gap.packets)
  })
}

pub fn expect_refusal(arguments: Str, exit_code: Int, complaint: Str) {
  result = run_command(arguments)
  expect result.exit_code == exit_code and result.stdout == "" and result.stderr.contains(complaint)
}

pub fn label_texts(path: Str) -> List<Text> {
  result = run_command("--labels {path}")
  expect result.exit_code == 0 and result.stderr == ""
  result.stdout.lines().map(line => Text(line.split('\t').get(2) else panic("it has three fields")))
}
