// Runs the built program on a million markers, in the shapes that are slowest to label.
import exec
import io
import system

type Seconds = Decimal(6)

const marker_count = 1_000_000

// A step that's quadratic would take many minutes.
const time_limit = 60s

fn marker(kind: Str, segment: Int, at: Seconds, rest: Str) -> Text {
  "\{\"type\":\"{kind}\",\"track\":\"ann\",\"segment\":{segment},\"at\":{at},{rest}}\n"
}

fn alignment(segment: Int, media: Seconds, at: Seconds) -> Text {
  rest = "\"media\":{media},\"offset\":0,\"drift\":0,\"sender_time\":\"2027-01-06T10:00:00Z\""
  marker("alignment", segment, at, rest)
}

fn dropout(at: Seconds) -> Text {
  marker("dropout", 1, at, "\"media\":{at},\"duration\":0.1,\"packets\":5,\"sequence\":5")
}

// Every anchor of this is a cut.
fn zigzag(index: Int) -> Text {
  media = Seconds(1) * index
  alignment(1, media, media + Seconds(0.045) * (index % 2))
}

// The markers are written last first. None is a start or an end, so each segment is incomplete.
fn check(program: system.Setting, shape: Str, label_count: Int, marker_at: fn(Int) -> Text) {
  var file: Text = `{"type":"session","started":"2027-01-06T10:00:00Z","window":0.2}` + "\n"
  for index in reverse 1..=marker_count { file.add(marker_at(index)) }
  io.save("markers.jsonl", file, durable: false)

  count_labels(program, shape, [], label_count)
}

fn count_labels(program: system.Setting, shape: Str, options: List<Text>, label_count: Int) {
  command = exec.any_program(program, ["--labels", "markers.jsonl"] + options)
  labels = exec.output(command, timeout: time_limit, max_output_bytes: 256 << 20)
  if labels.count("\n") != label_count { panic("{shape} gave {labels.count("\n")} labels") }
}

fn main() {
  program = Env.get("PROGRAM") else panic("PROGRAM isn't set")
  check(program, "a zigzag", marker_count, zigzag)
  check(program, "dropouts among clips", marker_count, index => {
    if index % 2 == 0 { zigzag(index / 2) } else { dropout(Seconds(1) * (index / 2)) }
  })

  // The same file's later half has a cut clip, 249,999 more, 249,999 losses and the warning.
  count_labels(program, "the later half of those", ["--from", "250000.5s"], marker_count / 2)

  check(program, "lone anchors", 2 * marker_count - 1, index => {
    alignment(index, 1, Seconds(1) * index)
  })
}
