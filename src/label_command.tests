// `--labels`, as a user runs it.
import server/scenarios { CommandResult, read_file, run_command, send_sigterm, wait, write_file }
import ./lines
import ./marker { Seconds }
import ./scenes { command_line, expect_refusal, label_texts, send, with_no_server, with_server }
import ./show { Sender }

with scenarios

fn write_markers(file: [Text]) { write_file("show.jsonl", file.join("\n")) }

fn expect_labels(options: Str, labels: [Str]) {
  stdout = labels.map(label => label.replace("→", "\t") + "\n").join("")
  expect run_command("--labels show.jsonl {options}") == CommandResult { stdout }
}

test "a session with no markers has no labels, and a file with no session is refused" {
  with_no_server(() => {
    expect_refusal("--labels show.jsonl", 1, "no such file")
    expect read_file("show.jsonl") is none

    write_markers(each([], lines.ann.runs(0, 1)))
    expect_refusal("--labels show.jsonl {each("", "--session 2", "--guest cy")}", 1, "no session")

    write_markers([lines.session])
    expect_labels("", [])
  })
}

test "--session and --guest choose among those that are there" {
  with_no_server(() => {
    bo = lines.Part { track: "bo" }
    write_markers([lines.session, lines.ann.start(1), bo.start(1), lines.session, bo.start(1), "?"])
    expect_labels("--session 1 --guest ann", ["0.000000→0.000000→ann: segment 1 is incomplete"])
    expect_labels(each("", "--session 2"), [
      "0.000000→0.000000→bo: segment 1 is incomplete",
      "0.000000→0.000000→unreadable lines: 1",
    ])

    expect_refusal("--labels show.jsonl --session 3", 2, "the last is 2")
    expect_refusal("--labels show.jsonl --guest ann", 2, "no guest named ann")
  })
}

test "the options for labels don't mix with the server's, even at their defaults" {
  with_no_server(() => {
    write_markers([lines.session])
    option = each("--track ann 5004 8000", "--out out.jsonl", "--window 200ms", "--host 127.0.0.1")
    expect_refusal("--labels show.jsonl {option}", 2, "--labels can't be used with")
    expect_refusal(
      "{each("", command_line)} {each("--session 1", "--guest ann", "--join 500ms", "--min 100ms")}",
      2,
      "need --labels",
    )
    expect_refusal("--labels show.jsonl --session 0", 2, "must be 1 or more")
    expect_refusal(
      "--labels show.jsonl {each("--join", "--min")} -1ms",
      2,
      "has to be a length of time",
    )
    expect_refusal("--track ann 5004 8000", 2, "--out is needed")
    expect read_file("out.jsonl") is none and read_file("markers.jsonl") is none
  })
}

test "a hole between a guest's segments is labeled, if it's as long as --min" {
  with_no_server(() => {
    var file = [lines.session] + lines.Part { track: "bo" }.runs(3, 7)
    spans: List<(Seconds, Seconds)> = [(0, 2), (8, 20), (9, 10), (20.05, 25.05)]
    for index, (from, to) in spans {
      file.append(lines.Part { segment: index + 1 }.runs(from, to))
    }

    write_markers(file)

    labels: List<Str> = [
      "0.000000→2.000000→ann: segment 1, audio 0.000 to 2.000, speed 1.000000",
      "2.000000→8.000000→ann: away",
      "3.000000→7.000000→bo: segment 1, audio 0.000 to 4.000, speed 1.000000",
      "8.000000→20.000000→ann: segment 2, audio 0.000 to 12.000, speed 1.000000",
      "9.000000→10.000000→ann: segment 3, audio 0.000 to 1.000, speed 1.000000",
      "20.050000→25.050000→ann: segment 4, audio 0.000 to 5.000, speed 1.000000",
    ]
    expect_labels(each("", "--min 51ms"), labels)
    expect_labels("--min 50ms", labels[..5] + ["20.000000→20.050000→ann: away"] + labels[5..])
    expect_labels("--guest ann", labels[..2] + labels[3..])
    expect_refusal("--labels show.jsonl --guest cy", 2, "no guest named cy")
  })
}

test "dropouts share labels as --join and --min say" {
  with_no_server(() => {
    dropouts: List<(Seconds, Int)> = [(10, 3), (10.56, 2), (20, 1), (30, 4)]
    write_markers(
      [lines.session, lines.ann.start(0), lines.ann.end(60, 60, lost: 10)]
        + dropouts.map(((at, count)) => lines.ann.dropout(at, at, Seconds(0.02) * count, count))
    )

    clip = "0.000000→60.000000→ann: segment 1, audio 0.000 to 60.000, speed 1.000000"
    expect_labels("", [
      clip,
      "10.000000→10.600000→ann: lost 0.100 s, packets 5",
      "20.000000→20.000000→ann: segment 1, brief losses 0.100 s, packets 5",
    ])

    expect_labels("--join 0s --min 0s", [
      clip,
      "10.000000→10.060000→ann: lost 0.060 s, packets 3",
      "10.560000→10.600000→ann: lost 0.040 s, packets 2",
      "20.000000→20.020000→ann: lost 0.020 s, packets 1",
      "30.000000→30.080000→ann: lost 0.080 s, packets 4",
    ])

    expect_labels(each("--join 499.999ms", "--min 100.001ms"), [
      clip,
      "10.000000→10.000000→ann: segment 1, brief losses 0.200 s, packets 10",
    ])
  })
}

test "a session that crashed keeps its labels, and its damage stays out of the next one's" {
  with_no_server(() => {
    crashed = [
      lines.session,
      lines.ann.start(1),
      lines.ann.alignment(5, 6),
      lines.ann.dropout(7, 8, 0.2, 10),
      lines.overflow(12),
      lines.ann.end(9, 10)[..40],
      lines.session,
    ]
    write_markers(crashed + lines.ann.runs(3, 7))
    expect_labels("", ["3.000000→7.000000→ann: segment 1, audio 0.000 to 4.000, speed 1.000000"])
    expect_refusal("--labels show.jsonl --session 3", 2, "no such session")
    expect_labels("--session 1", [
      "0.000000→0.000000→ann: segment 1 is incomplete",
      "0.000000→0.000000→markers dropped: 12",
      "0.000000→0.000000→unreadable lines: 1",
      "1.000000→6.000000→ann: segment 1, audio 0.000 to 5.000, speed 1.000000",
      "8.000000→8.200000→ann: lost 0.200 s, packets 10",
    ])
  })
}

test "a marker file may have CR LF, and a line that isn't UTF-8 is counted as unreadable" {
  with_no_server(() => {
    markers = ([lines.session] + lines.ann.runs(2, 12)).join("\r\n")
    write_file("show.jsonl", concat([markers, "\r\n", [0xff, 0xfe], "\r\n"]))
    expect_labels("", [
      "0.000000→0.000000→unreadable lines: 1",
      "2.000000→12.000000→ann: segment 1, audio 0.000 to 10.000, speed 1.000000",
    ])
  })
}

fn write_drifting_show() {
  write_markers([
    lines.session,
    lines.ann.start(2),
    lines.ann.dropout(100.01, 102, 0.2, 10),
    lines.ann.dropout(450.045, 452, 0.2, 10),
    lines.ann.end(600.06, 602, lost: 20),
  ])
}

test "--from moves the labels, cuts a clip that's under way and drops a loss that's over" {
  with_no_server(() => {
    write_drifting_show()
    expect_labels("--from 1.5s", [
      "0.500000→600.500000→ann: segment 1, audio 0.000 to 600.060, speed 1.000100",
      "100.500000→100.699980→ann: lost 0.200 s, packets 10",
      "450.500000→450.699980→ann: lost 0.200 s, packets 10",
    ])

    expect_labels("--from 5m2s", [
      "0.000000→300.000000→ann: segment 1, audio 300.030 to 600.060, speed 1.000100",
      "150.000000→150.199980→ann: lost 0.200 s, packets 10",
    ])
  })
}

test "--from cuts a clip even if it's under a millisecond after the start" {
  with_no_server(() => {
    write_markers([lines.session] + lines.ann.runs(2, 12))
    expect_labels("--from 2.0009s", [
      "0.000000→9.999100→ann: segment 1, audio 0.001 to 10.000, speed 1.000000",
    ])
  })
}

test "--from cuts a slip, which still says how far the whole slipped" {
  with_no_server(() => {
    ann = lines.ann
    write_markers([
      lines.session,
      ann.start(0),
      ann.alignment(1, 1),
      ann.alignment(5, 8),
      ann.end(6, 9),
    ])
    expect_labels("--from 4.5s", [
      "0.000000→3.500000→ann: segment 1, audio 3.000 to 5.000, slipped +3.000 s",
      "3.500000→4.500000→ann: segment 1, audio 5.000 to 6.000, speed 1.000000",
    ])

    expect_labels("--from 8s", [
      "0.000000→1.000000→ann: segment 1, audio 5.000 to 6.000, speed 1.000000",
    ])
  })
}

test "--from keeps the first part of a slip that goes backward, and sorts by the new times" {
  with_no_server(() => {
    ann = lines.ann
    write_markers([
      lines.session,
      ann.start(0),
      ann.alignment(10, 10),
      ann.alignment(12, 6),
      ann.end(22, 16),
    ])
    expect_labels("--from 8s", [
      "0.000000→2.000000→ann: segment 1, audio 10.000 to 11.000, slipped -6.000 s",
      "0.000000→2.000000→ann: segment 1, audio 8.000 to 10.000, speed 1.000000",
      "0.000000→8.000000→ann: segment 1, audio 14.000 to 22.000, speed 1.000000",
    ])
  })
}

test "a loss isn't over by --from if a slip puts some of its audio after that" {
  with_no_server(() => {
    ann = lines.ann
    write_markers([
      lines.session,
      ann.start(0),
      ann.alignment(10, 10),
      ann.alignment(12, 6),
      ann.dropout(7, 7, 6, 300),
      ann.end(22, 16, lost: 300),
    ])

    pieces: List<Str> = [
      "0.000000→2.000000→ann: segment 1, audio 10.000 to 11.000, slipped -6.000 s",
      "0.000000→2.000000→ann: segment 1, audio 8.000 to 10.000, speed 1.000000",
      "0.000000→8.000000→ann: segment 1, audio 14.000 to 22.000, speed 1.000000",
    ]
    expect_labels("--from 8s", ["0.000000→0.000000→ann: lost 6.000 s, packets 300"] + pieces)
    expect_labels(
      "--from 8s --min 7s",
      ["0.000000→0.000000→ann: segment 1, brief losses 6.000 s, packets 300"] + pieces,
    )

    expect_labels("--from 10s", [
      "0.000000→6.000000→ann: segment 1, audio 16.000 to 22.000, speed 1.000000",
    ])
  })
}

test "a loss that's under way at --from keeps its totals" {
  with_no_server(() => {
    write_markers([
      lines.session,
      lines.ann.start(0),
      lines.ann.dropout(10, 10, 0.06, 3),
      lines.ann.dropout(10.56, 10.56, 0.04, 2),
      lines.ann.end(60, 60, lost: 5),
    ])

    expect_labels("--from 10.5s", [
      "0.000000→0.100000→ann: lost 0.100 s, packets 5",
      "0.000000→49.500000→ann: segment 1, audio 10.500 to 60.000, speed 1.000000",
    ])

    expect_labels("--from 10.6s", [
      "0.000000→49.400000→ann: segment 1, audio 10.600 to 60.000, speed 1.000000",
    ])
  })
}

test "--from may be in an absence, after a guest has left, or after the session" {
  with_no_server(() => {
    write_markers(
      [lines.session]
        + lines.ann.runs(0, 2)
        + lines.Part { segment: 2 }.runs(8, 20)
        + lines.Part { track: "bo" }.runs(3, 7)
    )

    expect_labels("--from 7.95s", [
      "0.000000→0.050000→ann: away",
      "0.050000→12.050000→ann: segment 2, audio 0.000 to 12.000, speed 1.000000",
    ])

    expect_labels(each("--from 7.95s --guest bo", "--from 1h"), [])
  })
}

test "--from takes a time of zero or more, and needs --labels" {
  with_no_server(() => {
    write_drifting_show()
    expect_labels(each("", "--from 0s"), [
      "2.000000→602.000000→ann: segment 1, audio 0.000 to 600.060, speed 1.000100",
      "102.000000→102.199980→ann: lost 0.200 s, packets 10",
      "452.000000→452.199980→ann: lost 0.200 s, packets 10",
    ])

    expect_refusal(
      "--labels show.jsonl --from {each("-1s", "noon")}",
      2,
      "--from has to be a length of time",
    )
    expect_refusal(
      "--from {each("1s", "0s")} --track ann 5004 48000 --out markers.jsonl",
      2,
      "--from need --labels",
    )
    expect read_file("markers.jsonl") is none
    expect run_command("--help").stdout.contains("--from TIME")
  })
}

test "labels can be made while a server is writing, and don't disturb it" {
  with_server(() => {
    for index in 0..100 {
      if not 50 <= index < 60 { send("ann", Sender {}.packet(index)) } else { wait(20ms) }
    }

    before = read_file("markers.jsonl")
    [incomplete, lost] = label_texts("markers.jsonl") else panic("expected two labels")
    expect incomplete == "ann: segment 1 is incomplete" and lost == "ann: lost 0.200 s, packets 10"
    expect read_file("markers.jsonl") == before

    send_sigterm()
    expect label_texts("markers.jsonl")
      == ["ann: segment 1, audio 0.000 to 2.000, speed 1.000000", lost]
  })
}
