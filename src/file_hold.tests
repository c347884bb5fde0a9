// Servers that are given the same marker file.
import server/scenarios { HostProcess, read_file, remove_file, start_command, udp_connect_to, wait }
import ./scenes { expect_refusal, label_texts, saved_dropouts, saved_markers, send, with_no_server }
import ./show { Sender }

with scenarios

const late_guest = "--track bo 8092 8000 --out markers.jsonl"

fn session_count() -> Int { saved_markers().count(marker => marker is :session(_)) }

test "a second server can't use the marker file until the first has stopped or been killed" {
  with_no_server(() => {
    first = start_command("--track ann 8090 48000 --out markers.jsonl")
    wait(1s)
    before = read_file("markers.jsonl")
    second = start_command(late_guest)
    expect second.wait_for_exit(1s) == 1
    expect_refusal(late_guest, 1, "another server is using")
    expect read_file("markers.jsonl") == before

    udp_connect_to("ann", 8090)
    for index in [0, 1, 3] { send("ann", Sender {}.packet(index)) }
    wait(1s)
    expect saved_dropouts() == [("ann", 1002, 1)] and label_texts("markers.jsonl").size == 2

    first.signal(each(:term, :kill))
    _ = first.wait_for_exit(5s)
    _third = start_command(late_guest)
    wait(1s)
    expect session_count() == 2
  })
}

// Servers that are started together race for the file.
type Crowd = Int where 1 <= it <= 3
type Event = started(Crowd) | stopped | killed
type Events = List<Event> where it.size <= 6

test "however servers come and go, just one has the marker file, and only it adds a session" (
  events: Events,
) {
  with_no_server(() => {
    var running = List<HostProcess>(), sessions = 0, port = 8090
    for event in events {
      if event is :started(count) {
        if running.is_empty() { sessions += 1 }
        for index in 0..count {
          port += 2
          name = if index % 2 == 0 { "markers.jsonl" } else { "./markers.jsonl" }
          running.push(start_command("--track ann {port} 8000 --out {name}"))
        }

        wait(1s)
        for server in running {
          expect (server.exit_code(), server.stdout()) is (none, "ready\n") | (some(1), "")
        }

        running.retain(server => server.exit_code() is none)
        expect running.size == 1 and session_count() == sessions
      } else if running.pop() is some(server) {
        server.signal(if event is :stopped { :term } else { :kill })
        _ = server.wait_for_exit(5s)
      }
    }
  })
}

test "a file that takes the place of one that was removed isn't shared either" {
  is_first_sooner = each(true, false)
  with_no_server(() => {
    first = start_command("--track ann 8090 48000 --out markers.jsonl")
    wait(1s)
    udp_connect_to("ann", 8090)
    remove_file("markers.jsonl")
    if is_first_sooner {
      for index in [0, 1] { send("ann", Sender {}.packet(index)) }
    }

    wait(1s)

    second = start_command(late_guest)
    wait(1s)
    for index in [100, 101] { send("ann", Sender {}.packet(index)) }
    wait(1s)
    if is_first_sooner {
      expect second.exit_code() == 1 and session_count() == 0
    } else {
      expect saved_markers() is [:session(_)] and first.stderr().contains("another server is using")
    }
  })
}
