// These tests run the real main on a simulated network, disk and clock.
import tasks
import server/scenarios { checkpoint, power_loss, send_sigterm, start, write_bytes }

with scenarios

fn with_server(scenario: fn()) {
  scenarios.run(main, settings: ["--listen", "127.0.0.1:8090"], scenario)
}

// Sends a request on the named connection, which stays open. The reply is empty if none came.
fn send(connection: Str, request: Str) -> Text {
  write_bytes(connection, "{request}\n", 10s).bytes().utf8_lossy().trim_end()
}

test "a piano's list is kept through a power failure, and can be repeated but not changed" {
  with_server(() => {
    expect send("before", "PIANO p1 A0-E1:1 F1-A#2:2 B2-C8:3") == "OK strings=230"
    power_loss()
    start([])
    expect send("after", "PIANO p1 A0-C8:1") == "ERR conflict"
    expect send("after", "PIANO p1 B2-C8:3 A0-E1:1 F1-A#2:2") == "OK strings=230"
  })
}

test "a bad list is refused, and the connection stays open" {
  with_server(() => {
    expect send("rig", "PIANO p1") == "ERR bad_arguments"
    expect send("rig", "PIANO p/1 A0-C8:1") == "ERR bad_serial"
    expect send("rig", "PIANO p1 A0-C8") == "ERR bad_section"
    expect send("rig", "PIANO p1 A0-C4:1 C4-C8:3") == "ERR repeated_string"
  })
}

test "when two clients give one piano different lists at once, only one succeeds" {
  with_server(() => {
    replies = simulate(only: [], () => {
      tasks.map(["C4-B4:1", "C5-B5:1"], list => send(list, "PIANO p1 {list}"))
    })

    expect replies.sorted() == ["ERR conflict", "OK strings=12"]
  })
}

test "a line that isn't a command, or is too long, closes the connection" {
  with_server(() => {
    stranger = write_bytes("stranger", "HELLO\nPIANO p1 A0-C8:1\n", 1s)
    expect stranger.bytes() == "ERR unknown_command\n" and stranger.is_closed()

    rambler = write_bytes("rambler", "PIANO ".repeat(1_000), 1s)
    expect rambler.bytes() == "ERR line_too_long\n" and rambler.is_closed()
  })
}

test "a shutdown doesn't wait for an idle client" {
  with_server(() => {
    expect send("rig", "PIANO p1 A0-C8:1") == "OK strings=88"
    since = checkpoint()
    send_sigterm()
    expect since.exit_codes() == [0]
    elapsed_ms = checkpoint().at - since.at
    expect elapsed_ms < 1000
  })
}
