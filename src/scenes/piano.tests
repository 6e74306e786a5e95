// Tests of PIANO.
import server/scenarios
import ./server { cut_power_and_restart, send, send_at_once, sign_in, with_server }

with scenarios

test "a list's reply counts its strings" {
  (sections, count) =
    each(("A4:1", 1), ("A4:2", 2), ("G4-A4:2", 6), ("G4-A4:2 A#4:1 B4-C5:2", 11), ("A0-C8:1", 88))
  with_server(() => {
    sign_in(["rig"])
    expect send("rig", "PIANO p1 {sections}") == "OK strings={count}"
  })
}

test "a piano's list is kept through a power failure, and can be repeated but not changed" {
  with_server(() => {
    sign_in(["before"])
    expect send("before", "PIANO p1 A0-E1:1 F1-A#2:2 B2-C8:3") == "OK strings=230"
    cut_power_and_restart()
    expect send("after", "PIANO p1 A0-C8:1") == "ERR conflict"
    expect send("after", "PIANO p1 B2-C8:3 A0-E1:1 F1-A#2:2") == "OK strings=230"
  })
}

test "a serial has up to 64 characters" {
  with_server(() => {
    sign_in(["rig"])
    expect send("rig", "PIANO {"a".repeat(64)} A4:1") == "OK strings=1"
    expect send("rig", "PIANO {"a".repeat(65)} A4:1") == "ERR bad_serial"
  })
}

test "a bad list is refused, and the connection stays open" {
  with_server(() => {
    sign_in(["rig"])
    expect send("rig", "PIANO p1") == "ERR bad_arguments"
    expect send("rig", "PIANO p/1 A0-C8:1") == "ERR bad_serial"
    expect send("rig", "PIANO p1 A0-C8") == "ERR bad_section"
    expect send("rig", "PIANO p1 A0-C4:1 C4-C8:3") == "ERR repeated_string"
  })
}

test "when two clients give one piano different lists at once, only one succeeds" {
  with_server(() => {
    replies = send_at_once(["PIANO p1 C4-B4:1", "PIANO p1 C5-B5:1"])
    expect replies.sorted() == ["ERR conflict", "OK strings=12"]
  })
}
