import server/scenarios { checkpoint, send_sigterm, write_bytes }
import ./workshop { morning }
import ./scenes/demo { run_demo }
import ./scenes/reading { clean_report, falls_in }
import ./scenes/rig { Piano, grand, list_piano, strike }
import ./scenes/server { cut_power_and_restart, send, send_at_once, sign_in, with_server }

with scenarios

test "the demo's history shows its falls, after a restart too, and changes nothing" {
  with_server(() => {
    report = run_demo()
    list = send("inspector", "WORK demo")
    history = send("inspector", "HISTORY demo A4.1")
    expect history.lines()[2]
      == "2027-01-05T08:00:30.000Z usable hz=437.47 cents=-9.99 stiffness=0.00069910 partials=4"
        + " strays=2 fell=9.99 days=1.0 peaks=60,437.47,875.85,1100,1316.07,1759.02"
    expect falls_in(history) == ["", "fell=9.99 days=1.0"]
    cut_power_and_restart()
    expect send("after", "HISTORY demo A4.1") == history
    expect falls_in(send("after", "HISTORY demo D4.1")) == ["", "fell=4.01 days=1.0"]
    expect send("after", "REPORT demo") == report and send("after", "WORK demo") == list
  })
}

fn a4_falls() -> List<Text> { falls_in(send("tuner", "HISTORY p1 A4.1")) }

// Each strike is a time since the first morning, and a pitch in cents.
fn strike_a4(strikes: [(Duration, F64)]) {
  for (time, cents) in strikes {
    strike("A4.1", morning(0) + time, workshop.partials(69, cents, 0.0007, 10))
  }
}

test "a history shows a string settling, in whichever order its strikes arrived" {
  strikes = [(0h, 0.0), (24h, -4.0), (48h, -6.0), (72h, -6.0), (108h, -5.5)]
  is_newest_first = each(false, true)
  with_server(() => {
    list_piano("A4:1")
    if is_newest_first { strike_a4(strikes.reversed()) } else { strike_a4(strikes) }
    expect a4_falls() == [
      "",
      "fell=4.00 days=1.0",
      "fell=2.00 days=1.0",
      "fell=0.00 days=1.0",
      "fell=-0.50 days=1.5",
    ]
  })
}

test "a fall takes 12 hours, to the second" {
  with_server(() => {
    list_piano("A4:1")
    strike_a4([(0h, 0.0), (12h - 1s, -1.0), (12h, -2.0), (24h, -3.0)])
    expect a4_falls() == ["", "", "fell=2.00 days=0.5", "fell=1.00 days=0.5"]
  })
}

test "a second strike in one sweep is compared with the day before" {
  with_server(() => {
    list_piano("A4:1")
    strike_a4([(0h, 0.0), (24h, -3.0), (24h + 1m, -3.2), (48h, -5.0)])
    expect a4_falls() == ["", "fell=3.00 days=1.0", "fell=3.20 days=1.0", "fell=1.80 days=1.0"]
  })
}

test "a fall passes over an unusable strike" {
  with_server(() => {
    list_piano("A4:1")
    strike_a4([(0h, 0.0), (48h, -5.0)])
    expect send("rig", "STRIKE p1 A4.1 {morning(1)}") == "OK unusable"
    expect a4_falls() == ["", "", "fell=5.00 days=2.0"]
  })
}

test "a fall passes over a withdrawn strike" {
  with_server(() => {
    list_piano("A4:1")
    strike_a4([(0h, 0.0), (24h, 100.0), (48h, -2.0)])
    expect a4_falls() == ["", "fell=-100.00 days=1.0", "fell=102.00 days=1.0"]
    expect send("tuner", "WITHDRAW p1 A4.1 {morning(1)}") == "OK"
    expect a4_falls() == ["", "", "fell=2.00 days=2.0"]
    expect send("tuner", "HISTORY p1 A4.1").lines()[2].ends_with(" withdrawn")
    expect send("tuner", "WITHDRAW p1 A4.1 {morning(0)}") == "OK"
    expect a4_falls() == ["", "", ""]
  })
}

test "the longest history has a fall on every line but the first" {
  with_server(() => {
    list_piano("A4:1")
    strike_a4(List.filled_by(400, day => (24h * (day - 400), -0.1 * F64(day))))
    expect a4_falls()[0] == "" and a4_falls()[1..] == List.filled(399, "fell=0.10 days=1.0")
  })
}

test "no fall is shown across any of a string's retunings, but those between them are" {
  // The first is at the very time of a strike, which counts as before it.
  retunings = each([24h, 80h], [80h, 24h])
  with_server(() => {
    list_piano("A4:2")
    strike_a4([(0h, 0.0), (24h, -8.0), (48h, 0.0), (72h, -4.0), (96h, 0.0), (120h, -1.0)])
    for time in retunings {
      expect send("tuner", "RETUNE p1 {morning(0) + time} ALL") == "OK"
    }

    expect send("tuner", "RETUNE p1 {morning(0) + 100h} A4.2") == "OK"
    cut_power_and_restart()
    expect falls_in(send("after", "HISTORY p1 A4.1"))
      == ["", "fell=8.00 days=1.0", "", "fell=4.00 days=1.0", "", "fell=1.00 days=1.0"]
  })
}

test "when two tuners report at once, a history heeds them both" {
  with_server(() => {
    list_piano("A4:1")
    strike_a4([(0h, 0.0), (24h, -1.0), (48h, -3.0), (72h, -6.0)])
    replies =
      send_at_once(["RETUNE p1 {morning(2)} ALL", "RETUNE p1 {morning(0)} A4.1", "HISTORY p1 A4.1"])
    expect replies[..2] == ["OK", "OK"] and falls_in(replies[2])[2] == "fell=2.00 days=1.0"
    expect a4_falls() == ["", "", "fell=2.00 days=1.0", ""]
  })
}

test "the demo's work list is the same when it's asked for again, or after a restart" {
  with_server(() => {
    report = run_demo()
    list = """
      OK lines=3
      work repair=1 move=1 stuck=0 unchecked=0
      repair A4.1
      move A4.1 cents=6.92
      """
    for _ in 0..2 { expect send("inspector", "WORK demo") == list }
    expect send("inspector", "WORK other") == "ERR unknown_piano"
    expect send("inspector", "WORK de/mo") == "ERR bad_serial"
    expect send("inspector", "WORK") == "ERR bad_arguments"
    expect send("inspector", "WORK demo A4.1") == "ERR bad_arguments"
    cut_power_and_restart()
    expect send("after", "WORK demo") == list
    expect send("after", "REPORT demo") == report
  })
}

const even_grand = Piano { ..grand, tuning: :even }

fn work_lines() -> List<Text> {
  lines = send("tuner", "WORK p1").lines().map(line => "{line}")
  expect lines[0] == "OK lines={lines.size - 1}"
  copy lines[1..]
}

test "a grand that falls as one needs no work" {
  with_server(() => {
    even_grand.let_fall(even_grand.sections, 40.0)
    expect work_lines() == ["work repair=0 move=0 stuck=0 unchecked=0"]
  })
}

test "loose strings that aren't rough yet are repaired, and not moved" {
  with_server(() => {
    even_grand.let_fall("C6-D6:3", 2.5)
    expect work_lines()[0] == "work repair=9 move=0 stuck=0 unchecked=0"
    expect work_lines()[1..] == workshop.strings("C6-D6:3").map(string => "repair {string}")
  })
}

test "a grand with one flat string passes after the tuner's round" {
  with_server(() => {
    list_piano(even_grand.sections)
    even_grand.sweep(0, _ => 0.0)
    even_grand.sweep(1, name => if name == "C4.2" { -9.0 } else { 0.0 })
    [counts, repair, move] = work_lines() else panic("there should be three lines")
    expect counts == "work repair=1 move=1 stuck=0 unchecked=0" and repair == "repair C4.2"
    cents = move.strip_prefix("move C4.2 cents=")?.to_float() else panic("C4.2 should move")
    expect 8.0 <= cents <= 10.0

    expect send("tuner", "RETUNE p1 {morning(1) + 3h} C4.2") == "OK"
    expect work_lines() == ["work repair=0 move=0 stuck=0 unchecked=9"]
    for day in [2, 3] {
      even_grand.sweep(day, name => if name == "C4.2" { cents - 9.0 } else { 0.0 })
    }

    expect send("tuner", "REPORT p1") == clean_report
  })
}

test "a string with no rough pair follows one that has to move" {
  with_server(() => {
    octaves = Piano { sections: "F4:1 F5:1 F6:1 F7:1", tuning: :even }
    list_piano(octaves.sections)
    octaves.sweep(0, name => if name is "F6.1" | "F7.1" { -9.0 } else { 0.0 })
    expect work_lines() == [
      "work repair=0 move=2 stuck=0 unchecked=0",
      "move F6.1 cents=9.26",
      "move F7.1 cents=9.52",
    ]
  })
}

test "of a rough unison, the string that disagrees with the octave moves" {
  (cents, move) = each((-3.0, "move A4.1 cents=3.00"), (3.0, "move A4.1 cents=-3.00"))
  with_server(() => {
    piano = Piano { sections: "A4:2 A5:1", tuning: :even }
    list_piano(piano.sections)
    piano.sweep(0, name => if name == "A4.1" { cents } else { 0.0 })
    expect work_lines() == ["work repair=0 move=1 stuck=0 unchecked=0", move]
  })
}

test "nothing moves for an error that the piano's movement could explain" {
  with_server(() => {
    piano = Piano { sections: "A4:2 A5:1", tuning: :even, pace: 10m }
    list_piano(piano.sections)
    piano.sweep(0, name => if name == "A4.1" { -3.0 } else { 0.0 })
    expect work_lines() == ["work repair=0 move=0 stuck=0 unchecked=1"]
  })
}

test "a unison of unequal stiffness is stuck, and the rest is still tuned" {
  with_server(() => {
    list_piano("A2:2 A4:2")
    for index, string in workshop.strings("A2:2 A4:2") {
      cents = if "{string}" == "A4.2" { 5.0 } else { 0.0 }
      stiffness = if "{string}" == "A2.2" { 0.0002 } else { 0.0001 }
      peaks = workshop.partials(string.note, cents, stiffness, 10)
      strike("{string}", morning(0) + 10s * index, peaks)
    }

    expect work_lines() == [
      "work repair=0 move=1 stuck=1 unchecked=0",
      "move A4.2 cents=-5.00",
      "stuck unison 6:6 A2 A2",
    ]
  })
}

test "a slipping string is the one to move, until the strike that shows its slip is withdrawn" {
  with_server(() => {
    piano = Piano { sections: "A4:2 A#4:3", tuning: :even }
    list_piano(piano.sections)
    for day, cents in [5.0, -3.0] {
      piano.sweep(day, name => if name == "A4.1" { cents } else { 0.0 })
    }

    expect work_lines()
      == ["work repair=1 move=1 stuck=0 unchecked=0", "repair A4.1", "move A4.1 cents=3.00"]
    expect send("tuner", "WITHDRAW p1 A4.1 {morning(0)}") == "OK"
    expect work_lines() == ["work repair=0 move=1 stuck=0 unchecked=0", "move A4.2 cents=-3.00"]
  })
}

test "a work list that's asked for during a retuning sees all of it or none" {
  with_server(() => {
    _ = run_demo()
    before = send("inspector", "WORK demo")
    replies = send_at_once(["WORK demo", "RETUNE demo 2027-01-05T12:00:00Z D4.1 A4.1", "WORK demo"])
    after = "OK lines=1\nwork repair=0 move=0 stuck=0 unchecked=2"
    expect replies[1] == "OK" and send("inspector", "WORK demo") == after
    for reply in [replies[0], replies[2]] { expect reply == before or reply == after }
  })
}

test "a client without a good token is cut off, and its requests aren't run" {
  with_server(() => {
    reply = write_bytes("stranger", each("", "AUTH\n", "AUTH guess\n") + "PIANO p1 A4:1\n", 10s)
    expect reply.bytes() == "ERR not_signed_in\n" and reply.is_closed()
    sign_in(["inspector"])
    expect send("inspector", "REPORT p1") == "ERR unknown_piano"
  })
}

test "a line that isn't a command, or is too long, closes the connection" {
  with_server(() => {
    sign_in(["stranger", "rambler"])
    stranger = write_bytes("stranger", "HELLO\nPIANO p1 A0-C8:1\n", 1s)
    expect stranger.bytes() == "ERR unknown_command\n" and stranger.is_closed()

    rambler = write_bytes("rambler", "PIANO ".repeat(1_000), 1s)
    expect rambler.bytes() == "ERR line_too_long\n" and rambler.is_closed()
  })
}

test "a shutdown doesn't wait for an idle client" {
  with_server(() => {
    list_piano("A0-C8:1")
    since = checkpoint()
    send_sigterm()
    expect since.exit_codes() == [0]
    elapsed_ms = checkpoint().at - since.at
    expect elapsed_ms < 1000
  })
}
