// Tests of WORK.
import server/scenarios
import ../workshop { morning }
import ./demo { run_demo }
import ./reading { clean_report }
import ./rig { Piano, grand, list_piano, strike }
import ./server { cut_power_and_restart, send, send_at_once, with_server }

with scenarios

const even_grand = Piano { ..grand, tuning: :even }

fn work_lines() -> List<Text> {
  lines = send("tuner", "WORK p1").lines().map(line => "{line}")
  expect lines[0] == "OK lines={lines.size - 1}"
  copy lines[1..]
}

test "the demo's work list is the same when it's asked for again, or after a restart" {
  with_server(() => {
    report = run_demo()
    list = """
      OK lines=3
      work repair=1 move=1 stuck=0 unchecked=0
      repair A4.1
      move A4.1 cents=6.92
      """
    for _ in 0..2 { expect send("inspector", "WORK demo") == list }
    expect send("inspector", "WORK other") == "ERR unknown_piano"
    expect send("inspector", "WORK de/mo") == "ERR bad_serial"
    expect send("inspector", "WORK") == "ERR bad_arguments"
    expect send("inspector", "WORK demo A4.1") == "ERR bad_arguments"
    cut_power_and_restart()
    expect send("after", "WORK demo") == list
    expect send("after", "REPORT demo") == report
  })
}

test "a piano with one string needs no work" {
  with_server(() => {
    list_piano("A4:1")
    expect work_lines() == ["work repair=0 move=0 stuck=0 unchecked=0"]
  })
}

test "a grand that falls as one needs no work" {
  with_server(() => {
    even_grand.let_fall(even_grand.sections, 40.0)
    expect work_lines() == ["work repair=0 move=0 stuck=0 unchecked=0"]
  })
}

test "loose strings that aren't rough yet are repaired, and not moved" {
  with_server(() => {
    even_grand.let_fall("C6-D6:3", 2.5)
    expect work_lines()[0] == "work repair=9 move=0 stuck=0 unchecked=0"
    expect work_lines()[1..] == workshop.strings("C6-D6:3").map(string => "repair {string}")
  })
}

test "a grand with one flat string passes after the tuner's round" {
  with_server(() => {
    list_piano(even_grand.sections)
    even_grand.sweep(0, _ => 0.0)
    even_grand.sweep(1, name => if name == "C4.2" { -9.0 } else { 0.0 })
    [counts, repair, move] = work_lines() else panic("there should be three lines")
    expect counts == "work repair=1 move=1 stuck=0 unchecked=0" and repair == "repair C4.2"
    cents = move.strip_prefix("move C4.2 cents=")?.to_float() else panic("C4.2 should move")
    expect 8.0 <= cents <= 10.0

    expect send("tuner", "RETUNE p1 {morning(1) + 3h} C4.2") == "OK"
    expect work_lines() == ["work repair=0 move=0 stuck=0 unchecked=9"]
    for day in [2, 3] {
      even_grand.sweep(day, name => if name == "C4.2" { cents - 9.0 } else { 0.0 })
    }

    expect send("tuner", "REPORT p1") == clean_report
  })
}

test "a string with no rough pair follows one that has to move" {
  with_server(() => {
    octaves = Piano { sections: "F4:1 F5:1 F6:1 F7:1", tuning: :even }
    list_piano(octaves.sections)
    octaves.sweep(0, name => if name is "F6.1" | "F7.1" { -9.0 } else { 0.0 })
    expect work_lines() == [
      "work repair=0 move=2 stuck=0 unchecked=0",
      "move F6.1 cents=9.26",
      "move F7.1 cents=9.52",
    ]
  })
}

test "of a rough unison, the string that disagrees with the octave moves" {
  (cents, move) = each((-3.0, "move A4.1 cents=3.00"), (3.0, "move A4.1 cents=-3.00"))
  with_server(() => {
    piano = Piano { sections: "A4:2 A5:1", tuning: :even }
    list_piano(piano.sections)
    piano.sweep(0, name => if name == "A4.1" { cents } else { 0.0 })
    expect work_lines() == ["work repair=0 move=1 stuck=0 unchecked=0", move]
  })
}

test "nothing moves for an error that the piano's movement could explain" {
  with_server(() => {
    piano = Piano { sections: "A4:2 A5:1", tuning: :even, pace: 10m }
    list_piano(piano.sections)
    piano.sweep(0, name => if name == "A4.1" { -3.0 } else { 0.0 })
    expect work_lines() == ["work repair=0 move=0 stuck=0 unchecked=1"]
  })
}

test "a unison of unequal stiffness is stuck, and the rest is still tuned" {
  with_server(() => {
    list_piano("A2:2 A4:2")
    for index, string in workshop.strings("A2:2 A4:2") {
      cents = if "{string}" == "A4.2" { 5.0 } else { 0.0 }
      stiffness = if "{string}" == "A2.2" { 0.0002 } else { 0.0001 }
      peaks = workshop.partials(string.note, cents, stiffness, 10)
      strike("{string}", morning(0) + 10s * index, peaks)
    }

    expect work_lines() == [
      "work repair=0 move=1 stuck=1 unchecked=0",
      "move A4.2 cents=-5.00",
      "stuck unison 6:6 A2 A2",
    ]
  })
}

test "a slipping string is the one to move, until the strike that shows its slip is withdrawn" {
  with_server(() => {
    piano = Piano { sections: "A4:2 A#4:3", tuning: :even }
    list_piano(piano.sections)
    for day, cents in [5.0, -3.0] {
      piano.sweep(day, name => if name == "A4.1" { cents } else { 0.0 })
    }

    expect work_lines()
      == ["work repair=1 move=1 stuck=0 unchecked=0", "repair A4.1", "move A4.1 cents=3.00"]
    expect send("tuner", "WITHDRAW p1 A4.1 {morning(0)}") == "OK"
    expect work_lines() == ["work repair=0 move=1 stuck=0 unchecked=0", "move A4.2 cents=-3.00"]
  })
}

test "a work list that's asked for during a retuning sees all of it or none" {
  with_server(() => {
    _ = run_demo()
    before = send("inspector", "WORK demo")
    replies = send_at_once(["WORK demo", "RETUNE demo 2027-01-05T12:00:00Z D4.1 A4.1", "WORK demo"])
    after = "OK lines=1\nwork repair=0 move=0 stuck=0 unchecked=2"
    expect replies[1] == "OK" and send("inspector", "WORK demo") == after
    for reply in [replies[0], replies[2]] { expect reply == before or reply == after }
  })
}
