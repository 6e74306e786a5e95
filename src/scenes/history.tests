// Tests of HISTORY. model.tests also checks its falls against a slow model.
import server/scenarios
import ../workshop { morning }
import ./demo { run_demo }
import ./reading { falls_in }
import ./rig { list_piano, strike }
import ./server { cut_power_and_restart, send, send_at_once, with_server }

with scenarios

// Each strike is a time since the first morning, and a pitch in cents.
fn strike_a4(strikes: [(Duration, F64)]) {
  for (time, cents) in strikes {
    strike("A4.1", morning(0) + time, workshop.partials(69, cents, 0.0007, 10))
  }
}

fn a4_falls() -> List<Text> { falls_in(send("tuner", "HISTORY p1 A4.1")) }

test "the demo's history shows its falls, after a restart too, and changes nothing" {
  with_server(() => {
    report = run_demo()
    list = send("inspector", "WORK demo")
    history = send("inspector", "HISTORY demo A4.1")
    expect history.lines()[2]
      == "2027-01-05T08:00:30.000Z usable hz=437.47 cents=-9.99 stiffness=0.00069910 partials=4"
        + " strays=2 fell=9.99 days=1.0 peaks=60,437.47,875.85,1100,1316.07,1759.02"
    expect falls_in(history) == ["", "fell=9.99 days=1.0"]
    cut_power_and_restart()
    expect send("after", "HISTORY demo A4.1") == history
    expect falls_in(send("after", "HISTORY demo D4.1")) == ["", "fell=4.01 days=1.0"]
    expect send("after", "REPORT demo") == report and send("after", "WORK demo") == list
  })
}

test "a history shows a string settling, in whichever order its strikes arrived" {
  strikes = [(0h, 0.0), (24h, -4.0), (48h, -6.0), (72h, -6.0), (108h, -5.5)]
  is_newest_first = each(false, true)
  with_server(() => {
    list_piano("A4:1")
    if is_newest_first { strike_a4(strikes.reversed()) } else { strike_a4(strikes) }
    expect a4_falls() == [
      "",
      "fell=4.00 days=1.0",
      "fell=2.00 days=1.0",
      "fell=0.00 days=1.0",
      "fell=-0.50 days=1.5",
    ]
  })
}

test "a fall takes 12 hours, to the second" {
  with_server(() => {
    list_piano("A4:1")
    strike_a4([(0h, 0.0), (12h - 1s, -1.0), (12h, -2.0), (24h, -3.0)])
    expect a4_falls() == ["", "", "fell=2.00 days=0.5", "fell=1.00 days=0.5"]
  })
}

test "a second strike in one sweep is compared with the day before" {
  with_server(() => {
    list_piano("A4:1")
    strike_a4([(0h, 0.0), (24h, -3.0), (24h + 1m, -3.2), (48h, -5.0)])
    expect a4_falls() == ["", "fell=3.00 days=1.0", "fell=3.20 days=1.0", "fell=1.80 days=1.0"]
  })
}

test "a fall passes over an unusable strike" {
  with_server(() => {
    list_piano("A4:1")
    strike_a4([(0h, 0.0), (48h, -5.0)])
    expect send("rig", "STRIKE p1 A4.1 {morning(1)}") == "OK unusable"
    expect a4_falls() == ["", "", "fell=5.00 days=2.0"]
  })
}

test "a fall passes over a withdrawn strike" {
  with_server(() => {
    list_piano("A4:1")
    strike_a4([(0h, 0.0), (24h, 100.0), (48h, -2.0)])
    expect a4_falls() == ["", "fell=-100.00 days=1.0", "fell=102.00 days=1.0"]
    expect send("tuner", "WITHDRAW p1 A4.1 {morning(1)}") == "OK"
    expect a4_falls() == ["", "", "fell=2.00 days=2.0"]
    expect send("tuner", "HISTORY p1 A4.1").lines()[2].ends_with(" withdrawn")
    expect send("tuner", "WITHDRAW p1 A4.1 {morning(0)}") == "OK"
    expect a4_falls() == ["", "", ""]
  })
}

test "the longest history has a fall on every line but the first" {
  with_server(() => {
    list_piano("A4:1")
    strike_a4(List.filled_by(400, day => (24h * (day - 400), -0.1 * F64(day))))
    expect a4_falls()[0] == "" and a4_falls()[1..] == List.filled(399, "fell=0.10 days=1.0")
  })
}

test "no fall is shown across any of a string's retunings, but those between them are" {
  // The first is at the very time of a strike, which counts as before it.
  retunings = each([24h, 80h], [80h, 24h])
  with_server(() => {
    list_piano("A4:2")
    strike_a4([(0h, 0.0), (24h, -8.0), (48h, 0.0), (72h, -4.0), (96h, 0.0), (120h, -1.0)])
    for time in retunings {
      expect send("tuner", "RETUNE p1 {morning(0) + time} ALL") == "OK"
    }

    expect send("tuner", "RETUNE p1 {morning(0) + 100h} A4.2") == "OK"
    cut_power_and_restart()
    expect falls_in(send("after", "HISTORY p1 A4.1"))
      == ["", "fell=8.00 days=1.0", "", "fell=4.00 days=1.0", "", "fell=1.00 days=1.0"]
  })
}

test "a bad request for a history is refused" {
  with_server(() => {
    list_piano("A4:2 A5:1")
    expect send("tuner", "HISTORY p1") == "ERR bad_arguments"
    expect send("tuner", "HISTORY p1 A4.1 x") == "ERR bad_arguments"
    expect send("tuner", "HISTORY p1 A4") == "ERR bad_string"
    expect send("tuner", "HISTORY p1 A4.3") == "ERR unlisted_string"
    expect send("tuner", "HISTORY q A4.1") == "ERR unknown_piano"
  })
}

test "when two tuners report at once, a history heeds them both" {
  with_server(() => {
    list_piano("A4:1")
    strike_a4([(0h, 0.0), (24h, -1.0), (48h, -3.0), (72h, -6.0)])
    replies =
      send_at_once(["RETUNE p1 {morning(2)} ALL", "RETUNE p1 {morning(0)} A4.1", "HISTORY p1 A4.1"])
    expect replies[..2] == ["OK", "OK"] and falls_in(replies[2])[2] == "fell=2.00 days=1.0"
    expect a4_falls() == ["", "", "fell=2.00 days=1.0", ""]
  })
}
