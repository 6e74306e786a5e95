// Tests of what STRIKE makes of particular peaks. ../fitting.tests tries the fit on many more.
import server/rules
import server/saved_state
import server/saved_state_disk
import server/scenarios
import ../fitting { Measurement }
import ../main
import ../protocol
import ../state { Strike, database }
import ../workshop { morning }
import ./rig { list_piano, new_year }
import ./server { send, sign_in, with_program, with_server }

with scenarios

// Expects that reply to a strike of a new piano's only string.
fn expect_reply(note: Str, peaks: Str, reply: Str) {
  with_server(() => {
    list_piano("{note}:1")
    expect send("rig", "STRIKE p1 {note}.1 {new_year} {peaks}") == reply
    expect send("tuner", "REPORT p1").contains("\nunmeasured {note}.1") == (reply == "OK unusable")
  })
}

// The edges of the fit

test "a string is usable up to 200 cents from its note" {
  (peaks, reply) = each(
    (
      "493.85 988.75 1485.70 1985.76",
      "OK usable hz=493.85 cents=199.89 stiffness=0.00070095 partials=4 strays=0",
    ),
    ("493.91 988.86 1485.88 1985.99", "OK unusable"),
  )
  expect_reply("A4", peaks, reply)
}

test "a limp treble string needs enough partials to stretch by over 3 cents" {
  five = "1046.50 2093.32 3140.76 4189.15 5238.79"
  (peaks, reply) = each(
    (five, "OK unusable"),
    ("{five} 6289.99", "OK usable hz=1046.50 cents=0.00 stiffness=0.00010007 partials=6 strays=0"),
  )
  expect_reply("C6", peaks, reply)
}

// Hum

const patchy_hum = "119.96 239.89 479.85 599.68 719.85 959.74"

test "hum that lacks a harmonic is unusable" {
  (note, peaks) = each(
    ("B3", patchy_hum),
    ("G3", "99.98 199.95 399.95 499.9 599.95 800.02"),
    ("C#3", "49.99 99.98 150.00 249.99 300.01 399.98 450.00 499.97 600.06"),
  )
  expect_reply(note, peaks, "OK unusable")
}

test "it takes one harmonic in between to give hum away" {
  even = "239.89 479.85 719.85 959.74"
  (peaks, reply) = each(
    (even, "OK usable hz=239.91 cents=-50.03 stiffness=0.00002262 partials=4 strays=0"),
    ("{even} 119.96", "OK unusable"),
  )
  expect_reply("B3", peaks, reply)
}

test "a string is measured beside hum that lacks a harmonic" {
  expect_reply(
    "B3",
    "246.94 494.10 741.69 989.92 1239.02 1489.18 {patchy_hum}",
    "OK usable hz=246.94 cents=0.00 stiffness=0.00029144 partials=6 strays=6",
  )
}

test "a string is measured at such hum's pitch" {
  expect_reply(
    "B3",
    "240.00 480.21 720.84 962.10 1204.19 1447.32 1691.70 1937.54",
    "OK usable hz=240.00 cents=-49.36 stiffness=0.00029131 partials=8 strays=0",
  )
}

// A lower key

const e4_peaks = "329.66 659.77 990.78 1323.12 1657.25 1993.59 2332.59 2674.67"
const e5_peaks = "660.18 1323.04 1991.26 2667.47 3354.24"
const e5_fit = "usable hz=660.18 cents=2.42 stiffness=0.00135953 partials=5"

test "the key an octave below is unusable, even without one of its odd partials" {
  missing = each("none", "990.78 ", "1657.25 ", "2332.59 ")
  expect_reply("E5", e4_peaks.replace(missing, ""), "OK unusable")
}

test "it takes two odd partials to give the octave below away" {
  one_odd = "329.66 659.77 1323.12 1993.59 2674.67"
  (peaks, reply) = each(
    (one_odd, "OK usable hz=659.77 cents=1.35 stiffness=0.00181342 partials=4 strays=1"),
    ("{one_odd} 990.78", "OK unusable"),
  )
  expect_reply("E5", peaks, reply)
}

test "a key that lacks an odd partial is still measured as itself" {
  expect_reply(
    "E4",
    e4_peaks.replace("990.78 ", ""),
    "OK usable hz=329.66 cents=0.18 stiffness=0.00045341 partials=7 strays=0",
  )
}

test "one stray doesn't make an octave below" {
  expect_reply("E5", "{e5_peaks} {each("329.66", "990.78")}", "OK {e5_fit} strays=1")
}

// Distortion and phantoms

test "a microphone's distortion isn't measured in a treble string's place" {
  (note, peaks, reply) = each(
    (
      "C7",
      "2109.41 4273.04 6541.38 4219.02 6328.73",
      "OK usable hz=2109.49 cents=13.58 stiffness=0.00863194 partials=3 strays=2",
    ),
    (
      "G6",
      "1567.49 3156.95 4786.66 3134.90 4703.50",
      "OK usable hz=1567.66 cents=-0.36 stiffness=0.00452478 partials=3 strays=2",
    ),
    ("C7", "2109.41 4219.02 6328.73", "OK unusable"),
  )
  expect_reply(note, peaks, reply)
}

const e5_with_sums = "{e5_peaks} 1983.22 2651.44 3327.65 4014.42"

test "the sums of the first partial and each other aren't measured in the string's place" {
  (note, peaks, fit) = each(
    ("E5", e5_with_sums, e5_fit),
    (
      "C#5",
      "559.13 1120.15 1685.19 2256.87 2835.79 1679.42 2244.60 2815.94 3395.29",
      "usable hz=559.09 cents=14.68 stiffness=0.00121554 partials=5",
    ),
  )
  expect_reply(note, peaks, "OK {fit} strays=4")
}

test "those sums don't make up for a string's missing partials" {
  expect_reply("E5", "660.18 1323.04 1991.26 1983.22 2651.44", "OK unusable")
}

// Sounds that an earlier release fitted differently

const mains_hum = "59.99 119.99 179.99 240 300.03 360.06"

// Strikes of p1 on the first morning, with what earlier releases made of them.
fn earlier_strikes() -> List<(Text, Text, Measurement?)> {
  [
    ("A#1.1", mains_hum, Measurement { tone: workshop.tone(50.40, 0.00001809), partials: 6 }),
    ("B3.1", patchy_hum, Measurement { tone: workshop.tone(-50.03, 0.00002262), partials: 4 }),
    ("E5.1", e5_with_sums, none),
  ]
}

fn store_earlier_strikes() {
  with saved_state.Store = saved_state_disk.open(database) {
    for (name, words, measurement) in earlier_strikes() {
      request = protocol.parse("STRIKE p1 {name} {morning(0)} {words}")
      :strike(serial, string, at, peaks) = request else panic("it's a strike")
      database.change(rules.no_caller(), (state, tx) => {
        state.add_piano(serial, workshop.strings("A#1:1 B3:1 E5:1"))
        _ = state.add_strike(serial, string, at, Strike { peaks, measurement }, tx.now)
      })
    }

    database.close()
  }
}

fn upgraded_main() -> u8 {
  store_earlier_strikes() catch _ { panic("the earlier strikes weren't stored") }
  main.main()
}

test "after an upgrade, a repeated strike gets its first reply, even once it's withdrawn" {
  (string, peaks, first_fit, new_fit) = each(
    (
      "A#1.1",
      mains_hum,
      "usable hz=59.99 cents=50.40 stiffness=0.00001809 partials=6 strays=0",
      "unusable",
    ),
    (
      "B3.1",
      patchy_hum,
      "usable hz=239.91 cents=-50.03 stiffness=0.00002262 partials=4 strays=2",
      "unusable",
    ),
    ("E5.1", e5_with_sums, "unusable", "{e5_fit} strays=4"),
  )
  with_program(upgraded_main, () => {
    sign_in(["rig"])
    request = "STRIKE p1 {string} {morning(0)} {peaks}"
    expect send("rig", request) == "OK {first_fit}"
    expect send("rig", "HISTORY p1 {string}")
      == "OK lines=1\n{morning(0)} {first_fit} peaks={peaks.replace(" ", ",")}"
    expect send("rig", "{request} 5000") == "ERR conflict"
    expect send("rig", "STRIKE p1 {string} {morning(0) + 1m} {peaks}") == "OK {new_fit}"
    expect send("rig", "WITHDRAW p1 {string} {morning(0)}") == "OK"
    expect send("rig", request) == "OK {first_fit}"
  })
}
