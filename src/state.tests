import ./history

const a4 = StringId { note: 69, position: 1 }
const silence = Strike { peaks: [], measurement: none }

fn hour(number: Int) -> Moment { Moment.epoch() + 1h * number }

test "a string's quota stops new strikes, but not a retry" {
  var state = State {}
  state.add_piano("p1", [a4])
  for number in 0..400 {
    _ = state.add_strike("p1", a4, hour(number), silence, hour(999))
  }

  state.withdraw("p1", a4, hour(0))  // It still counts.
  expect state.add_strike("p1", a4, hour(400), silence, hour(999)) fails :too_many_strikes
  expect state.add_strike("p1", a4, hour(399), silence, hour(999)) succeeds
}

const b4 = StringId { note: 71, position: 1 }

fn sounded() -> Strike {
  peaks: List<Hertz> = [440.0, 880.923, 1323.688, 1769.209]
  Strike { peaks, measurement: fitting.measure(69, peaks) }
}

type Hour = Int where 0 <= it <= 7
type Event = strike(Hour) | retune(Hour) | retune_all(Hour) | retune_other(Hour)

test "in any order of arrival, a track begins after every retuning" (events: List<Event>) {
  var state = State {}
  state.add_piano("p1", [a4, b4])
  var struck = Set<Int>(), retuned = List<Int>()
  for event in events {
    match event {
      :strike(at) => {
        // The strikes at odd hours are unusable.
        _ = state.add_strike(
          "p1",
          a4,
          hour(at),
          if at % 2 == 0 { sounded() } else { silence },
          hour(9),
        )
        struck.add(at)
      }
      :retune(at) => {
        state.retune("p1", :strings([a4]), hour(at), hour(9))
        retuned.push(at)
      }
      :retune_all(at) => {
        state.retune("p1", :whole_piano, hour(at), hour(9))
        retuned.push(at)
      }
      :retune_other(at) => state.retune("p1", :strings([b4]), hour(at), hour(9))
    }
  }

  current = struck.keys().sorted().filter(at => retuned.all(retuning => retuning < at))
  track = state.tracks_of("p1")[0]
  expect track.readings.map(reading => reading.at) == current.filter(at => at % 2 == 0).map(hour)
  expect track.latest?.at == current.last_items(1).filter(at => at % 2 == 0).map(hour).first()
}

test "every retuning of a string is kept once, in any order of arrival" (hours: List<Hour>) {
  var state = State {}
  for serial in ["p1", "p10"] { state.add_piano(serial, [a4, b4]) }
  state.retune("p1", :strings([b4]), hour(8), hour(9))
  state.retune("p10", :whole_piano, hour(8), hour(9))
  for at in hours { state.retune("p1", :strings([a4]), hour(at), hour(9)) }
  times = Set.of(hours).keys().sorted().map(at => hour(at))
  expect state.retunings_of("p1", a4) == KnownRetunings { times, forgotten_until: none }
}

test "what an earlier version forgot stays forgotten, and no more than that" (hours: List<Hour>) {
  var state = State {}
  state.add_piano("p1", [a4])
  state.retunings.put(("p1", a4), Retuning { at: hour(3) })
  for at in hours { state.retune("p1", :whole_piano, hour(at), hour(9)) }
  expect state.retunings_of("p1", a4).forgotten_until == hour(3)
}

test "no fall is shown where an earlier version may have forgotten a retuning" {
  var state = State {}
  state.add_piano("p1", [a4])
  for day in 0..6 {
    _ = state.add_strike("p1", a4, hour(24 * day), sounded(), hour(999))
  }

  state.retunings.put(("p1", a4), Retuning { at: hour(each(24, 30)) })
  state.retune("p1", :whole_piano, hour(80), hour(999))
  expect history.entries_of(state, "p1", a4).map(entry => entry.fall is not none)
    == [false, false, false, true, false, true]
}

test "a piano doesn't see the strikes of one whose serial begins with its own" {
  var state = State {}
  state.add_piano("p1", [a4])
  state.add_piano("p10", [a4])
  _ = state.add_strike("p10", a4, hour(0), sounded(), hour(9))
  expect state.tracks_of("p1")[0].readings.is_empty()
}

test "a later strike of another string or piano doesn't let the newest be withdrawn" {
  var state = State {}
  for serial in ["p1", "p10"] { state.add_piano(serial, [a4, b4]) }
  _ = state.add_strike("p1", a4, hour(0), silence, hour(9))
  _ = state.add_strike("p1", b4, hour(1), silence, hour(9))
  _ = state.add_strike("p10", a4, hour(1), silence, hour(9))
  expect state.withdraw("p1", a4, hour(0)) fails :newest_strike
}

fn withdrawn(strike: Strike) -> Strike { Strike { ..strike, is_withdrawn: true } }

// Returns whether the rules allow a change to a piano with a retuning and three strikes, of which
// the first is withdrawn.
fn allows(change: fn(edit State)) -> Bool {
  var before = State {}
  before.pianos.put("p1", Piano { strings: [a4] })
  before.strikes.put(("p1", a4, hour(0)), withdrawn(silence))
  for at in [hour(1), hour(2)] { before.strikes.put(("p1", a4, at), silence) }
  before.retunings.put(("p1", a4), Retuning { at: hour(1) })
  before.retuning_times.put(("p1", a4, hour(1)), ())
  var after = copy before, tx = saved_state.fake_tx("", hour(9))
  change(edit after)
  saved_state.run_rules(before, after, edit tx)
  tx.broken_rule is none
}

test "the store refuses to change or remove a list" {
  expect not allows((edit state) => state.pianos.put("p1", Piano { strings: [b4] }))
  expect not allows((edit state) => state.pianos.remove("p1"))
}

test "the store refuses to change or remove a strike" {
  expect not allows((edit state) => state.strikes.put(("p1", a4, hour(1)), sounded()))
  expect not allows((edit state) => state.strikes.remove(("p1", a4, hour(1))))
}

test "the store lets a strike be withdrawn, but not the newest, nor altered or brought back" {
  expect allows((edit state) => state.strikes.put(("p1", a4, hour(1)), withdrawn(silence)))
  expect not allows(
    (edit state) => state.strikes.put(("p1", a4, hour(each(2, 3))), withdrawn(silence))
  )
  expect not allows((edit state) => state.strikes.put(("p1", a4, hour(1)), withdrawn(sounded())))
  expect not allows((edit state) => state.strikes.put(("p1", a4, hour(0)), silence))
  expect not allows((edit state) => state.strikes.remove(("p1", a4, hour(0))))
}

test "the store refuses to move a retuning back or remove it" {
  at = each(0, 2)
  expect allows((edit state) => state.retunings.put(("p1", a4), Retuning { at: hour(at) }))
    == (at == 2)
  expect not allows((edit state) => state.retunings.remove(("p1", a4)))
  expect not allows((edit state) => state.retuning_times.remove(("p1", a4, hour(1))))
}
