const a4 = StringId { note: 69, position: 1 }
const silence = Strike { peaks: [], measurement: none }

fn hour(number: Int) -> Moment { Moment.epoch() + 1h * number }

test "a string's quota stops new strikes, but not a retry" {
  var state = State {}
  state.add_piano("p1", [a4])
  for number in 0..400 { state.add_strike("p1", a4, hour(number), silence, hour(999)) }
  expect state.add_strike("p1", a4, hour(400), silence, hour(999)) fails :too_many_strikes
  expect state.add_strike("p1", a4, hour(399), silence, hour(999)) succeeds
}
