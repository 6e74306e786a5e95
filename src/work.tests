import random
import ./workshop { morning }

// A piano that was struck all at once. Each string is at 0 cents unless it's named.
fn struck_once(sections: Str, cents_off: [(Str, F64)]) -> List<Track> {
  workshop.strings(sections).map(string => {
    cents = cents_off.first_where(((name, _)) => name == "{string}")?.1 else 0.0
    var track = Track(string, none)
    track.add_strike(morning(0), workshop.tone(cents, 0.0001))
    track
  })
}

fn moves_for(piano: [Track]) -> List<Text> {
  list_for(piano).moves.map((string, cents) => "{string} {cents}")
}

test "of two notes that disagree, the one nearer to E4 stays, and then the lower" {
  expect moves_for(struck_once("C3:1 C4:1", [("C4.1", 10.0)])) == ["C3.1 8.96"]
  expect moves_for(struck_once("F4:1 F5:1", [("F4.1", 10.0)])) == ["F5.1 10.26"]
  expect moves_for(struck_once("A#3:1 A#4:1", [("A#3.1", 10.0)])) == ["A#4.1 11.04"]
}

test "a string that's alone, unmeasured or struck at another time doesn't move" {
  var piano = struck_once("A4:4 C8:1", [("A4.2", 5.0), ("A4.3", 30.0), ("C8.1", -80.0)])
  piano[2].add_strike(morning(0) + 1m, none)
  piano[3].add_strike(morning(0) + 61m, workshop.tone(-30.0, 0.0001))
  expect moves_for(piano) == ["A4.2 -5.00"]
}

test "a pair that the piano's movement might explain is left as it is, even in a rough interval" {
  var piano = struck_once("A4:3", [("A4.2", 5.0)])
  piano[2].add_strike(morning(0) + 1h, workshop.tone(-9.0, 0.0001))
  expect moves_for(piano) == ["A4.2 -5.00"]
}

test "a piano that was tuned by ear needs no work, however far all of it has drifted" {
  drift = each(0.0, -40.0, 15.0)
  strikes = [(morning(0), 0.0), (morning(1), drift)]
  work = list_for(workshop.strings(workshop.grand).map(string => workshop.track(string, strikes)))
  expect work == Work { repairs: [], moves: Moves(), stuck: [], unchecked: 0 }
}
