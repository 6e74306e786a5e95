import ./workshop { morning }

fn steady_piano(days: Size) -> List<Track> {
  strikes = List.filled_by(days, day => (morning(day), 0.0))
  workshop.strings("C4-G4:2").map(string => workshop.track(string, strikes))
}

test "a sound piano is incomplete until it has been struck on two days" {
  expect inspect(steady_piano(0)).unmeasured.size == 16
  expect inspect(steady_piano(1)).unjudged.size == 16
  expect inspect(steady_piano(each(0, 1))).verdict() == :incomplete
  expect inspect(steady_piano(2)).verdict() == :passed
}

test "a string that falls silent holds the piano back until it sounds again" {
  var piano = steady_piano(2)
  index = each(0..16)
  piano[index].add_strike(morning(1) + 1m, none)
  expect inspect(piano).verdict() == :incomplete
  expect inspect(piano).unmeasured == [piano[index].string]

  tone = piano[index].readings[0].tone
  piano[index].add_strike(morning(1) + 2m, tone)
  expect inspect(piano).verdict() == :passed
}

test "a string that's struck alone on a later day is neither blamed nor cleared" {
  var piano = steady_piano(2)
  piano[0].add_strike(morning(2), workshop.tone(-30.0, 0.0003))
  expect inspect(piano).verdict() == :incomplete
  expect inspect(piano).unjudged == [piano[0].string]
}

test "a known fault fails a piano that's still incomplete" {
  var piano = steady_piano(1)
  piano[0].add_strike(morning(0) + 1m, workshop.tone(-30.0, 0.0003))
  expect inspect(piano).verdict() == :failed
}

test "a falling grand with one string struck again has no fault, and only that string is in doubt" {
  expect inspect(workshop.moving_grand(-4.0, "")).verdict() == :passed
  report = inspect(workshop.moving_grand(-4.0, "F#1.1"))
  expect report.verdict() == :incomplete
  expect report.unjudged.map(string => "{string}") == ["F#1.1"]
}
