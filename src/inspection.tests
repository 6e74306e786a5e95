import random
import ./workshop { in_step, morning }

const sections = "C4-G4:2"

test "a sound piano is incomplete until it has been struck on two days" {
  expect inspect(in_step(sections, [])).unmeasured.size == 16
  expect inspect(in_step(sections, [0.0])).unjudged.size == 16
  expect inspect(in_step(sections, List.filled(each(0, 1), 0.0))).verdict() == :incomplete
  expect inspect(in_step(sections, [0.0, 0.0])).verdict() == :passed
}

test "a string that falls silent holds the piano back until it sounds again" {
  var piano = in_step(sections, [0.0, 0.0])
  index = each(0..16)
  piano[index].add_strike(morning(1) + 1m, none)
  expect inspect(piano).verdict() == :incomplete
  expect inspect(piano).unmeasured == [piano[index].string]

  tone = piano[index].readings[0].tone
  piano[index].add_strike(morning(1) + 2m, tone)
  expect inspect(piano).verdict() == :passed
}

test "a string that's struck alone on a later day is neither blamed nor cleared" {
  var piano = in_step(sections, [0.0, 0.0])
  piano[0].add_strike(morning(2), workshop.tone(-30.0, 0.0003))
  expect inspect(piano).verdict() == :incomplete
  expect inspect(piano).unjudged == [piano[0].string]
}

test "a known fault fails a piano that's still incomplete" {
  var piano = in_step(sections, [0.0])
  piano[0].add_strike(morning(0) + 1m, workshop.tone(-30.0, 0.0003))
  expect inspect(piano).verdict() == :failed
}

test "a falling grand with one string struck again has no fault, and only that string is in doubt" {
  expect inspect(workshop.moving_grand(-4.0, "")).verdict() == :passed
  report = inspect(workshop.moving_grand(-4.0, "F#1.1"))
  expect report.verdict() == :incomplete
  expect report.unjudged.map(string => "{string}") == ["F#1.1"]
}

test "a piano that wanders all day has no fault, however it's struck and retuned" (seed: u64) {
  var rng = random.new(seed), weather: List<F64> = [0.0], rate = 0.0
  for minute in 0..3 * 24 * 60 {
    // It keeps one rate for 20 minutes, of up to 10 cents an hour, and stays within 50 cents.
    if minute % 20 == 0 { rate = (20.0 * rng.float() - 10.0) / 60.0 }
    weather.push((weather[minute] + rate).clamp(-50.0, 50.0))
  }

  piano = workshop.strings("C4-C5:2").map(string => {
    retuned_at = morning(0) + 1m * rng.between(-3_000, 1_500)
    minutes = List.filled_by(6, index => index / 2 * 24 * 60 + rng.below(100))
    strikes = Set.of(minutes).keys().sorted().map(minute => {
      at = morning(0) + 1m * minute
      (at, weather[minute] + 0.48 * rng.float() + if at <= retuned_at { 25.0 } else { 0.0 })
    })

    workshop.track(string, strikes, retuned_at)
  })

  expect inspect(piano).verdict() != :failed
}
