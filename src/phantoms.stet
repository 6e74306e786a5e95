// A string also sounds at the sums of its partials. Those phantoms make a limper series that shares
// its lowest partials, and can be the fuller of the two.
import ./overtones { cents_between }
import ./series { Partial, Series }

const close_cents = 0.5    // Most of a string's own partials are this near its curve.
const phantom_cents = 1.0  // A phantom is this near where it's expected.

// Whether the suspect is mostly the phantoms of that source.
pub fn is_source_of(source: Series, suspect: Series) -> Bool {
  if source.has_enough() {
    return accounts_for(source, suspect, number => all_expected_at(source, number))
  }

  // A series that's too short to measure is weaker evidence. A few of the suspect's own partials
  // can look stiffer than the whole, by the rig's errors, so it needs a peak of its own. And one
  // stray can make it, so it only answers for the sums of what was heard.
  source.partials.any(partial => not suspect.partials.has(partial))
    and accounts_for(source, suspect, number => heard_sums_at(source, number))
}

// Counts the peaks that are phantoms among the low partials, and too far off to pass for them.
pub fn count_among(source: Series, peaks: [F64]) -> Size {
  require source.has_enough()

  register = source.register()
  numbers = List.filled_by(register.window, index => index + 1)
  peaks.count(hz => {
    is_apart = numbers.all(number => {
      cents_between(source.heard_or_predicted_hz(number), hz).abs() > register.tolerance_cents
    })

    is_apart and numbers.any(number => is_at_any(all_expected_at(source, number), hz))
  })
}

// `expected_at` lists the source's phantoms that could be taken for the partial of that number.
fn accounts_for(source: Series, suspect: Series, expected_at: fn(Int) -> List<F64>) -> Bool {
  // A series that bends to reach a stray looks stiffer too, but it passes few of its peaks closely.
  close = source.partials.count(partial => source.curve.cents_from(partial) <= close_cents)
  if 2 * close <= source.partials.size { return false }

  // Phantoms branch off from their source, which a flatter string of the same key doesn't.
  lowest = suspect.partials[0]
  if not source.partials.has(lowest) and not is_at_any(expected_at(lowest.number), lowest.hz) {
    return false
  }

  tolerance = source.register().tolerance_cents
  apart = suspect.partials.filter(partial => source.curve.cents_from(partial) > tolerance)
  explained = apart.count(partial => is_at_any(expected_at(partial.number), partial.hz))
  explained >= 2 and 2 * explained > apart.size
}

// The sums of two partials whose numbers add up to that one, and that multiple of the first. One of
// the two may be in a hole of the series.
fn all_expected_at(source: Series, number: Int) -> List<F64> {
  var expected = source.partials.filter_map(partial => {
    other = number - partial.number
    if not 1 <= other <= source.last_number() { return none }
    partial.hz + source.heard_or_predicted_hz(other)
  })

  if number > 1 { expected.push(source.heard_or_predicted_hz(1) * F64(number)) }
  expected
}

fn heard_sums_at(source: Series, number: Int) -> List<F64> {
  source.partials.filter_map(partial => partial.hz + try source.heard_hz(number - partial.number))
}

fn is_at_any(expected: [F64], hz: F64) -> Bool {
  expected.any(phantom => cents_between(phantom, hz).abs() <= phantom_cents)
}
