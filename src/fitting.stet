// Measures a string's pitch and stiffness from the peaks of one strike.
//
// series.stet finds every series of partials that a string could have made. This file chooses one,
// and decides whether to believe it, by the tests in false_sounds.stet and phantoms.stet.
import ./false_sounds { could_be_noise, is_from_rig, is_lower_key, is_rivaled_by }
import ./keyboard { Note }
import ./overtones { Tone }
import ./phantoms
import ./series { Series, fullest }

const max_steps_to_source = 3

pub type Hertz = F64 where 1.0 <= it <= 100_000.0

pub data Measurement { tone: Tone, partials: Size }

// Returns none if the strike is unusable.
pub fn measure(note: Note, peaks: [Hertz]) -> Measurement? {
  var distinct_peaks = peaks.sorted_by(hz => hz)
  distinct_peaks.dedup()

  best = try believed(series.find_all(note, distinct_peaks), distinct_peaks)
  Measurement { tone: try best.curve.tone(note), partials: best.partials.size }
}

// Returns the series that the struck string made, unless the peaks leave that in doubt.
fn believed(take candidates: List<Series>, peaks: [Hertz]) -> Series? {
  // A string can still be measured beside hum, distortion and its own phantoms, so those only lose.
  candidates.retain(candidate => not is_from_rig(candidate, peaks))
  fullest_enough = try fullest(candidates.filter(candidate => candidate.has_enough()))
  winner = traced_to_source(fullest_enough, candidates)

  // Any other doubt makes the strike unusable, and no runner-up may take the winner's place.
  if could_be_noise(winner, peaks) { return none }

  // Regrowing can change which peaks a series has, so it's tested again.
  best = try winner.regrown(peaks)
  is_in_doubt = is_from_rig(best, peaks)
    or could_be_noise(best, peaks)
    or is_lower_key(best, peaks)
    or candidates.any(other => is_rivaled_by(best, other))
  if is_in_doubt { none } else { best }
}

// If a series is phantoms, returns their source. That can take more than one step, since a series
// that mixes partials with phantoms can stand in between.
fn traced_to_source(take start: Series, candidates: [Series]) -> Series {
  var traced = start
  for _ in 0..max_steps_to_source {
    traced = fullest(candidates.filter(source => phantoms.is_source_of(source, traced))) else break
  }

  traced
}
