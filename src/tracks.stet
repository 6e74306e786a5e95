// What's known of a string since it was last retuned. Beats and drift are worked out from tracks
// alone, so neither can reach back across a retuning.
import ./keyboard { StringId }
import ./overtones { Cents, Tone }

// Different strings are compared only by strikes this close in time, since the whole piano moves.
const comparison_window = 1h

pub fn are_together(a: Moment, b: Moment) -> Bool {
  -comparison_window <= a - b <= comparison_window
}

// It moves within that hour too, by up to 20 cents. A smaller difference between two strings may
// only show that they were struck at different times, so nothing is blamed for it.
const time_to_drift_a_cent = 3m

pub fn could_drift(cents: Cents, time: Duration) -> Bool {
  time_to_drift_a_cent / 100 * cents.units <= time
}

pub data Reading { at: Moment, tone: Tone }

pub type Track {
  pub readonly string: StringId,
  pub readonly retuned_at: Moment?,
  pub readonly readings: List<Reading> = [],  // The usable strikes, oldest first.
  pub readonly latest: Reading? = none,       // The newest strike, if that was usable.
}
  claim if @retuned_at is some(retuned_at) {
    every reading in @readings { reading.at > retuned_at }
  }
  claim every later in 0..@readings.size {
    every earlier in 0..later { @readings[earlier].at < @readings[later].at }
  }
  claim if @latest is some(reading) { @readings.last() == reading }

pub fn Track.new(string: StringId, retuned_at: Moment?) -> Track { Track { string, retuned_at } }

// Add strikes oldest first, with no tone for one that was unusable. The string may have broken, so
// an earlier reading doesn't stand in for that one.
pub fn Track.add_strike(edit self, at: Moment, heard: Tone?) {
  require if @readings.last() is some(newest) { newest.at < at }
  claim @string == old @string and @retuned_at == old @retuned_at

  spec counts = if (old @retuned_at) is some(retuned_at) { retuned_at < at }
  spec reading = heard.map(tone => Reading { at, tone })
  claim @latest == if counts { reading } else { old @latest }
  claim @readings
    == if counts and reading is some(added) { old @readings + [added] } else { old @readings }

  // A strike at the very moment of a retuning could be on either side of it, so it doesn't count.
  if @retuned_at is some(retuned_at) and at <= retuned_at { return }
  match heard {
    some(tone) => {
      @readings.push(Reading { at, tone })
      @latest = Reading { at, tone }
    }
    none => @latest = none
  }
}

// Returns the reading to compare with another string's, which was struck at that time.
pub fn Track.reading_near(self, at: Moment) -> Reading? {
  claim if result is some(reading) { @readings.has(reading) and -1h <= at - reading.at <= 1h }

  // It finds one if there is one, and none is nearer.
  claim every other in @readings {
    if -1h <= at - other.at <= 1h {
      result is some(reading) and (at - reading.at).abs() <= (at - other.at).abs()
    }
  }

  next = @readings.partition_point(reading => reading.at < at)
  either_side = @readings[max(next - 1, 0)..].first_items(2)
  nearest = try either_side.min_by(reading => max(reading.at - at, at - reading.at))
  if are_together(at, nearest.at) { nearest } else { none }
}
