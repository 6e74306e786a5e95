// The terms that claims use for what's stored.
part of state

pub spec fn State.has_piano(self, serial: Serial) -> Bool { @pianos.row(serial) is not none }

pub spec fn State.is_listed(self, serial: Serial, string: StringId) -> Bool {
  @pianos.row(serial) is some(piano) and piano.strings.has(string)
}

pub spec fn State.retuned_at(self, serial: Serial, string: StringId) -> Moment? {
  @retunings.row((serial, string))?.at
}

// A retuning is recorded for that time, or an earlier version may have forgotten one.
pub spec fn State.may_be_retuned_at(self, serial: Serial, string: StringId, at: Moment) -> Bool {
  @retuning_times.row((serial, string, at)) is not none
    or (@retunings.row((serial, string)) is some(latest) and match latest.kept {
      :latest => at <= latest.at
      :all_after(time) => at <= time
      :all => false
    })
}

pub spec fn State.strike_at(self, serial: Serial, string: StringId, at: Moment) -> Strike? {
  @strikes.row((serial, string, at))
}

// What was heard of a string at that time, unless it's unusable, withdrawn or before a retuning.
pub spec fn State.reading_at(self, serial: Serial, string: StringId, at: Moment) -> Reading? {
  strike = try @strikes.row((serial, string, at))
  measurement = try strike.measurement
  if strike.is_withdrawn { return none }
  if @retuned_at(serial, string) is some(retuning) and at <= retuning { return none }
  Reading { at, tone: measurement.tone }
}

pub spec fn State.is_newest_strike(self, serial: Serial, string: StringId, at: Moment) -> Bool {
  @strikes.row((serial, string, at)) is not none and every later: Moment {
    if later > at { @strikes.row((serial, string, later)) is none }
  }
}

// These are all of the string's strikes and no others, oldest first.
pub spec fn State.are_stored_strikes(
  self,
  serial: Serial,
  string: StringId,
  strikes: [(Moment, Strike)],
) -> Bool {
  (every (at, strike) in strikes { identical(@strike_at(serial, string, at), some(strike)) })
    and (every j in 0..strikes.size {
      every i in 0..j { strikes[i].0 < strikes[j].0 }
    })
    and every at: Moment {
      if @strike_at(serial, string, at) is not none {
        any (time, _) in strikes { time == at }
      }
    }
}

// The track has all of its own string's readings and no others, and its latest is the newest
// strike.
pub spec fn State.is_stored_track(self, serial: Serial, track: Track) -> Bool {
  string = track.string
  track.retuned_at == @retuned_at(serial, string)
    and every reading in track.readings { @reading_at(serial, string, reading.at) == reading }
    and every at: Moment {
      if @reading_at(serial, string, at) is some(reading) { track.readings.has(reading) }
    }
    and (if track.latest is some(reading) { @is_newest_strike(serial, string, reading.at) })
    and every at: Moment {
      if @is_newest_strike(serial, string, at) { track.latest == @reading_at(serial, string, at) }
    }
}

pub spec fn State.is_stored_piano(self, serial: Serial, tracks: [Track]) -> Bool {
  @pianos.row(serial) is some(piano)
    and tracks.size == piano.strings.size
    and every index, track in tracks {
      track.string == piano.strings[index] and @is_stored_track(serial, track)
    }
}

// Since `before`, each of those strings has got the later of its two times, and has had `at` added
// to its retunings. No other string's retunings have changed, and none has been forgotten.
spec fn State.has_retuned(
  self,
  before: State,
  serial: Serial,
  strings: [StringId],
  at: Moment,
) -> Bool {
  every piano: Serial {
    every string: StringId {
      is_retuned = piano == serial and strings.has(string)
      was = before.retuned_at(piano, string)
      @retuned_at(piano, string) == (if is_retuned { later_of(was, at) } else { was })
        and every time: Moment {
          @may_be_retuned_at(piano, string, time)
            == (before.may_be_retuned_at(piano, string, time) or (is_retuned and time == at))
        }
    }
  }
}

spec fn later_of(recorded: Moment?, at: Moment) -> Moment? { max(recorded else at, at) }
