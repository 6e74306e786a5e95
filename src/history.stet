// A string's strikes, and how far it fell before each. A fall here includes whatever the whole
// piano did, so it blames nothing.
import ./drift
import ./keyboard { Serial, StringId }
import ./overtones { Cents }
import ./state { KnownRetunings, State, Strike }

// How far the string fell since its strike at `from`. It's negative if the pitch rose.
pub data Fall { from: Moment, cents: Cents }

pub data Entry { at: Moment, strike: Strike, fall: Fall? }

// Returns an entry for every strike of a string, oldest first.
pub fn entries_of(stored: State, serial: Serial, string: StringId) -> List<Entry> {
  // The entries are the stored strikes.
  claim fails == not stored.is_listed(serial, string)
  claim if succeeds {
    (every entry in result {
      identical(stored.strike_at(serial, string, entry.at), some(entry.strike))
    })
      and every at: Moment {
        if stored.strike_at(serial, string, at) is not none {
          any entry in result { entry.at == at }
        }
      }
  }

  // A fall is the difference of two entries' pitches, and is from the latest that could start it.
  claim if succeeds {
    every end in result {
      if end.fall is some(fall) {
        (any start in result {
          start.at == fall.from
            and can_compare(start, end)
            and start.strike.measurement is some(first)
            and end.strike.measurement is some(last)
            and fall.cents == first.tone.pitch - last.tone.pitch
        })
          and every other in result {
            if can_compare(other, end) { other.at <= fall.from }
          }
      }
    }
  }

  // Drift is never measured across a retuning.
  claim if succeeds {
    every end in result {
      if end.fall is some(fall) { is_undisturbed(stored, serial, string, fall.from, end.at) }
    }
  }

  // Nothing else keeps an entry from having a fall.
  claim if succeeds {
    every end in result {
      every start in result {
        if can_compare(start, end) and is_undisturbed(stored, serial, string, start.at, end.at) {
          end.fall is not none
        }
      }
    }
  }

  strikes = stored.strikes_of(serial, string)
  retunings = stored.retunings_of(serial, string)
  strikes.map(((at, strike)) => Entry { at, strike, fall: fall_to(at, strike, strikes, retunings) })
}

spec fn can_compare(start: Entry, end: Entry) -> Bool {
  counts(start.strike) and counts(end.strike) and end.at - start.at >= 12h
}

spec fn counts(strike: Strike) -> Bool {
  strike.measurement is not none and not strike.is_withdrawn
}

spec fn is_undisturbed(
  stored: State,
  serial: Serial,
  string: StringId,
  from: Moment,
  to: Moment,
) -> Bool {
  every time: Moment {
    if from <= time < to { not stored.may_be_retuned_at(serial, string, time) }
  }
}

fn fall_to(
  at: Moment,
  strike: Strike,
  strikes: [(Moment, Strike)],
  retunings: KnownRetunings,
) -> Fall? {
  tone = try strike.tone()
  (from, start) = try strikes.last_where(
    ((time, earlier)) => at - time >= drift.min_span and earlier.tone() is not none
  )

  // Any older strike is across that retuning too, so there's nothing else to measure from.
  if may_be_retuned(retunings, from, at) { return none }
  Fall { from, cents: (try start.tone()).pitch - tone.pitch }
}

// A strike at the very time of a retuning counts as before it.
fn may_be_retuned(retunings: KnownRetunings, from: Moment, to: Moment) -> Bool {
  retunings.times.any(time => from <= time < to)
    or (retunings.forgotten_until is some(time) and from <= time)
}
