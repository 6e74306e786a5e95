// A string's strikes, and how far it fell before each. A fall here includes whatever the whole
// piano did, so it blames nothing.
import ./drift
import ./keyboard { Serial, StringId }
import ./overtones { Cents, Pitch }
import ./state { Retunings, State, Strike }

// How far the string fell since its strike at `from`. It's negative if the pitch rose.
pub data Fall { from: Moment, cents: Cents }

pub data Entry { at: Moment, strike: Strike, fall: Fall? }

// Returns an entry for every strike of a string, oldest first.
pub fn entries_of(stored: State, serial: Serial, string: StringId) -> List<Entry> {
  strikes = stored.strikes_of(serial, string)
  retunings = stored.retunings_of(serial, string)
  strikes.map(((at, strike)) => Entry { at, strike, fall: fall_to(at, strike, strikes, retunings) })
}

fn fall_to(at: Moment, strike: Strike, strikes: [(Moment, Strike)], retunings: Retunings) -> Fall? {
  pitch = try pitch_of(strike)
  (from, start) = try strikes.last_where(
    ((time, earlier)) => at - time >= drift.min_span and pitch_of(earlier) is not none
  )

  // Any older strike is across that retuning too, so there's nothing else to measure from.
  if may_be_retuned(retunings, from, at) { return none }
  Fall { from, cents: (try pitch_of(start)) - pitch }
}

fn pitch_of(strike: Strike) -> Pitch? {
  if strike.is_withdrawn { none } else { strike.measurement?.tone.pitch }
}

// A strike at the very time of a retuning counts as before it.
fn may_be_retuned(retunings: Retunings, from: Moment, to: Moment) -> Bool {
  retunings.times.any(time => from <= time < to)
    or (retunings.forgotten_until is some(time) and from <= time)
}
