// The stored data, and the rules that every change to it has to follow.
part state_terms

import server/saved_state
import server/store
import ./fitting { Hertz, Measurement }
import ./keyboard { Scope, Serial, StringId }
import ./overtones { Tone }
import ./rejection { Rejection }
import ./tracks { Reading, Track }

const max_strikes_per_string = 400
const max_clock_skew = 5m

data Piano { strings: List<StringId> }

pub data Strike {
  peaks: List<Hertz>,
  measurement: Measurement?,  // This is none if the strike was unusable.
  is_withdrawn: Bool = false,
}

// What a strike says of its string, which is nothing if it's unusable or withdrawn.
pub fn Strike.tone(self) -> Tone? {
  if @is_withdrawn { none } else { @measurement?.tone }
}

// Retunings are stored in two tables. `retunings` has each string's latest, which is all that a
// track needs, and all that earlier releases kept. `retuning_times` was added for histories, which
// need every one. It lacks those that the earlier releases forgot, so each row of `retunings` says
// how far back it's complete. `KnownRetunings` is what the two say together, and isn't stored.
data Retuning { at: Moment, kept: Kept = :latest }

type Kept =
  | latest             // An earlier release wrote this row, and kept no other retuning.
  | all_after(Moment)  // The row has replaced such a one, which had that time.
  | all

fn Retuning.forgotten_until(self) -> Moment? {
  match @kept {
    :latest => @at
    :all_after(time) => time
    :all => none
  }
}

// Up to `forgotten_until`, the string could have been retuned at any time.
pub data KnownRetunings { times: List<Moment>, forgotten_until: Moment? }

// The tables grow for as long as the factory makes pianos, so they're on disk.
pub type State {
  pianos: store.Table<Serial, Piano, store.OnDisk> = store.Table(),
  strikes: store.Table<(Serial, StringId, Moment), Strike, store.OnDisk> = store.Table(),
  retunings: store.Table<(Serial, StringId), Retuning, store.OnDisk> = store.Table(),
  retuning_times: store.Table<(Serial, StringId, Moment), (), store.OnDisk> = store.Table(),
}

pub State is store.Tables

pub const database = saved_state.Database<State>.new()

pub State is saved_state.Stored {
  fn rules(before: State, after: State, edit tx: saved_state.Tx) {
    lists_are_fixed = after.pianos.all_old_rows(before.pianos, _ => false)
    kept_lists_are_fixed = tx.keeps_rule("a piano's list of strings never changes", lists_are_fixed)
    proved require kept_lists_are_fixed

    strikes_are_kept = after.strikes.all_changes(
      before.strikes,
      (_, was, now) => if was is some(strike) {
        now == Strike { ..strike, is_withdrawn: true }
      } else {
        true
      },
    )
    kept_strikes_are_kept = tx.keeps_rule(
      "a strike is never removed, and only changes by being withdrawn",
      strikes_are_kept,
    )
    proved require kept_strikes_are_kept

    newest_stand = after.strikes.all_changes(
      before.strikes,
      ((serial, string, at), _, now) => now?.is_withdrawn != true
        or after.has_strike_after(serial, string, at),
    )
    kept_newest_stand = tx.keeps_rule("a string's newest strike is never withdrawn", newest_stand)
    proved require kept_newest_stand

    retunings_advance = after.retunings.all_changes(
      before.retunings,
      (_, was, now) => match (was, now) {
        (some(earlier), some(later)) => earlier.at <= later.at
        (some(_), none) => false
        (none, _) => true
      },
    )
    kept_retunings_advance =
      tx.keeps_rule("a retuning is only ever replaced by a later one", retunings_advance)
    proved require kept_retunings_advance

    times_are_kept = after.retuning_times.all_old_rows(before.retuning_times, _ => false)
    kept_times_are_kept = tx.keeps_rule("a retuning's time is never removed", times_are_kept)
    proved require kept_times_are_kept
  }
}

// Adding a piano again with the same list does nothing, so a client can safely retry.
pub fn State.add_piano(edit self, serial: Serial, strings: List<StringId>) {
  claim fails == ((old @pianos).row(serial) is some(piano) and piano.strings != strings)
  claim if succeeds { @pianos.row(serial)?.strings == strings }
  claim every other: Serial {
    if other != serial { @pianos.row(other) == (old @pianos).row(other) }
  }

  match @pianos.get(serial) {
    some(piano) => if piano.strings != strings { fail Rejection.conflict }
    none => @pianos.insert(serial, Piano { strings })
  }
}

// Strikes may arrive in any order, and an exact repeat does nothing. Returns the strike that's on
// record, which an earlier release may have fitted differently.
pub fn State.add_strike(
  edit self,
  serial: Serial,
  string: StringId,
  at: Moment,
  strike: Strike,
  now: Moment,
) -> Strike {
  // A strike is accepted unless there's a reason to refuse it.
  spec key = (serial, string, at)
  spec earlier = (old @strikes).row(key)
  claim succeeds
    == (@is_listed(serial, string) and match earlier {
      some(recorded) => recorded.peaks == strike.peaks
      none => at <= now + 5m and (old @strikes).count_in(:under((serial, string))) < 400
    })

  // It's then stored under its own string and time, unless it's a repeat.
  claim if succeeds and earlier is none {
    identical(@strikes.row(key), some(strike)) and @strikes.differs_only_at(old @strikes, key)
  }

  claim if succeeds { identical(@strikes.row(key), some(result)) }
  claim if fails or earlier is not none { identical(@strikes, old @strikes) }
  claim identical(self, State { ..old self, strikes: @strikes })

  @check_listed(serial, string)

  // A repeat is looked for first, so that it gets its reply even if the clock has been put back.
  stored = @strikes.get((serial, string, at))
  if stored is some(recorded) and recorded.peaks == strike.peaks { return recorded }

  // Any other strike that's dated ahead is refused for that, whether or not it conflicts too.
  check_not_future(at, now)
  if stored is not none { fail Rejection.conflict }
  if @strikes.count_under((serial, string)) >= max_strikes_per_string {
    fail Rejection.too_many_strikes
  }

  @strikes.insert((serial, string, at), strike)
  strike
}

// Withdrawing a strike again does nothing.
pub fn State.withdraw(edit self, serial: Serial, string: StringId, at: Moment) {
  spec key = (serial, string, at)
  spec earlier = (old @strikes).row(key)
  claim succeeds
    == (@is_listed(serial, string)
      and earlier is not none
      and not (old self).is_newest_strike(serial, string, at))

  // That strike is marked, and nothing else changes.
  claim if succeeds and earlier is some(strike) {
    identical(@strikes.row(key), some(Strike { ..strike, is_withdrawn: true }))
      and @strikes.differs_only_at(old @strikes, key)
  }

  claim if fails { identical(@strikes, old @strikes) }
  claim identical(self, State { ..old self, strikes: @strikes })

  // Each string keeps its newest strike's reading, which is all that an interval or `unmeasured`
  // goes by.
  claim every piano: Serial {
    every other: StringId {
      every time: Moment {
        is_newest = (old self).is_newest_strike(piano, other, time)
        @is_newest_strike(piano, other, time) == is_newest
          and if is_newest {
            @reading_at(piano, other, time) == (old self).reading_at(piano, other, time)
          }
      }
    }
  }

  @check_listed(serial, string)
  strike = @strikes.get((serial, string, at)) else fail Rejection.unknown_strike
  if not @has_strike_after(serial, string, at) { fail Rejection.newest_strike }
  @strikes.put((serial, string, at), Strike { ..strike, is_withdrawn: true })
}

fn State.has_strike_after(self, serial: Serial, string: StringId, at: Moment) -> Bool {
  claim result == any later: Moment {
    later > at and @strikes.row((serial, string, later)) is not none
  }

  @strikes.all().under((serial, string)).keys().any(key => key.2 > at)
}

pub fn State.retune(edit self, serial: Serial, scope: Scope, at: Moment, now: Moment) {
  claim succeeds
    == (at <= now + 5m
      and @pianos.row(serial) is some(piano)
      and if scope is :strings(named) {
        every string in named { piano.strings.has(string) }
      })

  // It retunes just the strings that it names, or none if it fails.
  spec named_strings = match scope {
    :whole_piano => (old @pianos).row(serial)?.strings else []
    :strings(named) => named
  }

  claim @has_retuned(old self, serial, if succeeds { named_strings } else { [] }, at)
  claim every key: (Serial, StringId, Moment) {
    if (old @retuning_times).row(key) is not none { @retuning_times.row(key) is not none }
  }

  claim identical(self, State {
    ..old self,
    retunings: @retunings,
    retuning_times: @retuning_times,
  })

  check_not_future(at, now)
  listed = @strings_of(serial)
  retuned = match scope {
    :whole_piano => listed
    :strings(strings) => strings
  }

  if not retuned.all(string => listed.has(string)) { fail Rejection.unlisted_string }
  for done, string in retuned {
    invariant @has_retuned(old self, serial, retuned[..done], at)

    @record_retuning(serial, string, at)
  }
}

// Retunings may arrive in any order too.
fn State.record_retuning(edit self, serial: Serial, string: StringId, at: Moment) {
  key = (serial, string, at)
  if not @retuning_times.has(key) { @retuning_times.insert(key, ()) }

  latest = @retunings.get((serial, string))
  if latest is some(recorded) and recorded.at >= at { return }
  kept: Kept = if latest?.forgotten_until() is some(time) { :all_after(time) } else { :all }
  @retunings.put((serial, string), Retuning { at, kept })
}

// Returns a track for each string on a piano's list, whether or not it has been struck.
pub fn State.tracks_of(self, serial: Serial) -> List<Track> {
  claim fails == not @has_piano(serial)
  claim if succeeds { @is_stored_piano(serial, result) }

  @strings_of(serial).map(string => @track_of(serial, string))
}

fn State.track_of(self, serial: Serial, string: StringId) -> Track {
  claim result.string == string and @is_stored_track(serial, result)

  var track = Track(string, @retunings.get((serial, string))?.at)
  rows = @rows_of(serial, string)
  for done, (key, strike) in rows {
    invariant track.string == string and track.retuned_at == @retuned_at(serial, string)

    // The track has no other readings than the stored ones, and all of those so far.
    invariant every reading in track.readings { @reading_at(serial, string, reading.at) == reading }
    invariant every i in 0..done {
      if @reading_at(serial, string, rows[i].0.2) is some(reading) { track.readings.has(reading) }
    }

    invariant track.latest
      == if done == 0 { none } else { @reading_at(serial, string, rows[done - 1].0.2) }

    // A withdrawn strike is never the newest, so passing it as unusable leaves no trace.
    track.add_strike(key.2, strike.tone())
  }

  track
}

// Returns every strike of a listed string, oldest first.
pub fn State.strikes_of(self, serial: Serial, string: StringId) -> List<(Moment, Strike)> {
  claim fails == not @is_listed(serial, string)
  claim if succeeds { @are_stored_strikes(serial, string, result) }

  @check_listed(serial, string)
  @rows_of(serial, string).map(((key, strike)) => (key.2, strike))
}

// Returns a string's rows with their whole keys, which spares a report a second pass over them.
fn State.rows_of(
  self,
  serial: Serial,
  string: StringId,
) -> List<((Serial, StringId, Moment), Strike)> {
  claim every (key, strike) in result {
    key.0 == serial and key.1 == string and identical(@strikes.row(key), some(strike))
  }

  claim every j in 0..result.size {
    every i in 0..j { result[i].0.2 < result[j].0.2 }
  }

  claim every at: Moment {
    if @strikes.row((serial, string, at)) is not none {
      any (key, _) in result { key.2 == at }
    }
  }

  @strikes.all().under((serial, string)).to_list()
}

pub fn State.retunings_of(self, serial: Serial, string: StringId) -> KnownRetunings {
  claim every at: Moment {
    @may_be_retuned_at(serial, string, at)
      == (result.times.has(at) or (result.forgotten_until is some(time) and at <= time))
  }

  KnownRetunings {
    times: @retuning_times.all().under((serial, string)).keys().map(key => key.2),
    forgotten_until: @retunings.get((serial, string))?.forgotten_until(),
  }
}

fn State.strings_of(self, serial: Serial) -> List<StringId> {
  piano = @pianos.get(serial) else fail Rejection.unknown_piano
  piano.strings
}

fn State.check_listed(self, serial: Serial, string: StringId) {
  if not @strings_of(serial).has(string) { fail Rejection.unlisted_string }
}

// An event that's dated in the future would outrank all the real ones until then.
fn check_not_future(at: Moment, now: Moment) {
  if at > now + max_clock_skew { fail Rejection.future_time }
}
