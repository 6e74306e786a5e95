// The stored data, and the rules that every change to it has to follow.
import server/saved_state
import server/store
import ./keyboard { Serial, StringId }
import ./rejection { Rejection }

data Piano { strings: List<StringId> }

// The tables grow for as long as the factory makes pianos, so they're on disk.
pub type State { pianos: store.Table<Serial, Piano, store.OnDisk> = store.Table() }

pub State is store.Tables

pub const database = saved_state.Database<State>.new()

pub State is saved_state.Stored {
  fn rules(before: State, after: State, edit tx: saved_state.Tx) {
    lists_are_fixed = after.pianos.all_old_rows(before.pianos, _ => false)
    tx.guard_rule("a piano's list of strings never changes", lists_are_fixed)
  }
}

// Adding a piano again with the same list does nothing, so a client can safely retry.
pub fn State.add_piano(edit self, serial: Serial, strings: List<StringId>) {
  match @pianos.get(serial) {
    some(piano) => if piano.strings != strings { fail Rejection.conflict }
    none => @pianos.insert(serial, Piano { strings })
  }
}
