part of inspection

proof fn all_drift_together(
  state: State,
  serial: Serial,
  tuning: Map<StringId, Cents>,
  piano: [Track],
) {
  require state.is_stored_piano(serial, piano), moves_as_one(state, serial, tuning)
  claim every one in piano {
    every other in piano { drift.drift_together(one, other) }
  }

  prove every one in piano {
    every other in piano { drift.drift_together(one, other) }
  } by {
    prove every a in one.readings {
      every b in other.readings {
        is_equally_far(a, tuning.get(one.string) else 0, b, tuning.get(other.string) else 0)
      }
    }
  }
}

proof fn slip_is_stored(state: State, serial: Serial, track: Track, piano: [Track]) {
  require state.is_stored_piano(serial, piano), piano.has(track)
  claim if slip_of(track, piano) is some(slip) { is_stored_slip(state, serial, slip) }

  if slip_of(track, piano) is some(slip) {
    span = slip.span
    if piano.first_where(
      other => drift.is_neighbor(track, other)
        and drift.fell_by(other, span.neighbors_fall, span.from, span.to)
    ) is some(other) {
      prove every first in other.readings {
        every last in other.readings {
          if drift.is_near(span.from, first)
              and drift.is_near(span.to, last)
              and span.neighbors_fall == first.tone.pitch - last.tone.pitch {
            is_neighbors_fall(state, serial, slip, other.string, first.at, last.at)
          }
        }
      }
    }
  }
}
