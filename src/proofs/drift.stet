part of drift

proof fn splits_at(ascending: [Cents], middle: Int) {
  require 0 <= middle < ascending.size
  require every j in 0..ascending.size {
    every i in 0..j { ascending[i] <= ascending[j] }
  }

  claim ascending.count(fall => fall < ascending[middle]) <= middle
  claim ascending.count(fall => fall <= ascending[middle]) > middle
}

proof fn falling_alone_is_a_slip(
  track: Track,
  start: Reading,
  end: Reading,
  piano: [Track],
  neighbors: [Track],
) {
  require fell_alone(track, start, end, piano)
  require is_permutation(neighbors, piano.filter(other => is_neighbor(track, other)))
  claim finding(start, end, neighbors) is some(:slipped)

  all = neighbors.filter_map(neighbor => witness_of(neighbor, start.at, end.at))
  fall = start.tone.pitch - end.tone.pitch
  prove neighbors.count(
    other => was_struck_near(other, start.at) and was_struck_near(other, end.at)
  ) >= 3
  counts_witnesses(neighbors, start.at, end.at)
  prove every other in neighbors { outfell_all(start, end, other) }
  prove every witness in all { is_slip(fall - witness.fall, witness.time_apart) }
}

proof fn counts_witnesses(neighbors: [Track], from: Moment, to: Moment) {
  claim neighbors.filter_map(neighbor => witness_of(neighbor, from, to)).size
    == neighbors.count(other => was_struck_near(other, from) and was_struck_near(other, to))

  if not neighbors.is_empty() { counts_witnesses(neighbors[..neighbors.size - 1], from, to) }
}
