// Lemmas about counting samples.
part of sample

proof fn choosing_twice(hits: [Hit], first: [DetectorId], second: [DetectorId]) {
  require every id in second { first.has(id) }
  claim of_detectors(of_detectors(hits, first), second) == of_detectors(hits, second)
  decreases hits.size

  if hits.size > 0 { choosing_twice(hits[..hits.size - 1], first, second) }
}

proof fn totals_are_right(
  usual: [Counts],
  recent: [read Sample],
  chosen: [DetectorId],
  left_out: Int,
) {
  require usual.size == recent.size and left_out >= 0
  require every i in 0..recent.size { recent[i].digest.has_counts(usual[i], chosen) }

  claim if usual.all(counts => left_out < counts.without.size) {
    usual.sum(counts => counts.without.get(left_out) else 0)
      == recent.sum(other => other.showers_seen_by(chosen.filter(id => id != left_out)))
  }

  decreases usual.size

  if usual.size > 0 {
    totals_are_right(usual[..usual.size - 1], recent[..recent.size - 1], chosen, left_out)
  }
}
