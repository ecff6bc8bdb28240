// Why one detector can't move another's trend.
part of hit_rates

// Two tallies are of the same time and pressure, and have the same row for this detector.
spec fn agree_on(id: DetectorId, one: Tally, other: Tally) -> Bool {
  id < one.detectors.size
    and id < other.detectors.size
    and one.detectors[id] == other.detectors[id]
    and (one.from, one.to) == (other.from, other.to)
    and identical(one.hpa, other.hpa)
    and identical(one.factors, other.factors)
}

// A detector's trend is the same whatever the other detectors count, now or in the intervals that
// it's compared with.
pub proof fn trend_ignores_other_detectors(
  station: Station,
  id: DetectorId,
  now: Tally,
  past: Past,
  other_now: Tally,
  other_past: Past,
) {
  require agree_on(id, now, other_now) and past.lessons.size == other_past.lessons.size
  require every i in 0..past.lessons.size { agree_on(id, past.lessons[i], other_past.lessons[i]) }
  require past.intervals_learning == other_past.intervals_learning
  claim if own_trend(station, id, now, past) returns one {
    if own_trend(station, id, other_now, other_past) returns other { one == other }
  }

  same_counts(id, past.lessons, other_past.lessons, Basis.own_kind(now))
  same_counts(id, past.lessons, other_past.lessons, :both_kinds)
}

proof fn same_counts(
  id: DetectorId,
  earlier: [read Tally],
  other_earlier: [read Tally],
  basis: Basis,
) {
  require earlier.size == other_earlier.size
  require every i in 0..earlier.size { agree_on(id, earlier[i], other_earlier[i]) }
  claim if hit_counts(id, earlier, basis) returns one {
    if hit_counts(id, other_earlier, basis) returns other { identical(one, other) }
  }
}
