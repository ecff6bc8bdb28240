// Why one detector can't move another's trend.
part of health

// Two tallies are of the same time and pressure, and have the same row for this detector.
spec fn agree_on(id: DetectorId, one: Tally, other: Tally) -> Bool {
  id < one.detectors.size
    and id < other.detectors.size
    and one.detectors[id] == other.detectors[id]
    and (one.from, one.to) == (other.from, other.to)
    and identical(one.hpa, other.hpa)
    and identical(one.factors, other.factors)
}

// A detector's trend is the same whatever the other detectors count, now or in the intervals that
// it's compared with.
pub proof fn trend_ignores_other_detectors(
  station: Station,
  id: DetectorId,
  now: Tally,
  earlier: [read Tally],
  other_now: Tally,
  other_earlier: [read Tally],
  has_waited: Bool,
) {
  require agree_on(id, now, other_now) and earlier.size == other_earlier.size
  require every i in 0..earlier.size { agree_on(id, earlier[i], other_earlier[i]) }
  claim if own_trend(station, id, now, earlier, has_waited) returns one {
    if own_trend(station, id, other_now, other_earlier, has_waited) returns other { one == other }
  }

  same_counts(id, earlier, other_earlier, Basis.own_kind(now))
  same_counts(id, earlier, other_earlier, :both_kinds)
}

proof fn same_counts(
  id: DetectorId,
  earlier: [read Tally],
  other_earlier: [read Tally],
  basis: Basis,
) {
  require earlier.size == other_earlier.size
  require every i in 0..earlier.size { agree_on(id, earlier[i], other_earlier[i]) }
  claim if hit_counts(id, earlier, basis) returns one {
    if hit_counts(id, other_earlier, basis) returns other { identical(one, other) }
  }
}
