fn hit_times(batches: [List<Time>]) -> HitTimes {
  var all = HitTimes.new()
  for batch in batches { all.add(batch) }
  all
}

test "hits come out in order and once each, however they arrive" (batches: List<List<Time>>) {
  expected = Set.of(batches.flat_map(batch => batch)).keys().sorted()
  expect hit_times(batches).times == expected
}

test "a merge has the chosen detectors' hits in the period, in order" {
  detectors = [hit_times([[9, 10, 30]]), hit_times([[15]]), hit_times([[10, 12, 29]])]
  expect merge(detectors, [0, 2], 10, 30).map(hit => (hit.time, hit.detector))
    == [(10, 0), (10, 2), (12, 2), (29, 2)]
}
