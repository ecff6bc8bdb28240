// Detectors 0 and 1 each stop for 6% of the live time, and 2 for 4%. All of them pause at 50.
const live: List<Stretch> = [
  Stretch { from: 0, to: 6, working: [1, 2, 3] },
  Stretch { from: 6, to: 12, working: [0, 2, 3] },
  Stretch { from: 12, to: 16, working: [0, 1, 3] },
  Stretch { from: 16, to: 50, working: [0, 1, 2, 3] },
  Stretch { from: 70, to: 120, working: [0, 1, 2, 3] },
]

test "detectors are taken for as long as nine tenths of the live time is left" {
  of_all = choose([0, 1, 2, 3], live)
  expect of_all.detectors == [0, 2, 3] and of_all.length() == 90
  of_two = choose([1, 3], live)
  expect of_two.detectors == [1, 3] and of_two.length() == 94
}

test "a watch has just the hits of its own time, and those after the interval" {
  merged = [5, 6, 11, 12, 15, 16, 49, 50, 69, 70, 119, 120].map(time => Hit { time, detector: 3 })
  expect choose([0, 2, 3], live).hits_in(merged, 120).map(hit => hit.time)
    == [6, 11, 16, 49, 70, 119, 120]
}
