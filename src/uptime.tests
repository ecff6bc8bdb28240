import ./times { Time }

fn detector_with(times: [Time]) -> HitTimes {
  var detector = HitTimes.new()
  detector.add(times)
  detector
}

test "live time stops while too few detectors work" {
  steady = detector_with([0, 10, 20, 30, 40, 50, 60])
  broken = detector_with([0, 10, 20, 41, 50, 60])
  late = detector_with([25, 30, 35])
  all = stretches([steady, broken, late], 10, 0, 60)
  expect total_length(live_stretches(all, [0, 1, 2], 2)) == 20 + 10 + 19
  expect total_length(live_stretches(all, [0, 1], 2)) == 20 + 19
  expect total_length(live_stretches(all, [0, 1, 2], 3)) == 0
}

test "a stray hit isn't part of a detector's working life" {
  expect working_life(detector_with([0, 50, 55, 80, 90, 500]), 10)
    == Life { from: 50, to: 90, untrusted_to: none }
  expect working_life(detector_with([0, 50]), 10) is none
  expect working_life(detector_with([]), 10) is none
}

type Early = Int where 0 <= it < 40

test "live time agrees with a look at every nanosecond" (drawn: [List<Early>; 3]) {
  detectors = drawn.map(times => detector_with(times.map(time => Time(time))))
  var expected = 0
  for at in 5..35 {
    working = drawn.count(times => times.any(a => times.any(b => a <= at < b and b - a <= 6)))
    if working >= 2 { expected += 1 }
  }

  expect total_length(live_stretches(stretches(detectors, 6, 5, 35), [0, 1, 2], 2)) == expected
}
