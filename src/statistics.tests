import ./helpers { is_near }

test "a median is the middle value, or halfway between the middle two" {
  expect median([]) is none
  expect median([9.0, 1.0, 2.0]) == 2.0
  expect median([9.0, 1.0, 2.0, 3.0]) == 2.5
}

const usual = Count { events: 1e12, exposure: 1e8 }

fn trend_of(events: F64, unseen_pause: F64 = 0.0) -> Trend {
  trend(Count { events, exposure: 1.0 }, usual, unseen_pause)
}

test "a count has to be five standard deviations from the usual one" {
  expect trend_of(10_490.0) == :steady and trend_of(10_510.0) == :moved(:rose)
  expect trend_of(9510.0) == :steady and trend_of(9490.0) == :moved(:fell)
}

test "a fall that a short pause would explain isn't a trend" {
  expect trend_of(9000.0, 0.1) == :steady and trend_of(8000.0, 0.1) == :moved(:fell)
}

test "counts of nothing can be compared" {
  nothing_seen = Count { events: 0.0, exposure: 10.0 }
  expect trend(Count { events: 0.0, exposure: 1.0 }, nothing_seen, 0.0) == :steady
  expect trend(Count { events: 2.0, exposure: 1.0 }, nothing_seen, 0.0) == :steady
  expect trend_of(0.0) == :moved(:fell)

  // With equal exposures and nothing in the other, it's the square root of 2n ln 2.
  expect is_near(sigmas(Count { events: 20.0, exposure: 10.0 }, nothing_seen), 5.26554, 1e-5)
}
