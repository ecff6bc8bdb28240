import ./helpers { is_near, peak }
import ./times { Time, second }

// A hit every half second, from the start up to this second.
fn ticking(until: Int) -> HitTimes {
  var detector = HitTimes.new()
  detector.add(List.filled_by(2 * until + 1, n => Time(n * second / 2)))
  detector
}

// The first minute, in which detectors C and D stop after 15 and 30 seconds.
fn first_minute(kept: [DetectorId], hpa: F64? = none) -> Tally {
  detectors = [ticking(60), ticking(60), ticking(15), ticking(30)]
  found = [10, 20, 40].map(at => {
    Shower { start: Time(at * second), end: at * second + 1000, detectors: [0, 1, 2] }
  })

  Tally.count(peak, detectors, kept, found, hpa, 0)
}

// The showers a minute before any correction, for intervals that have no pressure.
fn measured(tallies: [Tally]) -> F64? {
  rate(tallies.map(tally => Tally { ..tally, chance: 0.0 }))?.corrected
}

test "a rate counts only the time when enough detectors were working" {
  tally = first_minute([0, 1, 2, 3])
  expect tally.live_time == 30 * second and tally.showers == 2
  expect measured([tally]) == 4.0
  expect tally.detectors.all(detector => detector.per_second() == 2.0)

  // Four detectors make four triples for 15 s, and then three make one.
  expect is_near(tally.chance, (4.0 + 1.0) * 15.0 * 3.0 * 8.0 * 1e-12, 0.001)
}

test "a removed detector doesn't count as working" {
  tally = first_minute([0, 1, 2])
  expect tally.live_time == 15 * second and tally.showers == 1
  expect rate([first_minute([0, 1])]) is none
}

test "intervals are weighed by their live time" {
  half = Tally { ..first_minute([0, 1, 2, 3]), showers: 13 }
  quarter = first_minute([0, 1, 2])
  expect measured([half, first_minute([0, 1]), quarter, quarter]) == 15.0
}

test "chance groupings come off before the pressure correction" {
  tally = Tally { ..first_minute([0, 1, 2, 3], 660.0), showers: 25, chance: 5.0 }
  result = rate([tally]) else panic("it has live time")
  expect result.chance == 10.0
  expect is_near(result.corrected, 40.0 * 1.072508, 1e-6)
  expect is_near(result.error, 10.0 * 1.072508, 1e-6)
}

test "a rate of no showers still has an error" {
  expect rate([Tally { ..first_minute([0, 1, 2, 3]), showers: 0 }])?.error == 2.0
}
