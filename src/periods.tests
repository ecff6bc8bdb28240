import ./helpers { Minute, after_calm, dusk, night_of }
import ./times { minute }

test "a period lasts for as long as there's the same thing to report" {
  raised = Minute { background: [15.0; 4] }
  raised_and_noisy = Minute { background: [15.0, 50.0, 15.0, 15.0] }
  noisy = Minute { background: [10.0, 50.0, 10.0, 10.0] }
  night = night_of(after_calm([raised, raised_and_noisy, noisy, noisy, Minute {}, noisy]))
  expect starts(night) == [12, 14, 17]

  (at, from, to) = each((0, 0, 1), (12, 12, 14), (13, 12, 14), (15, 14, 16), (18, 18, 19))
  expect around(night, at) == Period { from: dusk + from * minute, to: dusk + to * minute }
}

test "a gap with no working detector ends a period" {
  noisy = Minute { background: [10.0, 50.0, 10.0, 10.0] }
  night = night_of(after_calm([noisy, Minute { seconds_off: [60; 4] }, noisy]))
  expect starts(night).map(at => night.tallies[at].from) == [dusk + 12 * minute, dusk + 14 * minute]
}
