import random
import ./helpers { is_near, random_times }
import ./hits { HitTimes }
import ./showers { ShowerLog }

test "it gives the textbook rates" {
  pair = Rule { window: 1000, min_detectors: 2 }
  triple = Rule { window: 1000, min_detectors: 3 }
  expect is_near(groupings_per_second([100.0, 50.0], pair), 2.0 * 100.0 * 50.0 * 1e-6, 0.001)
  expect is_near(groupings_per_second([100.0, 50.0, 20.0], triple), 3.0 * 1e5 * 1e-12, 0.001)
  expect groupings_per_second([100.0, 50.0], triple) == 0.0
  expect groupings_per_second([], pair) == 0.0
}

test "it predicts what the search finds among unrelated hits" {
  (needed, window) = each((2, 100_000), (3, 300_000))
  rule = Rule { window, min_detectors: needed }
  rates = [40.0, 60.0, 100.0, 50.0, 50.0]
  end = 600 * times.second
  var rng = random.new(1), detectors = List<HitTimes>()
  for rate in rates {
    var detector = HitTimes.new()
    detector.add(random_times(edit rng, rate, 0, end))
    detectors.push(detector)
  }

  var log = ShowerLog.new(rule)
  log.search(hits.merge(detectors, [0, 1, 2, 3, 4], 0, end), end)
  expected = 600.0 * groupings_per_second(rates, rule)
  expect expected > 300.0 and (F64(log.showers.size) - expected).abs() < 3.0 * expected.sqrt()
}

test "the quick bound is close to the estimate for a narrow window" {
  rule = Rule { window: 2000, min_detectors: each(2, 3, 4) }
  rates = [400.0, 600.0, 1000.0, 50.0, 500.0]
  expect is_near(most_per_second(rates, rule), groupings_per_second(rates, rule), 0.005)
}
