import random

// The hits are close enough together that some groups are alone, some are tangled with the next,
// and some cross the end.
test "a digest has the showers that a search of the chosen detectors' hits finds" (seed: u32) {
  var rng = random.new(seed)
  rule = Rule { window: 1 + rng.below(8), min_detectors: 2 + rng.below(2) }
  drawn =
    List.filled_by(60, _ => Hit { time: 20 * rng.below(12) + rng.below(8), detector: rng.below(5) })

  all = drawn.sorted_by(hit => hit.time)
  to = 200 + rng.below(8)
  chosen: List<DetectorId> = [0, 1, 2, 3, 4].filter(_ => rng.chance(0.8)).map(id => Size(id))
  digest = Digest.new(all, rule, to)
  counts = digest.counts(5, chosen)
  expect counts.all == showers.count(all.filter(hit => chosen.has(hit.detector)), rule, to)
  expect digest.count(chosen) == counts.all
  for left_out in 0..5 {
    others = all.filter(hit => chosen.has(hit.detector) and hit.detector != left_out)
    expect counts.without[left_out] == showers.count(others, rule, to)
  }
}
