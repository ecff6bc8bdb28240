import random
import ./helpers { is_near, peak }
import ./tally { DetectorTally }
import ./times { minute }
import ./pressure

// A minute in which the detectors had these hits. One with none was silent.
fn minute_with(counts: [Int], hpa: F64? = 650.0) -> Tally {
  Tally {
    from: 0,
    to: minute,
    detectors: counts.map(hits => DetectorTally { hits, working_time: minute * hits.sign() }),
    live_time: minute,
    showers: 0,
    chance: 0.0,
    is_chance_overestimated: false,
    hpa,
    factors: pressure.factors(hpa, peak.pressure),
  }
}

fn usual_minutes(count: Size) -> List<Tally> {
  List.filled(count, minute_with([100_000, 100_000, 200_000, 50_000]))
}

// Every detector learns from all of the earlier minutes.
fn pasts_of(earlier: [Tally]) -> List<Past> {
  var past = Past { lessons: [] }
  for tally in earlier { past.lessons.push(tally) }
  List.filled(4, past)
}

fn checkups(kept: [DetectorId], now: Tally, earlier: [Tally]) -> List<Checkup> {
  check_all(peak, kept, [], now, pasts_of(earlier))
}

fn healths(now: Tally, earlier: [Tally] = usual_minutes(10)) -> List<Health> {
  checkups([0, 1, 2, 3], now, earlier).map(checkup => checkup.health)
}

test "a detector that moves alone is at fault" {
  expect healths(minute_with([100_300, 150_000, 200_000, 50_000])) == [:ok, :noisy, :ok, :ok]
  expect healths(minute_with([100_000, 100_000, 150_000, 0])) == [:ok, :ok, :weak, :silent]
}

test "detectors that move together aren't at fault, unless one goes further" {
  expect healths(minute_with([120_000, 120_000, 240_000, 60_000])) == [:ok, :ok, :ok, :ok]
  expect healths(minute_with([120_000, 500_000, 240_000, 60_000])) == [:ok, :noisy, :ok, :ok]
}

test "a rise that the pressure explains isn't a trend" {
  thin_air = minute_with([106_184, 106_184, 212_367, 53_092], 620.0)
  expect checkups([0, 1, 2, 3], thin_air, usual_minutes(10)).all(it => it.trend is :steady)
}

test "it takes ten intervals to learn what's usual" {
  counts = [100_000, 150_000, 200_000, 50_000]
  learning: List<Health> = [:learning, :suspect, :learning, :learning]
  expect healths(minute_with(counts), usual_minutes(9)) == learning
  expect healths(minute_with(counts, none), usual_minutes(9)) == learning
}

test "with fewer than ten of its own kind, a minute is compared with both kinds, all uncorrected" {
  counts = [100_000, 100_000, 200_000, 50_000]
  (own, other) = each((620.0, none), (none, 620.0))
  earlier =
    List.filled(9, minute_with(counts, own)) + List.filled(each(1, 20), minute_with(counts, other))
  now = minute_with([100_000, 150_000, 200_000, 50_000], own)
  found = checkups([0, 1, 2, 3], now, earlier)
  expect found.map(checkup => checkup.health) == [:ok, :noisy, :ok, :ok]
  expect found.all(checkup => checkup.basis == :both_kinds)
    and is_near(found[0].ratio else 0.0, 1.0, 1e-9)
  expect checkups([0, 1, 2, 3], now, earlier + [earlier[0]])
    .all(checkup => checkup.basis == Basis.own_kind(now))
}

test "a detector that's left uncorrected isn't blamed for the weather" {
  // B was at fault from when the barometer started, and the air has got thinner since.
  thin_air = [106_184, 106_184, 212_367, 53_092]
  earlier = List.filled_by(40, at => Tally {
    ..if at < 10 {
      minute_with([100_000, 100_000, 200_000, 50_000], none)
    } else {
      minute_with(thin_air, 620.0)
    },
    from: at * minute,
    to: (at + 1) * minute,
  })

  var pasts = List.filled(4, Past { lessons: [] })
  for at, tally in earlier {
    for id in 0..4 {
      if id != 1 or at < 10 { pasts[id].lessons.push(tally) }
    }
  }

  (hits, health) = each((106_184, Health.ok), (120_000, Health.noisy))
  now = minute_with([106_184, hits, 212_367, 53_092], 620.0)
  expect check_all(peak, [0, 1, 2, 3], [], now, pasts).map(checkup => checkup.health)
    == [:ok, health, :ok, :ok]
}

test "a spell of noise doesn't make a detector look weak afterward" {
  earlier = usual_minutes(10) + List.filled(8, minute_with([100_000, 900_000, 200_000, 50_000]))
  expect healths(usual_minutes(1)[0], earlier) == [:ok, :ok, :ok, :ok]
}

test "a removed detector isn't judged, and isn't one of the others" {
  now = minute_with([150_000, 150_000, 300_000, 50_000])
  expect checkups([0, 3], now, usual_minutes(10)).map(checkup => checkup.health)
    == [:noisy, :removed, :removed, :ok]
}

test "a detector is measured against the others, and not against itself" {
  // B is no further out than the middle of all four, but it is than the middle of the rest.
  now = minute_with([100_000, 102_500, 205_000, 50_000])
  expect healths(now) == [:ok, :noisy, :noisy, :ok]
}

test "a fall that one unseen pause would explain isn't a fault" {
  // Five standard deviations are 1.7%, and a silence is 3.3% of a minute.
  expect healths(minute_with([100_000, 96_000, 200_000, 50_000])) == [:ok, :ok, :ok, :ok]
  expect healths(minute_with([100_000, 94_000, 200_000, 50_000])) == [:ok, :weak, :ok, :ok]
}

test "the bar for a rise allows for the doubt in a median of ten" {
  // Five standard deviations are 5 × √(100,000 × (1 + π/20)), or about 1,700.
  expect healths(minute_with([100_000, 101_690, 200_000, 50_000]))[1] is :ok
  expect healths(minute_with([100_000, 101_720, 200_000, 50_000]))[1] is :noisy
}

test "a large detector isn't noisy because the small ones count too few hits to match it" {
  earlier = List.filled(10, minute_with([60_000, 600, 600, 600]))

  // All of them rose by 40%. The small ones are within one standard deviation of that.
  expect healths(minute_with([84_000, 815, 820, 850]), earlier) == [:ok, :ok, :ok, :ok]
  expect healths(minute_with([120_000, 815, 820, 850]), earlier) == [:noisy, :ok, :ok, :ok]
}

test "detectors of any sizes that move together are never at fault" (seed: u32) {
  var rng = random.new(seed)
  usual = List.filled_by(4, _ => 500.0 * F64(1000).pow(rng.float()))

  // Even the smallest sees this much. A change that just one can see is that one's fault.
  scale = each(0.2, 1.45) + 0.35 * rng.float()

  // Each count is up to two standard deviations from what the sky gives it.
  now = usual.map(hits => hits * scale + (4.0 * rng.float() - 2.0) * (hits * scale).sqrt())
  earlier = List.filled(10, minute_with(usual.map(hits => hits.to_int_clamped(0, 1_000_000))))
  expect healths(minute_with(now.map(hits => hits.to_int_clamped(0, 1_000_000))), earlier)
    == [:ok, :ok, :ok, :ok]
}

test "a detector that goes further is at fault unless most others show half of its change" {
  (a, b, c, expected) = each(
    (120_000, 110_000, 220_000, Health.ok),
    (120_000, 110_000, 219_999, Health.noisy),
    (120_000, 110_000, 180_000, Health.noisy),
    (80_000, 90_000, 180_000, Health.ok),
    (80_000, 90_001, 180_000, Health.weak),
    // B and C don't count as moved.
    (101_800, 100_900, 201_800, Health.ok),
  )
  expect healths(minute_with([a, b, c, 50_000]))[0] == expected

  // With D silent, one of the other two is only half of them.
  expect healths(minute_with([120_000, 110_000, 200_000, 0]))[0] is :noisy
}

test "from five intervals a detector can be suspect, and it's named once it has waited" {
  (count, waited, health) = each(
    (4, 9, Health.learning),
    (4, 10, Health.learning),
    (5, 9, Health.suspect),
    (9, 9, Health.suspect),
    (5, 10, Health.noisy),
  )
  earlier = usual_minutes(count)
  var pasts = pasts_of(earlier)
  pasts[1].intervals_learning = waited
  now = minute_with([100_000, 150_000, 200_000, 50_000])
  found = check_all(peak, [0, 1, 2, 3], [], now, pasts)
  expect found[1].health == health
  expect found[0] == Checkup { health: :learning }
}
