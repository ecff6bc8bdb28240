// These tests judge simulated nights in which something happens before the usual rates are known.
import random
import ./health { Health }
import ./helpers {
  Minute, at_rate, at_ridge, is_unusual, night_of, reports, ridge_night, spell, station_of,
}
import ./verdict { Sky }

const usual = at_rate(100.0)
const c_is_noisy = usual.times([1.0, 1.0, 20.0, 1.0])

test "a detector that goes noisy at 00:07 is named at 00:10, and a later rise is seen" {
  set_time_limit(120s)
  var minutes = spell(usual, c_is_noisy, 7, 120, 120)
  for edit minute in minutes[100..115] { minute = minute.times([1.5; 4]) }
  all = reports(ridge_night(minutes, station_of(4, min_detectors: 2)))
  expect all[..10].all(report => report == "Learning the usual rates")
  for at in 10..120 {
    sky = if 100 <= at < 115 { "SKY CHANGE: most detectors rose together" } else { "Sky steady" }
    expect all[at] == "{sky}; C noisy"
  }
}

test "two that go noisy at 00:07 are no change in the sky" {
  minutes = spell(usual, usual.times([1.0, 1.0, 20.0, 20.0]), 7, 30, 30)
  all = reports(ridge_night(minutes, station_of(5, min_detectors: 2)))
  expect all[..10].all(report => report == "Learning the usual rates")
  expect all[10..30].all(report => report == "Sky steady; C noisy, D noisy")
}

test "one that joins at 00:30 and goes noisy at 00:37 is named at 00:40" {
  var minutes = spell(usual, c_is_noisy, 37, 60, 60)
  for edit minute in minutes[..30] { minute.seconds_off[2] = 60 }
  all = reports(ridge_night(minutes, station_of(4, min_detectors: 2)))
  expect all[30..40].all(report => report == "Sky steady")
  expect all[40..60].all(report => report == "Sky steady; C noisy")
}

test "detectors that are still learning are no measure for one that isn't" {
  var minutes = spell(at_ridge, at_ridge.times([3.0, 1.0, 3.0, 3.0]), 37, 40, 50)
  for edit minute in minutes[..30] { minute.seconds_off = [0, 0, 60, 60] }
  night = ridge_night(minutes, station_of(4, min_detectors: 2))
  expect night.verdicts[37..40].all(verdict => verdict.faults() == [(0, :noisy)])
  expect reports(night)[40..50].all(report => report == "Sky steady")
}

test "noise that's over before 00:10 is never named" {
  all = reports(ridge_night(spell(at_ridge, at_ridge.times([1.0, 1.0, 10.0]), 6, 8, 40)))
  expect all[..10].all(report => report == "Learning the usual rates")
  expect all[10..40].all(report => report == "Sky steady")
}

test "a rise in the sky from 00:07 is reported from 00:10, and its end isn't" {
  all = reports(ridge_night(spell(at_ridge, at_ridge.times([1.3; 7], 1.3), 7, 40, 70)))
  expect all[10..40].all(report => report == "SKY CHANGE: most detectors rose together")
  expect all[40..70].all(report => report == "Sky steady")
}

test "a burst from 00:07 is reported, and its end isn't" {
  burst = Minute { ..at_ridge, showers_per_second: 4.8 }
  all = reports(ridge_night(spell(at_ridge, burst, 7, 20, 60)))
  expect all[7..20].all(report => report == "SKY CHANGE: showers rose")
  expect all[20..60].all(report => not is_unusual(report))
}

// A, which may join late, goes noisy or weak after five to twelve intervals, and is later mended.
// So may B. Meanwhile there may be a burst, which adds to the hit rates too.
test "a fault is named from its detector's eleventh interval, and only a burst is the sky" (
  seed: u32,
) {
  set_time_limit(120s)
  var rng = random.new(seed)
  var minutes = List.filled(32, Minute { background: [40.0; 6] })
  joined = [0, 0, 3, 9][rng.below(4)]
  (broken, mended) = (joined + 5 + rng.below(8), 24)
  faulty = [0, 1].first_items(1 + rng.below(2))
  (rate, health) = [(400.0, Health.noisy), (10.0, Health.weak)][rng.below(2)]
  burst_from = if joined == 0 and rng.chance(0.5) { 5 + rng.below(6) } else { 32 }
  burst_to = burst_from + 1 + rng.below(14)
  for at, edit minute in minutes {
    if burst_from <= at < burst_to { minute.showers_per_second = 12.0 }
    for id in faulty {
      if at < joined { minute.seconds_off[id] = 60 }
      if broken <= at < mended { minute.background[id] = rate }
    }
  }

  for at, verdict in night_of(minutes, seed, station_of(6, 20_000, 2)).verdicts[..32] {
    if burst_from <= at < burst_to {
      expect verdict.shown_sky() is :changed(:rose, _)
    } else {
      expect verdict.shown_sky() == if at < 10 { Sky.learning } else { :steady }
    }

    if at < joined + 10 { continue }
    expect verdict.faults()
      == if broken <= at < mended { faulty.map(id => (Size(id), health)) } else { [] }
  }
}
