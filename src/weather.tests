// These tests judge simulated nights under changing air, from the hits up.
import random
import ./health { Health }
import ./helpers {
  Minute, at_rate, at_ridge, dusk, is_near, is_unusual, midnight, night_of, reports, ridge,
  ridge_night, shut, spell, station_of,
}
import ./night { Night }
import ./pressure { Reading }
import ./station { PressureCorrection, Station }
import ./statistics { Direction }
import ./times
import ./verdict { Sign, Sky, Span, Verdict }

// Two spells with a break between them, which lets the barometer's jump be believed. The only span
// is as long as the second.
fn two_spells(before: [Minute], after: [Minute], seed: Int, station: Station) -> Night {
  with_span = Station { ..station, spans: [after.size], slow_percent: 0.0 }
  night_of(before + List.filled(31, shut) + after, seed, with_span, midnight)
}

fn Night.last_span(self) -> Span { @verdicts[@verdicts.size - 2].spans[0] }

// The groupings may be showers, or chance ones in a window that's all but empty or always full, or
// pairs in two stacked detectors that a third joins by chance.
test "whatever makes the groupings, the weather is no change in the sky" (seed: u32) {
  set_time_limit(120s)
  var rng = random.new(seed), usual = at_rate(80.0)
  window_ns = [2000, 100_000, 300_000, 1_000_000, 3_000_000, 30_000_000][rng.below(6)]
  station = station_of(4 + rng.below(2), window_ns, 2 + rng.below(3))
  usual.showers_per_second = [0.0, 1.0, 5.0, 20.0][rng.below(4)]
  if rng.chance(0.3) { usual.efficiency = [1.0, 1.0, 0.0, 0.0, 0.0, 0.0, 0.0] }

  (first, next) =
    (usual.under(560.0 + 180.0 * rng.float()), usual.under(560.0 + 180.0 * rng.float()))
  night = two_spells(List.filled(11, first), List.filled(4, next), seed, station)
  expect reports(night).all(report => not is_unusual(report)) and night.last_span().sky is :steady
}

// In the wider window, half of the groupings are by chance, so they change half as much.
test "nor does it hide a change in the showers, or alter its size" {
  (window_ns, step, expected) = each((1000, 0.08, 0.08), (48_000, 0.12, 0.06))
  (first, sign) = (each(620.0, 680.0), each(-1.0, 1.0))
  usual = Minute { background: [170.0; 4], showers_per_second: 20.0, efficiency: [0.9; 4] }
  added = 20.0 * sign * step
  changed = Minute {
    ..usual,
    background: [170.0 - 0.9 * added; 4],
    showers_per_second: 20.0 + added,
  }

  station = station_of(4, window_ns, 2)
  span = two_spells(List.filled(30, usual.under(first)), List.filled(12, changed), 1, station)
    .last_span()
  expect span.sky == :changed(if sign > 0.0 { :rose } else { :fell }, :showers)
  expect is_near(span.ratio else 0.0, 1.0 + sign * expected, 0.02)
}

// Nearly all of this station's groupings are by chance.
test "a busy station's next night is steady under other air, apart from a burst" {
  set_time_limit(300s)
  (first, next, boost) = each((658.0, 642.0, 1.0), (642.0, 658.0, 1.0), (658.0, 642.0, 10.0))
  usual = at_rate(600.0).under(next)
  raised = usual.times([], showers: boost)
  minutes = List.filled(120, at_rate(600.0).under(first))
    + List.filled(22 * 60, shut)
    + spell(usual, raised, 10, 25, 180)
  night = ridge_night(minutes, station_of(7, min_detectors: 2))
  burst_at = night.position_of(midnight + (24 * 60 + 10) * times.minute)
  for at, report in reports(night) {
    if boost > 1.0 and burst_at <= at < burst_at + 15 {
      expect report == "SKY CHANGE: showers rose"
    } else {
      expect not is_unusual(report)
    }
  }
}

// Most of this station's groupings are of three unrelated hits.
test "chance groupings follow the hits' percentage once for each detector that they take" {
  set_time_limit(120s)
  pressure = PressureCorrection { ..ridge.pressure, hit_percent_per_hpa: -0.7 }
  station = Station { ..ridge, window_ns: 100_000, pressure }
  usual = Minute { ..at_rate(200.0), spread_ns: 400 }
  minutes = List.filled(60, usual.under(665.0, station))
    + List.filled(23 * 60, shut)
    + List.filled(60, usual.under(635.0, station))
  all = reports(ridge_night(minutes, station))
  expect all.size > 120 and all.all(report => not is_unusual(report))
}

test "a falling pressure is steady, with a barometer that's only read now and then" {
  set_time_limit(120s)
  minutes = List.filled_by(400, at => {
    now = at_rate(200.0).under(655.0 - 1.5 * F64(at) / 60.0)
    if 90 <= at < 180 or 270 <= at < 360 { now } else { Minute { ..now, hpa: none } }
  })

  expect reports(ridge_night(minutes))[10..400].all(report => report == "Sky steady")
}

test "a rise that's under way when the barometer starts stays unclear, and its end is steady" {
  usual = at_ridge
  raised = each(at_rate(26.0), Minute { ..usual, showers_per_second: 4.8 })
  var minutes = spell(usual, raised, 40, 90, 130)
  for edit minute in minutes[..60] { minute.hpa = none }
  all = reports(ridge_night(minutes))
  expect all[40..90].all(
    report => report.starts_with("Unclear: rates rose, but there's no pressure")
  )
  expect all[90..130].all(report => report == "Sky steady")
  expect all.all(report => not report.starts_with("SKY CHANGE"))
}

test "a detector that's noisy when the barometer stops stays so until it's mended" {
  var noisy = at_ridge
  noisy.background[2] = 300.0
  var minutes = spell(at_ridge, noisy, 40, 120, 150)
  for edit minute in minutes[31..] { minute.hpa = none }
  night = ridge_night(minutes)
  expect night.verdicts[40..150].map(verdict => verdict.shown_healths()[2])
    == List.filled(80, Health.noisy) + List.filled(30, Health.ok)
}

// Whether the verdict is right for a minute in which the sky or one detector did this.
fn is_right(verdict: Verdict, minute: Minute, usual: Minute) -> Bool {
  odd = [0, 1, 2, 3].filter(id => minute.background[id] != usual.background[id])
  if odd.size == 1 {
    health = if minute.background[odd[0]] > usual.background[0] { Health.noisy } else { :weak }
    return verdict.sky is :steady and verdict.faults() == [(odd[0], health)]
  }

  if minute == usual {
    return verdict.sky is :steady and verdict.faults().is_empty()
  }

  direction = if minute.background[0] < usual.background[0] { Direction.fell } else { :rose }
  verdict.sky is :changed(way, _) | :unclear(way, :no_pressure) and way == direction
}

test "whenever the barometer stops and starts, what's unusual is reported, and nothing else" (
  seed: u32,
) {
  usual = Minute { background: [40.0; 4] }
  var rng = random.new(seed), unusual = copy usual
  rate = [15.0, 90.0][rng.below(2)]
  match rng.below(3) {
    0 => unusual.background = [rate; 4]
    1 => unusual.background[rng.below(4)] = rate
    else => unusual.showers_per_second = 5.0
  }

  from = 10 + rng.below(4)
  minutes = spell(usual, unusual, from, from + rng.below(18), 34)
  var night = night_of(minutes.map(minute => Minute { ..minute, hpa: none }), seed)

  // A reading stands in for an hour, so one from before the night runs out during it.
  (stop, start) = (rng.below(40) - 20, rng.below(40))
  night.add_readings([stop - 60, start].map(at => Reading {
    time: dusk + at * times.minute,
    hpa: 630.0,
  }))

  night.update()
  for at in 10..34 { expect is_right(night.verdicts[at], minutes[at], usual) }
}

test "after the barometer starts, it takes five intervals to report the showers, and ten the hits" {
  usual = Minute { background: [40.0; 4] }
  (unusual, needed, sign) = each(
    (Minute { ..usual, showers_per_second: 5.0 }, 5, Sign.showers),
    (Minute { background: [90.0; 4], showers_per_second: 5.0 }, 5, Sign.showers),
    (Minute { background: [90.0; 4] }, 10, Sign.hits),
  )
  (count, expected) =
    each((needed - 1, Sky.unclear(:rose, :no_pressure)), (needed, Sky.changed(:rose, sign)))
  minutes = List.filled(10, Minute { ..usual, hpa: none }) + List.filled(count, usual) + [unusual]
  expect night_of(minutes).verdicts[10 + count].sky == expected
}

test "a detector that's been noisy since before the barometer started doesn't hide a change" {
  noisy = Minute { background: [50.0, 10.0, 10.0, 10.0] }
  minutes = List.filled(10, Minute { hpa: none }) + List.filled(10, noisy) + [noisy.times([1.5; 4])]
  expect reports(night_of(minutes))[20] == "SKY CHANGE: most detectors rose together; A noisy"
}
