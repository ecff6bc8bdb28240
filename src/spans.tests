import random
import ./health { Health }
import ./helpers {
  Minute, at_rate, at_ridge, is_near, midnight, night_of, peak, reports, ridge, ridge_night, shut,
  spell, station_of,
}
import ./night { Night }
import ./pressure { Reading }
import ./times { Time, minute, second }
import ./verdict { Sky }
import ./words
import ./periods

// A second of an exact night, in which nothing is left to chance. The hit rates are besides the
// showers, which every working detector sees. A detector with a rate of 0 is off.
data Exact { hits: [Int; 5] = [400; 5], showers: Int = 20, has_pressure: Bool = true }

fn all_at(hits: Int) -> Exact { Exact { hits: [hits; 5] } }

// Five detectors, with intervals of a second. Alone, one shows a move of about 27% in the hits.
fn exact_night(seconds: [Exact], spans: [SpanLength] = [10], slow_percent: F64 = 1.0) -> Night {
  station = Station {
    ..station_of(5, 1000),
    silence_ms: 20,
    interval_seconds: 1,
    spans,
    slow_percent,
  }

  var night = Night.new(station)
  for at, exact in seconds + [Exact {}] {
    for id, rate in exact.hits {
      if rate == 0 { continue }
      night.add_hits(id, evenly(at, rate, 10_000 * (id + 1)) + evenly(at, exact.showers, 0))
    }

    if exact.has_pressure {
      night.add_readings([Reading { time: at * second, hpa: 650.0 }])
    }
  }

  night.update()
  night
}

// This many times in a second. They're on a grid, so that different offsets never meet.
fn evenly(at: Int, count: Int, offset: Int) -> List<Time> {
  List.filled_by(count, n => Time(at * second + n * 10_000 / count * 100_000 + offset))
}

fn usual(count: Size) -> List<Exact> { List.filled(count, Exact {}) }

// The last interval's only span.
fn last_span(seconds: [Exact], length: SpanLength = 10, slow_percent: F64 = 1.0) -> Span {
  exact_night(seconds, [length], slow_percent).verdicts[seconds.size - 1].spans[0]
}

fn Span.healths(self) -> List<Health> { @checkups.map(checkup => checkup.health) }

fn is_quiet(span: Span) -> Bool {
  span.sky is not :changed(_, _) | :unclear(_, _)
    and span.checkups.all(checkup => checkup.health is not :drifting)
}

// ---- Slow changes

test "a span finds a change that no interval does, and its size" {
  night = exact_night(usual(20) + List.filled(10, all_at(337)))
  expect night.verdicts[10..30].all(verdict => verdict.sky is :steady)
  span = night.verdicts[29].spans[0]
  expect (span.from, span.to, span.sky) == (20 * second, 30 * second, :changed(:fell, :hits))
  expect is_near(span.ratio else 0.0, 0.85, 0.002)
}

test "the size of a change is the median over the witnesses" {
  span = last_span(usual(30) + List.filled(10, Exact { hits: [470, 337, 337, 316, 316] }))
  expect span.sky == :changed(:fell, :hits) and is_near(span.ratio else 0.0, 0.825, 0.002)
}

test "a rate has to be slow_percent from usual" {
  (changed, percent, expected) = each(
    (all_at(337), 14.9, Sky.changed(:fell, :hits)),
    (all_at(337), 15.1, Sky.steady),
    (Exact { hits: [570; 5], showers: 130 }, 29.9, Sky.changed(:rose, :showers)),
    (Exact { hits: [570; 5], showers: 130 }, 30.1, Sky.steady),
  )
  before = if changed.showers == 20 { Exact {} } else { Exact { hits: [600; 5], showers: 100 } }
  seconds = List.filled(40, before) + List.filled(10, changed)
  expect last_span(seconds, 10, percent).sky == expected
}

test "a fall of 8% for an hour is reported over 10 minutes, and its end isn't a rise" {
  set_time_limit(120s)
  night = ridge_night(spell(at_ridge, at_ridge.times([0.92; 7], 0.92), 120, 180, 270))
  all = reports(night)
  first = all.find_where(report => report.starts_with("SKY CHANGE")) else panic("it's missed")
  expect 120 <= first <= 130 and periods.around(night, 150).from == midnight + (first - 9) * minute
  for report in all[first..180] {
    size = report.strip_prefix("SKY CHANGE: most detectors fell ")?.strip_suffix("% over 10 min")
    expect size?.to_float() is some(percent) and 5.0 <= percent <= 11.0
  }

  expect all[240..270].all(report => report == "Sky steady")
  expect all.all(report => not report.contains("rose"))
}

test "a slow fall is still reported beside a noisy detector, and none is drifting" {
  set_time_limit(120s)
  var minutes = spell(at_ridge, at_ridge.times([0.92; 7]), 130, 200, 200)
  for edit now in minutes[150..170] { now.background[2] *= 3.0 }
  all = reports(ridge_night(minutes))
  for at in 140..200 {
    ending = if 150 <= at < 170 { "% over 10 min; C noisy" } else { "% over 10 min" }
    expect all[at].starts_with("SKY CHANGE: most detectors fell") and all[at].ends_with(ending)
  }

  expect all[..140].all(report => not report.contains(";"))
}

test "a fall of 3.5% is reported over 60 minutes" {
  set_time_limit(120s)
  all = reports(ridge_night(spell(at_ridge, at_ridge.times([0.965; 7], 0.965), 180, 301, 301)))
  first = all.find_where(report => report.starts_with("SKY CHANGE")) else panic("it's missed")
  expect 205 <= first <= 235 and all[first].ends_with("over 60 min")
  expect all[240..301].all(report => report.starts_with("SKY CHANGE"))
}

test "a fall of 8% isn't seen with no spans, a high slow_percent or no pressure" {
  set_time_limit(120s)
  (station, hpa) = each<(Station, F64?)>(
    (Station { ..ridge, spans: [] }, 650.0),
    (Station { ..ridge, slow_percent: 25.0 }, 650.0),
    (ridge, none),
  )
  calm = Minute { ..at_ridge, hpa }
  night = ridge_night(spell(calm, calm.times([0.92; 7], 0.92), 120, 180, 270), station)
  expect reports(night)[10..270].all(report => report == "Sky steady")
}

test "a slow fall that four detectors see a little unequally is the sky, and no drift" {
  set_time_limit(120s)
  fallen = at_rate(200.0).times([0.98, 0.975, 0.97, 0.965])
  all = reports(ridge_night(spell(at_rate(200.0), fallen, 150, 240, 240), station_of(4)))
  expect all[165..240].all(report => report.starts_with("SKY CHANGE: most detectors fell"))
  expect all.all(report => not report.contains(";") or report.ends_with("; D drifting"))
  expect all.count(report => report.contains(";")) <= 5
}

// ---- What a span pools and learns from

test "a span needs as many earlier intervals as it's long, and at least ten" {
  (length, first) = each((2, 11), (10, 19), (25, 49))
  night = exact_night(usual(50), [length])
  expect night.verdicts.find_where(verdict => verdict.spans.any(it => it.sky is :steady)) == first
}

test "the longest span just fits in the history" {
  set_time_limit(120s)
  seconds = List.filled(380, Exact { hits: [60; 5], showers: 2 })
  night = exact_night(seconds, [180])
  expect night.verdicts[358..380].map(verdict => verdict.spans[0].sky)
    == [Sky.learning] + List.filled(21, Sky.steady)
}

test "there's no verdict with less than half of the span left" {
  unpooled = each(all_at(0), all_at(800), Exact { hits: [400, 400, 0, 0, 0] })
  (length, left, is_judged) = each((10, 5, true), (10, 4, false), (9, 5, true), (9, 4, false))
  seconds = usual(30) + List.filled(length - left, unpooled) + usual(left)
  span = exact_night(seconds, [length]).verdicts.last_where(it => it.sky is :steady)?.spans.first()
  expect span?.sky == if is_judged { Sky.steady } else { :too_few_intervals }
}

test "nor is there one on a detector that's left with less than half" {
  rate = each(0, 200, 800)
  (left, health) = each((5, Health.ok), (4, Health.too_few_intervals))
  span = last_span(
    usual(30) + List.filled(10 - left, Exact { hits: [400, rate, 400, 400, 400] }) + usual(left)
  )
  expect span.sky is :steady and span.healths() == [:ok, health, :ok, :ok, :ok]
}

test "intervals with no pressure are neither pooled nor learned from" {
  unmeasured = List.filled(30, Exact { has_pressure: false })
  expect last_span(unmeasured + usual(4)).sky is :too_few_intervals
  expect last_span(unmeasured + usual(19)).sky is not :steady
  expect last_span(unmeasured + usual(20)).sky is :steady
}

test "a detector that the last interval calls noisy is no witness in its spans" {
  three = Exact { hits: [470, 470, 470, 440, 440] }
  before = usual(30) + List.filled(9, three)
  expect last_span(before + [three]).checkups[0].trusted_trend() == :moved(:rose)
  span = last_span(before + [Exact { hits: [900, 470, 470, 440, 440] }])
  expect span.checkups[0].trend == :moved(:rose) and span.checkups[0].trusted_trend() is :unknown
}

test "nor are its showers counted in them" {
  raised = Exact { hits: [380, 380, 380, 380, 0], showers: 40 }
  before = usual(30) + List.filled(9, raised)
  expect last_span(before + [raised]).sky == :changed(:rose, :showers)

  // Each of the other three is needed for a shower.
  noisy = Exact { ..raised, hits: [380, 380, 380, 900, 0] }
  expect last_span(before + [noisy]).sky == :unclear(:rose, :one_detector)
}

test "a change that intervals report is in no span" {
  set_time_limit(120s)
  verdicts =
    copy ridge_night(spell(at_ridge, at_ridge.times([1.3; 7], 1.3), 120, 135, 240)).verdicts[..240]
  for at, verdict in verdicts {
    expect (verdict.sky == :changed(:rose, :hits)) == (120 <= at < 135)
    expect verdict.spans.all(span => is_quiet(span))
  }
}

test "nor is a fault that they report" {
  set_time_limit(120s)
  var noisy = at_ridge
  noisy.background[2] = 99.3
  verdicts = copy ridge_night(spell(at_ridge, noisy, 120, 125, 240)).verdicts[120..240]
  expect verdicts.map(verdict => verdict.checkups[2].health)
    == List.filled(5, Health.noisy) + List.filled(115, Health.ok)
  expect verdicts.all(verdict => verdict.spans.all(span => is_quiet(span)))
}

test "a span that's reported teaches nothing from then on, so a change outlasts what came before" {
  (changed, report) = each(
    (all_at(337), "SKY CHANGE: most detectors fell 15.0% over 10 s"),
    (Exact { hits: [380; 5], showers: 40 }, "SKY CHANGE: showers rose 100.0% over 10 s"),
  )
  night = exact_night(usual(30) + List.filled(80, changed) + usual(20))
  expect reports(night)[39..110].all(it => it == report)
  expect reports(night)[119..130].all(it => it == "Sky steady")
  expect night.verdicts[10..130].all(verdict => verdict.sky is :steady)
}

test "a span's report leaves the earlier verdicts as they were" {
  seconds = usual(30) + List.filled(10, all_at(337))
  whole = exact_night(seconds)
  count = each(31..36)
  expect exact_night(seconds[..count]).verdicts[..count] == whole.verdicts[..count]
}

// ---- Showers, as detectors come and go

test "a rise of 40% in just the showers is reported for as long as it lasts" {
  set_time_limit(120s)
  raised = at_ridge.times([], showers: 1.4)
  all = reports(ridge_night(spell(at_ridge, raised, 120, 211, 211)))
  expect all[120..135].any(report => {
    report.starts_with("SKY CHANGE: showers rose") and report.ends_with("over 10 min")
  })

  expect all[150..211].all(report => not report.starts_with("Sky steady"))
}

test "showers that one detector adds over a span aren't a change in the sky" {
  dull = Minute { background: [60.0; 4], showers_per_second: 3.0, efficiency: [0.5, 0.5, 0.5, 0.2] }
  keen = Minute { ..dull, background: [60.0, 60.0, 60.0, 59.1], efficiency: [0.5, 0.5, 0.5, 0.5] }
  all = reports(night_of(List.filled(20, dull) + List.filled(10, keen)))
  expect all[29] == "Unclear: showers rose, maybe from one detector, over 10 min"
  expect all.all(report => not report.starts_with("SKY CHANGE"))
}

// So many showers that a comparison which isn't like for like would show as a change.
const dense = Minute { showers_per_second: 6.0, efficiency: [0.5, 0.5, 0.5, 0.5, 0.8, 0.8, 0.8] }

test "however detectors stop and return, no span is unusual" (seed: u32) {
  var rng = random.new(seed), minutes = List.filled(26, dense)
  for id in 0..3 {
    from = rng.below(26)
    for at in from..min(from + rng.below(8), 26) {
      minutes[at].seconds_off[id] = [60, 60, 25, 4][rng.below(4)]
    }
  }

  night = night_of(minutes, seed, Station { ..ridge, spans: [4, 10] })
  expect night.verdicts[..26].all(verdict => verdict.spans.all(span => is_quiet(span)))
  expect night.verdicts.any(verdict => verdict.spans.any(span => span.sky is :steady))
}

test "a change in the showers is found though each detector misses an interval of the span" {
  var seconds = usual(60) + List.filled(50, Exact { hits: [390; 5], showers: 30 })
  for id in 0..5 { seconds[70 + 5 * id].hits[id] = 0 }
  span = last_span(seconds, 50)
  expect span.sky == :changed(:rose, :showers) and is_near(span.ratio else 0.0, 1.5, 0.01)
}

test "a span's shower rate is right as detectors come and go" {
  // The detectors that are compared change at the stop, and again once it has left the span.
  var seconds = usual(30) + List.filled(40, Exact { hits: [380; 5], showers: 40 })
  for at in 45..50 { seconds[at].hits[1] = 0 }
  night = exact_night(seconds)
  for at in 39..70 {
    // B's last hit is 3 ms before its stop. That time is cut out, and happens to have no shower.
    size = if 44 <= at < 54 { "100.1%" } else { "100.0%" }
    fault = if 45 <= at < 50 { "; B silent" } else { "" }
    expect reports(night)[at] == "SKY CHANGE: showers rose {size} over 10 s{fault}"
  }
}

// As many detectors are compared after B's stop as during A's, but they see far more showers.
test "it's no change when one detector stops, and later another that sees fewer showers" {
  efficiency: List<F64> = [0.95, 0.1, 0.5, 0.5, 0.5, 0.5, 0.5]
  var minutes = List.filled(100, Minute { ..at_ridge, showers_per_second: 4.0, efficiency })
  for edit now in minutes[40..60] { now.seconds_off[0] = 60 }
  for edit now in minutes[68..] { now.seconds_off[1] = 60 }
  all = reports(ridge_night(minutes, Station { ..ridge, spans: [10] }))
  for at in 10..100 {
    fault = if 40 <= at < 60 { "; A silent" } else if at >= 68 { "; B silent" } else { "" }
    expect all[at] == "Sky steady{fault}"
  }
}

test "the weather, a dead detector and a stop of the whole array are no change and no drift" {
  set_time_limit(120s)
  night = ridge_night(List.filled_by(300, at => {
    fall = 15.0 * F64(at) / 300.0
    var now = Minute {
      ..at_ridge.times([(0.002 * fall).exp(); 7], (0.007 * fall).exp()),
      hpa: 650.0 - fall,
    }

    if 120 <= at < 180 { now.seconds_off[2] = 60 }
    if 210 <= at < 220 { now = Minute { ..shut, hpa: now.hpa } }
    now
  }))

  for verdict in night.verdicts {
    expect verdict.sky is not :changed(_, _) | :unclear(_, _)
    expect verdict.spans.all(span => is_quiet(span))
  }

  expect night.verdicts[289].spans.map(span => span.sky) == [:steady, :steady]
}

// ---- Drifts

const c_drifted = Exact { hits: [400, 400, 463, 400, 400] }

fn healths_of_c(night: Night) -> List<Health> {
  night.verdicts.filter_map(verdict => verdict.shown_healths().get(2))
}

test "a drift is reported for as long as it lasts, and its end isn't another" {
  rate = each(463, 337)
  drifted = Exact { hits: [400, 400, rate, 400, 400] }
  night = exact_night(usual(30) + List.filled(80, drifted) + usual(20))
  expect healths_of_c(night)[39..110].all(health => health is :drifting)
  expect healths_of_c(night)[119..130].all(health => health is :ok)
  expect is_near(night.verdicts[109].checkups[2].ratio else 0.0, F64(rate + 20) / 420.0, 0.002)
  expect night.verdicts[10..130].all(verdict => verdict.shown_sky() is :steady)
}

test "a fault of the interval's own comes before a drift" {
  (rate, health) = each((900, Health.noisy), (200, Health.weak), (0, Health.silent))
  seconds = usual(30) + List.filled(10, c_drifted) + [Exact { hits: [400, 400, rate, 400, 400] }]
  verdict = copy exact_night(seconds).verdicts[40]
  expect verdict.spans[0].finds_drifting(2) and verdict.faults() == [(2, health)]
}

test "a drift is already a fault from the next interval, until a span of that length finds it usual" {
  slight = Exact { hits: [400, 400, 440, 400, 400] }

  // While the array is all but stopped, the longer span has no verdict, and the shorter one has.
  stopped = List.filled(20, Exact { hits: [400, 400, 0, 0, 0] })
  night = exact_night(usual(60) + List.filled(30, slight) + stopped + usual(20), [2, 30])
  expect night.verdicts.all(verdict => verdict.spans.first()?.finds_drifting(2) != true)
  first = healths_of_c(night).find(:drifting) else panic("it's missed")
  cleared =
    night.verdicts[110..].find_where(verdict => verdict.spans[1].checkups[2].trend is :steady)
  expect first < 90 and cleared == 14
  for at in 60..130 {
    if 90 <= at < 112 { continue }
    verdict = night.verdicts[at]
    expect verdict.checkups[2].was_faulty == (first < at <= 124)
    expect verdict.spans[0].checkups[2].was_faulty == (first < at <= 124)
  }
}

test "a drift that outlasts the history is learned afresh, and is then no fault" {
  set_time_limit(120s)
  night = exact_night(usual(30) + List.filled(390, c_drifted))
  learned =
    healths_of_c(night).find_last_where(health => health is :learning) else panic("it isn't")
  expect learned > 360 and healths_of_c(night)[39..learned - 9].all(health => health is :drifting)
  expect night.verdicts[learned + 1..420].all(verdict => {
    verdict.faults().is_empty() and not verdict.checkups[2].was_faulty
  })
}

test "a drifting detector's showers aren't counted in the span" {
  // Without two of the five, each of the others is needed for a shower.
  seconds = usual(40) + List.filled(10, Exact { hits: [380, 380, 380, 450, 450], showers: 40 })
  span = last_span(seconds)
  expect span.healths() == [:ok, :ok, :ok, :drifting, :drifting]
  expect span.checkups[3..].all(checkup => checkup.trend == :moved(:rose))
  expect span.sky == :unclear(:rose, :one_detector)
}

test "however one detector drifts, the sky doesn't change" (seed: u32) {
  var rng = random.new(seed), now = Minute { showers_per_second: 4.0, efficiency: [0.5; 4] }
  var minutes = List.filled(18, now)
  id = rng.below(4)
  (hit_step, efficiency_step) = (1.4 * rng.float() - 0.5, 0.08 * rng.float() - 0.04)
  for _ in 0..12 {
    now.background[id] += hit_step
    now.efficiency[id] += efficiency_step
    minutes.push(now)
  }

  base = each(peak, station_of(4, 1_000_000, 2))
  station = Station { ..base, spans: [3, 8], slow_percent: 0.0 }
  for verdict in night_of(minutes, seed, station).verdicts {
    expect verdict.sky is not :changed(_, _)
      and verdict.spans.all(span => span.sky is not :changed(_, _))
  }
}

// At the ridge, each of the first detectors has 8% more hits from its own minute on.
fn ridge_drifting(starts: [Int?], length: Size) -> Night {
  ridge_night(List.filled_by(length, at => {
    var now = at_ridge
    for id, start in starts {
      if start is some(from) and at >= from { now.background[id] += 1.6 }
    }

    now
  }))
}

test "one detector that's up 8% is drifting, and with it removed nothing is unusual" {
  set_time_limit(120s)
  var night = ridge_drifting([none, none, 120], 241)
  expect healths_of_c(night)[135..241].all(health => health is :drifting | :noisy)
  expect night.verdicts[10..241].all(verdict => verdict.shown_sky() is :steady)
  night.toggle(2)
  night.update()
  expect periods.starts(night).is_empty()
}

test "four drifts that start one at a time don't add up to a change in the sky" {
  set_time_limit(120s)
  all = reports(ridge_drifting([120, 140, 160, 180], 300))
  expect all.all(report => not report.starts_with("SKY CHANGE"))
  expect all[..200].any(it => it.starts_with("Unclear: rates rose, maybe from faults, over 10 min"))
}

// ---- What's shown and saved

test "an interval's own verdict stands, and then come a change and the shortest span" {
  (alone, short, long, expected) = each(
    (Sky.steady, Sky.steady, Sky.too_few_sound, "Sky steady"),
    (Sky.steady, Sky.learning, Sky.too_few_intervals, "Sky steady"),
    (Sky.too_few_sound, Sky.changed(:rose, :hits), Sky.steady, "Too few sound detectors to judge"),
    (
      Sky.changed(:fell, :showers),
      Sky.changed(:rose, :hits),
      Sky.steady,
      "SKY CHANGE: showers fell",
    ),
    (
      Sky.steady,
      Sky.changed(:fell, :hits),
      Sky.changed(:rose, :showers),
      "SKY CHANGE: most detectors fell 7.9% over 90 s",
    ),
    (
      Sky.steady,
      Sky.unclear(:rose, :faults),
      Sky.changed(:rose, :showers),
      "SKY CHANGE: showers rose 38.2% over 120 min",
    ),
    (
      Sky.steady,
      Sky.unclear(:rose, :faults),
      Sky.unclear(:fell, :faults),
      "Unclear: rates rose, maybe from faults, over 90 s",
    ),
  )
  spans: List<Span> = [
    Span { from: 0, to: 90 * second, sky: short, checkups: [], ratio: 0.921 },
    Span { from: 0, to: 120 * minute, sky: long, checkups: [], ratio: 1.382 },
  ]
  expect words.of_verdict(Verdict { sky: alone, checkups: [], spans }) == expected
}

test "the shortest span is shown, in whatever order the settings have them" {
  night = exact_night(usual(40) + List.filled(15, all_at(337)), [15, 5, 10])
  expect reports(night)[54] == "SKY CHANGE: most detectors fell 15.0% over 5 s"
}

test "showers where there were none have no size" {
  seconds = List.filled(40, Exact { showers: 0 }) + List.filled(10, Exact { showers: 2 })
  expect reports(exact_night(seconds))[49] == "SKY CHANGE: showers rose over 10 s"
}

test "a period that begins with an interval's own verdict is saved from that interval" {
  seconds = usual(30) + [all_at(200)] + List.filled(9, all_at(337))
  night = exact_night(seconds)
  expect night.verdicts[30].sky is :changed(_, _) and night.verdicts[39].shown_span() is not none
  expect periods.around(night, 30).from == 30 * second
}

// ---- Random nights

// Spells in which all of the hit rates move, or one does, or the showers do, or detectors stop.
// Most are too small for an interval to find.
fn eventful_seconds(edit rng: random.Rng) -> List<Exact> {
  var seconds = usual(14)
  while seconds.size < 50 {
    var now = Exact {}
    for _ in 0..rng.below(3) {
      rate = [0, 200, 330, 330, 470, 470, 800][rng.below(7)]
      match rng.below(4) {
        0 => now.hits = [rate; 5]
        1 => now.showers = [8, 36, 80][rng.below(3)]
        else => now.hits[rng.below(5)] = rate
      }
    }

    seconds += List.filled(1 + rng.below(8), now)
  }

  seconds
}

const short_spans: List<SpanLength> = [3, 12]

test "following the files gives the spans that reading them at the end does" (seed: u32) {
  set_time_limit(120s)
  var rng = random.new(seed)
  whole = exact_night(eventful_seconds(edit rng), short_spans)
  var followed = Night.new(whole.station), reached = [0; 5]
  has_late_readings = rng.chance(0.5)
  readings = List.filled_by(60, at => Reading { time: at * second, hpa: 650.0 })
  if not has_late_readings { followed.add_readings(readings) }
  while reached.any(at => at < 60 * second) {
    id = rng.below(5)
    to = reached[id] + rng.below(20 * second)
    followed.add_hits(id, whole.detectors[id].between(reached[id], to))
    reached[id] = to
    followed.update()
  }

  if has_late_readings { followed.add_readings(readings) }
  followed.update()
  expect followed.verdicts == whole.verdicts
}

test "a removed detector makes no difference to a span" (seed: u32) {
  var rng = random.new(seed), seconds = eventful_seconds(edit rng)
  var with_hits = exact_night(seconds, short_spans)
  for edit now in seconds { now.hits[4] = 0 }
  var without_hits = exact_night(seconds, short_spans)
  with_hits.toggle(4)
  without_hits.toggle(4)
  with_hits.update()
  without_hits.update()
  expect with_hits.verdicts == without_hits.verdicts
}

// Whether over half of the detectors that this one is measured against show at least half of its
// change, going by the table's "Of usual".
fn is_widely_seen(id: Size, checkups: [Checkup]) -> Bool {
  own = checkups[id].ratio else return false
  var others = 0, alike = 0
  for other, checkup in checkups {
    if other == id or checkup.was_faulty { continue }
    ratio = checkup.ratio else continue
    others += 1
    if (ratio - 1.0) / (own - 1.0) >= 0.5 { alike += 1 }
  }

  2 * alike > others
}

test "whatever happens, no detector is blamed for a change that most others show half of" (
  seed: u32,
) {
  var rng = random.new(seed), seconds = usual(14)
  for _ in 0..6 {
    var now = Exact {}
    size = [-300.0, -120.0, 150.0, 900.0][rng.below(4)]
    for edit rate in now.hits {
      rate += (size * rng.float().sqrt()).to_int_clamped(-400, 1000)
    }

    seconds += List.filled(1 + rng.below(8), now) + usual(rng.below(3))
  }

  for verdict in exact_night(seconds, short_spans).verdicts {
    for checkups in [copy verdict.checkups] + verdict.spans.map(span => copy span.checkups) {
      for id, checkup in checkups {
        expect checkup.health is not :noisy | :weak | :drifting or not is_widely_seen(id, checkups)
      }
    }
  }
}

// A plain model of what a span is made of, from the ticket's words. It takes the intervals' own
// verdicts and the earlier spans' as given, and shares no code with the panel.
data Model {
  // The starts of the intervals that no longer teach each detector's usual rate.
  spoiled: List<Set<Int>> = List.filled(5, Set<Int>()),
  // Each detector that's already faulty by drifting, with the length of the span that found it.
  drifts: Set<(Int, Int)> = Set(),
}

fn Model.usual_rate(self, night: Night, id: Size, before: Int, needed: Int) -> F64? {
  var rates = List<F64>()
  for at, tally in night.tallies {
    verdict = night.verdicts[at]
    if tally.to > before or @spoiled[id].has(tally.from) { continue }
    if verdict.sky is :changed(_, _) | :unclear(_, _) { continue }
    if verdict.checkups[id].health is :noisy | :weak | :silent { continue }
    rates.push(F64(tally.detectors[id].hits) * 1e9 / F64(tally.detectors[id].working_time))
  }

  if rates.size < needed { return none }
  rates.sort_by(rate => rate)
  (rates[(rates.size - 1) / 2] + rates[rates.size / 2]) / 2.0
}

fn pooled_rate(night: Night, id: Size, to: Int, length: Int) -> F64? {
  var count = 0, hits = 0, time = 0
  for at, tally in night.tallies {
    verdict = night.verdicts[at]
    if not (to - length * second <= tally.from < to) or verdict.sky is not :steady { continue }
    if verdict.checkups[id].health is :noisy | :weak | :silent { continue }
    count += 1
    hits += tally.detectors[id].hits
    time += tally.detectors[id].working_time
  }

  if 2 * count < length { none } else { F64(hits) * 1e9 / F64(time) }
}

fn Model.note(edit self, span: Span) {
  for id, checkup in span.checkups {
    is_drifting = checkup.health is :drifting
    if is_drifting or span.sky is :changed(_, _) | :unclear(_, _) {
      for from in span.from..span.to by second { @spoiled[id].add(from) }
    }

    drift = (Int(id), span.to - span.from)
    if is_drifting { @drifts.add(drift) }
    if checkup.trend is :steady or checkup.health is :learning { _ = @drifts.swap_remove(drift) }
  }
}

fn is_ratio(ratio: F64?, rate: F64?, usual_rate: F64?) -> Bool {
  (some(now), some(before)) = (rate, usual_rate) else return ratio is none
  ratio is some(found) and is_near(found, now / before, 1e-9)
}

test "whatever happens, spans pool and learn from the intervals that a plain model does" (
  seed: u32,
) {
  var rng = random.new(seed), model = Model {}
  night = exact_night(eventful_seconds(edit rng), short_spans)
  for at, verdict in night.verdicts {
    if verdict.sky is :counting { continue }
    tally = night.tallies[at]
    for id, alone in verdict.checkups {
      rate = if alone.health is :silent { none } else { tally.detectors[id].per_second() }
      expect is_ratio(alone.ratio, rate, model.usual_rate(night, id, tally.from, 10))
      for place, length in [3, 12] {
        checkup = verdict.spans[place].checkups[id]
        usual_rate = model.usual_rate(night, id, tally.to - length * second, max(length, 10))
        expect is_ratio(checkup.ratio, pooled_rate(night, id, tally.to, length), usual_rate)
        if model.drifts.any(drift => drift.0 == id) {
          expect alone.trusted_trend() is :unknown and checkup.trusted_trend() is :unknown
        }
      }
    }

    for span in verdict.spans { model.note(span) }
  }
}
