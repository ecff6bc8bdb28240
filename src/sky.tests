// These tests judge simulated nights, from the hits up.
import random
import ./health { Health }
import ./helpers {
  Minute, after_calm, at_rate, at_ridge, is_near, night_of, peak, reports, ridge_night, spell,
  station_of,
}
import ./night { Night }
import ./times { second }
import ./verdict { Sky }
import ./words

fn verdicts_after_calm(minutes: [Minute]) -> List<Verdict> {
  copy night_of(after_calm(minutes)).verdicts[12..12 + minutes.size]
}

fn skies_after_calm(minutes: [Minute]) -> List<Sky> {
  verdicts_after_calm(minutes).map(verdict => verdict.shown_sky())
}

// A burst of showers that's lost among this many other hits.
const busy = Minute { background: [60.0; 4] }
const burst = Minute { ..busy, showers_per_second: 3.5 }

// So many showers that a comparison which isn't like for like would show as a change.
const dense = Minute { showers_per_second: 10.0 }

// ---- Hit rates that move together

test "a calm night is learned, and then steady" {
  night = night_of(List.filled(30, Minute {}))
  expect night.verdicts.map(verdict => verdict.shown_sky())
    == List.filled(10, Sky.learning) + List.filled(20, Sky.steady) + [Sky.counting]
  expect night.verdicts.all(verdict => verdict.checkups.all(it => not it.health.is_fault))
}

test "hit rates that move together are a change in the sky" {
  minutes = [Minute { background: [15.0; 4] }, Minute {}, Minute { background: [6.0; 4] }]
  expect skies_after_calm(minutes) == [:changed(:rose, :hits), :steady, :changed(:fell, :hits)]
}

test "half of the detectors aren't enough" {
  expect skies_after_calm([Minute { background: [30.0, 30.0, 10.0, 10.0] }]) == [:too_few_sound]
}

test "three detectors of seven aren't most of them, but four are" {
  three = Minute {}.times([3.0; 3])
  four = Minute {}.times([3.0; 4])
  night = night_of(after_calm([three, Minute {}, four]), 1, station_of(7, 1000))
  expect night.verdicts[12..15].map(verdict => verdict.shown_sky())
    == [:steady, :steady, :unclear(:rose, :faults)]
}

test "exactly half of the detectors aren't most of them, even if they could make a shower" {
  minutes = after_calm([Minute { background: [30.0, 30.0, 10.0, 10.0] }])
  expect night_of(minutes, 1, station_of(4, 1000, 2)).verdicts[12].sky is :steady
}

test "three detectors are most of seven once two have been removed" {
  three = Minute {}.times([3.0; 3])
  var night = night_of(after_calm([three]), 1, station_of(7, 1000))
  for id in [5, 6] { night.toggle(id) }
  night.update()
  expect night.verdicts[12].sky == :unclear(:rose, :faults)
}

const rose_together = "SKY CHANGE: most detectors rose together"

test "a rise that four detectors see a little unequally is the sky, and no fault" {
  set_time_limit(120s)
  (rate, scales, report) = each(
    (600.0, [1.24, 1.28, 1.32, 1.36], rose_together),
    (20.0, [2.0, 2.3, 2.6, 2.9], rose_together),
    (600.0, [1.24, 1.28, 1.32, 1.7], "SKY CHANGE: most detectors rose together; D noisy"),
  )
  minutes = spell(at_rate(rate), at_rate(rate).times(scales), 40, 60, 66)
  expect reports(ridge_night(minutes, station_of(4)))[40..66]
    == List.filled(20, Text(report)) + List.filled(6, Text("Sky steady"))
}

// ---- Bursts of showers

test "a burst of showers is a change in the sky, and its end isn't another" {
  night = night_of(List.filled(10, busy) + List.filled(8, burst) + [busy])
  expect night.verdicts[10..19].map(verdict => verdict.shown_sky())
    == List.filled(8, Sky.changed(:rose, :showers)) + [Sky.steady]
}

test "a burst is seen as a detector fails" {
  minute = Minute { ..burst, background: [60.0, 60.0, 60.0, 600.0] }
  verdict = night_of(List.filled(10, busy) + [minute], 1, station_of(4, 1000, 2)).verdicts[10]
  expect verdict.sky == :changed(:rose, :showers) and verdict.checkups[3].health is :noisy
}

test "the sky isn't called steady when too few detectors are sound to compare the showers" {
  minute = Minute { ..burst, background: [60.0, 60.0, 600.0, 600.0] }
  expect night_of(List.filled(10, busy) + [minute]).verdicts[10].sky is :too_few_sound
}

// ---- One detector alone

test "one detector rising alone is that detector's fault" {
  id = each(0..4)
  var minute = Minute {}
  minute.background[id] = each(20.0, 1000.0)
  verdict = verdicts_after_calm([minute])[0]
  expect verdict.sky is :steady and verdict.checkups[id].health is :noisy
}

test "showers that one detector adds aren't a change in the sky" {
  dull = Minute { ..busy, showers_per_second: 3.0, efficiency: [0.5, 0.5, 0.5, 0.0] }
  keen = Minute { ..dull, efficiency: [0.5, 0.5, 0.5, 1.0] }
  expect night_of(List.filled(10, dull) + [keen]).verdicts[10].sky == :unclear(:rose, :one_detector)
}

// With pairs and a wide window, noise makes showers of the others' hits and splits the real ones.
test "noise that swamps the showers is never a change in the sky, however long it lasts" {
  noisy = Minute { background: [10.0, 10.0, 10.0, 300.0] }
  minutes = after_calm(List.filled(16, noisy) + List.filled(4, Minute {}))
  night = night_of(minutes, 1, station_of(4, 2_000_000, 2))
  expect night.tallies[12].showers > 5 * night.tallies[11].showers
  expect night.verdicts.all(verdict => verdict.shown_sky() is not :changed(_, _))
}

type OneOfFour = Int where 0 <= it < 4
type Surge = List<u8> where it.size <= 4

test "however one detector rises, the sky doesn't change" (
  seed: u32,
  id: OneOfFour,
  surge: Surge,
  is_in_pairs: Bool,
) {
  var minutes = List.filled(11, Minute {})
  for extra in surge {
    var minute = Minute {}
    minute.background[id] += F64(extra)
    minute.efficiency[id] = 1.0
    minutes.push(minute)
  }

  night = night_of(minutes, seed, if is_in_pairs { station_of(4, 1_000_000, 2) } else { peak })
  expect night.verdicts.all(verdict => verdict.shown_sky() is not :changed(_, _))
}

// ---- Faults beside a change

test "a detector that rises alone isn't the sky because two others were already noisy" {
  minutes = [[30.0, 10.0, 10.0, 10.0], [30.0, 30.0, 10.0, 10.0], [30.0, 30.0, 30.0, 10.0]].map(
    background => Minute { background }
  )
  verdict = verdicts_after_calm(minutes)[2]
  expect verdict.sky == :unclear(:rose, :faults)
  expect verdict.checkups.map(checkup => checkup.health) == [:noisy, :noisy, :noisy, :ok]
}

// In each minute another detector goes noisy or weak, and stays so. Some follow a power cut.
test "faults that start one at a time never add up to a change in the sky" (seed: u32) {
  settings = each(peak, station_of(4, 1000, 2))
  var rng = random.new(seed), minute = Minute { background: [30.0; 4] }
  var minutes = List.filled(12, minute), order = [0, 1, 2, 3]
  rng.shuffle(edit order)
  share_noisy = rng.float()
  for id in order {
    if rng.chance(0.3) { minutes.push(Minute { ..minute, seconds_off: [40; 4] }) }
    minute.background[id] = if rng.chance(share_noisy) { 60.0 + F64(rng.below(60)) } else { 12.0 }
    minutes.push(minute)
  }

  night = night_of(minutes, seed, settings)
  expect night.verdicts.all(verdict => verdict.shown_sky() is not :changed(_, _))
}

test "a change in the sky is still seen beside a noisy detector, and after one has recovered" {
  noisy = Minute { background: [50.0, 10.0, 10.0, 10.0] }
  expect skies_after_calm([noisy, Minute { background: [75.0, 15.0, 15.0, 15.0] }])
    == [:steady, :changed(:rose, :hits)]
  expect skies_after_calm([noisy, Minute {}, Minute { background: [15.0, 15.0, 15.0, 10.0] }])
    == [:steady, :steady, :changed(:rose, :hits)]
}

test "a detector that goes further than the others in a change is no witness to it" {
  uneven = Minute { background: [50.0, 15.0, 15.0, 10.0] }
  verdicts = verdicts_after_calm([uneven, uneven])
  expect verdicts.all(it => it.sky == :unclear(:rose, :faults) and it.checkups[0].health is :noisy)
}

test "a detector that was noisy only during a change is a witness again once it's in step" {
  minutes =
    [[50.0, 15.0, 15.0, 15.0], [15.0, 15.0, 15.0, 10.0]].map(background => Minute { background })
  verdicts = verdicts_after_calm(minutes)
  expect verdicts.all(verdict => verdict.shown_sky() == :changed(:rose, :hits))
  expect verdicts.map(verdict => verdict.checkups[0].health) == [:noisy, :ok]
}

test "four noisy detectors of seven aren't the sky" {
  night = ridge_night(spell(at_ridge, at_ridge.times([5.0; 4]), 30, 45, 50))
  for verdict in night.verdicts[30..45] {
    expect verdict.sky == :unclear(:rose, :faults)
    expect words.of_faults(verdict, night.station) == "A noisy, B noisy, C noisy, D noisy"
  }

  expect night.verdicts[45..50].all(verdict => verdict.shown_sky() is :steady)
}

test "a change in six detectors is the sky, though the seventh is noisy" {
  uneven = at_ridge.times([2.0, 1.3, 1.3, 1.3, 1.3, 1.3, 1.3])
  night = ridge_night(spell(at_ridge, uneven, 30, 45, 50))
  for verdict in night.verdicts[30..45] {
    expect verdict.sky == :changed(:rose, :hits)
    expect words.of_faults(verdict, night.station) == "A noisy"
  }
}

// ---- Detectors that stop, pause and join

test "the sky isn't blamed when detectors stop" {
  one_dead = Minute { background: [10.0, 10.0, 10.0, 0.0], efficiency: [0.8, 0.8, 0.8, 0.0] }
  two_dead = Minute { background: [10.0, 10.0, 0.0, 0.0], efficiency: [0.8, 0.8, 0.0, 0.0] }
  expect skies_after_calm([one_dead, two_dead, Minute {}]) == [:steady, :too_few_detectors, :steady]
}

test "an interval with less than half of its time live has a rate, but no verdict" {
  night = night_of(after_calm([Minute { seconds_off: [0, 0, 35, 35] }]))
  expect night.verdicts[12].sky is :too_few_detectors
    and tally.rate([night.tallies[12]]) is not none

  (live_time, expected) =
    each((30 * second - 1, Sky.too_few_detectors), (30 * second, Sky.learning))
  now = Tally { ..night.tallies[11], live_time }
  nothing = Learned.new(History.latest(night.tallies[..0], night.verdicts[..0]), 4)
  expect judge(night.station, night.kept, now, [], [], nothing).sky == expected
}

test "showers that were missed while detectors were off aren't a fall" {
  minute = Minute { ..dense, seconds_off: each([0, 0, 0, 29], [0, 0, 25, 25], [25; 4]) }
  verdict = night_of(List.filled(10, dense) + [minute]).verdicts[10]
  expect verdict.sky is :steady and verdict.checkups.all(checkup => checkup.health is :ok)
}

test "showers that detectors add by starting late aren't a rise" {
  early = Minute { ..dense, efficiency: [0.5; 4], seconds_off: each([0, 0, 0, 60], [0, 0, 60, 60]) }
  late = Minute { ..early, seconds_off: [0; 4] }
  night = night_of(List.filled(10, early) + List.filled(8, late), 1, station_of(4, 1000, 2))
  expect night.verdicts[10..18].all(verdict => verdict.shown_sky() is :steady)
}

test "the sky isn't called steady until enough detectors' usual rates are known" {
  late = Minute { seconds_off: [0, 0, 60, 60] }
  expect night_of(List.filled(10, late) + [Minute {}]).verdicts[10].sky is :learning
}

test "a burst of showers is seen though the whole array paused for three seconds" {
  paused = Minute { ..burst, seconds_off: [3; 4] }
  expect night_of(List.filled(10, busy) + [paused]).verdicts[10].sky == :changed(:rose, :showers)
}

// The array is off for up to 20 seconds, and its detectors come back within a second or two.
fn with_pause(edit rng: random.Rng, minute: Minute) -> Minute {
  length = rng.below(20)
  var seconds_off = [length; 4]
  for edit seconds in seconds_off { seconds += rng.below(2) }
  Minute { ..minute, seconds_off }
}

test "however the array pauses, a burst is reported, and nothing else is" (seed: u32) {
  var rng = random.new(seed)
  usual = Minute { background: [40.0; 4], efficiency: [0.9; 4] }
  minutes = List.filled(6, usual) + [Minute { ..usual, showers_per_second: 5.0 }, usual]
  night = night_of(minutes.map(minute => with_pause(edit rng, minute)), seed)
  expect night.verdicts[6].sky == :changed(:rose, :showers)
  expect night.verdicts.count(verdict => verdict.shown_sky() is :changed(_, _) | :unclear(_, _))
    == 1
}

test "a burst is seen as a detector joins the array, and its end isn't a fall" {
  early = Minute { ..busy, seconds_off: [0, 0, 0, 60] }
  strong = Minute { ..busy, showers_per_second: 5.0 }
  night =
    night_of(List.filled(10, early) + List.filled(7, strong) + [busy], 1, station_of(4, 1000, 2))
  expect night.verdicts[10..18].map(verdict => verdict.shown_sky())
    == List.filled(7, Sky.changed(:rose, :showers)) + [Sky.steady]
}

test "whenever detectors join the array, a burst is reported, and nothing else is" (seed: u32) {
  var rng = random.new(seed), minutes = List.filled(9, Minute {})
  minutes[7].showers_per_second = 5.0
  for id in 0..3 {
    for at in 0..rng.below(9) { minutes[at].seconds_off[id] = 60 }
  }

  night = night_of(minutes, seed, station_of(7, 1000))
  expect night.verdicts[7].sky == :changed(:rose, :showers)
  expect night.verdicts.count(verdict => verdict.shown_sky() is :changed(_, _) | :unclear(_, _))
    == 1
}

// ---- With and without a barometer

test "with no barometer, a change could be the weather" {
  minutes = List.filled(12, Minute { hpa: none }) + [Minute { hpa: none, background: [15.0; 4] }]
  expect night_of(minutes).verdicts[12].sky == :unclear(:rose, :no_pressure)
}

test "with no barometer, a burst of showers could be the weather" {
  minutes = List.filled(10, Minute { ..busy, hpa: none }) + [Minute { ..burst, hpa: none }]
  expect night_of(minutes).verdicts[10].sky == :unclear(:rose, :no_pressure)
}

test "more showers under thinner air aren't a change in the sky" {
  usual = Minute { ..busy, showers_per_second: 4.0 }
  thin = Minute { background: [70.0; 4], showers_per_second: 4.0 * 1.878, hpa: 560.0 }

  // After half an hour with no reading, the next is believed whatever it is.
  night = night_of(List.filled(10, usual) + List.filled(30, Minute { ..usual, hpa: none }) + [thin])
  expect night.verdicts[40].sky is :steady
}

test "a barometer that starts or stops doesn't change the shower rate" {
  thin = Minute { ..dense, hpa: 560.0 }
  unmeasured = Minute { ..dense, hpa: none }
  expect night_of(List.filled(10, unmeasured) + [thin]).verdicts[10].sky is :steady

  // The last reading stands in for an hour.
  night = night_of(List.filled(2, thin) + List.filled(61, unmeasured))
  expect night.verdicts[61..63].map(verdict => verdict.shown_sky()) == [:steady, :steady]
}

// ---- What becomes the usual

test "a long change is reported to its end, and its end isn't another" {
  raised = at_ridge.times([1.3; 7], 1.3)
  night = ridge_night(spell(at_ridge, raised, 15, 60, 90))
  expect night.verdicts[15..90].map(verdict => verdict.shown_sky())
    == List.filled(45, Sky.changed(:rose, :hits)) + List.filled(30, Sky.steady)
}

test "a detector is noisy until it's repaired, and then ok" {
  var noisy = at_ridge
  noisy.background[2] = 100.0
  verdicts = copy ridge_night(spell(at_ridge, noisy, 15, 60, 90)).verdicts[15..90]
  expect verdicts.map(verdict => verdict.checkups[2].health)
    == List.filled(45, Health.noisy) + List.filled(30, Health.ok)
  expect verdicts.all(verdict => verdict.shown_sky() is :steady)
}

test "a change that outlasts the history is learned afresh" {
  set_time_limit(120s)
  night = ridge_night(spell(at_ridge, at_ridge.times([1.5; 7]), 30, 400, 400))

  // It's a change up to and including 06:20, and steady from 06:31.
  expect night.verdicts[30..400].map(verdict => verdict.shown_sky())
    == List.filled(351, Sky.changed(:rose, :hits))
      + List.filled(10, Sky.learning)
      + List.filled(9, Sky.steady)
}

// All of the hit rates move, or some of them do, or the showers do as the hit rates creep up.
fn unusual_minute(edit rng: random.Rng, usual: Minute) -> Minute {
  rate = if rng.chance(0.5) { 60.0 + F64(rng.below(60)) } else { 12.0 }
  var minute = usual
  match rng.below(3) {
    0 => minute.background = [rate; 4]
    1 => for _ in 0..=rng.below(3) { minute.background[rng.below(4)] = rate }
    else => minute.showers_per_second = 3.0
  }

  minute
}

// The median of a detector's hit rates in those of the first `count` intervals that reported
// neither a change nor a fault of its own, alone or in a span.
fn unreported_rate(night: Night, id: DetectorId, count: Size) -> F64? {
  var rates = List<F64>()
  for at, verdict in night.verdicts[..count] {
    if verdict.sky is :changed(_, _) | :unclear(_, _) { continue }
    if verdict.checkups[id].health is :noisy | :weak | :silent { continue }
    from = night.tallies[at].from
    is_in_reported_span = night.verdicts[at..count].any(later => later.spans.any(span => {
      span.from <= from
        and (span.sky is :changed(_, _) | :unclear(_, _) or span.checkups[id].health is :drifting)
    }))

    if is_in_reported_span { continue }
    rates.push(try night.tallies[at].detectors[id].per_second())
  }

  if rates.size < 10 { none } else { statistics.median(rates) }
}

test "whatever is reported, and for however long, it doesn't become the usual" (seed: u32) {
  usual = Minute { background: [30.0; 4], hpa: each(650.0, none) }
  var rng = random.new(seed), minutes = List.filled(11, usual)
  for _ in 0..2 {
    minutes += List.filled(1 + rng.below(14), unusual_minute(edit rng, usual)) + [usual]
  }

  night = night_of(minutes, seed)
  for at in 10..minutes.size {
    for id, checkup in night.verdicts[at].checkups {
      rate = night.tallies[at].detectors[id].per_second() else panic("it never stops")
      usual_rate = unreported_rate(night, id, at) else panic("the night starts calm")
      expect is_near(checkup.ratio else 0.0, rate / usual_rate, 1e-9)
      if minutes[at] == usual {
        expect checkup.health is :ok and night.verdicts[at].sky is :steady
      }
    }
  }
}
