// These tests judge simulated nights, from the hits up.
import ./helpers { Minute, after_calm, night_of }

fn verdicts_after_calm(minutes: [Minute]) -> List<Verdict> {
  copy night_of(after_calm(minutes)).verdicts[12..12 + minutes.size]
}

fn skies_after_calm(minutes: [Minute]) -> List<Sky> {
  verdicts_after_calm(minutes).map(verdict => verdict.sky)
}

test "a calm night is learned, and then steady" {
  night = night_of(List.filled(30, Minute {}))
  expect night.verdicts.map(verdict => verdict.sky)
    == List.filled(10, Sky.learning) + List.filled(20, Sky.steady) + [Sky.counting]
  expect night.verdicts.all(verdict => verdict.checkups.all(it => not it.health.is_fault))
}

test "hit rates that move together are a change in the sky" {
  minutes = [Minute { background: [15.0; 4] }, Minute {}, Minute { background: [6.0; 4] }]
  expect skies_after_calm(minutes) == [:changed(:rose), :steady, :changed(:fell)]
}

test "one detector rising alone is that detector's fault" {
  id = each(0..4)
  var minute = Minute {}
  minute.background[id] = each(20.0, 1000.0)
  verdict = verdicts_after_calm([minute])[0]
  expect verdict.sky is :steady and verdict.checkups[id].health is :noisy
}

test "half of the detectors aren't enough" {
  expect skies_after_calm([Minute { background: [30.0, 30.0, 10.0, 10.0] }]) == [:steady]
}

test "with no barometer, a change could be the weather" {
  minutes = List.filled(12, Minute { hpa: none }) + [Minute { hpa: none, background: [15.0; 4] }]
  expect night_of(minutes).verdicts[12].sky == :unclear(:rose, :no_pressure)
}

test "the sky isn't blamed when detectors stop" {
  one_dead = Minute { background: [10.0, 10.0, 10.0, 0.0], efficiency: [0.8, 0.8, 0.8, 0.0] }
  two_dead = Minute { background: [10.0, 10.0, 0.0, 0.0], efficiency: [0.8, 0.8, 0.0, 0.0] }
  expect skies_after_calm([one_dead, two_dead, Minute {}]) == [:steady, :too_few_detectors, :steady]
}
