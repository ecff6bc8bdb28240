// Estimates how often unrelated hits fall close enough together to pass for a shower.
import math
import ./showers { Rule }
import ./times

// The chance groupings per second among detectors that have these hits per second.
//
// Any detector's hit can open a window, and it's a grouping if enough of the others fire in it. For
// two detectors that's the usual 2 × rate × rate × window. It's too high for a wide window, since
// it takes no account of the time that showers use up, and the rates include the showers' own hits.
pub fn groupings_per_second(hit_rates: [F64], rule: Rule) -> F64 {
  window = times.in_seconds(rule.window)
  fires = fire_chances(hit_rates, window)
  var total = 0.0
  for opener, probability in fires {
    others = fires[..opener] + fires[opener + 1..]
    total += probability / window * at_least(rule.min_detectors - 1, others)
  }

  total
}

// An upper bound on them, which is as close for a narrow window, and much quicker for a large
// array.
pub fn most_per_second(hit_rates: [F64], rule: Rule) -> F64 {
  window = times.in_seconds(rule.window)
  F64(rule.min_detectors) / window * at_least(rule.min_detectors, fire_chances(hit_rates, window))
}

// How likely each detector is to have a hit in a window of this many seconds.
fn fire_chances(hit_rates: [F64], window: F64) -> List<F64> {
  hit_rates.map(rate => 1.0 - (-rate * window).exp())
}

// Whether the estimate is too high to go by, as it is once there's a hit in more than one window
// in a hundred.
pub fn is_overestimated(hit_rates: [F64], rule: Rule) -> Bool {
  math.sum_of(hit_rates, rate => rate) * F64(100 * rule.window) > F64(times.second)
}

// The probability that at least `needed` of these independent events happen.
fn at_least(needed: Int, probabilities: [F64]) -> F64 {
  require needed >= 1

  // reached[n] is the probability that n or more of the events so far have happened.
  var reached = List.filled(needed + 1, 0.0)
  reached[0] = 1.0
  for probability in probabilities {
    for n in reverse 1..needed + 1 { reached[n] += (reached[n - 1] - reached[n]) * probability }
  }

  reached[needed]
}
