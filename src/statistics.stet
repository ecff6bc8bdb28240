// The statistics that the panel needs.
import math
import sorted

pub fn median(values: [F64]) -> F64? {
  if values.is_empty() { return none }

  // A usual rate is a median of hundreds, and sorting them all would be much of the panel's work.
  half = values.size / 2
  var split = copy values
  sorted.select_nth(edit split, half, (one, other) => one < other)
  lower = split[..(values.size + 1) / 2].max_by(value => value) else panic("there's at least one")
  (lower + split[half]) / 2.0
}

// The median of values that are already in order.
pub fn middle(ordered: [F64]) -> F64 {
  require not ordered.is_empty()

  (ordered[(ordered.size - 1) / 2] + ordered[ordered.size / 2]) / 2.0
}

// `exposure` is what the events are in proportion to: seconds, weighted for the pressure.
pub data Count { events: F64, exposure: F64 }

pub fn Count.rate(self) -> F64 { @events / @exposure }

pub fn total(counts: [Count]) -> Count {
  Count {
    events: math.sum_of(counts, count => count.events),
    exposure: math.sum_of(counts, count => count.exposure),
  }
}

pub type Direction = rose | fell
pub type Trend = unknown | steady | moved(Direction)

// A night has tens of thousands of comparisons, so a lower bar would raise false alarms.
const min_sigmas = 5.0

// Compares a count with the usual one. `unseen_pause` is the share of the time for which counting
// could have stopped without anyone knowing, and a fall has to be more than that explains.
pub fn trend(now: Count, usual: Count, unseen_pause: F64) -> Trend {
  if sigmas(now, usual) >= min_sigmas { return :moved(:rose) }
  shortened = Count { ..now, exposure: now.exposure * (1.0 - unseen_pause) }
  if sigmas(shortened, usual) <= -min_sigmas { :moved(:fell) } else { :steady }
}

// The same, but a rate that's less than `min_percent` from the usual one hasn't moved.
pub fn trend_of_at_least(min_percent: F64, now: Count, usual: Count, unseen_pause: F64) -> Trend {
  is_small = 100.0 * (now.rate() - usual.rate()).abs() < min_percent * usual.rate()
  if is_small { :steady } else { trend(now, usual, unseen_pause) }
}

// By how many standard deviations the first rate is above the second. This is equation 17 of Li and
// Ma (1983), which holds for small counts, and allows for the error in both.
fn sigmas(one: Count, other: Count) -> F64 {
  shared_rate = (one.events + other.events) / (one.exposure + other.exposure)
  var surprise = 0.0
  for count in [one, other] {
    if count.events > 0.0 { surprise += count.events * (count.rate() / shared_rate).ln() }
  }

  // Rounding can leave equal rates just below 0.
  size = (2.0 * max(surprise, 0.0)).sqrt()
  if one.events * other.exposure > other.events * one.exposure { size } else { -size }
}
