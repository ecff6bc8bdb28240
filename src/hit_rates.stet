// Compares a detector's hit rate with its usual one, going by its own counts alone.
part proofs/hit_rates

import math { pi }
import ./basis { Basis }
import ./station { DetectorId, Station }
import ./statistics { Count, Trend }
import ./tally { Tally }
import ./times

// How many lessons it takes to know a usual hit rate.
const min_lessons = 10

// How many it takes to know it roughly. The showers are judged from this many intervals too, and a
// fault that went unnoticed meanwhile would pass for a change in them.
const min_rough_lessons = 5

// What the earlier intervals teach about one detector's hit rate.
pub data Past {
  // The intervals that its usual rate is learned from.
  lessons: List<read Tally>,
  // How many found it still learning, whether or not they became lessons.
  intervals_learning: Size = 0,
}

// A rate that's less than `min_percent` from usual hasn't moved.
pub data HitComparison {
  now: Count,
  usual: Count,
  basis: Basis,
  unseen_pause: F64,
  min_percent: F64 = 0.0,
  // Whether it's too soon to report anything by it.
  is_learning: Bool = false,
}

pub fn HitComparison.ratio(self) -> F64 { @now.rate() / @usual.rate() }

// The hits that it had, against those that it usually would have.
pub fn HitComparison.against_usual(self) -> Count {
  Count { events: @now.events, exposure: @usual.rate() * @now.exposure }
}

pub fn HitComparison.trend(self) -> Trend {
  statistics.trend_of_at_least(@min_percent, @now, @usual, @unseen_pause)
}

// The trend, however small, if the usual rate were `scale` times what it is.
pub fn HitComparison.trend_against(self, scale: F64) -> Trend {
  statistics.trend(@now, Count { ..@usual, exposure: @usual.exposure / scale }, @unseen_pause)
}

// Compares one interval in the best way that there are enough lessons for.
//
// With a usual rate that's only roughly known, the detector is still learning. But that ends once
// it has lasted for as long as learning should take. An early fault spoils the lessons after it,
// and would otherwise never be named.
pub fn compare(station: Station, id: DetectorId, now: Tally, past: Past) -> HitComparison? {
  for needed in [min_lessons, min_rough_lessons] {
    for basis in [Basis.own_kind(now), :both_kinds] {
      found = compare_on(basis, station, id, now, past.lessons, needed) else continue
      is_learning = needed < min_lessons and past.intervals_learning < min_lessons
      return HitComparison { ..found, is_learning }
    }
  }

  none
}

// The trend that's reported for the detector.
pub fn own_trend(station: Station, id: DetectorId, now: Tally, past: Past) -> Trend {
  comparison = compare(station, id, now, past) else return :unknown
  if comparison.is_learning { :unknown } else { comparison.trend() }
}

// Compares it uncorrected, with just the lessons that it shares with another detector, so that
// their two ratios have the same weather in them.
pub fn compare_alongside(
  station: Station,
  id: DetectorId,
  now: Tally,
  past: Past,
  other: Past,
) -> HitComparison? {
  starts = Set.of(other.lessons.map(tally => tally.from))
  shared = past.lessons.filter(tally => starts.has(tally.from))
  compare_on(:both_kinds, station, id, now, shared, min_rough_lessons)
}

fn compare_on(
  basis: Basis,
  station: Station,
  id: DetectorId,
  now: Tally,
  lessons: [read Tally],
  needed: Int,
) -> HitComparison? {
  HitComparison {
    now: try hit_count(now, id, basis),
    usual: try usual_count(id, lessons, basis, needed),
    basis,
    unseen_pause: station.unseen_pause(now.detectors[id].working_time),
  }
}

// Compares a span's pooled intervals, together.
pub fn compare_pooled(
  station: Station,
  id: DetectorId,
  pooled: [read Tally],
  usual: Count,
) -> HitComparison {
  HitComparison {
    now: statistics.total(hit_counts(id, pooled, :with_pressure)),
    usual,
    basis: :with_pressure,
    unseen_pause: station.unseen_pause(pooled.sum(tally => tally.detectors[id].working_time)),
    min_percent: station.slow_percent,
  }
}

// The usual rate is a median, so that noise that wasn't reported doesn't shift it.
pub fn usual_count(id: DetectorId, lessons: [read Tally], basis: Basis, needed: Int) -> Count? {
  counts = hit_counts(id, lessons, basis)
  if counts.size < needed { return none }
  rate = try statistics.median(counts.map(count => count.rate()))

  // A median is as uncertain as a mean of 2/π as much data.
  exposure = math.sum_of(counts, count => count.exposure) * 2.0 / pi
  Count { events: rate * exposure, exposure }
}

fn hit_counts(id: DetectorId, tallies: [read Tally], basis: Basis) -> List<Count> {
  tallies.filter_map(tally => hit_count(tally, id, basis))
}

fn hit_count(tally: Tally, id: DetectorId, basis: Basis) -> Count? {
  if not basis.takes(tally) or tally.was_silent(id) { return none }
  seconds = times.in_seconds(tally.detectors[id].working_time)
  exposure = if basis.is_corrected { seconds / tally.factors.hits } else { seconds }
  Count { events: F64(tally.detectors[id].hits), exposure }
}
