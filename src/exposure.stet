// How the number of groupings in some time depends on the pressure.
//
// They don't all follow the showers' percentage. One that's by chance follows that of the hits,
// once for each detector that it takes. So each kind is allowed for by its share of the groupings,
// and where that isn't known exactly, a rate has to have moved either way.
import math
import ./basis { Basis }
import ./chance
import ./showers { Rule }
import ./station { DetectorId, Station }
import ./statistics { Count, Trend }
import ./tally { Tally }
import ./times

pub data Exposure {
  // How long they were counted for, in nanoseconds and in seconds.
  time: Int = 0,
  seconds: F64 = 0.0,
  // The same, weighted for how the pressure changes each kind of grouping.
  showers: F64 = 0.0,
  chance: F64 = 0.0,
  // These are real groups that were one detector short, until an unrelated hit joined them.
  completed: F64 = 0.0,
  // How many hits each of the station's detectors would have had at the reference pressure. Only
  // the sound ones' are counted.
  hits: List<F64>,
}

// Of the `time` in an interval for which the `sound` detectors all worked.
pub fn Exposure.new(station: Station, sound: [DetectorId], tally: Tally, time: Int) -> Exposure {
  (seconds, factors) = (times.in_seconds(time), tally.factors)
  var hits = List.filled(station.detectors.size, 0.0)
  for id in sound {
    hits[id] = (tally.detectors[id].per_second() else 0.0) * seconds * factors.hits
  }

  showers = seconds / factors.showers
  Exposure {
    time,
    seconds,
    showers,
    chance: seconds / factors.hits.powi(station.min_detectors),
    completed: if station.min_detectors > 2 { showers / factors.hits } else { showers },
    hits,
  }
}

pub fn Exposure.of_nothing(station: Station) -> Exposure {
  Exposure { hits: List.filled(station.detectors.size, 0.0) }
}

pub fn Exposure.add(edit self, other: Exposure) {
  @time += other.time
  @seconds += other.seconds
  @showers += other.showers
  @chance += other.chance
  @completed += other.completed
  for id, edit hits in @hits { hits += other.hits[id] }
}

// The groupings that were `seen`, and the `usual` ones. If just the pressure has changed, the first
// should be between `least` and `most` times the second.
pub data ShowerComparison { seen: F64, usual: F64, least: F64, most: F64, unseen_pause: F64 }

// The two sides of a comparison.
pub data Exposures { now: Exposure, earlier: Exposure, basis: Basis }

// Compares the groupings that the chosen detectors saw on each side.
pub fn Exposures.compare(
  self,
  station: Station,
  chosen: [DetectorId],
  seen: Int,
  usual: Int,
) -> ShowerComparison {
  unchanged = @now.seconds / @earlier.seconds
  uncorrected = ShowerComparison {
    seen: F64(seen),
    usual: F64(usual),
    least: unchanged,
    most: unchanged,
    unseen_pause: station.unseen_pause(@now.time),
  }

  if not @basis.is_corrected { return uncorrected }

  shares = shares_of(max(F64(usual), 1.0), @earlier, chosen, Rule.of(station))
  (showers, completed) = (@now.showers / @earlier.showers, @now.completed / @earlier.completed)
  by_chance = @now.chance / @earlier.chance
  known = shares.showers * showers + shares.chance * by_chance
  (low, high) = (min(showers, completed), max(showers, completed))
  ShowerComparison {
    ..uncorrected,
    least: known
      + shares.maybe_completed * low
      + shares.crowded * min(low, min(by_chance, unchanged)),
    most: known
      + shares.maybe_completed * high
      + shares.crowded * max(high, max(by_chance, unchanged)),
  }
}

// They add up to 1. Those that are `crowded` may be of any kind, or not follow the pressure at all.
data Shares { showers: F64, maybe_completed: F64, chance: F64, crowded: F64 }

fn shares_of(groupings: F64, exposure: Exposure, chosen: [DetectorId], rule: Rule) -> Shares {
  hit_rates = chosen.map(id => exposure.hits[id] / exposure.seconds)
  all_hits = math.sum_of(hit_rates, rate => rate)
  per_window = all_hits * times.in_seconds(rule.window)
  by_chance = min(chance.most_per_second(hit_rates, rule) * exposure.chance / groupings, 1.0)

  // As the windows fill up, that estimate runs high, and more hits add fewer groupings. Together,
  // those are out by less than three times the hits in a window.
  crowded = by_chance * min(3.0 * per_window, 1.0)

  // At most, every hit is in a group that's one short. Another can join it from either side.
  most_completed = all_hits / F64(rule.min_detectors - 1) * 2.0 * per_window * exposure.completed
  maybe_completed = min(most_completed / groupings, 1.0 - by_chance)
  Shares {
    showers: 1.0 - by_chance - maybe_completed,
    maybe_completed,
    chance: by_chance - crowded,
    crowded,
  }
}

// A rate that's less than `min_percent` from usual hasn't moved.
pub fn ShowerComparison.trend(self, min_percent: F64) -> Trend {
  trend = @trend_for(@least, min_percent)
  if trend == @trend_for(@most, min_percent) { trend } else { :steady }
}

fn ShowerComparison.trend_for(self, exposure: F64, min_percent: F64) -> Trend {
  (now, usual) = (Count { events: @seen, exposure }, Count { events: @usual, exposure: 1.0 })
  statistics.trend_of_at_least(min_percent, now, usual, @unseen_pause)
}

// The rate as a share of the usual one, unless that's 0.
pub fn ShowerComparison.ratio(self) -> F64? {
  if @usual > 0.0 { @seen / (@usual * (@least + @most) / 2.0) } else { none }
}
