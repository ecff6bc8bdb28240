// What was counted in one interval, and the shower rate that follows from it.
import ./chance
import ./hits { HitTimes }
import ./pressure { Factors }
import ./showers { Rule, Shower }
import ./station { DetectorId, Station }
import ./times
import ./uptime { Stretch, is_working }

// The hits that a detector had while it was working.
pub data DetectorTally { hits: Int, working_time: Int }

pub fn DetectorTally.per_second(self) -> F64? {
  if @working_time > 0 { F64(@hits) / times.in_seconds(@working_time) } else { none }
}

pub data Tally {
  from: Int,
  to: Int,
  // One for each of the station's detectors, even one that's removed.
  detectors: List<DetectorTally>,
  // How long enough detectors were working. `showers` and `chance` cover just that time.
  live_time: Int,
  showers: Size,
  chance: F64,
  is_chance_overestimated: Bool,
  hpa: F64?,
  factors: Factors,
}

// Whether enough of the detectors that haven't been removed were working at this nanosecond.
pub spec fn is_live(station: Station, detectors: [HitTimes], kept: [DetectorId], at: Int) -> Bool {
  uptime.is_live(detectors, kept, station.silence(), station.min_detectors, at)
}

// Counts the interval that starts at `from`. `found` has the showers that start in it.
pub fn Tally.count(
  station: Station,
  detectors: [HitTimes],
  kept: [DetectorId],
  found: [Shower],
  hpa: F64?,
  from: Int,
) -> Tally {
  claim result.from == from and result.to == from + station.interval()
  claim identical(result.hpa, hpa) and result.detectors.size == detectors.size

  // The live time is the time when enough detectors were working, and just its showers are counted.
  claim result.live_time
    == range_list(from, result.to).count(at => is_live(station, detectors, kept, at))
  claim result.showers == found.count(shower => {
    from <= shower.start < result.to and is_live(station, detectors, kept, shower.start)
  })

  // A detector's own hit rate is over the time when it was working.
  claim every id, detector in detectors {
    result.detectors[id].working_time
      == range_list(from, result.to).count(at => is_working(detector, station.silence(), at))
  }

  to = from + station.interval()
  stretches = uptime.stretches(detectors, station.silence(), from, to)
  live = uptime.live_stretches(stretches, kept, station.min_detectors)
  tallies = List.filled_by(detectors.size, id => count_hits(detectors[id], id, stretches))
  proof uptime.live_stretches_are_the_live_time(
    detectors,
    kept,
    station.silence(),
    station.min_detectors,
    from,
    to,
    stretches,
    live,
  )
  prove every id, detector in detectors {
    tallies[id].working_time
      == range_list(from, to).count(at => is_working(detector, station.silence(), at))
  } by {
    uptime.listed_stretches_are_the_working_time(
      detectors,
      id,
      station.silence(),
      from,
      to,
      stretches,
    )
  }

  Tally {
    from,
    to,
    detectors: tallies,
    live_time: uptime.total_length(live),
    showers: count_showers(found, live),
    chance: chance_groupings(tallies, live, Rule.of(station)),
    is_chance_overestimated: chance.is_overestimated(hit_rates(tallies, kept), Rule.of(station)),
    hpa,
    factors: pressure.factors(hpa, station.pressure),
  }
}

fn count_hits(detector: HitTimes, id: DetectorId, stretches: [Stretch]) -> DetectorTally {
  working = stretches.filter(stretch => stretch.working.has(id))
  DetectorTally {
    hits: working.sum(stretch => detector.between(stretch.from, stretch.to).size),
    working_time: uptime.total_length(working),
  }
}

// A shower outside the live time would add to the count but not to the time that it's divided by.
fn count_showers(found: [Shower], live: [Stretch]) -> Size {
  found.count(shower => live.any(stretch => stretch.from <= shower.start < stretch.to))
}

fn chance_groupings(tallies: [DetectorTally], live: [Stretch], rule: Rule) -> F64 {
  var time_by_working = Map<List<DetectorId>, Int>()
  for stretch in live {
    time_by_working.get_or_insert(stretch.working, 0) += stretch.length()
  }

  var total = 0.0
  for working, time in time_by_working {
    total += chance.groupings_per_second(hit_rates(tallies, working), rule) * times.in_seconds(time)
  }

  total
}

// The hits a second of those of the chosen detectors that worked at all.
fn hit_rates(tallies: [DetectorTally], chosen: [DetectorId]) -> List<F64> {
  chosen.filter_map(id => tallies[id].per_second())
}

// Whether this much time is at least half of the interval.
pub fn Tally.is_mostly(self, time: Int) -> Bool { 2 * time >= @to - @from }

pub fn Tally.was_silent(self, id: DetectorId) -> Bool {
  @detectors[id].hits == 0 or not @is_mostly(@detectors[id].working_time)
}

// Each of these is per minute of live time.
pub data Rate {
  chance: F64,
  // With the chance groupings taken off, and then corrected for pressure.
  corrected: F64,
  // One standard deviation of `corrected`.
  error: F64,
}

// The rate over these intervals together, or none if they have no live time.
pub fn rate(tallies: [Tally]) -> Rate? {
  live_time = tallies.sum(tally => tally.live_time)
  if live_time == 0 { return none }

  var by_chance = 0.0, corrected = 0.0, variance = 0.0
  for tally in tallies {
    by_chance += tally.chance
    corrected += (F64(tally.showers) - tally.chance) * tally.factors.showers
    variance += F64(tally.showers) * tally.factors.showers.powi(2)
  }

  minutes = times.in_seconds(live_time) / 60.0
  Rate {
    chance: by_chance / minutes,
    corrected: corrected / minutes,
    // Seeing no showers doesn't make the rate exactly 0.
    error: max(variance, 1.0).sqrt() / minutes,
  }
}
