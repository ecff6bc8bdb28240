// Decides, from which rates have moved, whether the sky has changed.
import ./basis { Basis }
import ./health { Checkup }
import ./shower_rates { Trends }
import ./station { MinDetectors }
import ./statistics { Direction, Trend }
import ./verdict { Sky, has_a_second_witness, is_witness }

// What's known about an interval or a span.
pub data Evidence {
  min_detectors: MinDetectors,
  has_pressure: Bool,
  checkups: [Checkup],
  showers: Trends,
  shower_basis: Basis,
  sound_count: Size,
} where showers.without.size == checkups.size

// Whether the change is still there if this detector is left out.
spec fn stands_without(evidence: Evidence, left_out: Int, direction: Direction) -> Bool {
  evidence.showers.without[left_out] == :moved(direction)
    or any other, checkup in evidence.checkups {
      other != left_out and checkup.trend == :moved(direction)
    }
}

pub spec fn most_moved(trends: [Trend], at_least: Int, direction: Direction) -> Bool {
  moved = trends.count(trend => trend == :moved(direction))
  moved >= at_least and moved > trends.count(trend => trend is :moved(_) | :steady) - moved
}

// Most of the known hit rates have moved this way, both with and without the detectors that have
// gone wrong, and also without those that were compared with both kinds of interval.
pub spec fn hits_show_a_change(checkups: [Checkup], at_least: Int, direction: Direction) -> Bool {
  most_moved(checkups.map(checkup => checkup.trend), at_least, direction)
    and most_moved(checkups.map(checkup => checkup.trusted_trend()), at_least, direction)
    and most_moved(checkups.map(checkup => checkup.own_kind_trend()), at_least, direction)
}

pub fn decide(evidence: Evidence) -> Sky {
  // One detector alone is never a change in the sky, and nor is what may be the weather.
  claim if result is :changed(direction, _) {
    evidence.has_pressure and every left_out in 0..evidence.checkups.size {
      stands_without(evidence, left_out, direction)
    }
  }

  claim has_a_second_witness(result, evidence.checkups)
  claim if result is :changed(_, :showers) { evidence.shower_basis is not :both_kinds }

  // Given a pressure, a change that the hit rates show is reported, and no other in them.
  claim every direction: Direction {
    (result == :changed(direction, :hits))
      == (evidence.has_pressure
        and hits_show_a_change(evidence.checkups, evidence.min_detectors, direction))
  }

  // A change that every detector sees is always reported, if none has gone wrong.
  claim every direction: Direction {
    if evidence.has_pressure
        and evidence.checkups.size >= evidence.min_detectors
        and evidence.checkups.all(checkup => {
          checkup.trend == :moved(direction)
            and is_witness(checkup)
            and checkup.basis != :both_kinds
        }) {
      result == :changed(direction, :hits)
    }
  }

  // So is a change in the showers that's there without any one detector.
  claim if evidence.has_pressure
      and evidence.shower_basis is not :both_kinds
      and evidence.showers.all is :moved(_)
      and evidence.showers.without.all(trend => trend == evidence.showers.all) {
    result is :changed(_, _)
  }

  // The sky is only called steady if the showers were compared, and nothing moved together.
  claim if result is :steady {
    evidence.showers.all is :steady and every direction: Direction {
      not most_moved(
        evidence.checkups.map(checkup => checkup.trend),
        evidence.min_detectors,
        direction,
      )
    }
  }

  hits = evidence.checkups.map(checkup => checkup.trend)
  trusted_hits = evidence.checkups.map(checkup => checkup.trusted_trend())
  own_kind_hits = evidence.checkups.map(checkup => checkup.own_kind_trend())
  prove every direction: Direction {
    trusted_hits.count(trend => trend == :moved(direction))
      == evidence.checkups.count(it => is_witness(it) and it.trend == :moved(direction))
  }

  common = common_direction(hits, evidence.min_detectors)
  by_showers = from_showers(evidence)
  if common is some(direction)
      and common_direction(trusted_hits, evidence.min_detectors) == direction {
    if evidence.has_pressure
        and common_direction(own_kind_hits, evidence.min_detectors) == direction {
      return :changed(direction, :hits)
    }

    // After the barometer starts, the showers can be corrected sooner than the hit rates.
    if by_showers is not some(:changed(_, _)) { return :unclear(direction, :no_pressure) }
  }

  if by_showers is some(sky) { return sky }
  if common is some(direction) { return :unclear(direction, :faults) }
  if evidence.sound_count < evidence.min_detectors { return :too_few_sound }
  if evidence.showers.all is :unknown { return :learning }
  if known_count(hits) >= evidence.min_detectors { :steady } else { :learning }
}

// What the showers say, if they've moved.
fn from_showers(evidence: Evidence) -> Sky? {
  :moved(direction) = evidence.showers.all else return none
  if evidence.showers.without.any(trend => trend != :moved(direction)) {
    return :unclear(direction, :one_detector)
  }

  if evidence.shower_basis is :both_kinds or not evidence.has_pressure {
    return :unclear(direction, :no_pressure)
  }

  :changed(direction, :showers)
}

// The way that most of the hit rates have moved, if they're of enough detectors.
fn common_direction(trends: [Trend], at_least: Int) -> Direction? {
  claim every direction: Direction {
    (result == direction) == most_moved(trends, at_least, direction)
  }

  proof most_cannot_go_both_ways(trends)
  for direction in [Direction.rose, :fell] {
    moved = trends.count(trend => trend == :moved(direction))
    if moved >= at_least and 2 * moved > known_count(trends) { return direction }
  }

  none
}

fn known_count(trends: [Trend]) -> Size { trends.count(trend => trend is not :unknown) }

proof fn most_cannot_go_both_ways(trends: [Trend]) {
  claim trends.count(trend => trend is not :unknown)
    == trends.count(trend => trend is :moved(_) | :steady)
  claim trends.count(trend => trend == :moved(:rose))
      + trends.count(trend => trend == :moved(:fell))
    <= trends.count(trend => trend is not :unknown)
}
