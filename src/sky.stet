// Decides whether the sky has changed.
import ./health { Checkup }
import ./station { DetectorId, MinDetectors, Station }
import ./statistics { Direction, Trend }
import ./tally { Tally }

pub type Sky =
  | counting  // The interval isn't over.
  | too_few_detectors
  | learning
  | steady
  | changed(Direction)
  | unclear(Direction, Doubt)

// Why a change can't be put down to the sky.
pub type Doubt = no_pressure

pub data Verdict { sky: Sky, checkups: List<Checkup> }

data Evidence {
  min_detectors: MinDetectors,
  has_pressure: Bool,
  // The trend of each detector's hit rate.
  hits: List<Trend>,
}

// Whether the change is still there if this detector is ignored.
spec fn stands_without(evidence: Evidence, suspect: Int, direction: Direction) -> Bool {
  any other, trend in evidence.hits { other != suspect and trend == :moved(direction) }
}

fn decide(evidence: Evidence) -> Sky {
  // One detector alone is never a change in the sky, and nor is what may be the weather.
  claim if result is :changed(direction) {
    evidence.has_pressure
      and every suspect in 0..evidence.hits.size { stands_without(evidence, suspect, direction) }
  }

  // A change that every detector sees is always reported.
  claim every direction: Direction {
    if evidence.has_pressure
        and evidence.hits.size >= evidence.min_detectors
        and evidence.hits.all(trend => trend == :moved(direction)) {
      result == :changed(direction)
    }
  }

  if common_direction(evidence) is some(direction) {
    return if evidence.has_pressure {
      :changed(direction)
    } else {
      :unclear(direction, :no_pressure)
    }
  }

  if known_count(evidence.hits) >= evidence.min_detectors { :steady } else { :learning }
}

// The way that most of the hit rates have moved, if they're of enough detectors.
fn common_direction(evidence: Evidence) -> Direction? {
  for direction in [Direction.rose, :fell] {
    moved = evidence.hits.count(trend => trend == :moved(direction))
    if moved >= evidence.min_detectors and 2 * moved > known_count(evidence.hits) {
      return direction
    }
  }

  none
}

fn known_count(trends: [Trend]) -> Size { trends.count(trend => trend is not :unknown) }

// Judges an interval that's over, by the ones before it.
pub fn judge(station: Station, kept: [DetectorId], now: Tally, earlier: [Tally]) -> Verdict {
  checkups = health.check_all(station, kept, now, earlier)
  if not now.is_mostly(now.live_time) { return Verdict { sky: :too_few_detectors, checkups } }

  evidence = Evidence {
    min_detectors: station.min_detectors,
    has_pressure: now.hpa is not none,
    hits: checkups.map(checkup => checkup.trend),
  }

  Verdict { sky: decide(evidence), checkups }
}

// The verdict on an interval that isn't over, in which a file that's behind would look silent.
pub fn Verdict.pending() -> Verdict { Verdict { sky: :counting, checkups: [] } }
