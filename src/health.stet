// Judges each detector by its own past, and by what the others are doing.
import ./basis { Basis }
import ./hit_rates { HitComparison, Past }
import ./station { DetectorId, Station }
import ./statistics { Trend }
import ./tally { Tally }

// The billionth keeps rounding from ruling out a change that's exactly half of another.
const min_share = 0.5 - 1e-9

// What an interval or a span finds a detector to be. A fault is named on the screen. A detector is
// distrusted if its hit rate has gone its own way, and only a healthy one's showers are counted.
//
// One that's `suspect` is still learning, but looks noisy or weak by what's known so far. The last
// two are only found by spans: one is `drifting` where an interval would call it noisy or weak, and
// has `too_few_intervals` if less than half of the span counts for it.
pub table Health    | is_fault: Bool | is_distrusted: Bool | is_healthy: Bool {
  removed           | false          | false               | false
  silent            | true           | false               | false
  learning          | false          | false               | true
  suspect           | false          | true                | false
  ok                | false          | false               | true
  noisy             | true           | true                | false
  weak              | true           | true                | false
  drifting          | true           | true                | false
  too_few_intervals | false          | false               | false
}

// `trend` and `ratio` compare the detector's hit rate with its usual one.
pub data Checkup {
  health: Health,
  trend: Trend = :unknown,
  ratio: F64? = none,
  // It had gone wrong by itself before this interval.
  was_faulty: Bool = false,
  // Which intervals it was compared with, if any.
  basis: Basis? = none,
}

// What the detector says about the sky, which is nothing if it has gone wrong, now or earlier.
pub fn Checkup.trusted_trend(self) -> Trend {
  if @was_faulty or @health.is_distrusted { :unknown } else { @trend }
}

// The same, but also nothing if it may only be following the weather since the barometer started.
pub fn Checkup.own_kind_trend(self) -> Trend {
  if @basis == :both_kinds { :unknown } else { @trusted_trend() }
}

// Returns a checkup for each of the station's detectors, in one interval. `faulty` has those that
// are already faulty, and `pasts` has one for each detector.
pub fn check_all(
  station: Station,
  kept: [DetectorId],
  faulty: [DetectorId],
  now: Tally,
  pasts: [Past],
) -> List<Checkup> {
  claim result.size == now.detectors.size
  claim every id, checkup in result {
    (checkup.health is :removed) == not kept.has(id)
      and checkup.trend
        == if kept.has(id) { hit_rates.own_trend(station, id, now, pasts[id]) } else { :unknown }
      and (checkup.trend is :unknown or checkup.was_faulty == faulty.has(id))
  }

  comparisons = List.filled_by(now.detectors.size, id => {
    if kept.has(id) { hit_rates.compare(station, id, now, pasts[id]) } else { none }
  })

  List.filled_by(now.detectors.size, id => {
    if not kept.has(id) { return Checkup { health: :removed } }
    if now.was_silent(id) { return Checkup { health: :silent } }
    own = comparisons[id] else return Checkup { health: :learning }
    checkup = check_among(id, own, kept, faulty, other => {
      measure_for(own, try comparisons[other], () => {
        hit_rates.compare_alongside(station, other, now, pasts[other], pasts[id])
      })
    })

    if not own.is_learning { return checkup }
    Checkup { health: if checkup.health.is_distrusted { :suspect } else { :learning } }
  })
}

// How another detector counts when this one is measured against it, if it counts at all.
fn measure_for(
  own: HitComparison,
  other: HitComparison,
  other_uncorrected: fn() -> HitComparison?,
) -> HitComparison? {
  // One that's still learning is no measure for one that isn't.
  if other.is_learning and not own.is_learning { return none }

  // A ratio that has the weather in it is measured against ratios that have the same.
  if own.basis is :both_kinds and other.basis is not :both_kinds {
    return other_uncorrected() else other
  }

  other
}

// Returns a checkup for each of the station's detectors, over a span. `pooled` has, for each, the
// intervals that count for it. It takes `min_pooled` of those, and `min_lessons` of the lessons.
pub fn check_span(
  station: Station,
  kept: [DetectorId],
  faulty: [DetectorId],
  pooled: [List<read Tally>],
  min_pooled: Int,
  lessons: [List<read Tally>],
  min_lessons: Int,
) -> List<Checkup> {
  claim result.size == pooled.size
  claim every id, checkup in result {
    (checkup.health is :removed) == not kept.has(id)
      and (checkup.trend is :unknown
        or (kept.has(id)
          and pooled[id].size >= min_pooled
          and checkup.was_faulty == faulty.has(id)))
  }

  usual = List.filled_by(pooled.size, id => {
    hit_rates.usual_count(id, lessons[id], :with_pressure, min_lessons)
  })

  comparisons = List.filled_by(pooled.size, id => {
    if pooled[id].size < min_pooled { return none }
    hit_rates.compare_pooled(station, id, pooled[id], try usual[id])
  })

  List.filled_by(pooled.size, id => {
    if not kept.has(id) { return Checkup { health: :removed } }
    if usual[id] is none { return Checkup { health: :learning } }
    own = comparisons[id] else return Checkup { health: :too_few_intervals }
    checkup = check_among(id, own, kept, faulty, other => comparisons[other])
    if checkup.health.is_distrusted { Checkup { ..checkup, health: :drifting } } else { checkup }
  })
}

// Those that are already faulty are no measure for the others.
fn check_among(
  id: DetectorId,
  own: HitComparison,
  kept: [DetectorId],
  faulty: [DetectorId],
  comparison_of: fn(DetectorId) -> HitComparison?,
) -> Checkup {
  others = kept.filter(other => other != id and not faulty.has(other))
  checkup = check(own, others.filter_map(other => comparison_of(other)))
  Checkup { ..checkup, was_faulty: faulty.has(id) }
}

// A detector is at fault if it has moved, and further than the others have.
fn check(own: HitComparison, others: [HitComparison]) -> Checkup {
  trend = own.trend()
  middle = statistics.median(others.map(other => other.ratio())) else 1.0
  health: Health = match (trend, own.trend_against(middle)) {
    _ if is_shared(own, others) or is_in_step(own, others) => :ok
    (:moved(:rose), :moved(:rose)) => :noisy
    (:moved(:fell), :moved(:fell)) => :weak
    else => :ok
  }

  Checkup { health, trend, ratio: own.ratio(), basis: own.basis }
}

// Whether most of the others have changed the same way by at least half as much, even if that's too
// little to count as a move. Detectors needn't have the same share of their hits from the sky.
fn is_shared(own: HitComparison, others: [HitComparison]) -> Bool {
  change = own.ratio() - 1.0
  2 * others.count(other => (other.ratio() - 1.0) / change >= min_share) > others.size
}

// Whether most of the others have moved the same way, and by as much as their counts can tell. The
// median of small detectors can be well off a large one's ratio by chance.
fn is_in_step(own: HitComparison, others: [HitComparison]) -> Bool {
  trend = own.trend()
  alike = others.filter(other => other.trend() == trend).map(other => other.against_usual())
  2 * alike.size > others.size
    and statistics.trend(own.against_usual(), statistics.total(alike), 0.0) is :steady
}
