// Judges each detector by its own past, and by what the others are doing.
part proofs/health

import math { pi }
import ./basis { Basis }
import ./station { DetectorId, Station }
import ./statistics { Count, Trend }
import ./tally { Tally }
import ./times

// How many earlier intervals it takes to know what's usual.
pub const min_history = 10

// How many it takes to know it roughly. The showers are judged from this many too, and a fault that
// went unnoticed meanwhile would pass for a change in them.
const min_rough_history = 5

// The billionth keeps rounding from ruling out a change that's exactly half of another.
const min_share = 0.5 - 1e-9

// `drifting` is how a detector is shown if just a span finds it noisy or weak.
pub table Health | is_fault: Bool {
  removed        | false
  silent         | true
  learning       | false
  ok             | false
  noisy          | true
  weak           | true
  drifting       | true
}

// `trend` and `ratio` compare the detector's hit rate with its usual one.
pub data Checkup {
  health: Health,
  trend: Trend = :unknown,
  ratio: F64? = none,
  // It had gone wrong by itself before this interval.
  was_faulty: Bool = false,
  // Which intervals it was compared with, if any.
  basis: Basis? = none,
  // It's still learning, but looks noisy or weak by what's known so far.
  is_suspect: Bool = false,
}

// What the detector says about the sky, which is nothing if it has gone wrong, now or earlier.
pub fn Checkup.trusted_trend(self) -> Trend {
  if @was_faulty or @health is :noisy | :weak { :unknown } else { @trend }
}

// The same, but also nothing if it may only be following the weather since the barometer started.
pub fn Checkup.own_kind_trend(self) -> Trend {
  if @basis == :both_kinds { :unknown } else { @trusted_trend() }
}

// A rate that's less than `min_percent` from usual hasn't moved.
data Comparison {
  now: Count,
  usual: Count,
  basis: Basis,
  unseen_pause: F64,
  min_percent: F64 = 0.0,
  // The usual rate is only roughly known, and it's too soon to report anything by it.
  is_tentative: Bool = false,
}

fn Comparison.ratio(self) -> F64 { @now.rate() / @usual.rate() }

// The hits that it had, against those that it usually would have.
fn Comparison.against_usual(self) -> Count {
  Count { events: @now.events, exposure: @usual.rate() * @now.exposure }
}

fn Comparison.trend(self) -> Trend {
  statistics.trend_of_at_least(@min_percent, @now, @usual, @unseen_pause)
}

// The trend, however small, if the usual rate were `scale` times what it is.
fn Comparison.trend_against(self, scale: F64) -> Trend {
  statistics.trend(@now, Count { ..@usual, exposure: @usual.exposure / scale }, @unseen_pause)
}

// How a detector's hit rate compares with its usual one.
pub fn own_trend(
  station: Station,
  id: DetectorId,
  now: Tally,
  earlier: [read Tally],
  has_waited: Bool,
) -> Trend {
  comparison = compare(station, id, now, earlier, has_waited) else return :unknown
  if comparison.is_tentative { :unknown } else { comparison.trend() }
}

// Returns a checkup for each of the station's detectors. `faulty` has those that had already gone
// wrong, which are no measure for the others. `waited` has those that have been learning for long
// enough to be judged by a rough usual rate. `lessons` has, for each detector, the earlier
// intervals that its usual rate is learned from.
pub fn check_all(
  station: Station,
  kept: [DetectorId],
  faulty: [DetectorId],
  waited: [DetectorId],
  now: Tally,
  lessons: [List<read Tally>],
) -> List<Checkup> {
  claim result.size == now.detectors.size
  claim every id, checkup in result {
    (checkup.health is :removed) == not kept.has(id)
      and checkup.trend
        == if kept.has(id) {
          own_trend(station, id, now, lessons[id], waited.has(id))
        } else {
          :unknown
        }
      and (checkup.trend is :unknown or checkup.was_faulty == faulty.has(id))
  }

  comparisons = List.filled_by(now.detectors.size, id => {
    if kept.has(id) { compare(station, id, now, lessons[id], waited.has(id)) } else { none }
  })

  List.filled_by(now.detectors.size, id => {
    if not kept.has(id) { return Checkup { health: :removed } }
    if hit_count(now, id, :both_kinds) is none { return Checkup { health: :silent } }
    own = comparisons[id] else return Checkup { health: :learning }
    checkup = check_among(id, own, kept, faulty, other => {
      theirs = try comparisons[other]
      if theirs.is_tentative and not own.is_tentative { return none }
      if theirs.basis is :both_kinds or own.basis is not :both_kinds { return theirs }

      // This one's ratio has the weather in it, so it's measured against ratios that have the same.
      shared = in_both(lessons[id], lessons[other])
      compare_on(:both_kinds, station, other, now, shared, min_rough_history) else theirs
    })

    if not own.is_tentative { return checkup }
    Checkup { health: :learning, is_suspect: checkup.health.is_fault }
  })
}

fn in_both(one: [read Tally], other: [read Tally]) -> List<read Tally> {
  starts = Set.of(one.map(tally => tally.from))
  other.filter(tally => starts.has(tally.from))
}

// The same for a span. `pooled` has, for each detector, the intervals that count for it. It takes
// `min_pooled` of those, and `min_lessons` of the lessons.
pub fn check_span(
  station: Station,
  kept: [DetectorId],
  faulty: [DetectorId],
  pooled: [List<read Tally>],
  min_pooled: Int,
  lessons: [List<read Tally>],
  min_lessons: Int,
) -> List<Checkup> {
  claim result.size == pooled.size
  claim every id, checkup in result {
    (checkup.health is :removed) == not kept.has(id)
      and (checkup.trend is :unknown
        or (kept.has(id)
          and pooled[id].size >= min_pooled
          and checkup.was_faulty == faulty.has(id)))
  }

  usual = List.filled_by(pooled.size, id => {
    usual_count(hit_counts(id, lessons[id], :with_pressure), min_lessons)
  })

  comparisons = List.filled_by(pooled.size, id => {
    if pooled[id].size < min_pooled { return none }
    compare_span(station, id, pooled[id], try usual[id])
  })

  List.filled_by(pooled.size, id => {
    if not kept.has(id) { return Checkup { health: :removed } }
    if usual[id] is none { return Checkup { health: :learning } }
    own = comparisons[id] else return Checkup { health: :silent }
    check_among(id, own, kept, faulty, other => comparisons[other])
  })
}

fn check_among(
  id: DetectorId,
  own: Comparison,
  kept: [DetectorId],
  faulty: [DetectorId],
  comparison_of: fn(DetectorId) -> Comparison?,
) -> Checkup {
  others = kept.filter(other => other != id and not faulty.has(other))
  checkup = check(own, others.filter_map(other => comparison_of(other)))
  Checkup { ..checkup, was_faulty: faulty.has(id) }
}

// A detector is at fault if it has moved, and further than the others have.
fn check(own: Comparison, others: [Comparison]) -> Checkup {
  trend = own.trend()
  middle = statistics.median(others.map(other => other.ratio())) else 1.0
  health: Health = match (trend, own.trend_against(middle)) {
    _ if is_shared(own, others) or is_in_step(own, others) => :ok
    (:moved(:rose), :moved(:rose)) => :noisy
    (:moved(:fell), :moved(:fell)) => :weak
    else => :ok
  }

  Checkup { health, trend, ratio: own.ratio(), basis: own.basis }
}

// Whether most of the others have changed the same way by at least half as much, even if that's too
// little to count as a move. Detectors needn't have the same share of their hits from the sky.
fn is_shared(own: Comparison, others: [Comparison]) -> Bool {
  change = own.ratio() - 1.0
  2 * others.count(other => (other.ratio() - 1.0) / change >= min_share) > others.size
}

// Whether most of the others have moved the same way, and by as much as their counts can tell. The
// median of small detectors can be well off a large one's ratio by chance.
fn is_in_step(own: Comparison, others: [Comparison]) -> Bool {
  trend = own.trend()
  alike = others.filter(other => other.trend() == trend).map(other => other.against_usual())
  2 * alike.size > others.size
    and statistics.trend(own.against_usual(), total(alike), 0.0) is :steady
}

fn total(counts: [Count]) -> Count {
  Count {
    events: math.sum_of(counts, count => count.events),
    exposure: math.sum_of(counts, count => count.exposure),
  }
}

fn compare(
  station: Station,
  id: DetectorId,
  now: Tally,
  earlier: [read Tally],
  has_waited: Bool,
) -> Comparison? {
  if compare_with(station, id, now, earlier, min_history) is some(full) { return full }
  rough = try compare_with(station, id, now, earlier, min_rough_history)
  Comparison { ..rough, is_tentative: not has_waited }
}

fn compare_with(
  station: Station,
  id: DetectorId,
  now: Tally,
  earlier: [read Tally],
  needed: Int,
) -> Comparison? {
  compare_on(Basis.own_kind(now), station, id, now, earlier, needed)
    else compare_on(:both_kinds, station, id, now, earlier, needed)
}

fn compare_on(
  basis: Basis,
  station: Station,
  id: DetectorId,
  now: Tally,
  earlier: [read Tally],
  needed: Int,
) -> Comparison? {
  Comparison {
    now: try hit_count(now, id, basis),
    usual: try usual_count(hit_counts(id, earlier, basis), needed),
    basis,
    unseen_pause: station.unseen_pause(now.detectors[id].working_time),
  }
}

fn compare_span(
  station: Station,
  id: DetectorId,
  pooled: [read Tally],
  usual: Count,
) -> Comparison {
  working_time = pooled.sum(tally => tally.detectors[id].working_time)
  Comparison {
    now: total(hit_counts(id, pooled, :with_pressure)),
    usual,
    basis: :with_pressure,
    unseen_pause: station.unseen_pause(working_time),
    min_percent: station.slow_percent,
  }
}

// None if the basis doesn't take the interval, or the detector was silent for most of it.
fn hit_count(tally: Tally, id: DetectorId, basis: Basis) -> Count? {
  detector = tally.detectors[id]
  if not basis.takes(tally) or detector.hits == 0 or not tally.is_mostly(detector.working_time) {
    return none
  }

  seconds = times.in_seconds(detector.working_time)
  exposure = if basis.is_corrected { seconds / tally.factors.hits } else { seconds }
  Count { events: F64(detector.hits), exposure }
}

fn hit_counts(id: DetectorId, tallies: [read Tally], basis: Basis) -> List<Count> {
  tallies.filter_map(tally => hit_count(tally, id, basis))
}

// The usual rate is a median, so that noise that wasn't reported doesn't shift it.
fn usual_count(counts: [Count], needed: Int) -> Count? {
  if counts.size < needed { return none }
  rate = try statistics.median(counts.map(count => count.rate()))

  // A median is as uncertain as a mean of 2/π as much data.
  exposure = math.sum_of(counts, count => count.exposure) * 2.0 / pi
  Count { events: rate * exposure, exposure }
}
