// Decides whether the sky has changed.
import ./health { Checkup, Health }
import ./hits { Hit, in_order }
import ./sample { Sample, Trends }
import ./showers { Rule }
import ./spans { Span }
import ./station { DetectorId, MinDetectors, Station }
import ./statistics { Direction, Trend }
import ./tally { Tally }
import ./uptime { Stretch }
import ./watch { Watch }

pub type Sky =
  | counting  // The interval isn't over.
  | too_few_detectors
  | too_few_sound  // Enough were working, but faults and stops left too few to compare the showers.
  | learning
  | steady
  | changed(Direction, Sign)
  | unclear(Direction, Doubt)

// Which rates a change showed in.
pub type Sign = hits | showers

// Why a change can't be put down to the sky.
pub type Doubt = no_pressure | one_detector | faults

// `sky` and `checkups` are of the interval alone.
pub data Verdict {
  sky: Sky,
  checkups: List<Checkup>,
  sample: Sample? = none,
  // Those of the sample's detectors whose showers were compared with earlier ones.
  compared: List<DetectorId> = [],
  // The spans that end with the interval, shortest first.
  spans: List<Span> = [],
}

// The span whose verdict is shown in place of the interval's own.
pub fn Verdict.shown_span(self) -> read Span? {
  if @sky is not :steady { return none }
  @spans.first_where(span => span.sky is :changed(_, _))
    else @spans.first_where(span => span.sky is :unclear(_, _))
}

pub fn Verdict.shown_sky(self) -> Sky {
  // A span never hides the interval's own report, and a steady one never hides a span's.
  claim if @sky is not :steady { result == @sky }
  claim result == @sky or @spans.any(span => span.sky == result)
  claim if @sky is :steady {
    (result is :changed(_, _)) == @spans.any(span => span.sky is :changed(_, _))
      and (result is :steady) == @spans.all(span => span.sky is not :changed(_, _) | :unclear(_, _))
  }

  @shown_span()?.sky else @sky
}

// Each detector's health as it's shown. A fault in the interval itself comes before a drift.
pub fn Verdict.shown_healths(self) -> List<Health> {
  List.filled_by(@checkups.size, id => {
    own = @checkups[id].health
    if not own.is_fault and @spans.any(span => span.finds_drifting(id)) { :drifting } else { own }
  })
}

pub fn Verdict.faults(self) -> List<(DetectorId, Health)> {
  var faults = List<(DetectorId, Health)>()
  for id, health in @shown_healths() {
    if health.is_fault { faults.push((id, health)) }
  }

  faults
}

// Any other detector is shown as removed, has no trend, and isn't in the sample of showers.
pub spec fn Verdict.uses_only(self, kept: [DetectorId]) -> Bool {
  has_only(@checkups, kept)
    and if @sample is some(sample) { sample.detectors.all(id => kept.has(id)) } else { true }
}

pub spec fn has_only(checkups: [Checkup], kept: [DetectorId]) -> Bool {
  every id, checkup in checkups {
    kept.has(id) or (checkup.health is :removed and checkup.trend is :unknown)
  }
}

// If it says that the hit rates have changed, more than one has, besides any that were faulty or
// that it calls faulty itself.
pub spec fn Verdict.has_a_second_witness(self) -> Bool {
  :changed(direction, :hits) = @sky else return true
  @checkups.count(checkup => is_sound(checkup) and checkup.trend == :moved(direction)) >= 2
}

pub spec fn is_sound(checkup: Checkup) -> Bool {
  not checkup.was_faulty and checkup.health is not :noisy | :weak
}

pub data Evidence {
  min_detectors: MinDetectors,
  has_pressure: Bool,
  // The trend of each detector's hit rate.
  hits: List<Trend>,
  // The same, but unknown for a detector that has gone wrong, now or earlier.
  trusted_hits: List<Trend>,
  // That again, but also unknown if it's against intervals both with and without a pressure.
  unmixed_hits: List<Trend>,
  showers: Trends,
  // Whether the showers were compared with intervals of both kinds.
  are_showers_mixed: Bool = false,
  sound_count: Size,
} where showers.without.size == hits.size

// Whether the change is still there if this detector is ignored.
spec fn stands_without(evidence: Evidence, suspect: Int, direction: Direction) -> Bool {
  evidence.showers.without[suspect] == :moved(direction)
    or any other, trend in evidence.hits { other != suspect and trend == :moved(direction) }
}

pub spec fn most_moved(trends: [Trend], at_least: Int, direction: Direction) -> Bool {
  moved = trends.count(trend => trend == :moved(direction))
  moved >= at_least and moved > trends.count(trend => trend is :moved(_) | :steady) - moved
}

pub fn decide(evidence: Evidence) -> Sky {
  // One detector alone is never a change in the sky, and nor is what may be the weather.
  claim if result is :changed(direction, _) {
    evidence.has_pressure
      and every suspect in 0..evidence.hits.size { stands_without(evidence, suspect, direction) }
  }

  claim if result is :changed(_, :showers) { not evidence.are_showers_mixed }

  // The hit rates show a change just when most of those that are known have moved the same way,
  // both with and without the detectors that have gone wrong, and without those left uncorrected.
  claim every direction: Direction {
    (result == :changed(direction, :hits))
      == (evidence.has_pressure
        and most_moved(evidence.hits, evidence.min_detectors, direction)
        and most_moved(evidence.trusted_hits, evidence.min_detectors, direction)
        and most_moved(evidence.unmixed_hits, evidence.min_detectors, direction))
  }

  // A change that every detector sees is always reported, if none has gone wrong.
  claim every direction: Direction {
    if evidence.has_pressure
        and evidence.hits.size >= evidence.min_detectors
        and evidence.hits.all(trend => trend == :moved(direction))
        and evidence.trusted_hits == evidence.hits
        and evidence.unmixed_hits == evidence.hits {
      result == :changed(direction, :hits)
    }
  }

  // So is a change in the showers that's there without any one detector.
  claim if evidence.has_pressure
      and not evidence.are_showers_mixed
      and evidence.showers.all is :moved(_)
      and evidence.showers.without.all(trend => trend == evidence.showers.all) {
    result is :changed(_, _)
  }

  // The sky is only called steady if the showers were compared, and nothing moved together.
  claim if result is :steady {
    evidence.showers.all is :steady and every direction: Direction {
      not most_moved(evidence.hits, evidence.min_detectors, direction)
    }
  }

  proof most_cannot_go_both_ways(evidence.hits)
  proof most_cannot_go_both_ways(evidence.trusted_hits)
  proof most_cannot_go_both_ways(evidence.unmixed_hits)
  common = common_direction(evidence.hits, evidence.min_detectors)
  by_showers = from_showers(evidence)
  if common is some(direction)
      and common_direction(evidence.trusted_hits, evidence.min_detectors) == direction {
    if evidence.has_pressure
        and common_direction(evidence.unmixed_hits, evidence.min_detectors) == direction {
      return :changed(direction, :hits)
    }

    // After the barometer starts, the showers can be corrected sooner than the hit rates.
    if by_showers is not some(:changed(_, _)) { return :unclear(direction, :no_pressure) }
  }

  if by_showers is some(sky) { return sky }
  if common is some(direction) { return :unclear(direction, :faults) }
  if evidence.sound_count < evidence.min_detectors { return :too_few_sound }
  if evidence.showers.all is :unknown { return :learning }
  if known_count(evidence.hits) >= evidence.min_detectors { :steady } else { :learning }
}

// What the showers say, if they've moved.
fn from_showers(evidence: Evidence) -> Sky? {
  :moved(direction) = evidence.showers.all else return none
  if evidence.showers.without.any(trend => trend != :moved(direction)) {
    return :unclear(direction, :one_detector)
  }

  if evidence.are_showers_mixed or not evidence.has_pressure {
    return :unclear(direction, :no_pressure)
  }

  :changed(direction, :showers)
}

// The way that most of the hit rates have moved, if they're of enough detectors.
fn common_direction(trends: [Trend], at_least: Int) -> Direction? {
  for direction in [Direction.rose, :fell] {
    moved = trends.count(trend => trend == :moved(direction))
    if moved >= at_least and 2 * moved > known_count(trends) { return direction }
  }

  none
}

fn known_count(trends: [Trend]) -> Size { trends.count(trend => trend is not :unknown) }

proof fn most_cannot_go_both_ways(trends: [Trend]) {
  claim trends.count(trend => trend is not :unknown)
    == trends.count(trend => trend is :moved(_) | :steady)
  claim trends.count(trend => trend == :moved(:rose))
      + trends.count(trend => trend == :moved(:fell))
    <= trends.count(trend => trend is not :unknown)
}

// The intervals before the one that's being judged, oldest first.
pub data History { tallies: [Tally], verdicts: [Verdict] } where tallies.size == verdicts.size

spec fn was_healthy(checkups: [Checkup], id: DetectorId) -> Bool {
  checkups.get(id) is some(checkup) and checkup.health is :ok | :learning and not checkup.is_suspect
}

// Judges an interval that's over. `merged` has its hits, and those of one window more.
pub fn judge(
  station: Station,
  kept: [DetectorId],
  now: Tally,
  live: [Stretch],
  merged: [Hit],
  history: History,
) -> Verdict {
  proved require in_order(merged)

  // There's a verdict on the sky just when at least half of the interval was live.
  claim (result.sky is :too_few_detectors) == (2 * now.live_time < now.to - now.from)
  claim (result.sample is none) == (result.sky is :too_few_detectors)
    and result.sky is not :counting

  claim result.uses_only(kept) and result.has_a_second_witness() and result.spans.is_empty()

  // A detector's trend is its own, and a removed one has none.
  claim result.checkups.size == now.detectors.size and every id, checkup in result.checkups {
    checkup.trend
      == if kept.has(id) {
        health.own_trend(
          station,
          id,
          now,
          lessons_for(id, history),
          has_waited(id, history.verdicts),
        )
      } else {
        :unknown
      }
  }

  // One that the last verdict blamed for moving by itself is no witness now.
  claim every id, checkup in result.checkups {
    if history.verdicts.last() is some(last) and last.blames(id) {
      checkup.trusted_trend() is :unknown
    }
  }

  // Nor is one that a span of the last interval found drifting.
  claim every id, checkup in result.checkups {
    if history.verdicts.last() is some(last) and last.spans.any(span => span.finds_drifting(id)) {
      checkup.trusted_trend() is :unknown
    }
  }

  // A change in the hit rates stands on the word of the sound detectors alone.
  claim if result.sky is :changed(direction, :hits) {
    most_moved(
      result.checkups.map(checkup => if is_sound(checkup) { checkup.trend } else { Trend.unknown }),
      station.min_detectors,
      direction,
    )
  }

  // Showers are counted with no detector that's at fault or suspect, and with every other that
  // never stopped.
  claim if result.sample is some(sample) {
    (every id in sample.detectors { kept.has(id) and was_healthy(result.checkups, id) })
      and (every id in result.compared { sample.detectors.has(id) })
      and every id in kept {
        if was_healthy(result.checkups, id) and live.all(stretch => stretch.working.has(id)) {
          sample.detectors.has(id)
        }
      }
  }

  // They're counted from the raw hits of the time when those detectors were all working.
  claim if result.sample is some(sample) {
    watched = watch_of(kept, result.checkups, live)
    sample.detectors == watched.detectors
      and sample.stands_for(watched.hits_in(merged, now.to), Rule.of(station), now.to)
  }

  // Whichever detector is suspected, a change shows in another's hits, or in the others' showers.
  claim if result.sky is :changed(direction, _) {
    now.hpa is not none
      and result.sample is some(sample)
      and every suspect in 0..station.detectors.size {
        (any other, checkup in result.checkups {
          other != suspect and checkup.trend == :moved(direction)
        })
          or sample.trend_seen_by(
            result.compared.filter(id => id != suspect),
            result.compared,
            station,
            calm_samples(history, now),
          ) == :moved(direction)
      }
  }

  // A change in the showers is never against intervals that have no pressure.
  claim if result.sky is :changed(direction, :showers) {
    result.sample is some(sample)
      and sample.trend_seen_by(
        result.compared,
        result.compared,
        station,
        calm_samples(history, now),
      ) == :moved(direction)
  }

  // Given a pressure reading, a change in most of the hit rates is reported, and no other in them.
  claim every direction: Direction {
    (result.sky == :changed(direction, :hits))
      == (now.hpa is not none
        and result.sample is not none
        and most_moved(
          result.checkups.map(checkup => checkup.trend),
          station.min_detectors,
          direction,
        )
        and most_moved(
          result.checkups.map(checkup => checkup.trusted_trend()),
          station.min_detectors,
          direction,
        )
        and most_moved(
          result.checkups.map(checkup => checkup.unmixed_trend()),
          station.min_detectors,
          direction,
        ))
  }

  // So is a change in the showers that's there without any one detector.
  claim if now.hpa is not none and result.sample is some(sample) {
    calm = calm_samples(history, now)
    compared = sample.detectors_with_history(calm)
    trend = sample.trend_seen_by(compared, compared, station, calm)
    if trend is :moved(_) and every suspect in 0..station.detectors.size {
      sample.trend_seen_by(compared.filter(id => id != suspect), compared, station, calm) == trend
    } {
      result.sky is :changed(_, _)
    }
  }

  // It's only called steady if the showers were compared with earlier ones, and hadn't moved.
  claim if result.sky is :steady {
    result.sample is some(sample)
      and sample.trend_seen_by(
        result.compared,
        result.compared,
        station,
        calm_samples(history, now, needs_both_kinds(station, sample, history, now)),
      ) is :steady
  }

  faulty = kept.filter(id => {
    has_standing_fault(id, history.verdicts) or spans.has_standing_drift(id, history.verdicts)
  })

  lessons = List.filled_by(now.detectors.size, id => lessons_for(id, history))
  waited = kept.filter(id => has_waited(id, history.verdicts))
  checkups = health.check_all(station, kept, faulty, waited, now, lessons)
  if not now.is_mostly(now.live_time) { return Verdict { sky: :too_few_detectors, checkups } }

  watched = watch_of(kept, checkups, live)
  sample =
    Sample.new(station, watched.detectors, watched.length(), now, watched.hits_in(merged, now.to))
  are_showers_mixed = needs_both_kinds(station, sample, history, now)
  calm = calm_samples(history, now, are_showers_mixed)
  compared = sample.detectors_with_history(calm)
  evidence = Evidence {
    min_detectors: station.min_detectors,
    has_pressure: now.hpa is not none,
    hits: checkups.map(checkup => checkup.trend),
    trusted_hits: checkups.map(checkup => checkup.trusted_trend()),
    unmixed_hits: checkups.map(checkup => checkup.unmixed_trend()),
    showers: sample.trends(compared, station, calm),
    are_showers_mixed,
    sound_count: sample.detectors.size,
  }

  prove every direction: Direction {
    evidence.trusted_hits.count(trend => trend == :moved(direction))
      == checkups.count(checkup => is_sound(checkup) and checkup.trend == :moved(direction))
  }

  Verdict { sky: decide(evidence), checkups, sample, compared }
}

// Whether there are too few calm intervals of this one's kind, with or without a pressure, to know
// its usual shower rate.
fn needs_both_kinds(station: Station, sample: Sample, history: History, now: Tally) -> Bool {
  sample.detectors_with_history(calm_samples(history, now)).size < station.min_detectors
}

fn watch_of(kept: [DetectorId], checkups: [Checkup], live: [Stretch]) -> Watch {
  watch.choose(
    kept.filter(id => not checkups[id].health.is_fault and not checkups[id].is_suspect),
    live,
  )
}

// Whether the detector has been learning for as long as that should take. It may have learned from
// fewer intervals, if it was suspect in some, or the sky was unusual.
fn has_waited(id: DetectorId, earlier: [Verdict]) -> Bool {
  earlier.count(verdict => verdict.checkups.get(id)?.health is some(:learning))
    >= health.min_history
}

// Whether it found this detector noisy or weak, or suspects that it is.
pub fn Verdict.distrusts(self, id: DetectorId) -> Bool {
  @checkups.get(id) is some(checkup) and (checkup.health is :noisy | :weak or checkup.is_suspect)
}

// Whether it distrusts this detector, other than while most of them moved together.
fn Verdict.blames(self, id: DetectorId) -> Bool {
  @sky is not :changed(_, :hits) | :unclear(_, :no_pressure) and @distrusts(id)
}

// Whether the detector has been blamed, and hasn't been back to its usual rate since. Otherwise
// faults that start one at a time would add up to most of the detectors.
pub fn has_standing_fault(id: DetectorId, earlier: [Verdict]) -> Bool {
  claim if earlier.last() is some(last) and last.blames(id) { result }

  last = earlier.find_last_where(verdict => {
    verdict.blames(id) or verdict.checkups.get(id)?.trend is some(:steady)
  })

  last is some(at) and earlier[at].blames(id)
}

// Whether it reported a change or a doubt about one, or distrusts this detector.
fn Verdict.is_unusual_for(self, id: DetectorId) -> Bool {
  @sky is :changed(_, _) | :unclear(_, _) or @distrusts(id)
}

// Whether the interval at this position is in a span, ending with it or later, that was a
// change or unclear, or found the given detector drifting.
spec fn is_in_unusual_span(history: History, at: Int, detector: DetectorId?) -> Bool {
  any later, verdict in history.verdicts, span in verdict.spans {
    later >= at
      and history.tallies.get(at) is some(tally)
      and span.from <= tally.from
      and (span.sky is :changed(_, _) | :unclear(_, _)
        or (detector is some(id) and span.checkups.get(id)?.health is some(:noisy | :weak)))
  }
}

// That, for each interval. It's looked up, and not noted in the interval's verdict, since a late
// hit can undo the span and leave the interval.
fn in_unusual_spans(history: History, detector: DetectorId?) -> List<Bool> {
  claim result.size == history.verdicts.size
    and every at, is_in in result { is_in == is_in_unusual_span(history, at, detector) }

  var found = List.filled(history.verdicts.size, false), earliest: Int? = none
  for at, verdict in reverse history.verdicts {
    invariant found.size == history.verdicts.size and every done in at..found.size {
      found[done] == is_in_unusual_span(history, done, detector)
    }

    invariant every later in at..found.size, span in history.verdicts[later].spans {
      if span.is_unusual_for(detector) { earliest is some(from) and from <= span.from }
    }

    invariant if earliest is some(from) {
      any later in at..found.size, span in history.verdicts[later].spans {
        span.is_unusual_for(detector) and span.from == from
      }
    }

    for span in verdict.spans {
      if span.is_unusual_for(detector) { earliest = min(earliest else span.from, span.from) }
    }

    found[at] = earliest is some(from) and from <= history.tallies[at].from
  }

  found
}

// The intervals that teach a detector's usual hit rate. If what was reported did, it would be
// dropped while it lasted, and its end would be an alarm.
pub fn lessons_for(id: DetectorId, history: History) -> List<read Tally> {
  claim every tally in result {
    any at, verdict in history.verdicts {
      identical(history.tallies[at], tally)
        and verdict.sky is not :changed(_, _) | :unclear(_, _)
        and verdict.checkups.get(id)?.health is not some(:noisy | :weak)
        and verdict.checkups.get(id)?.is_suspect != true
        and not is_in_unusual_span(history, at, id)
    }
  }

  // All of the others do.
  claim result.size == range_list(0, history.verdicts.size).count(at => {
    history.verdicts.get(at) is some(verdict)
      and not verdict.is_unusual_for(id)
      and not is_in_unusual_span(history, at, id)
  })

  is_spoiled = in_unusual_spans(history, id)
  var lessons = List<read Tally>()
  for at, verdict in history.verdicts {
    if not verdict.is_unusual_for(id) and not is_spoiled[at] { lessons.push(history.tallies[at]) }
  }

  lessons
}

// A burst mustn't become part of what's usual, or its end would be reported as a fall.
pub fn calm_samples(
  history: History,
  now: Tally,
  of_both_kinds: Bool = false,
) -> List<read Sample> {
  // Each is of a calm interval, and unless both kinds are wanted, has a pressure just if this one
  // has.
  claim every sample in result {
    any at, verdict in history.verdicts {
      verdict.sample is some(own)
        and identical(own, sample)
        and verdict.sky is :steady | :learning
        and not is_in_unusual_span(history, at, none)
        and (of_both_kinds or (history.tallies[at].hpa is none) == (now.hpa is none))
    }
  }

  is_spoiled = in_unusual_spans(history, none)
  var calm = List<read Sample>()
  for at, verdict in history.verdicts {
    if verdict.sky is :steady | :learning
        and not is_spoiled[at]
        and (of_both_kinds or history.tallies[at].is_comparable_with(now))
        and verdict.sample is some(sample) {
      calm.push(sample)
    }
  }

  calm
}

// The verdict on an interval that isn't over, in which a file that's behind would look silent.
pub fn Verdict.pending() -> Verdict { Verdict { sky: :counting, checkups: [] } }
