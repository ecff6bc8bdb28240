// Looks for changes that are too small to show in one interval, by pooling the latest intervals.
import ./evidence { Evidence, decide }
import ./health { Checkup }
import ./history { History, calm_samples, has_standing_drift, has_standing_fault, lessons_for }
import ./recounts { Recounts }
import ./sample { Sample }
import ./shower_rates { Terms }
import ./station { DetectorId, SpanLength, Station }
import ./statistics
import ./tally { Tally }
import ./verdict { Span, Verdict, has_a_second_witness, has_only }

// The fewest earlier intervals that a span's usual rates are learned from, however short it is.
const min_intervals_before = 10

// Judges the spans that end with the last interval of `history`, which has been judged alone. They
// come shortest first, and `recounts` has one for each.
pub fn judge_all(
  station: Station,
  kept: [DetectorId],
  history: History,
  edit recounts: [Recounts],
) -> List<Span> {
  claim every span in result {
    has_a_second_witness(span.sky, span.checkups) and has_only(span.checkups, kept)
  }

  // One that's called noisy or weak beside a span's verdict is never the evidence for it. Nor is
  // one that a span of the interval before found drifting.
  claim every span in result, id, checkup in span.checkups {
    if history.verdicts.last()?.distrusts(id) == true
        or (history.verdicts.get(history.verdicts.size - 2) is some(before)
          and before.spans.any(other => other.finds_drifting(id))) {
      checkup.trusted_trend() is :unknown
    }
  }

  if station.spans.is_empty() { return [] }
  last = history.verdicts[history.verdicts.size - 1]
  distrusted = kept.filter(id => last.distrusts(id))
  faulty = kept.filter(id => {
    distrusted.has(id)
      or has_standing_fault(id, history.verdicts)
      or has_standing_drift(id, history.verdicts[..history.verdicts.size - 1])
  })

  lessons = List.filled_by(station.detectors.size, id => lessons_for(id, history))
  var judged = List<Span>()
  for place, length in station.spans.sorted() {
    judged.push(
      judge(station, kept, distrusted, faulty, length, history, lessons, edit recounts[place])
    )
  }

  judged
}

fn judge(
  station: Station,
  kept: [DetectorId],
  distrusted: [DetectorId],
  faulty: [DetectorId],
  length: SpanLength,
  history: History,
  lessons: [List<read Tally>],
  edit recounts: Recounts,
) -> Span {
  claim has_a_second_witness(result.sky, result.checkups) and has_only(result.checkups, kept)
  claim every id, checkup in result.checkups {
    if faulty.has(id) { checkup.trusted_trend() is :unknown }
  }

  to = history.tallies[history.tallies.size - 1].to
  from = to - length * station.interval()
  (half, needed) = (length.ceil_div(2), max(length, min_intervals_before))
  pooled = pool(history, from)
  checkups = health.check_span(
    station,
    kept,
    faulty,
    List.filled_by(lessons.size, id => tallies_for(id, pooled)),
    half,
    lessons.map(own => own.filter(tally => tally.to <= from)),
    needed,
  )

  if pooled.size < half { return Span { from, to, sky: :too_few_intervals, checkups } }

  // The showers are counted with the same detectors throughout, so that one that stops or returns
  // doesn't move their rate.
  samples = samples_of(pooled)
  healthy = kept.filter(id => not distrusted.has(id) and checkups[id].health.is_healthy)
  sound = sample.shared_detectors(healthy, samples, max(samples.size - samples.size / 10, half))
  var calm = calm_samples(history, :with_pressure)
  calm.samples.retain(earlier => earlier.to <= from)
  terms = Terms { min_samples: needed, min_percent: station.slow_percent }
  showers =
    shower_rates.trends(calm.comparable(sound, terms), station, samples, calm, terms, edit recounts)
  verdict = decide(Evidence {
    min_detectors: station.min_detectors,
    has_pressure: true,
    checkups,
    showers,
    shower_basis: calm.basis,
    sound_count: sound.size,
  })

  ratio = match verdict {
    :changed(_, :hits) => median_of_witnesses(checkups)
    :changed(_, :showers) => showers.ratio
    else => none
  }

  Span { from, to, sky: verdict, checkups, ratio }
}

data Interval { tally: read Tally, verdict: read Verdict }

// The intervals from `from` on that count in a span.
fn pool(history: History, from: Int) -> List<Interval> {
  // Nothing that an interval reported about the sky is in it.
  claim every interval in result {
    interval.verdict.sky is :steady
      and interval.tally.hpa is not none
      and interval.tally.from >= from
      and any at, tally in history.tallies {
        identical(tally, interval.tally) and identical(history.verdicts[at], interval.verdict)
      }
  }

  var pooled = List<Interval>()
  for at, tally in history.tallies {
    verdict = history.verdicts[at]
    if tally.from >= from and tally.hpa is not none and verdict.sky is :steady {
      pooled.push(Interval { tally, verdict })
    }
  }

  pooled
}

// Those of the pooled intervals that count for this detector.
fn tallies_for(id: DetectorId, pooled: [Interval]) -> List<read Tally> {
  claim every tally in result {
    any interval in pooled {
      identical(interval.tally, tally)
        and interval.verdict.checkups.get(id)?.health is not some(:noisy | :weak | :silent)
    }
  }

  var own = List<read Tally>()
  for interval in pooled {
    if not interval.verdict.checkups[id].health.is_fault { own.push(interval.tally) }
  }

  own
}

fn samples_of(pooled: [Interval]) -> List<read Sample> {
  var samples = List<read Sample>()
  for interval in pooled {
    if interval.verdict.sample is some(sample) { samples.push(sample) }
  }

  samples
}

fn median_of_witnesses(checkups: [Checkup]) -> F64? {
  witnesses = checkups.filter(checkup => checkup.trusted_trend() is not :unknown)
  statistics.median(witnesses.filter_map(checkup => checkup.ratio))
}
