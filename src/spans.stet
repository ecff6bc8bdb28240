// Looks for changes that are too small to show in one interval, by pooling the latest intervals.
import ./evidence { Evidence, decide }
import ./health { Checkup }
import ./history { History, Learned, calm_samples }
import ./recounts { Recounts }
import ./sample { Sample }
import ./shower_rates { Terms }
import ./station { DetectorId, SpanLength, Station }
import ./statistics
import ./tally { Tally }
import ./verdict { Span, Verdict, has_a_second_witness, has_only }

// The fewest earlier intervals that a span's usual rates are learned from, however short it is.
const min_intervals_before = 10

// An interval that has been judged alone.
pub data Interval { tally: read Tally, verdict: read Verdict }

// Judges the spans of one length, as they end with one interval after another.
pub type SpanJudge { length: SpanLength, recounts: Recounts, judged_to: Int = 0 }

// One for each of the station's lengths, shortest first.
pub fn judges_for(station: Station) -> List<SpanJudge> {
  station.spans.sorted().map(length => SpanJudge { length, recounts: Recounts.remembering() })
}

// Judges the span that ends with the `latest` interval. `learned` is from the ones before that.
pub fn SpanJudge.judge(
  edit self,
  station: Station,
  kept: [DetectorId],
  learned: Learned,
  latest: Interval,
) -> Span {
  // Going back over an interval makes its sample anew, and the recounts would have the old one's.
  require latest.tally.from >= @judged_to

  claim has_a_second_witness(result.sky, result.checkups) and has_only(result.checkups, kept)

  // One that's already faulty is no witness.
  claim every id, checkup in result.checkups {
    if learned.is_faulty_after(id, latest.verdict) { checkup.trusted_trend() is :unknown }
  }

  // So one that's called noisy or weak beside a span's verdict is never the evidence for it. Nor is
  // one that a span of the interval before found drifting.
  claim every id, checkup in result.checkups {
    if latest.verdict.distrusts(id)
        or (learned.history.verdicts.last() is some(before)
          and before.spans.any(span => span.finds_drifting(id))) {
      checkup.trusted_trend() is :unknown
    }
  }

  to = latest.tally.to
  @judged_to = to
  from = to - @length * station.interval()
  (half, needed) = (@length.ceil_div(2), max(@length, min_intervals_before))
  pooled = pool(learned.history, latest, from)
  checkups = health.check_span(
    station,
    kept,
    kept.filter(id => learned.is_faulty_after(id, latest.verdict)),
    List.filled_by(learned.pasts.size, id => tallies_for(id, pooled)),
    half,
    learned.pasts.map(past => past.lessons.filter(tally => tally.to <= from)),
    needed,
  )

  if pooled.size < half { return Span { from, to, sky: :too_few_intervals, checkups } }

  // The showers are counted with the same detectors throughout, so that one that stops or returns
  // doesn't move their rate.
  samples = samples_of(pooled)
  healthy = kept.filter(id => checkups[id].health.is_healthy and not latest.verdict.distrusts(id))
  sound = sample.shared_detectors(healthy, samples, max(samples.size - samples.size / 10, half))
  var calm = calm_samples(learned.history, :with_pressure)
  calm.samples.retain(earlier => earlier.to <= from)
  terms = Terms { min_samples: needed, min_percent: station.slow_percent }
  compared = calm.comparable(sound, terms)
  showers = shower_rates.trends(compared, station, samples, calm, terms, edit @recounts)
  sky = decide(Evidence {
    min_detectors: station.min_detectors,
    has_pressure: true,
    checkups,
    showers,
    shower_basis: calm.basis,
    sound_count: sound.size,
  })

  ratio = match sky {
    :changed(_, :hits) => median_of_witnesses(checkups)
    :changed(_, :showers) => showers.ratio
    else => none
  }

  Span { from, to, sky, checkups, ratio }
}

// The intervals from `from` on that count in a span.
fn pool(history: History, latest: Interval, from: Int) -> List<Interval> {
  // Nothing that an interval reported about the sky is in it.
  claim every interval in result {
    interval.verdict.sky is :steady
      and interval.tally.hpa is not none
      and interval.tally.from >= from
      and (identical(interval, latest) or any at, tally in history.tallies {
        identical(tally, interval.tally) and identical(history.verdicts[at], interval.verdict)
      })
  }

  var pooled = List<Interval>()
  for at, tally in history.tallies {
    interval = Interval { tally, verdict: history.verdicts[at] }
    if interval.counts_from(from) { pooled.push(interval) }
  }

  if latest.counts_from(from) { pooled.push(latest) }
  pooled
}

fn Interval.counts_from(self, from: Int) -> Bool {
  @tally.from >= from and @tally.hpa is not none and @verdict.sky is :steady
}

// Those of the pooled intervals that count for this detector.
fn tallies_for(id: DetectorId, pooled: [Interval]) -> List<read Tally> {
  claim every tally in result {
    any interval in pooled {
      identical(interval.tally, tally)
        and interval.verdict.checkups.get(id)?.health is not some(:noisy | :weak | :silent)
    }
  }

  var own = List<read Tally>()
  for interval in pooled {
    if not interval.verdict.checkups[id].health.is_fault { own.push(interval.tally) }
  }

  own
}

fn samples_of(pooled: [Interval]) -> List<read Sample> {
  var samples = List<read Sample>()
  for interval in pooled {
    if interval.verdict.sample is some(sample) { samples.push(sample) }
  }

  samples
}

fn median_of_witnesses(checkups: [Checkup]) -> F64? {
  witnesses = checkups.filter(checkup => checkup.trusted_trend() is not :unknown)
  statistics.median(witnesses.filter_map(checkup => checkup.ratio))
}
