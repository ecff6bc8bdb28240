// Judges an interval by itself: each detector, and then the sky.
import ./basis { Basis }
import ./evidence { Evidence, decide, hits_show_a_change, most_moved }
import ./health { Checkup }
import ./history { History, Learned, blames, calm_samples, past_of }
import ./hit_rates
import ./hits { Hit, in_order }
import ./recounts { Recounts }
import ./sample { Sample }
import ./shower_rates { Calm, Trends, interval_terms }
import ./showers { Rule }
import ./station { DetectorId, Station }
import ./statistics { Direction, Trend }
import ./tally { Tally }
import ./uptime { Stretch }
import ./verdict { Verdict, has_a_second_witness, is_witness }
import ./watch { Watch }

spec fn was_healthy(checkups: [Checkup], id: DetectorId) -> Bool {
  checkups.get(id) is some(checkup) and checkup.health is :ok | :learning
}

// Judges an interval that's over. `merged` has its hits, and those of one window more.
pub fn judge(
  station: Station,
  kept: [DetectorId],
  now: Tally,
  live: [Stretch],
  merged: [Hit],
  learned: Learned,
) -> Verdict {
  proved require in_order(merged)

  // There's a verdict on the sky just when at least half of the interval was live.
  claim (result.sky is :too_few_detectors) == (2 * now.live_time < now.to - now.from)
  claim (result.sample is none) == (result.sky is :too_few_detectors)
    and result.sky is not :counting | :too_few_intervals

  claim result.uses_only(kept) and result.spans.is_empty()
  claim has_a_second_witness(result.sky, result.checkups)

  // A detector's trend is its own, and a removed one has none.
  claim result.checkups.size == now.detectors.size and every id, checkup in result.checkups {
    checkup.trend
      == if kept.has(id) {
        hit_rates.own_trend(station, id, now, past_of(id, learned.history))
      } else {
        :unknown
      }
  }

  // One that the last verdict blamed for moving by itself is no witness now.
  claim every id, checkup in result.checkups {
    if learned.history.verdicts.last() is some(last) and blames(last, id) {
      checkup.trusted_trend() is :unknown
    }
  }

  // Nor is one that a span of the last interval found drifting.
  claim every id, checkup in result.checkups {
    if learned.history.verdicts.last() is some(last)
        and last.spans.any(span => span.finds_drifting(id)) {
      checkup.trusted_trend() is :unknown
    }
  }

  // A change in the hit rates stands on the word of the witnesses alone.
  claim if result.sky is :changed(direction, :hits) {
    most_moved(
      result.checkups.map(checkup => if is_witness(checkup) {
        checkup.trend
      } else {
        Trend.unknown
      }),
      station.min_detectors,
      direction,
    )
  }

  // Showers are counted with no detector that's at fault or suspect, and with every other that
  // never stopped.
  claim if result.sample is some(sample) {
    (every id in sample.detectors { kept.has(id) and was_healthy(result.checkups, id) })
      and (every id in result.compared { sample.detectors.has(id) })
      and every id in kept {
        if was_healthy(result.checkups, id) and live.all(stretch => stretch.working.has(id)) {
          sample.detectors.has(id)
        }
      }
  }

  // They're counted from the raw hits of the time when those detectors were all working.
  claim if result.sample is some(sample) {
    watched = watch_of(kept, result.checkups, live)
    sample.detectors == watched.detectors
      and sample.stands_for(watched.hits_in(merged, now.to), Rule.of(station), now.to)
  }

  // Whichever detector is left out, a change shows in another's hits, or in the others' showers.
  claim if result.sky is :changed(direction, _) {
    now.hpa is not none
      and result.sample is some(sample)
      and every left_out in 0..station.detectors.size {
        (any other, checkup in result.checkups {
          other != left_out and checkup.trend == :moved(direction)
        })
          or shower_trend(
            sample,
            result.compared.filter(id => id != left_out),
            result.compared,
            station,
            calm_samples(learned.history, :with_pressure),
          ) == :moved(direction)
      }
  }

  // A change in the showers is never against intervals that have no pressure.
  claim if result.sky is :changed(direction, :showers) {
    result.sample is some(sample)
      and shower_trend(
        sample,
        result.compared,
        result.compared,
        station,
        calm_samples(learned.history, :with_pressure),
      ) == :moved(direction)
  }

  // Given a pressure reading, a change in most of the hit rates is reported, and no other in them.
  claim every direction: Direction {
    (result.sky == :changed(direction, :hits))
      == (now.hpa is not none
        and result.sample is not none
        and hits_show_a_change(result.checkups, station.min_detectors, direction))
  }

  // So is a change in the showers that's there without any one detector.
  claim if now.hpa is not none and result.sample is some(sample) {
    calm = calm_samples(learned.history, :with_pressure)
    compared = calm.comparable(sample.detectors, interval_terms)
    trend = shower_trend(sample, compared, compared, station, calm)
    if trend is :moved(_) and every left_out in 0..station.detectors.size {
      shower_trend(sample, compared.filter(id => id != left_out), compared, station, calm) == trend
    } {
      result.sky is :changed(_, _)
    }
  }

  // It's only called steady if the showers were compared with earlier ones, and hadn't moved.
  claim if result.sky is :steady {
    result.sample is some(sample)
      and shower_trend(
        sample,
        result.compared,
        result.compared,
        station,
        calm_for(sample, now, station, learned.history).0,
      ) is :steady
  }

  faulty = kept.filter(id => learned.is_faulty(id))
  checkups = health.check_all(station, kept, faulty, now, learned.pasts)
  if not now.is_mostly(now.live_time) { return Verdict { sky: :too_few_detectors, checkups } }

  watched = watch_of(kept, checkups, live)
  sample =
    Sample.new(station, watched.detectors, watched.length(), now, watched.hits_in(merged, now.to))
  (calm, compared) = calm_for(sample, now, station, learned.history)
  evidence = Evidence {
    min_detectors: station.min_detectors,
    has_pressure: now.hpa is not none,
    checkups,
    showers: shower_trends(sample, compared, station, calm),
    shower_basis: calm.basis,
    sound_count: sample.detectors.size,
  }

  Verdict { sky: decide(evidence), checkups, sample, compared }
}

// The trend of the showers that the chosen detectors saw in one interval.
spec fn shower_trend(
  sample: Sample,
  chosen: [DetectorId],
  compared: [DetectorId],
  station: Station,
  calm: Calm,
) -> Trend {
  shower_rates.trend_seen_by(chosen, compared, station, [sample], calm, interval_terms)
}

fn shower_trends(sample: Sample, compared: [DetectorId], station: Station, calm: Calm) -> Trends {
  var recounts = Recounts.afresh
  shower_rates.trends(compared, station, [sample], calm, interval_terms, edit recounts)
}

// The calm intervals of this one's own kind, or of both if those are too few to know its usual
// shower rate, and the detectors that can be compared with them.
fn calm_for(
  sample: Sample,
  now: Tally,
  station: Station,
  history: History,
) -> (Calm, List<DetectorId>) {
  own = calm_samples(history, Basis.own_kind(now))
  compared = own.comparable(sample.detectors, interval_terms)
  if compared.size >= station.min_detectors { return (own, compared) }
  both = calm_samples(history, :both_kinds)
  comparable = both.comparable(sample.detectors, interval_terms)
  (both, comparable)
}

fn watch_of(kept: [DetectorId], checkups: [Checkup], live: [Stretch]) -> Watch {
  watch.choose(kept.filter(id => checkups[id].health.is_healthy), live)
}
