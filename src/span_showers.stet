// Compares the showers of a span's samples, together, with earlier ones.
import ./digest { Counts }
import ./sample { Sample, Trends }
import ./station { DetectorId, Station }
import ./statistics { Count, Trend }

// Remembers what the chosen detectors saw in each sample, by the time that it ends, since a span
// has nearly the same samples as the one before. It mustn't be kept while samples are made anew.
pub type Recounts { chosen: List<DetectorId> = [], known: Map<Int, Counts> = Map() }

pub fn Recounts.new() -> Recounts { Recounts {} }

// What several samples come to.
data Total { counts: Counts, exposure: F64 = 0.0, time: Int = 0 }

fn Recounts.total(
  edit self,
  station_size: Size,
  chosen: [DetectorId],
  samples: [read Sample],
) -> Total {
  if chosen != @chosen { self = Recounts { chosen } }
  var total = Total { counts: Counts { all: 0, without: List.filled(station_size, Size(0)) } }
  for sample in samples {
    counts = @known.get_or_insert_by(sample.to, () => sample.counts_with(station_size, chosen))
    total.counts.all += counts.all
    for id, edit sum in total.counts.without { sum += counts.without[id] }
    total.exposure += sample.exposure
    total.time += sample.time
  }

  total
}

// The trends of the showers that the `compared` detectors saw, and their rate as a share of the
// usual one. It takes `needed` of the earlier samples.
pub fn trends(
  station: Station,
  compared: [DetectorId],
  pooled: [read Sample],
  earlier: [read Sample],
  needed: Size,
  edit recounts: Recounts,
) -> (Trends, F64?) {
  claim result.0.without.size == station.detectors.size

  size = station.detectors.size
  usable = with_all_of(compared, earlier)
  if compared.size < station.min_detectors or usable.size < needed {
    return (Trends { all: :unknown, without: List.filled(size, Trend.unknown) }, none)
  }

  now = recounts.total(size, compared, with_all_of(compared, pooled))
  usual = recounts.total(size, compared, usable.last_items(max(sample.max_history, needed)))
  unseen_pause = min(F64(station.silence()) / F64(now.time), 1.0)
  (seen, expected) = (now.count_without(none), usual.count_without(none))
  all = statistics.trend_of_at_least(station.slow_percent, seen, expected, unseen_pause)
  without = List.filled_by(size, id => {
    (others, usually) = (now.count_without(id), usual.count_without(id))
    statistics.trend_of_at_least(station.slow_percent, others, usually, unseen_pause)
  })

  (Trends { all, without }, if usual.counts.all > 0 { seen.rate() / expected.rate() } else { none })
}

fn with_all_of(compared: [DetectorId], samples: [read Sample]) -> List<read Sample> {
  samples.filter(sample => compared.all(id => sample.detectors.has(id)))
}

fn Total.count_without(self, left_out: DetectorId?) -> Count {
  events = if left_out is some(id) { @counts.without[id] } else { @counts.all }
  Count { events: F64(events), exposure: @exposure }
}
