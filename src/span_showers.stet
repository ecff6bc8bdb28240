// Compares the showers of a span's samples, together, with earlier ones.
import ./digest { Counts }
import ./exposure { Exposure }
import ./sample { Sample, Trends }
import ./station { DetectorId, Station }
import ./statistics { Trend }

// Remembers what the chosen detectors saw in each sample, by the time that it ends, since a span
// has nearly the same samples as the one before. It mustn't be kept while samples are made anew.
pub type Recounts { chosen: List<DetectorId> = [], known: Map<Int, Counts> = Map() }

pub fn Recounts.new() -> Recounts { Recounts {} }

// What several samples come to.
data Total { counts: Counts, exposure: Exposure, time: Int = 0 }

fn Recounts.total(
  edit self,
  station: Station,
  chosen: [DetectorId],
  samples: [read Sample],
) -> Total {
  if chosen != @chosen { self = Recounts { chosen } }
  size = station.detectors.size
  var total = Total {
    counts: Counts { all: 0, without: List.filled(size, Size(0)) },
    exposure: Exposure.of_nothing(station),
  }

  for sample in samples {
    counts = @known.get_or_insert_by(sample.to, () => sample.counts_with(size, chosen))
    total.counts.all += counts.all
    for id, edit sum in total.counts.without { sum += counts.without[id] }
    total.exposure.add(sample.exposure)
    total.time += sample.time
  }

  total
}

// The trends of the showers that the `compared` detectors saw, and their rate as a share of the
// usual one. It takes `needed` of the earlier samples.
pub fn trends(
  station: Station,
  compared: [DetectorId],
  pooled: [read Sample],
  earlier: [read Sample],
  needed: Size,
  edit recounts: Recounts,
) -> (Trends, F64?) {
  claim result.0.without.size == station.detectors.size

  size = station.detectors.size
  usable = with_all_of(compared, earlier)
  if compared.size < station.min_detectors or usable.size < needed {
    return (Trends { all: :unknown, without: List.filled(size, Trend.unknown) }, none)
  }

  now = recounts.total(station, compared, with_all_of(compared, pooled))
  usual = recounts.total(station, compared, usable.last_items(max(sample.max_history, needed)))
  unseen_pause = min(F64(station.silence()) / F64(now.time), 1.0)
  whole = exposure.compare(
    station, :with_pressure, compared, now.counts.all, now.exposure, usual.counts.all,
    usual.exposure,
  )
  all = whole.trend(unseen_pause, station.slow_percent)
  without = List.filled_by(size, left_out => {
    if all is not :moved(_) { return Trend.unknown }
    others = compared.filter(id => id != left_out)
    (seen, usually) = (now.counts.without[left_out], usual.counts.without[left_out])
    comparison =
      exposure.compare(station, :with_pressure, others, seen, now.exposure, usually, usual.exposure)
    comparison.trend(unseen_pause, station.slow_percent)
  })

  (Trends { all, without }, whole.ratio())
}

fn with_all_of(compared: [DetectorId], samples: [read Sample]) -> List<read Sample> {
  samples.filter(sample => compared.all(id => sample.detectors.has(id)))
}
