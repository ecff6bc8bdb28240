// Compares the shower rate of an interval, or of a span's intervals together, with the usual one.
import ./basis { Basis }
import ./exposure { Exposure, Exposures }
import ./recounts { Recounts }
import ./sample { Sample }
import ./station { DetectorId, Station }
import ./statistics { Trend }

// The samples that a usual shower rate is learned from, oldest first, and which kind they are.
pub data Calm { samples: List<read Sample>, basis: Basis }

// How many of the latest calm samples are used, unless the terms need more.
const max_calm_samples = 60

// How many calm samples it takes to know the usual rate, and how far from that a move has to be.
pub data Terms { min_samples: Size, min_percent: F64 }

pub const interval_terms = Terms { min_samples: 5, min_percent: 0.0 }

// Those of the sound detectors that enough of the calm samples have too. One that has just joined
// the array is left out, or there would be nothing to compare with.
pub fn Calm.comparable(self, sound: [DetectorId], terms: Terms) -> List<DetectorId> {
  claim every id in result { sound.has(id) }

  sample.shared_detectors(sound, @samples, terms.min_samples)
}

pub data Trends {
  all: Trend,
  // What it would be without each of the station's detectors. Those take long to work out for a
  // large array, so they're left unknown unless the rate has moved.
  without: List<Trend>,
  // The rate as a share of the usual one, if it has moved.
  ratio: F64? = none,
}

// The trend of the showers that the chosen detectors saw in `samples` and in the latest calm ones,
// of those that have all of the `compared` detectors.
pub spec fn trend_seen_by(
  chosen: [DetectorId],
  compared: [DetectorId],
  station: Station,
  samples: [read Sample],
  calm: Calm,
  terms: Terms,
) -> Trend {
  usable = calm.samples.filter(sample => compared.all(id => sample.detectors.has(id)))
  if compared.size < station.min_detectors or usable.size < terms.min_samples { return :unknown }
  now = samples.filter(sample => compared.all(id => sample.detectors.has(id)))
  recent = usable[max(usable.size - max(max_calm_samples, terms.min_samples), 0)..]
  seen = now.sum(sample => sample.showers_seen_by(chosen))
  usual = recent.sum(sample => sample.showers_seen_by(chosen))
  if not (0 <= seen <= Int.max_value() and 0 <= usual <= Int.max_value()) { return :unknown }
  trend_of(exposures_of(station, now, recent, calm.basis), station, chosen, seen, usual, terms)
}

pub fn trends(
  compared: [DetectorId],
  station: Station,
  samples: [read Sample],
  calm: Calm,
  terms: Terms,
  edit recounts: Recounts,
) -> Trends {
  claim result.without.size == station.detectors.size
  claim if old recounts is :afresh {
    result.all == trend_seen_by(compared, compared, station, samples, calm, terms)
  }

  claim if old recounts is :afresh {
    every left_out, trend in result.without {
      others = compared.filter(id => id != left_out)
      trend
        == if result.all is :moved(_) {
          trend_seen_by(others, compared, station, samples, calm, terms)
        } else {
          :unknown
        }
    }
  }

  size = station.detectors.size
  unknown = List.filled(size, Trend.unknown)
  usable = with_all_of(compared, calm.samples)
  if compared.size < station.min_detectors or usable.size < terms.min_samples {
    return Trends { all: :unknown, without: unknown }
  }

  now = with_all_of(compared, samples)
  recent = usable.last_items(max(max_calm_samples, terms.min_samples))
  exposures = exposures_of(station, now, recent, calm.basis)
  (seen, usual) = (recounts.total(now, size, compared), recounts.total(recent, size, compared))
  all = trend_of(exposures, station, compared, seen, usual, terms)
  prove identical(recent, usable[max(usable.size - max(max_calm_samples, terms.min_samples), 0)..])
  prove if old recounts is :afresh {
    all == trend_seen_by(compared, compared, station, samples, calm, terms)
  }

  if all is not :moved(_) { return Trends { all, without: unknown } }

  seen_without = recounts.totals_without(now, size, compared)
  usual_without = recounts.totals_without(recent, size, compared)
  without = List.filled_by(size, left_out => {
    others = compared.filter(id => id != left_out)
    trend_of(exposures, station, others, seen_without[left_out], usual_without[left_out], terms)
  })

  prove every left_out in 0..size {
    others = compared.filter(id => id != left_out)
    if old recounts is :afresh {
      without[left_out] == trend_seen_by(others, compared, station, samples, calm, terms)
    }
  } by {
    others = compared.filter(id => id != left_out)
    if old recounts is :afresh {
      prove seen_without[left_out] == now.sum(sample => sample.showers_seen_by(others))
      prove usual_without[left_out] == recent.sum(sample => sample.showers_seen_by(others))
    }
  }

  Trends { all, without, ratio: exposures.compare(station, compared, seen, usual).ratio() }
}

fn with_all_of(compared: [DetectorId], samples: [read Sample]) -> List<read Sample> {
  samples.filter(sample => compared.all(id => sample.detectors.has(id)))
}

fn trend_of(
  exposures: Exposures,
  station: Station,
  chosen: [DetectorId],
  seen: Int,
  usual: Int,
  terms: Terms,
) -> Trend {
  exposures.compare(station, chosen, seen, usual).trend(terms.min_percent)
}

fn exposures_of(
  station: Station,
  now: [read Sample],
  earlier: [read Sample],
  basis: Basis,
) -> Exposures {
  Exposures { now: total_exposure(station, now), earlier: total_exposure(station, earlier), basis }
}

fn total_exposure(station: Station, samples: [read Sample]) -> Exposure {
  var total = Exposure.of_nothing(station)
  for sample in samples { total.add(sample.exposure) }
  total
}
