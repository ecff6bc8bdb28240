// Compares an interval's showers with earlier ones, like for like.
//
// An array with a dead detector sees fewer showers, and one with a noisy detector sees more. So
// both sides of a comparison are searched again, with just the detectors that are sound now.
part proofs/sample

import ./basis { Basis }
import ./digest { Counts, Digest, showers_seen }
import ./exposure { Exposure }
import ./hits { Hit, in_order, of_detectors }
import ./showers { Rule }
import ./station { DetectorId, Station }
import ./statistics { Trend }
import ./tally { Tally }

// How many earlier samples a comparison uses.
const min_history = 5
pub const max_history = 60

// What the sound detectors saw in an interval, while all of them were working.
pub type Sample {
  pub readonly detectors: List<DetectorId>,
  // Of just those of their hits that could be part of a shower.
  digest: Digest,
  // When the interval ended, and for how much of it they were all working.
  pub readonly to: Int,
  pub readonly time: Int,
  pub readonly exposure: Exposure,
  unseen_pause: F64,
  counts: Counts,
}
  claim @digest.has_counts(@counts, @detectors)

spec fn Sample.showers_seen_by(self, chosen: [DetectorId]) -> Int {
  @digest.showers_seen_by(chosen)
}

// For any choice among its detectors, the sample has as many showers as these raw hits do.
pub spec fn Sample.stands_for(self, merged: [Hit], rule: Rule, to: Int) -> Bool {
  every chosen: List<DetectorId> {
    if chosen.all(id => @detectors.has(id)) {
      @showers_seen_by(chosen) == showers_seen(merged, chosen, rule, to)
    }
  }
}

// `merged` has the hits of the `time` for which they all worked, and those of one window more.
pub fn Sample.new(
  station: Station,
  sound: [DetectorId],
  time: Int,
  tally: Tally,
  merged: [Hit],
) -> Sample {
  proved require in_order(merged)
  claim result.detectors == sound and result.stands_for(merged, Rule.of(station), tally.to)

  rule = Rule.of(station)
  candidates = showers.candidates(merged, rule)
  hits = candidates.filter(hit => sound.has(hit.detector))
  prove every chosen: List<DetectorId> {
    if chosen.all(id => sound.has(id)) {
      showers_seen(hits, chosen, rule, tally.to) == showers_seen(merged, chosen, rule, tally.to)
    }
  } by {
    prove of_detectors(hits, chosen) == of_detectors(candidates, chosen) by {
      choosing_twice(candidates, sound, chosen)
    }

    showers.candidates_lose_no_shower(candidates, merged, rule, chosen, tally.to)
  }

  digest = Digest.new(hits, rule, tally.to)
  Sample {
    detectors: sound,
    to: tally.to,
    time,
    exposure: Exposure.new(station, sound, tally, time),
    unseen_pause: min(F64(station.silence()) / F64(time), 1.0),
    counts: digest.counts(station.detectors.size, sound),
    digest,
  }
}

// The samples that a usual shower rate is learned from, oldest first, and which kind they are.
pub data Calm { samples: List<read Sample>, basis: Basis }

// Those of its detectors that enough of the earlier samples have too. One that has just joined the
// array is left out, or there would be nothing to compare with.
pub fn Sample.detectors_with_history(self, calm: Calm) -> List<DetectorId> {
  claim every id in result { @detectors.has(id) }

  shared_detectors(@detectors, calm.samples, min_history)
}

// Takes each of the `candidates` in turn, if that leaves `needed` samples that have all those
// taken.
pub fn shared_detectors(
  candidates: [DetectorId],
  samples: [read Sample],
  needed: Int,
) -> List<DetectorId> {
  claim every id in result { candidates.has(id) }

  var chosen = List<DetectorId>(), usable = List.filled_by(samples.size, at => Size(at))
  for id in candidates {
    left = usable.filter(at => samples[at].detectors.has(id))
    if left.size < needed { continue }
    chosen.push(id)
    usable = left
  }

  chosen
}

// The trend of the shower rate, and what it would be without each of the station's detectors. Those
// take long to work out for a large array, so they're left unknown unless the rate has moved.
pub data Trends { all: Trend, without: List<Trend> }

// The trend of the showers that the chosen detectors saw, now and in the latest of the earlier
// samples that have all of the `compared` ones.
pub spec fn Sample.trend_seen_by(
  self,
  chosen: [DetectorId],
  compared: [DetectorId],
  station: Station,
  calm: Calm,
) -> Trend {
  usable = calm.samples.filter(other => compared.all(id => other.detectors.has(id)))
  if compared.size < station.min_detectors or usable.size < min_history { return :unknown }
  recent = usable[max(usable.size - max_history, 0)..]
  seen = @showers_seen_by(chosen)
  usual = recent.sum(other => other.showers_seen_by(chosen))
  if not (0 <= seen <= Int.max_value() and 0 <= usual <= Int.max_value()) { return :unknown }
  @trend(station, calm.basis, chosen, seen, usual, total_exposure(station, recent))
}

pub fn Sample.trends(self, compared: [DetectorId], station: Station, calm: Calm) -> Trends {
  claim result.all == @trend_seen_by(compared, compared, station, calm)
  claim result.without.size == station.detectors.size
  claim every left_out, trend in result.without {
    trend
      == if result.all is :moved(_) {
        @trend_seen_by(compared.filter(id => id != left_out), compared, station, calm)
      } else {
        :unknown
      }
  }

  size = station.detectors.size
  usable = calm.samples.filter(other => compared.all(id => other.detectors.has(id)))
  if compared.size < station.min_detectors or usable.size < min_history {
    return Trends { all: :unknown, without: List.filled(size, Trend.unknown) }
  }

  recent = usable.last_items(max_history)
  total = total_exposure(station, recent)
  all = @trend(
    station,
    calm.basis,
    compared,
    @count_with(compared),
    total_with(recent, compared),
    total,
  )
  prove identical(recent, usable[max(usable.size - max_history, 0)..])
  prove all == @trend_seen_by(compared, compared, station, calm)
  if all is not :moved(_) {
    return Trends { all, without: List.filled(size, Trend.unknown) }
  }

  now = @counts_with(size, compared)
  usual = recent.map(other => other.counts_with(size, compared))
  without = List.filled_by(size, left_out => {
    others = compared.filter(id => id != left_out)
    @trend(
      station,
      calm.basis,
      others,
      now.without[left_out],
      total_without(usual, left_out),
      total,
    )
  })

  prove every left_out in 0..size {
    without[left_out]
      == @trend_seen_by(compared.filter(id => id != left_out), compared, station, calm)
  } by {
    totals_are_right(usual, recent, compared, left_out)
    others = compared.filter(id => id != left_out)
    prove now.without[left_out] == @showers_seen_by(others)
    prove total_without(usual, left_out) == recent.sum(other => other.showers_seen_by(others))
  }

  Trends { all, without }
}

fn total_with(samples: [read Sample], chosen: [DetectorId]) -> Int {
  claim result == samples.sum(sample => sample.showers_seen_by(chosen))

  samples.sum(sample => sample.count_with(chosen))
}

fn total_without(usual: [Counts], left_out: Size) -> Int {
  claim usual.all(counts => left_out < counts.without.size)
  claim result == usual.sum(counts => counts.without.get(left_out) else 0)

  usual.sum(counts => counts.without[left_out])
}

fn total_exposure(station: Station, samples: [read Sample]) -> Exposure {
  var total = Exposure.of_nothing(station)
  for sample in samples { total.add(sample.exposure) }
  total
}

fn Sample.count_with(self, chosen: [DetectorId]) -> Size {
  claim result == @showers_seen_by(chosen)

  if chosen == @detectors { @counts.all } else { @digest.count(chosen) }
}

pub fn Sample.counts_with(self, station_size: Size, chosen: [DetectorId]) -> Counts {
  claim @digest.has_counts(result, chosen)

  if chosen == @detectors { @counts } else { @digest.counts(station_size, chosen) }
}

fn Sample.trend(
  self,
  station: Station,
  basis: Basis,
  chosen: [DetectorId],
  seen: Int,
  usual: Int,
  earlier: Exposure,
) -> Trend {
  exposure.compare(station, basis, chosen, seen, @exposure, usual, earlier).trend(@unseen_pause)
}
