// What an interval keeps of its showers, so that they can be compared with others, like for like.
//
// An array with a dead detector sees fewer showers, and one with a noisy detector sees more. So
// both sides of a comparison are searched again, with just the detectors that are sound now.
import ./digest { Counts, Digest, showers_seen }
import ./exposure { Exposure }
import ./hits { Hit, in_order, of_detectors }
import ./showers { Rule }
import ./station { DetectorId, Station }
import ./tally { Tally }

// What the sound detectors saw in an interval, while all of them were working.
pub type Sample {
  pub readonly detectors: List<DetectorId>,
  // Of just those of their hits that could be part of a shower.
  digest: Digest,
  // When the interval ended.
  pub readonly to: Int,
  pub readonly exposure: Exposure,
  counts: Counts,
}
  claim @digest.has_counts(@counts, @detectors)

pub spec fn Sample.showers_seen_by(self, chosen: [DetectorId]) -> Int {
  @digest.showers_seen_by(chosen)
}

// For any choice among its detectors, the sample has as many showers as these raw hits do.
pub spec fn Sample.stands_for(self, merged: [Hit], rule: Rule, to: Int) -> Bool {
  every chosen: List<DetectorId> {
    if chosen.all(id => @detectors.has(id)) {
      @showers_seen_by(chosen) == showers_seen(merged, chosen, rule, to)
    }
  }
}

// `merged` has the hits of the `time` for which they all worked, and those of one window more.
pub fn Sample.new(
  station: Station,
  sound: [DetectorId],
  time: Int,
  tally: Tally,
  merged: [Hit],
) -> Sample {
  proved require in_order(merged)
  claim result.detectors == sound and result.stands_for(merged, Rule.of(station), tally.to)

  rule = Rule.of(station)
  candidates = showers.candidates(merged, rule)
  hits = candidates.filter(hit => sound.has(hit.detector))
  prove every chosen: List<DetectorId> {
    if chosen.all(id => sound.has(id)) {
      showers_seen(hits, chosen, rule, tally.to) == showers_seen(merged, chosen, rule, tally.to)
    }
  } by {
    prove of_detectors(hits, chosen) == of_detectors(candidates, chosen) by {
      choosing_twice(candidates, sound, chosen)
    }

    showers.candidates_lose_no_shower(candidates, merged, rule, chosen, tally.to)
  }

  digest = Digest.new(hits, rule, tally.to)
  Sample {
    detectors: sound,
    to: tally.to,
    exposure: Exposure.new(station, sound, tally, time),
    counts: digest.counts(station.detectors.size, sound),
    digest,
  }
}

proof fn choosing_twice(hits: [Hit], first: [DetectorId], second: [DetectorId]) {
  require every id in second { first.has(id) }
  claim of_detectors(of_detectors(hits, first), second) == of_detectors(hits, second)
  decreases hits.size

  if hits.size > 0 { choosing_twice(hits[..hits.size - 1], first, second) }
}

pub fn Sample.count_with(self, chosen: [DetectorId]) -> Size {
  claim result == @showers_seen_by(chosen)

  if chosen == @detectors { @counts.all } else { @digest.count(chosen) }
}

pub fn Sample.counts_with(self, station_size: Size, chosen: [DetectorId]) -> Counts {
  claim result.all == @showers_seen_by(chosen) and every left_out, count in result.without {
    count == @showers_seen_by(chosen.filter(id => id != left_out))
  }

  if chosen == @detectors { @counts } else { @digest.counts(station_size, chosen) }
}

// Takes each of the `candidates` in turn, if that leaves `needed` samples that have all those
// taken.
pub fn shared_detectors(
  candidates: [DetectorId],
  samples: [read Sample],
  needed: Int,
) -> List<DetectorId> {
  claim every id in result { candidates.has(id) }

  var chosen = List<DetectorId>(), usable = List.filled_by(samples.size, at => Size(at))
  for id in candidates {
    left = usable.filter(at => samples[at].detectors.has(id))
    if left.size < needed { continue }
    chosen.push(id)
    usable = left
  }

  chosen
}
