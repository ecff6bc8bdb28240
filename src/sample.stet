// Compares an interval's showers with earlier ones, like for like.
//
// An array with a dead detector sees fewer showers, and one with a noisy detector sees more. So
// both sides of a comparison are searched again, with just the detectors that are sound now.
import math
import ./hits { Hit, in_order }
import ./showers { Rule }
import ./station { DetectorId, Station }
import ./statistics { Count, Trend }
import ./tally { Tally }
import ./times

// How many earlier samples a comparison uses. It takes fewer than hit rates do, since no detector
// works for all of the night's first interval, and both should be ready together.
const min_history = 5
const max_history = 60

// The showers that some detectors saw, and how many they'd have seen without each of the station's.
data Counts { all: Size, without: List<Size> }

// What the detectors that were sound for a whole interval saw in it.
pub type Sample {
  detectors: List<DetectorId>,
  // Just those of their hits that could be part of a shower.
  hits: List<Hit>,
  to: Int,
  exposure: F64,
  counts: Counts,
}
  claim in_order(@hits)

// `merged` has the interval's hits, and those of one window more.
pub fn Sample.new(station: Station, sound: [DetectorId], tally: Tally, merged: [Hit]) -> Sample {
  proved require in_order(merged)

  hits = showers.candidates(merged, Rule.of(station)).filter(hit => sound.has(hit.detector))
  Sample {
    detectors: sound,
    to: tally.to,
    exposure: times.in_seconds(station.interval()) / tally.factors.showers,
    counts: count(station, sound, hits, tally.to),
    hits,
  }
}

fn count(station: Station, chosen: [DetectorId], hits: [Hit], to: Int) -> Counts {
  proved require in_order(hits)

  Counts {
    all: count_showers(Rule.of(station), chosen, hits, to),
    without: List.filled_by(station.detectors.size, left_out => {
      count_showers(Rule.of(station), chosen.filter(id => id != left_out), hits, to)
    }),
  }
}

fn count_showers(rule: Rule, chosen: [DetectorId], hits: [Hit], to: Int) -> Size {
  proved require in_order(hits)

  showers.count(hits.filter(hit => chosen.has(hit.detector)), rule, to)
}

// The trend of the shower rate, and what it would be without each of the station's detectors.
pub data Trends { all: Trend, without: List<Trend> }

// `earlier` has the samples of calm intervals, oldest first.
pub fn Sample.trends(self, station: Station, earlier: [read Sample]) -> Trends {
  size = station.detectors.size
  usable = earlier.filter(other => @detectors.all(id => other.detectors.has(id)))
  if @detectors.size < station.min_detectors or usable.size < min_history {
    return Trends { all: :unknown, without: List.filled(size, Trend.unknown) }
  }

  recent = usable.last_items(max_history)
  exposure = math.sum_of(recent, other => other.exposure)
  usual = recent.map(other => other.counts_with(station, @detectors))
  Trends {
    all: @trend(station, @counts.all, usual.sum(counts => counts.all), exposure),
    without: List.filled_by(size, id => {
      @trend(station, @counts.without[id], usual.sum(counts => counts.without[id]), exposure)
    }),
  }
}

fn Sample.counts_with(self, station: Station, chosen: [DetectorId]) -> Counts {
  if chosen == @detectors { @counts } else { count(station, chosen, @hits, @to) }
}

fn Sample.trend(self, station: Station, seen: Int, usual: Int, usual_exposure: F64) -> Trend {
  statistics.trend(
    Count { events: F64(seen), exposure: @exposure },
    Count { events: F64(usual), exposure: usual_exposure },
    F64(station.silence()) / F64(station.interval()),
  )
}
