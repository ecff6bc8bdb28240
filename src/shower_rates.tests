import ./helpers { peak }
import ./hits { Hit }
import ./night { Night }
import ./tally { Tally }
import ./times { minute }

// A minute in which all four detectors saw this many showers, and nothing else.
fn sample_of(count: Size, hpa: F64 = 650.0) -> Sample {
  merged = List.filled_by(4 * count, n => Hit { time: n / 4 * 2000, detector: n % 4 })
  tally = Tally.count(peak, Night.new(peak).detectors, [], [], hpa, 0)
  Sample.new(peak, [0, 1, 2, 3], minute, tally, merged.sorted_by(hit => hit.time))
}

fn interval_trend(now: Sample, compared: [DetectorId], station: Station, calm: Calm) -> Trend {
  var recounts = Recounts.afresh
  trends(compared, station, [now], calm, interval_terms, edit recounts).all
}

fn trend_after(earlier: [Sample], now: Sample) -> Trend {
  var borrowed = List<read Sample>()
  for sample in earlier { borrowed.push(sample) }
  interval_trend(now, now.detectors, peak, Calm { samples: borrowed, basis: :with_pressure })
}

test "it takes five calm intervals to know the usual shower rate" {
  expect trend_after(List.filled(4, sample_of(100)), sample_of(200)) is :unknown
  expect trend_after(List.filled(5, sample_of(100)), sample_of(200)) == :moved(:rose)
}

test "the usual shower rate is from the last 60 calm intervals" {
  usual = sample_of(100)
  expect trend_after([sample_of(20_000)] + List.filled(59, usual), usual) == :moved(:fell)
  expect trend_after([sample_of(20_000)] + List.filled(60, usual), usual) is :steady
}

test "each earlier interval is corrected for its own pressure" {
  // Air that's 90 hPa thinner lets 1.878 times as many through.
  earlier = [sample_of(1000)] + List.filled(9, sample_of(1878, 560.0))
  expect trend_after(earlier, sample_of(1000)) is :steady
}

test "a fall in the showers that one unseen pause would explain isn't a trend" {
  // Five standard deviations are 2.7%, and a silence is 3.3% of a minute.
  earlier = List.filled(5, sample_of(40_000))
  expect trend_after(earlier, sample_of(38_400)) is :steady
  expect trend_after(earlier, sample_of(37_200)) == :moved(:fell)
}

// A recount of every sample without every detector would take a hundred times as long.
test "a large array with a faulty detector is quick to judge while nothing moves" {
  set_time_limit(20s)
  everyone = List.filled_by(100, id => Size(id))
  detectors = everyone.map(id => station.Detector { name: "D{id}", east: 0.0, north: 0.0 })
  large = Station { ..peak, detectors }
  merged = List.filled_by(6000, n => Hit { time: n / 30 * 2000, detector: n % 100 })
  sample = Sample.new(
    large,
    everyone,
    minute,
    Tally.count(large, Night.new(large).detectors, [], [], 650.0, 0),
    merged,
  )
  var calm = Calm { samples: [], basis: :with_pressure }
  for _ in 0..60 { calm.samples.push(sample) }
  for faulty in 0..40 {
    expect interval_trend(sample, everyone.filter(id => id != faulty), large, calm) is :steady
  }
}
