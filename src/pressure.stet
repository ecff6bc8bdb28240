// The barometer's readings, and the correction for them.
import ./station { PressureCorrection }
import ./statistics
import ./times { Time }

// How long a reading stands in for the ones that should have followed it.
const max_age = 60 * times.minute

// No weather moves the pressure this far from the station's usual one. A reading that does is from
// a broken barometer, or in another unit.
const max_swing_hpa = 100.0

// A reading is skipped if it's further than this from the median of the recent ones. The billionth
// keeps rounding from skipping one that's exactly 5 away.
const max_jump_hpa = 5.0 + 1e-9
const recent_time = 30 * times.minute

pub data Reading { time: Time, hpa: F64 }

// Reads a line such as "1799280000 652.4".
pub fn parse(line: [u8], correction: PressureCorrection) -> Reading? {
  [time, value] = line.words().list() else return none
  hpa = try value.to_float()
  if not ((hpa - correction.reference_hpa).abs() <= max_swing_hpa) { return none }
  Reading { time: try times.parse(time), hpa }
}

// Both lists are in order of time. `believed` has the readings that aren't skipped.
pub type Barometer { readings: List<Reading> = [], believed: List<Reading> = [] }

pub fn Barometer.new() -> Barometer { Barometer {} }

// Takes readings in any order. Of two for the same time, the first is kept.
pub fn Barometer.add(edit self, arrived: [Reading]) {
  earliest = arrived.map(reading => reading.time).min() else return
  @readings.extend(arrived)
  @readings.sort_by_int(reading => reading.time)
  @readings.dedup_by(reading => reading.time)
  @believed.truncate(position_of(@believed, earliest))
  @believed.append(believed_from(@readings, earliest))
}

// Those of the readings from `from` on that fit the recent ones. The median takes in skipped
// readings too, so that it follows the barometer if that stays at a new level.
fn believed_from(readings: [Reading], from: Int) -> List<Reading> {
  first = position_of(readings, from)
  var oldest = position_of(readings, from - recent_time), believed = List<Reading>()

  // This is kept in order, since sorting it for each reading is slow if there's one every second.
  var recent = readings[oldest..first].map(reading => reading.hpa).sorted_by(hpa => hpa)
  for reading in readings[first..] {
    recent.insert(recent.partition_point(hpa => hpa < reading.hpa), reading.hpa)
    while readings[oldest].time < reading.time - recent_time {
      _ = recent.remove(recent.partition_point(hpa => hpa < readings[oldest].hpa))
      oldest += 1
    }

    if (reading.hpa - statistics.middle(recent)).abs() <= max_jump_hpa { believed.push(reading) }
  }

  believed
}

// The position of the first reading that's at `at` or later.
fn position_of(readings: [Reading], at: Int) -> Size {
  readings.partition_point(reading => reading.time < at)
}

pub fn Barometer.skipped_count(self) -> Int { @readings.size - @believed.size }

// The median of a period's readings or, if it has none, the last before it unless that's too old.
// Skipped readings don't count.
pub fn Barometer.during(self, from: Int, to: Int) -> F64? {
  require from <= to

  (first, end) = (position_of(@believed, from), position_of(@believed, to))
  if first < end {
    return statistics.median(@believed[first..end].map(reading => reading.hpa))
  }

  last = try @believed[..first].last()
  if from - last.time <= max_age { last.hpa } else { none }
}

// What to multiply a measured rate by, to get what it would be at the reference pressure.
pub data Factors { showers: F64, hits: F64 }

// With no reading, rates are left as they were measured.
pub fn factors(hpa: F64?, correction: PressureCorrection) -> Factors {
  excess = (hpa else return Factors { showers: 1.0, hits: 1.0 }) - correction.reference_hpa
  Factors {
    showers: (-correction.shower_percent_per_hpa / 100.0 * excess).exp(),
    hits: (-correction.hit_percent_per_hpa / 100.0 * excess).exp(),
  }
}
