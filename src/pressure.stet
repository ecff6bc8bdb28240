// The barometer's readings, and the correction for them.
import ./station { PressureCorrection }
import ./statistics
import ./times { Time }

// How long a reading stands in for the ones that should have followed it.
const max_age = 60 * times.minute

// No weather moves the pressure this far from the station's usual one. A reading that does is from
// a broken barometer, or in another unit.
const max_swing_hpa = 100.0

pub data Reading { time: Time, hpa: F64 }

// Reads a line such as "1799280000 652.4".
pub fn parse(line: [u8], correction: PressureCorrection) -> Reading? {
  [time, value] = line.words().list() else return none
  hpa = try value.to_float()
  if not ((hpa - correction.reference_hpa).abs() <= max_swing_hpa) { return none }
  Reading { time: try times.parse(time), hpa }
}

// The readings are in order of time.
pub type Barometer { readings: List<Reading> = [] }

pub fn Barometer.new() -> Barometer { Barometer {} }

// Takes readings in any order. Of two for the same time, the first is kept.
pub fn Barometer.add(edit self, arrived: [Reading]) {
  @readings.extend(arrived)
  @readings.sort_by_int(reading => reading.time)
  @readings.dedup_by(reading => reading.time)
}

// The median of a period's readings or, if it has none, the last before it unless that's too old.
pub fn Barometer.during(self, from: Int, to: Int) -> F64? {
  require from <= to

  first = @readings.partition_point(reading => reading.time < from)
  end = @readings.partition_point(reading => reading.time < to)
  if first < end {
    return statistics.median(@readings[first..end].map(reading => reading.hpa))
  }

  last = try @readings[..first].last()
  if from - last.time <= max_age { last.hpa } else { none }
}

// What to multiply a measured rate by, to get what it would be at the reference pressure.
pub data Factors { showers: F64, hits: F64 }

// With no reading, rates are left as they were measured.
pub fn factors(hpa: F64?, correction: PressureCorrection) -> Factors {
  excess = (hpa else return Factors { showers: 1.0, hits: 1.0 }) - correction.reference_hpa
  Factors {
    showers: (-correction.shower_percent_per_hpa / 100.0 * excess).exp(),
    hits: (-correction.hit_percent_per_hpa / 100.0 * excess).exp(),
  }
}
