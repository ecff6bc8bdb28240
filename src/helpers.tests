// What the tests of several modules share.
import random
import ./times { Time }

pub const station_json = `
  {
    "name": "Test Peak",
    "window_ns": 1000,
    "pressure": {"reference_hpa": 650, "shower_percent_per_hpa": -0.7, "hit_percent_per_hpa": -0.2},
    "detectors": [
      {"name": "A", "east": 0, "north": 0},
      {"name": "B", "east": 40, "north": 0},
      {"name": "C", "east": 0, "north": 40},
      {"name": "D", "east": 40, "north": 40}
    ]
  }
  `

pub fn is_near(value: F64, expected: F64, fraction: F64) -> Bool {
  (value - expected).abs() <= expected.abs() * fraction
}

// Unrelated hits, at this many a second.
pub fn random_times(edit rng: random.Rng, rate: F64, from: Time, to: Time) -> List<Time> {
  var drawn = List<Time>(), at: Int = from
  loop {
    gap = -(1.0 - rng.float()).ln() / rate * 1e9
    if gap >= F64(to - at - 1) { return drawn }
    at += 1 + (gap.to_int() else panic("the gap is less than the period"))
    drawn.push(at)
  }
}
