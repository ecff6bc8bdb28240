// What the tests of several modules share.

pub const station_json = `
  {
    "name": "Test Peak",
    "window_ns": 1000,
    "pressure": {"reference_hpa": 650, "shower_percent_per_hpa": -0.7, "hit_percent_per_hpa": -0.2},
    "detectors": [
      {"name": "A", "east": 0, "north": 0},
      {"name": "B", "east": 40, "north": 0},
      {"name": "C", "east": 0, "north": 40},
      {"name": "D", "east": 40, "north": 40}
    ]
  }
  `
