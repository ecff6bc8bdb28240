// What the tests of several modules share.
import random
import ./night { Night }
import ./pressure { Reading }
import ./station { Detector, MinDetectors, PressureCorrection, Station, WindowNs }
import ./times { Time }
import ./words

// A station with up to seven detectors, from A on. The first four are at the corners of a square.
pub fn station_of(
  count: Size,
  window_ns: WindowNs = 2000,
  min_detectors: MinDetectors = 3,
) -> Station {
  detectors = List.filled_by(count, id => Detector {
    name: ["A", "B", "C", "D", "E", "F", "G"][id],
    east: if id < 4 { F64(id % 2 * 40) } else { 80.0 },
    north: if id < 4 { F64(id / 2 * 40) } else { 0.0 },
  })

  pressure = PressureCorrection {
    reference_hpa: 650.0,
    shower_percent_per_hpa: -0.7,
    hit_percent_per_hpa: -0.2,
  }

  Station { name: "Test Peak", detectors, window_ns, min_detectors, pressure }
}

// The small station that most tests use, and the owner's.
pub const peak = station_of(4, 1000)
pub const ridge = station_of(7)

// The peak's settings as they're written, for the tests of reading them.
pub const station_json = `
  {
    "name": "Test Peak",
    "window_ns": 1000,
    "pressure": {"reference_hpa": 650, "shower_percent_per_hpa": -0.7, "hit_percent_per_hpa": -0.2},
    "detectors": [
      {"name": "A", "east": 0, "north": 0},
      {"name": "B", "east": 40, "north": 0},
      {"name": "C", "east": 0, "north": 40},
      {"name": "D", "east": 40, "north": 40}
    ]
  }
  `

// The same station, with these delays for its first detectors.
pub fn with_delays(station: Station, delays_ns: [Int]) -> Station {
  var delayed = station
  for id, delay_ns in delays_ns { delayed.detectors[id].delay_ns = delay_ns }
  delayed
}

// The text of a hit file that has these times.
pub fn hit_file(stamps: [Int]) -> Text { stamps.map(stamp => "{times.format(stamp)}\n").join("") }

pub fn is_near(value: F64, expected: F64, fraction: F64) -> Bool {
  (value - expected).abs() <= expected.abs() * fraction
}

// Unrelated hits, at this many a second.
pub fn random_times(edit rng: random.Rng, rate: F64, from: Time, to: Time) -> List<Time> {
  var drawn = List<Time>(), at: Int = from
  loop {
    gap = -(1.0 - rng.float()).ln() / rate * 1e9
    if gap >= F64(to - at - 1) { return drawn }
    at += 1 + (gap.to_int() else panic("the gap is less than the period"))
    drawn.push(at)
  }
}

// What a station goes through in one minute. Each list has an item for each detector, from A on,
// and any beyond the station's last are ignored.
pub data Minute {
  // Unrelated hits per second.
  background: List<F64> = [10.0; 7],
  showers_per_second: F64 = 1.0,
  // The share of showers that each detector sees.
  efficiency: List<F64> = [0.8; 7],
  // How far apart a shower's hits may be, if that's less than the station's window.
  spread_ns: Int? = none,
  // How long each detector is off for, at the start of the minute.
  seconds_off: List<Int> = [0; 7],
  hpa: F64? = 650.0,
}

// The owner's usual minute, with this many hits a second in each detector. Each is in half of the
// showers.
pub fn at_rate(hits: F64) -> Minute {
  Minute { background: [hits - 0.6; 7], showers_per_second: 1.2, efficiency: [0.5; 7] }
}

pub const at_ridge = at_rate(20.0)

// A minute in which the station is shut down.
pub const shut = Minute { background: [0.0; 7], showers_per_second: 0.0, hpa: none }

// The same minute, with the first detectors' unrelated hits multiplied, and the showers.
pub fn Minute.times(self, hits: [F64], showers: F64 = 1.0) -> Minute {
  var scaled = Minute { ..self, showers_per_second: showers * @showers_per_second }
  for id, scale in hits { scaled.background[id] *= scale }
  scaled
}

// The same minute under other air. Its hits and showers follow the station's two percentages.
pub fn Minute.under(self, hpa: F64, station: Station = ridge) -> Minute {
  excess = hpa - station.pressure.reference_hpa
  hits = (station.pressure.hit_percent_per_hpa / 100.0 * excess).exp()
  showers = (station.pressure.shower_percent_per_hpa / 100.0 * excess).exp()

  // A detector's hits take in those of the showers.
  spare = @showers_per_second * (hits - showers)
  var changed = Minute { ..self, showers_per_second: @showers_per_second * showers, hpa }
  for id, edit rate in changed.background { rate = rate * hits + spare * @efficiency[id] }
  changed
}

// Twelve usual minutes, and then these.
pub fn after_calm(minutes: [Minute]) -> List<Minute> { List.filled(12, Minute {}) + minutes }

// `length` minutes that are usual, apart from those from `from` up to `to`.
pub fn spell(usual: Minute, unusual: Minute, from: Size, to: Size, length: Size) -> List<Minute> {
  List.filled_by(length, at => if from <= at < to { unusual } else { usual })
}

// 2027-01-07 at 03:00 UTC, and at 00:00.
pub const dusk = 1_799_290_800 * times.second
pub const midnight = dusk - 180 * times.minute

// A time on that day.
pub fn at_clock(hours: Int, minutes: Int, seconds: Int = 0) -> Int {
  midnight + (3600 * hours + 60 * minutes + seconds) * times.second
}

// A few more seconds follow the last minute, so that every one is judged.
pub fn night_of(
  minutes: [Minute],
  seed: Int = 1,
  station: Station = peak,
  begin: Int = dusk,
) -> Night {
  var rng = random.new(seed), night = Night.new(station)
  for at, minute in minutes {
    from = begin + at * times.minute
    to = from + times.minute + if at == minutes.size - 1 { 5 * times.second } else { 0 }
    showers = random_times(edit rng, minute.showers_per_second, from, to)
    for id in 0..night.detectors.size {
      on = from + minute.seconds_off[id] * times.second
      var hits = random_times(edit rng, minute.background[id], on, to)
      for start in showers {
        if start >= on and rng.chance(minute.efficiency[id]) {
          hits.push(start + rng.below(minute.spread_ns else station.window_ns))
        }
      }

      night.add_hits(id, hits)
    }

    if minute.hpa is some(hpa) { night.add_readings([Reading { time: from, hpa }]) }
  }

  night.update()
  night
}

// A night as the owner's cases have it, which starts at 00:00.
pub fn ridge_night(minutes: [Minute], station: Station = ridge) -> Night {
  night_of(minutes, 1, station, midnight)
}

// What's shown for each interval, as in "Sky steady; C noisy".
pub fn reports(night: Night) -> List<Text> {
  night.verdicts.map(verdict => {
    faults = words.of_faults(verdict, night.station)
    words.of_verdict(verdict) + if faults.is_empty() { "" } else { "; {faults}" }
  })
}

pub fn is_unusual(report: Str) -> Bool {
  report.starts_with("SKY CHANGE") or report.starts_with("Unclear")
}
