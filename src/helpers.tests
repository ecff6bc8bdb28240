// What the tests of several modules share.
import random
import ./night { Night }
import ./pressure { Reading }
import ./station { Detector, MinDetectors, PressureCorrection, Station, WindowNs }
import ./times { Time }
import ./words

// A station with up to seven detectors, from A on. The first four are at the corners of a square.
pub fn station_of(
  count: Size,
  window_ns: WindowNs = 2000,
  min_detectors: MinDetectors = 3,
) -> Station {
  detectors = List.filled_by(count, id => Detector {
    name: ["A", "B", "C", "D", "E", "F", "G"][id],
    east: if id < 4 { F64(id % 2 * 40) } else { 80.0 },
    north: if id < 4 { F64(id / 2 * 40) } else { 0.0 },
  })

  pressure = PressureCorrection {
    reference_hpa: 650.0,
    shower_percent_per_hpa: -0.7,
    hit_percent_per_hpa: -0.2,
  }

  Station { name: "Test Peak", detectors, window_ns, min_detectors, pressure }
}

// The small station that most tests use, and the owner's.
pub const peak = station_of(4, 1000)
pub const ridge = station_of(7)

// The peak's settings as they're written, for the tests of reading them.
pub const station_json = `
  {
    "name": "Test Peak",
    "window_ns": 1000,
    "pressure": {"reference_hpa": 650, "shower_percent_per_hpa": -0.7, "hit_percent_per_hpa": -0.2},
    "detectors": [
      {"name": "A", "east": 0, "north": 0},
      {"name": "B", "east": 40, "north": 0},
      {"name": "C", "east": 0, "north": 40},
      {"name": "D", "east": 40, "north": 40}
    ]
  }
  `

// The same station, with these delays for its first detectors.
pub fn with_delays(station: Station, delays_ns: [Int]) -> Station {
  var delayed = station
  for id, delay_ns in delays_ns { delayed.detectors[id].delay_ns = delay_ns }
  delayed
}

// The text of a hit file that has these times.
pub fn hit_file(stamps: [Int]) -> Text { stamps.map(stamp => "{times.format(stamp)}\n").join("") }

pub fn is_near(value: F64, expected: F64, fraction: F64) -> Bool {
  (value - expected).abs() <= expected.abs() * fraction
}

// Unrelated hits, at this many a second.
pub fn random_times(edit rng: random.Rng, rate: F64, from: Time, to: Time) -> List<Time> {
  var drawn = List<Time>(), at: Int = from
  loop {
    gap = -(1.0 - rng.float()).ln() / rate * 1e9
    if gap >= F64(to - at - 1) { return drawn }
    at += 1 + (gap.to_int() else panic("the gap is less than the period"))
    drawn.push(at)
  }
}

// What the test station's four detectors go through in one minute.
pub data Minute {
  // Unrelated hits per second.
  background: [F64; 4] = [10.0; 4],
  // The same for each of the others, at a station that has more.
  others_background: F64 = 10.0,
  showers_per_second: F64 = 1.0,
  // The share of showers that each detector sees.
  efficiency: [F64; 4] = [0.8; 4],
  others_efficiency: F64 = 0.8,
  // How long each detector is off for, at the start of the minute.
  seconds_off: [Int; 4] = [0; 4],
  hpa: F64? = 650.0,
}

fn Minute.of_others(self) -> Minute {
  Minute { background: [@others_background; 4], efficiency: [@others_efficiency; 4] }
}

// 2027-01-07 at 03:00 UTC.
pub const dusk = 1_799_290_800 * times.second

// A few more seconds follow, so that every minute is judged.
pub fn night_of(
  minutes: [Minute],
  seed: Int = 1,
  station: Station = peak,
  begin: Int = dusk,
) -> Night {
  var rng = random.new(seed), night = Night.new(station)
  for at, minute in minutes {
    from = begin + at * times.minute
    to = from + times.minute + if at == minutes.size - 1 { 5 * times.second } else { 0 }
    showers = random_times(edit rng, minute.showers_per_second, from, to)
    for id in 0..night.detectors.size {
      own = if id < 4 { minute } else { minute.of_others() }
      on = from + own.seconds_off[id % 4] * times.second
      var hits = random_times(edit rng, own.background[id % 4], on, to)
      for start in showers {
        if start >= on and rng.chance(own.efficiency[id % 4]) {
          hits.push(start + rng.below(night.station.window_ns))
        }
      }

      night.add_hits(id, hits)
    }

    if minute.hpa is some(hpa) { night.add_readings([Reading { time: from, hpa }]) }
  }

  night.update()
  night
}

// Twelve usual minutes, and then these.
pub fn after_calm(minutes: [Minute]) -> List<Minute> { List.filled(12, Minute {}) + minutes }

// The owner's nights start at 00:00.
pub const midnight = dusk - 180 * times.minute

pub fn ridge_night(minutes: [Minute]) -> Night { night_of(minutes, 1, ridge, midnight) }

// Its usual minute has 20 hits a second in each detector, and about 55 showers.
pub const at_ridge = Minute {
  background: [19.3; 4],
  others_background: 19.3,
  showers_per_second: 0.92,
}

// The same, with every detector's hit rate multiplied.
pub fn ridge_times(scale: F64) -> Minute {
  Minute { ..at_ridge, background: [19.3 * scale; 4], others_background: 19.3 * scale }
}

// A night there that's usual apart from the minutes from `from` up to `to`.
pub fn ridge_night_with(unusual: Minute, from: Size, to: Size, length: Size) -> Night {
  ridge_night(spell(at_ridge, unusual, from, to, length))
}

// The same, with the showers multiplied too.
pub fn ridge_sky(scale: F64) -> Minute {
  Minute { ..ridge_times(scale), showers_per_second: scale * at_ridge.showers_per_second }
}

// A minute with this many hits a second in each detector, which is in half of the showers.
pub fn at_rate(hits: F64) -> Minute {
  Minute {
    background: [hits - 0.6; 4],
    others_background: hits - 0.6,
    showers_per_second: 1.2,
    efficiency: [0.5; 4],
    others_efficiency: 0.5,
  }
}

// The same minute, with the first four detectors' hit rates multiplied.
pub fn Minute.times(self, scales: [F64; 4]) -> Minute {
  var scaled = self
  for id, edit rate in scaled.background { rate *= scales[id] }
  scaled
}

// `length` minutes that are usual, apart from those from `from` up to `to`.
pub fn spell(usual: Minute, unusual: Minute, from: Size, to: Size, length: Size) -> List<Minute> {
  List.filled_by(length, at => if from <= at < to { unusual } else { usual })
}

// What's shown for each interval, as in "Sky steady; C noisy".
pub fn shown(night: Night) -> List<Text> {
  night.verdicts.map(verdict => {
    faults = words.of_faults(verdict, night.station)
    words.of_verdict(verdict) + if faults.is_empty() { "" } else { "; {faults}" }
  })
}

// The same minute under other air. Its hits and showers follow the station's two percentages.
pub fn Minute.under(self, hpa: F64) -> Minute {
  (hits, showers) = ((-0.002 * (hpa - 650.0)).exp(), (-0.007 * (hpa - 650.0)).exp())

  // A detector's hits take in those of the showers.
  spare = @showers_per_second * (hits - showers)
  var changed = Minute { ..self, showers_per_second: @showers_per_second * showers, hpa }
  for id, edit rate in changed.background { rate = rate * hits + spare * @efficiency[id] }
  changed.others_background = @others_background * hits + spare * @others_efficiency
  changed
}

// A minute in which the station is shut down.
pub const shut = Minute {
  background: [0.0; 4],
  others_background: 0.0,
  showers_per_second: 0.0,
  hpa: none,
}

pub fn is_unusual(report: Str) -> Bool {
  report.starts_with("SKY CHANGE") or report.starts_with("Unclear")
}
