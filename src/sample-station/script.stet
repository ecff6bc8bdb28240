// A made-up night at a made-up station, with one of everything that the panel looks for.
import math { tau }
import random

pub const detector_names = ["A", "B", "C", "D", "E", "F", "G"]

pub const station_json = `
  {
    "name": "Sample Ridge",
    "window_ns": 2000,
    "pressure": {"reference_hpa": 650, "shower_percent_per_hpa": -0.7, "hit_percent_per_hpa": -0.2},
    "detectors": [
      {"name": "A", "east": 0, "north": 0},
      {"name": "B", "east": -30, "north": 50},
      {"name": "C", "east": 30, "north": 50},
      {"name": "D", "east": 60, "north": 0},
      {"name": "E", "east": 30, "north": -50},
      {"name": "F", "east": -30, "north": -50},
      {"name": "G", "east": -60, "north": 0}
    ]
  }
  `

const nanoseconds_per_second = 1_000_000_000
const hits_per_second = 20.0
const showers_per_second = 1.2
const chance_of_seeing_a_shower = 0.5
const shower_spread_ns = 400

// The story repeats after this many minutes.
const story_minutes = 60

type Event = calm | sky_brightens | noise(Size) | power_cut | shower_burst | dead(Size)

table event_in(minute: Int) -> Event {
  16..=20 => :sky_brightens
  26..=32 => :noise(2)
  37..=38 => :power_cut
  43..=45 => :shower_burst
  50..=54 => :dead(5)
  else    => :calm
}

// `elapsed` is the seconds since the story began.
pub fn hpa(elapsed: Int) -> F64 { 650.0 + 8.0 * (tau * F64(elapsed) / 20_000.0).sin() }

// Adds one second of hits to each detector's lines. `second` counts from 1970.
pub fn add_second(edit rng: random.Rng, second: Int, elapsed: Int, edit files: [Text]) {
  event = event_in(elapsed / 60 % story_minutes)
  if event is :power_cut { return }

  excess_hpa = hpa(elapsed) - 650.0
  (hit_boost, shower_boost) = match event {
    :sky_brightens => (1.3, 1.3)
    :shower_burst => (1.0, 2.5)
    else => (1.0, 1.0)
  }

  showers = arrivals(edit rng, showers_per_second * shower_boost * (-0.007 * excess_hpa).exp())
  for id, edit lines in files {
    if event == :dead(id) { continue }
    noise = if event == :noise(id) { 300.0 } else { 0.0 }
    var times =
      arrivals(edit rng, hits_per_second * hit_boost * (-0.002 * excess_hpa).exp() + noise)
    for start in showers {
      if rng.chance(chance_of_seeing_a_shower) { times.push(start + rng.below(shower_spread_ns)) }
    }

    for time in times.sorted() {
      lines.add(
        "{second + time / nanoseconds_per_second}.{(time % nanoseconds_per_second).zero_pad(9)}\n"
      )
    }
  }
}

// The nanoseconds at which unrelated events happen within one second.
fn arrivals(edit rng: random.Rng, per_second: F64) -> List<Int> {
  var times = List<Int>(), at = 0.0
  loop {
    at -= (1.0 - rng.float()).ln() / per_second
    if at >= 1.0 { return times }
    times.push((at * 1e9).to_int() else panic("it's less than a second"))
  }
}
