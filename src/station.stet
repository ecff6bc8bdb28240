// The station's settings, as station.json gives them.
import json { Json }
import ./times { Time }

// A detector's position in the station's list.
pub type DetectorId = Size

// A name is also the name of a file, and a cell of a saved CSV file.
pub type DetectorName = Text where is_plain_name(it), "must be letters, digits, - and _"

// No array is as large as the Earth.
type Meters = F64 where -10_000_000.0 <= it <= 10_000_000.0, "must be within 10,000 km"

type DelayNs = Int where -1_000_000 <= it <= 1_000_000, "must be -1000000 to 1000000"

pub data Detector is Json {
  name: DetectorName,
  east: Meters,
  north: Meters,
  // How late its hits are stamped. It's negative for a detector that's early.
  delay_ns: DelayNs = 0,
}

// The time that the panel goes by, for a hit that's stamped with this one. None if that would be
// earlier or later than any that a file may give.
pub fn Detector.corrected(self, stamp: Time) -> Time? {
  // A hit that's late by just the delay gets its true time back, and no other stamp gets a time.
  claim every on_time: Time { (result == on_time) == (stamp == on_time + @delay_ns) }

  // The raw time is never lost, and with no delay nothing changes.
  claim if result is some(time) { @stamp_of(time) == stamp }
  claim if @delay_ns == 0 { result == stamp }

  Time.of(stamp - @delay_ns)
}

// The opposite of `corrected`: the time that its file gave for a hit.
pub fn Detector.stamp_of(self, time: Time) -> Int { time + @delay_ns }

type Detectors = List<Detector> where has_different_names(it), "two detectors have the same name"

pub type WindowNs = Int where 0 < it <= 1_000_000_000
pub type MinDetectors = Int where it >= 2, "must be 2 or more"
type SilenceMs = Int where 0 < it <= 43_200_000
type IntervalSeconds = Int where 0 < it <= 86_400
pub type SpanLength = Int where 2 <= it <= 180, "must be 2 to 180"
type SpanLengths = List<SpanLength> where it.size <= 3, "must have at most three lengths"
type SlowPercent = F64 where 0.0 <= it <= 50.0, "must be 0 to 50"
type Hectopascals = F64 where 100.0 <= it <= 1100.0, "must be 100 to 1100"

// Thicker air lets fewer particles through. Refusing a positive number keeps a station that uses
// the opposite sign from doubling the effect of the weather.
type PercentPerHpa = F64 where -10.0 <= it <= 0.0, "must be -10 to 0"

pub data PressureCorrection is Json {
  reference_hpa: Hectopascals,
  shower_percent_per_hpa: PercentPerHpa,
  hit_percent_per_hpa: PercentPerHpa,
}

pub data Station {
  name: Text,
  detectors: Detectors,
  // How long after a shower's first hit its last one may come.
  window_ns: WindowNs,
  min_detectors: MinDetectors = 3,
  // The longest gap between two hits of a working detector.
  silence_ms: SilenceMs = 2000,
  // The time that each rate is counted over.
  interval_seconds: IntervalSeconds = 60,
  // How many intervals are pooled to look for slow changes, and how large one has to be.
  spans: SpanLengths = [10, 60],
  slow_percent: SlowPercent = 1.0,
  pressure: PressureCorrection,
}
  where min_detectors <= detectors.size, "min_detectors is more than the station has",
    2 * silence_ms <= 1000 * interval_seconds, "silence_ms is more than half an interval"

pub Station is Json

pub fn parse(source: [u8]) -> Station {
  json.decode_strict<Station>(source, accepts_non_finite: false)
}

// These two are in nanoseconds, like all times in the panel.
pub fn Station.silence(self) -> Int { @silence_ms * 1_000_000 }
pub fn Station.interval(self) -> Int { @interval_seconds * times.second }

// The share of this much time for which a detector could have stopped without anyone knowing.
pub fn Station.unseen_pause(self, time: Int) -> F64 { min(F64(@silence()) / F64(time), 1.0) }

fn is_plain_name(name: Str) -> Bool {
  not name.is_empty() and name.bytes.all(c => c.is_letter() or c.is_digit() or c is '-' | '_')
}

// Some disks ignore case, and would give "a" and "A" the same file.
fn has_different_names(detectors: [Detector]) -> Bool {
  detectors.all(one => detectors.count(other => other.name.equals_no_case_ascii(one.name)) == 1)
}
