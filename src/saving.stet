// Saves a period as one CSV file: a report in comment lines, and then every raw hit.
import io
import json
import ./hits { Hit, HitTimes, was_read }
import ./night { Night }
import ./periods { Period }
import ./times { Time }
import ./words

// Saves it in the station's folder, and returns the file's name within that.
pub fn save(folder: Path, night: Night, period: Period) -> Text {
  // Nothing is ever saved over.
  claim before io.save_with(path, _, _) { last io.exists(path) returned false }

  io.make_folders("{folder}/saved")

  // Another panel on this station could be about to pick the same name.
  _lock = io.lock("{folder}/saved/", wait: 5s)
  var copy_number = 1
  loop {
    name = file_name(period, copy_number)
    path: Path = "{folder}/saved/{name}"
    if not io.exists(path) {
      io.save_with(path, add => write(night, period, add))
      return "saved/{name}"
    }

    copy_number += 1
  }
}

// Names the detectors that have had no hit since the period ended. There's no telling one that has
// stopped from one whose file is behind, and has more of the period's hits to come.
pub fn warning(night: Night, period: Period) -> Text? {
  var names = List<Text>()
  for id, detector in night.station.detectors {
    if not night.has_reached(id, period.to) { names.push(detector.name) }
  }

  if names.is_empty() { none } else { "May be incomplete: {names.join(" ")}" }
}

// As in "2027-01-07_031200-031400.csv". Some disks don't allow a colon in a name.
fn file_name(period: Period, copy_number: Int) -> Text {
  clocks = "{times.clock(period.from)}-{times.clock(period.to)}".replace(":", "")
  suffix = if copy_number > 1 { "_{copy_number}" } else { "" }
  "{times.date(period.from)}_{clocks}{suffix}.csv"
}

fn write<E>(night: Night, period: Period, add: fn([u8]) fails E) {
  // Every raw hit of the period gets a row, even a removed detector's, and no row is made up.
  claim if succeeds {
    every hit: Hit {
      if was_read(night.detectors, hit) and period.from <= hit.time < period.to {
        add_row(hit: hit) returned _
      }
    }
  }

  claim before add_row(_, hit, _) { was_read(night.detectors, hit) and period.from <= hit.time }

  add(report(night, period))
  add("time,detector,shower\n")

  // A shower that starts in the period is saved whole.
  last_end = night.log.between(period.from, period.to).last()?.end else 0
  to = max(period.to, last_end + 1)

  // A minute at a time, to spare memory.
  everyone = List.filled_by(night.detectors.size, id => Size(id))
  prove every id in 0..night.detectors.size { everyone[id] == id and everyone.has(id) }
  var at = period.from
  while next_hit(night.detectors, at) is some(from) and from < to {
    invariant period.from <= at
    invariant every hit: Hit {
      if was_read(night.detectors, hit) and period.from <= hit.time < at {
        add_row(hit: hit) returned _
      }
    }

    at = min(from + times.minute, to)
    merged = hits.merge(night.detectors, everyone, from, at)
    for done, next in merged {
      invariant every hit in merged[..done] { add_row(hit: hit) returned _ }

      add_row(night, next, add)
    }
  }
}

// The time of the first hit, of any detector, that's at `at` or later.
fn next_hit(detectors: [HitTimes], at: Int) -> Time? {
  claim if result is some(first) { first >= at }
  claim every detector in detectors, time in detector.times {
    time < at or (result is some(first) and first <= time)
  }

  detectors.filter_map(detector => detector.first_from(at)).min()
}

// A row is raw, so it has the time that the detector's file gave. A shower is named by its
// corrected start, which is the same in every save.
fn add_row<E>(night: Night, hit: Hit, add: fn([u8]) fails E) {
  start = if night.kept.has(hit.detector) { night.log.start_of_shower_at(hit.time) } else { none }
  shower = start.map(time => times.format(time)) else ""
  detector = night.station.detectors[hit.detector]
  add("{times.format(detector.stamp_of(hit.time))},{detector.name},{shower}\n")
}

fn report(night: Night, period: Period) -> Text {
  var removed = List<Text>()
  for id, detector in night.station.detectors {
    if not night.kept.has(id) { removed.push(detector.name) }
  }

  var text = "# Station: {json.encode(night.station)}\n"
  text.add("# Period: {date_and_clock(period.from)} to {date_and_clock(period.to)} UTC\n")
  if not removed.is_empty() { text.add("# Removed: {removed.join(" ")}\n") }
  if warning(night, period) is some(line) { text.add("# {line}\n") }
  for at in night.position_of(period.from)..night.position_of(period.to) {
    text.add("# {times.clock(night.tallies[at].from)} {words.of_verdict(night.verdicts[at])}; ")
    faults = words.of_faults(night.verdicts[at], night.station)
    if not faults.is_empty() { text.add("{faults}; ") }
    text.add(words.of_rate(night.tallies[at]))
    if words.rate_warning(night.tallies[at]) is some(line) { text.add("; {line}") }
    text.add("\n")
  }

  text
}

fn date_and_clock(at: Int) -> Text { "{times.date(at)} {times.clock(at)}" }
