// Saves a period as one CSV file: a report in comment lines, and then every raw hit.
import io
import json
import ./hits
import ./night { Night }
import ./periods { Period }
import ./times
import ./words

// Saves it in the station's folder, and returns the file's name within that.
pub fn save(folder: Path, night: Night, period: Period) -> Text {
  // Nothing is ever saved over.
  claim before io.save_with(path, _, _) { last io.exists(path) returned false }

  io.make_folders("{folder}/saved")

  // Another panel on this station could be about to pick the same name.
  _lock = io.lock("{folder}/saved/", wait: 5s)
  var copy_number = 1
  loop {
    name = file_name(period, copy_number)
    path: Path = "{folder}/saved/{name}"
    if not io.exists(path) {
      io.save_with(path, add => write(night, period, add))
      return "saved/{name}"
    }

    copy_number += 1
  }
}

// As in "2027-01-07_031200-031400.csv". Some disks don't allow a colon in a name.
fn file_name(period: Period, copy_number: Int) -> Text {
  clocks = "{times.clock(period.from)}-{times.clock(period.to)}".replace(":", "")
  suffix = if copy_number > 1 { "_{copy_number}" } else { "" }
  "{times.date(period.from)}_{clocks}{suffix}.csv"
}

fn write<E>(night: Night, period: Period, add: fn([u8]) fails E) {
  add(report(night, period))
  add("time,detector,shower\n")

  // A shower that starts in the period is saved whole.
  last_end = night.log.between(period.from, period.to).last()?.end else 0
  to = max(period.to, last_end + 1)

  // A minute at a time, to spare memory.
  everyone = List.filled_by(night.detectors.size, id => Size(id))
  var at = period.from
  while everyone.filter_map(id => night.detectors[id].first_from(at)).min() is some(from)
      and from < to {
    at = min(from + times.minute, to)
    for hit in hits.merge(night.detectors, everyone, from, at) { add(row(night, hit)) }
  }
}

// A shower is named by its start, which is the same in every save.
fn row(night: Night, hit: hits.Hit) -> Text {
  start = if night.kept.has(hit.detector) { night.log.start_of_shower_at(hit.time) } else { none }
  shower = start.map(time => times.format(time)) else ""
  "{times.format(hit.time)},{night.station.detectors[hit.detector].name},{shower}\n"
}

fn report(night: Night, period: Period) -> Text {
  var removed = List<Text>()
  for id, detector in night.station.detectors {
    if not night.kept.has(id) { removed.push(detector.name) }
  }

  var text = "# Station: {json.encode(night.station)}\n"
  text.add("# Period: {date_and_clock(period.from)} to {date_and_clock(period.to)} UTC\n")
  if not removed.is_empty() { text.add("# Removed: {removed.join(" ")}\n") }
  for at in night.position_of(period.from)..night.position_of(period.to) {
    text.add("# {times.clock(night.tallies[at].from)} {words.of_sky(night.verdicts[at].sky)}; ")
    faults = words.of_faults(night.verdicts[at], night.station)
    if not faults.is_empty() { text.add("{faults}; ") }
    text.add("{words.of_rate(night.tallies[at])}\n")
  }

  text
}

fn date_and_clock(at: Int) -> Text { "{times.date(at)} {times.clock(at)}" }
