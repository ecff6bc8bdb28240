import random
import system { FakeDisk }
import ./feeds { Feeds }
import ./helpers { Minute, at_ridge, is_near, midnight, ridge_night }
import ./panel_helpers { Panel, has_words }
import ./times { minute, second }

with Fs, Disk, FileInfo, FileControl = FakeDisk.new()

const correction = PressureCorrection {
  reference_hpa: 650.0,
  shower_percent_per_hpa: -0.7,
  hit_percent_per_hpa: -0.2,
}

test "a rate is raised under thick air, and lowered under thin air" {
  expect is_near(factors(660.0, correction).showers, 1.072508, 1e-6)
  expect is_near(factors(640.0, correction).hits, 0.980199, 1e-6)
  expect factors(650.0, correction) == Factors { showers: 1.0, hits: 1.0 }
  expect factors(none, correction) == Factors { showers: 1.0, hits: 1.0 }
}

test "a reading that no weather could give is refused" {
  expect parse("60\t 652.5", correction) == Reading { time: 60 * second, hpa: 652.5 }
  line = each("60 0", "60 65250", "60 nan", "60 inf", "60", "60 650 1", "noon 650")
  expect parse(line, correction) is none
}

test "a period takes its own readings, or else a recent one" {
  var barometer = Barometer.new()
  barometer.add([Reading { time: 11 * minute, hpa: 658.0 }])
  barometer.add([10, 12].map(at => Reading { time: at * minute, hpa: 640.0 + F64(at) }))
  expect barometer.during(9 * minute, 10 * minute) is none
  expect barometer.during(10 * minute, 13 * minute) == 652.0
  expect barometer.during(10 * minute, 11 * minute) == 650.0
  expect barometer.during(72 * minute, 73 * minute) == 652.0
  expect barometer.during(73 * minute, 74 * minute) is none
}

test "a fall of 10 hPa an hour is weather, and all of it is used" {
  readings = List.filled_by(121, at => Reading { time: at * minute, hpa: 650.0 - F64(at) / 6.0 })
  var barometer = Barometer.new()
  barometer.add(readings)
  expect readings.all(it => barometer.during(it.time, it.time + minute) == it.hpa)
}

// A reading at a whole minute, in whole tenths of a hPa, so that the model needs no floats.
data Plain { at: Int, tenths: Int }

fn Plain.reading(self) -> Reading { Reading { time: @at * minute, hpa: F64(@tenths) / 10.0 } }

// The rule as NOTES.md gives it. It shares no code with the panel.
fn Plain.is_believed(self, all: [Plain]) -> Bool {
  recent = all.filter(it => @at - 30 <= it.at <= @at).map(it => it.tenths).sorted()
  twice_median = recent[(recent.size - 1) / 2] + recent[recent.size / 2]
  (2 * @tenths - twice_median).abs() <= 100
}

test "in any order and any batches, just the readings that fit the recent ones are used" (
  seed: u32,
) {
  // Floats are spaced differently on the two sides of 512 and of 1024.
  usual = each(5090, 6500, 10_210)
  var rng = random.new(seed), drawn = List<Plain>(), at = 0
  for _ in 0..40 {
    at += [1, 1, 1, 2, 15, 29, 30, 31][rng.below(8)]
    drawn.push(Plain {
      at,
      tenths: usual + rng.below(3) + [0, 0, 0, 50, -50, 100, 700][rng.below(7)],
    })
  }

  rng.shuffle(edit drawn)
  var barometer = Barometer.new(), read = List<Plain>()
  for batch in drawn.chunks(1 + rng.below(12)) {
    // A file may be read twice.
    for _ in 0..=rng.below(2) { barometer.add(batch.map(it => it.reading())) }
    read.extend(batch)
    believed = read.filter(it => it.is_believed(read))
    expect barometer.skipped_count() == read.size - believed.size
    for now in read {
      latest = believed.filter(it => now.at - 60 <= it.at <= now.at).max_by(it => it.at)
      expect barometer.during(now.at * minute, (now.at + 1) * minute) == latest?.reading().hpa
    }
  }
}

// The ridge's night up to 00:35, read from a pressure file with these readings from 00:30 on.
fn panel_with_readings(unusual: [F64]) -> Panel {
  var night = ridge_night(List.filled(35, Minute { ..at_ridge, hpa: none })), lines = ""
  for at in 0..35 {
    lines.add("{midnight / times.second + 60 * at} {unusual.get(at - 30) else 650.0}\n")
  }

  Fs.write_file("peak/pressure.txt", lines)
  for detector in night.station.detectors { Fs.write_file("peak/hits/{detector.name}.txt", "") }
  var feeds = Feeds.new("peak", night.station)
  feeds.poll(edit night)
  var panel = Panel.showing(night)
  panel.app.note_poll(feeds.problems(), 0s)
  panel.app.cursor = midnight + 30 * times.minute
  panel
}

test "one wild reading is skipped, and the screen says so" {
  var panel = panel_with_readings([560.0])
  screen = panel.press("")
  expect has_words(screen, "00:30:00 Sky steady") and screen.contains("for 650.0 hPa")
  expect screen.contains("pressure.txt: 1 reading skipped")
}

test "three wild readings in a row are skipped, and the next is used" {
  var panel = panel_with_readings([720.0, 720.0, 720.0, 650.5])
  expect panel.press("").contains("pressure.txt: 3 readings skipped")
  expect panel.app.night.tallies[30..34].map(tally => tally.hpa) == [650.0, 650.0, 650.0, 650.5]
}

test "a reading may be 5 hPa from the median, and no more" {
  (hpa, used) = each((655.0, 655.0), (655.1, 650.0), (645.0, 645.0), (644.9, 650.0))
  var panel = panel_with_readings([hpa])
  screen = panel.press("")
  expect screen.contains("for {used.to_fixed(1)} hPa")
    and screen.contains("skipped") == (used != hpa)
}
