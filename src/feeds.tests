import io
import random
import system { FakeDisk }
import ./helpers { hit_file, midnight, peak, random_times, ridge, with_delays }
import ./periods { Period }
import ./saving
import ./times { Time, minute, second }

with Fs, Disk, FileInfo, FileControl = FakeDisk.new()

test "good lines are used, and the rest are reported" {
  Fs.write_file("peak/hits/A.txt", "# counter A\r\n100.0\r\n\r\n 101.0 \r\n")
  Fs.write_file("peak/hits/B.txt", "100.0\nGPS lost\n-4\n101.0\n102.0")
  Fs.write_file("peak/hits/C.txt", "100.000001\n101.5\n")
  Fs.write_file("peak/pressure.txt", "90 651.5\n95 0\n")
  var night = Night.new(peak), feeds = Feeds.new("peak", night.station)
  feeds.poll(edit night)
  expect night.detectors.map(detector => detector.times.size) == [2, 2, 2, 0]
  expect night.log.showers.map(shower => shower.start) == [100 * second]
  expect night.tallies.map(tally => tally.hpa) == [651.5]
  expect feeds.problems() == [
    "hits/B.txt: 2 bad lines skipped, the last at line 3",
    "hits/D.txt: no such file or folder",
    "pressure.txt: 1 bad line skipped, the last at line 2",
  ]
}

test "a file that's mended stops being a problem, and its hits aren't counted twice" {
  for name in ["A", "B", "C"] { Fs.write_file("peak/hits/{name}.txt", "1\noops\n2\n") }
  var night = Night.new(peak), feeds = Feeds.new("peak", night.station)
  feeds.poll(edit night)
  expect feeds.problems().size == 5

  for name in ["A", "B", "C", "D"] { io.save("peak/hits/{name}.txt", "1\n2\n3\n") }
  io.save("peak/pressure.txt", "")
  feeds.poll(edit night)
  expect feeds.problems().is_empty() and night.log.showers.size == 3
  expect night.detectors.all(detector => detector.times.size == 3)
}

test "a line is bad if its time is out of range, as it's written or once it's corrected" {
  (delay, bad, good, corrected) = each(
    (3000, "0.000002999", "0.000003000", 0),
    (-3000, "8999999999.999997000", "8999999999.999996999", 9_000_000_000 * second - 1),
    (3000, "9000000000", "8999999999.999999999", 9_000_000_000 * second - 3001),
    (-3000, "-0.000000001", "0", 3000),
  )
  Fs.write_file("peak/hits/C.txt", "{bad}\n{good}\n")
  var night = Night.new(with_delays(peak, [0, 0, delay]))
  var feeds = Feeds.new("peak", night.station)
  feeds.poll(edit night)
  expect night.detectors[2].times == [corrected]
  expect feeds.problems().has("hits/C.txt: 1 bad line skipped, the last at line 1")
}

fn read_night(station: Station) -> Night {
  var night = Night.new(station), feeds = Feeds.new("peak", night.station)
  feeds.poll(edit night)
  night
}

fn expect_same_findings(night: Night, on_time: Night) {
  expect night.extent == on_time.extent and night.log == on_time.log
  expect night.tallies == on_time.tallies and night.verdicts == on_time.verdicts
}

// Just over an hour of seven detectors, with 20 hits a second. Each is in half of the showers.
fn hour_of_hits() -> List<List<Time>> {
  var rng = random.new(1)
  end = midnight + 60 * minute + 5 * second
  showers = random_times(edit rng, 1.2, midnight, end)
  List.filled_by(7, _ => {
    var own = random_times(edit rng, 19.4, midnight, end)
    for start in showers {
      if rng.chance(0.5) { own.push(start + rng.below(2000)) }
    }

    own.sorted()
  })
}

test "an hour with one late detector and one early is the same as if they'd been on time" {
  set_time_limit(120s)
  hour = hour_of_hits()
  for id, name in ["A", "B", "C", "D", "E", "F", "G"] {
    Fs.write_file("peak/hits/{name}.txt", hit_file(hour[id].map(time => Int(time))))
  }

  readings = List.filled_by(60, n => "{times.format(midnight + n * minute)} 651\n")
  Fs.write_file("peak/pressure.txt", readings.join(""))
  on_time = read_night(ridge)
  expect 50 * 60 < on_time.log.showers.size < 60 * 60 and on_time.verdicts[59].sky is :steady

  Fs.write_file("peak/hits/C.txt", hit_file(hour[2].map(time => time + 3000)))
  Fs.write_file("peak/hits/E.txt", hit_file(hour[4].map(time => time - 40_000)))
  expect read_night(ridge).log.showers.size < 40 * 60

  delayed = with_delays(ridge, [0, 0, 3000, 0, -40_000])
  expect_same_findings(read_night(delayed), on_time)
}

// Twenty seconds of hits, which crowd the edges of windows, silences and one-second intervals.
fn hits_near_edges(edit rng: random.Rng) -> List<Time> {
  offsets = [-1000, -1, 0, 0, 1, 1000]
  List
    .filled_by(80, n => Time(midnight + n * second / 4 + offsets[rng.below(offsets.size)]))
    .filter(_ => rng.chance(0.8))
}

test "any delays give the night that was on time, and a save has the files' own lines" (seed: u32) {
  var rng = random.new(seed)
  var station = Station { ..peak, silence_ms: 500, interval_seconds: 1 }
  var on_time = Night.new(station), files = List<List<Int>>()
  names = ["A", "B", "C", "D"]
  for id, name in names {
    delay = [-1_000_000, -1, 0, 1, 1_000_000, rng.below(2_000_001) - 1_000_000][rng.below(6)]
    station.detectors[id].delay_ns = delay
    own = hits_near_edges(edit rng)
    on_time.add_hits(id, own)
    files.push(own.map(time => time + delay))
    Fs.write_file("peak/hits/{name}.txt", "")
  }

  // These are on the two sides of an interval's edge, so any delay would move one across it.
  readings = [
    pressure.Reading { time: midnight + 5 * second - 1, hpa: 651.0 },
    pressure.Reading { time: midnight + 5 * second, hpa: 652.0 },
  ]
  Fs.write_file(
    "peak/pressure.txt",
    readings.map(reading => "{times.format(reading.time)} {reading.hpa}\n").join(""),
  )
  on_time.add_readings(readings)
  on_time.update()

  // Each file is written at its own pace.
  var night = Night.new(station), feeds = Feeds.new("peak", night.station)
  var unwritten = copy files
  while unwritten.any(stamps => not stamps.is_empty()) {
    id = rng.below(4)
    rest = unwritten[id].split_off(min(rng.below(40), unwritten[id].size))
    io.append_lines("peak/hits/{names[id]}.txt", hit_file(replace(edit unwritten[id], rest)))
    feeds.poll(edit night)
  }

  expect_same_findings(night, on_time)

  name = saving.save("peak", night, Period { from: midnight - second, to: midnight + 20 * second })
  saved = io.read_text("peak/saved/{name.trim_prefix("saved/")}")
  for id, stamps in files {
    rows = saved.lines().filter(line => line.contains(",{names[id]},"))
    expect rows.map(row => "{row.cut(',').0}\n").join("") == hit_file(stamps)
  }
}

test "a file that's emptied stops being a problem" {
  Fs.write_file("peak/hits/A.txt", "1\noops\n2\n")
  var night = Night.new(peak), feeds = Feeds.new("peak", night.station)
  feeds.poll(edit night)
  expect feeds.problems().has("hits/A.txt: 1 bad line skipped, the last at line 2")

  io.open_to_write("peak/hits/A.txt").resize(0)
  feeds.poll(edit night)
  expect feeds.problems().all(problem => not problem.starts_with("hits/A.txt"))
}

type Edit = add_good | add_bad | add_half | empty | replace_with_empty | replace_with_bad

test "however a file is edited, the message is about the bad lines that it has now" (
  edits: List<Edit>,
  is_barometer: Bool,
) {
  (name, good) = if is_barometer { ("pressure.txt", "1 650\n") } else { ("hits/A.txt", "1\n") }
  path: Path = if is_barometer { "peak/pressure.txt" } else { "peak/hits/A.txt" }
  Fs.write_file("peak/{name}", "")
  var night = Night.new(peak), feeds = Feeds.new("peak", night.station)
  for change in edits.first_items(12) {
    match change {
      :add_good => io.open_to_write(path).add(good)
      :add_bad => io.open_to_write(path).add("oops\n")
      :add_half => io.open_to_write(path).add("oo")
      :empty => io.open_to_write(path).resize(0)
      :replace_with_empty => io.save(path, "")
      :replace_with_bad => io.save(path, "{good}oops\n")
    }

    feeds.poll(edit night)
    text = io.read_text(path)
    lines = text.split('\n').list()
    finished = lines[..lines.size - 1]
    count = finished.count(line => line.starts_with("oo")).with_noun("bad line", "bad lines")
    expected = finished
      .find_last_where(line => line.starts_with("oo"))
      .map(at => "{name}: {count} skipped, the last at line {at + 1}")
    expect feeds.problems().filter(problem => problem.starts_with(name)).first() == expected
  }
}
