// These tests follow late and early hits from the files to the screen and the saves.
import io
import random
import system { FakeDisk }
import ./feeds { Feeds }
import ./helpers {
  at_clock, hit_file, midnight, peak, random_times, ridge, station_of, with_delays,
}
import ./night { Night }
import ./panel_helpers { Panel, down, left }
import ./periods { Period }
import ./pressure
import ./saving
import ./station { Station }
import ./times { Time, minute, second }

with Fs, Disk, FileInfo, FileControl = FakeDisk.new()

// A detector's stamps from 00:00 to 00:08: ten a second, far from any other's, and these too.
fn stamps_with(id: Int, more: [Int]) -> List<Int> {
  (List.filled_by(4800, n => midnight + (100 * n + 10 * (id + 1)) * 1_000_000) + more).sorted()
}

// Writes the files, in which A, B and C each have one of these hits.
fn write_hits(a: Int, b: Int, c: Int) {
  Fs.write_file("peak/hits/A.txt", hit_file(stamps_with(0, [a])))
  Fs.write_file("peak/hits/B.txt", hit_file(stamps_with(1, [b])))
  Fs.write_file("peak/hits/C.txt", hit_file(stamps_with(2, [c])))
  Fs.write_file("peak/hits/D.txt", hit_file(stamps_with(3, [])))
}

fn Panel.poll(edit self, edit feeds: Feeds) {
  feeds.poll(edit @app.night)
  @app.note_poll(feeds.problems(), 0s)
}

// A panel that has just read the files of four detectors with these delays.
fn Panel.open(delays_ns: [Int]) -> Panel {
  var night = Night.new(with_delays(station_of(4), delays_ns))
  var feeds = Feeds.new("peak", night.station)
  feeds.poll(edit night)
  Panel.showing(night)
}

fn Panel.shower_counts(self) -> List<Int> { @app.night.tallies.map(tally => tally.showers) }

const one_at_five_past: List<Int> = [0, 0, 0, 0, 0, 1, 0, 0]

test "a late detector's hit makes a shower once its delay is given" {
  at = at_clock(0, 5, 30)
  write_hits(at, at, at + 3000)
  var panel = Panel.open([0, 0, 3000])
  expect panel.shower_counts() == one_at_five_past
  expect panel.press("").contains("Last shower 00:05:30: A B C")

  expect Panel.open([]).app.night.log.showers.is_empty()
  expect Panel.open([0, 0, 0]).app.night.log.showers.is_empty()
}

test "a delay is taken off to the nanosecond, whichever its sign" {
  (delay, after, showers) = each(
    (3000, 5000, 1),
    (3000, 1000, 1),
    (3000, 5001, 0),
    (3000, 999, 0),
    (-3000, -3000, 1),
    (3000, -3000, 0),
  )
  at = at_clock(0, 5, 30)
  write_hits(at, at, at + after)
  expect Panel.open([0, 0, delay]).app.night.log.showers.size == showers
}

test "a shower is counted and shown at its corrected time" {
  at = at_clock(0, 6) + 1000
  write_hits(at, at, at)
  var panel = Panel.open([3000, 3000, 3000])
  expect panel.shower_counts() == one_at_five_past
  expect panel.press("").contains("Last shower 00:05:59: A B C")
}

test "hits that arrive later are corrected too, and stay so through a removal" {
  at = at_clock(0, 5, 30)
  write_hits(at, at, at + 3000)
  stamps = stamps_with(2, [at + 3000])
  Fs.write_file("peak/hits/C.txt", hit_file(stamps.filter(stamp => stamp < at_clock(0, 5))))
  var panel = Panel.showing(Night.new(with_delays(station_of(4), [0, 0, 3000])))
  var feeds = Feeds.new("peak", panel.app.night.station)
  panel.poll(edit feeds)
  expect panel.press("").contains("No shower yet")

  io.append_lines("peak/hits/C.txt", hit_file(stamps.filter(stamp => stamp >= at_clock(0, 5))))
  panel.poll(edit feeds)
  expect panel.press("").contains("Last shower 00:05:30: A B C")
  expect panel.press("{down}{down}x").contains("No shower yet")
  expect panel.press("x").contains("Last shower 00:05:30: A B C")
  expect panel.shower_counts() == one_at_five_past
}

test "a save has the hits of the corrected period, each with the time that its file gave" {
  at = at_clock(0, 6) - 2500
  write_hits(at, at, at + 3000)

  // D is early, so the first of these is in the minute at 00:05, and the second isn't.
  edges = [at_clock(0, 5) - 40_000, at_clock(0, 6) - 40_000]
  Fs.write_file("peak/hits/D.txt", hit_file(stamps_with(3, edges)))
  var panel = Panel.open([0, 0, 3000, -40_000])
  expect panel.press("{left}s").contains("Wrote saved/2027-01-07_000500-000600.csv")

  saved = io.read_text("peak/saved/2027-01-07_000500-000600.csv")
  expect station.parse(saved.lines()[0].trim_prefix("# Station: "))
    == with_delays(station_of(4), [0, 0, 3000, -40_000])
  expect saved.contains("time,detector,shower\n1799280299.999960000,D,\n1799280300.010000000,A,\n")
  expect saved.lines().last_items(4) == [
    "1799280359.940000000,D,",
    "1799280359.999997500,A,1799280359.999997500",
    "1799280359.999997500,B,1799280359.999997500",
    "1799280360.000000500,C,1799280359.999997500",
  ]
}

fn read_night(station: Station) -> Night {
  var night = Night.new(station), feeds = Feeds.new("peak", night.station)
  feeds.poll(edit night)
  night
}

fn expect_same_findings(night: Night, on_time: Night) {
  expect night.extent == on_time.extent and night.log == on_time.log
  expect night.tallies == on_time.tallies and night.verdicts == on_time.verdicts
}

// Just over an hour of seven detectors, with 20 hits a second. Each is in half of the showers.
fn hour_of_hits() -> List<List<Time>> {
  var rng = random.new(1)
  end = midnight + 60 * minute + 5 * second
  showers = random_times(edit rng, 1.2, midnight, end)
  List.filled_by(7, _ => {
    var own = random_times(edit rng, 19.4, midnight, end)
    for start in showers {
      if rng.chance(0.5) { own.push(start + rng.below(2000)) }
    }

    own.sorted()
  })
}

test "an hour with one late detector and one early is the same as if they'd been on time" {
  set_time_limit(120s)
  hour = hour_of_hits()
  for id, name in ["A", "B", "C", "D", "E", "F", "G"] {
    Fs.write_file("peak/hits/{name}.txt", hit_file(hour[id].map(time => Int(time))))
  }

  readings = List.filled_by(60, n => "{times.format(midnight + n * minute)} 651\n")
  Fs.write_file("peak/pressure.txt", readings.join(""))
  on_time = read_night(ridge)
  expect 50 * 60 < on_time.log.showers.size < 60 * 60 and on_time.verdicts[59].sky is :steady

  Fs.write_file("peak/hits/C.txt", hit_file(hour[2].map(time => time + 3000)))
  Fs.write_file("peak/hits/E.txt", hit_file(hour[4].map(time => time - 40_000)))
  expect read_night(ridge).log.showers.size < 40 * 60

  delayed = with_delays(ridge, [0, 0, 3000, 0, -40_000])
  expect_same_findings(read_night(delayed), on_time)
}

// Twenty seconds of hits, which crowd the edges of windows, silences and one-second intervals.
fn hits_near_edges(edit rng: random.Rng) -> List<Time> {
  offsets = [-1000, -1, 0, 0, 1, 1000]
  List
    .filled_by(80, n => Time(midnight + n * second / 4 + offsets[rng.below(offsets.size)]))
    .filter(_ => rng.chance(0.8))
}

test "any delays give the night that was on time, and a save has the files' own lines" (seed: u32) {
  var rng = random.new(seed)
  var station = Station { ..peak, silence_ms: 500, interval_seconds: 1 }
  var on_time = Night.new(station), files = List<List<Int>>()
  names = ["A", "B", "C", "D"]
  for id, name in names {
    delay = [-1_000_000, -1, 0, 1, 1_000_000, rng.below(2_000_001) - 1_000_000][rng.below(6)]
    station.detectors[id].delay_ns = delay
    own = hits_near_edges(edit rng)
    on_time.add_hits(id, own)
    files.push(own.map(time => time + delay))
    Fs.write_file("peak/hits/{name}.txt", "")
  }

  // These are on the two sides of an interval's edge, so any delay would move one across it.
  readings = [
    pressure.Reading { time: midnight + 5 * second - 1, hpa: 651.0 },
    pressure.Reading { time: midnight + 5 * second, hpa: 652.0 },
  ]
  Fs.write_file(
    "peak/pressure.txt",
    readings.map(reading => "{times.format(reading.time)} {reading.hpa}\n").join(""),
  )
  on_time.add_readings(readings)
  on_time.update()

  // Each file is written at its own pace.
  var night = Night.new(station), feeds = Feeds.new("peak", night.station)
  var unwritten = copy files
  while unwritten.any(stamps => not stamps.is_empty()) {
    id = rng.below(4)
    rest = unwritten[id].split_off(min(rng.below(40), unwritten[id].size))
    io.append_lines("peak/hits/{names[id]}.txt", hit_file(replace(edit unwritten[id], rest)))
    feeds.poll(edit night)
  }

  expect_same_findings(night, on_time)

  name = saving.save("peak", night, Period { from: midnight - second, to: midnight + 20 * second })
  saved = io.read_text("peak/saved/{name.trim_prefix("saved/")}")
  for id, stamps in files {
    rows = saved.lines().filter(line => line.contains(",{names[id]},"))
    expect rows.map(row => "{row.cut(',').0}\n").join("") == hit_file(stamps)
  }
}
