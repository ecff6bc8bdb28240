import random
import sim
import system { FakeDisk }
import tasks
import ./helpers { Minute, dusk, night_of, peak, station_of }
import ./station
import ./times { minute, second }

with Fs, Disk, FileInfo, FileControl = FakeDisk.new()

const second_minute = Period { from: minute, to: 2 * minute }

// One shower crosses each end of the second minute. D has been removed.
fn small_night() -> Night {
  var night = Night.new(peak)
  for id in 0..4 {
    night.add_hits(id, [second, 2 * second, 200 * second, 201 * second])
  }

  night.add_hits(0, [minute - 1, 90 * second, 91 * second, 2 * minute - 1])
  night.add_hits(1, [minute, 2 * minute + 5, 2 * minute + 1000])
  night.add_hits(2, [minute + 1, 2 * minute])
  night.add_hits(3, [minute + 2])
  night.toggle(3)
  night.update()
  night
}

test "a saved period has its report and every raw hit, even a removed detector's" {
  expect save("peak", small_night(), second_minute) == "saved/1970-01-01_000100-000200.csv"
  text = io.read_text("peak/saved/1970-01-01_000100-000200.csv")
  lines = text.lines()
  expect station.parse(lines[0].trim_prefix("# Station: ")) == peak
  expect lines[1..] == [
    "# Period: 1970-01-01 00:01:00 to 1970-01-01 00:02:00 UTC",
    "# Removed: D",
    "# 00:01:00 Too few detectors working; A silent, B silent, C silent; No rate: there was no live time",
    "time,detector,shower",
    "60.000000000,B,59.999999999",
    "60.000000001,C,59.999999999",
    "60.000000002,D,",
    "90.000000000,A,",
    "91.000000000,A,",
    "119.999999999,A,119.999999999",
    "120.000000000,C,119.999999999",
    "120.000000005,B,119.999999999",
  ]
}

test "a long period loses no hit and repeats none" {
  night = night_of(List.filled(4, Minute {}))
  period = Period { from: dusk, to: dusk + 5 * minute }
  text = io.read_text("peak/saved/{save("peak", night, period).trim_prefix("saved/")}")
  for id, detector in night.station.detectors {
    rows = text.lines().filter(line => line.contains(",{detector.name},"))
    expect rows.filter_map(line => times.parse(line.cut(',').0)) == night.detectors[id].times
  }
}

test "panels that save the same period at once each get a file" {
  night = small_night()
  names = simulate(only: [], () => tasks.map([1, 2, 3], _ => save("peak", night, second_minute)))
  expect Set.of(names).size == 3 and io.list_names("peak/saved").size == 3
}

test "a save that the power cuts short is whole or missing, and spares the one before" {
  night = small_night()
  _ = save("peak", night, second_minute)
  whole = io.read("peak/saved/1970-01-01_000100-000200.csv")
  Disk.power_loss_after = each(0..10)
  _ = save("peak", night, second_minute) catch _ { "" }
  Disk.restart(each(0..5))

  names = io.list_names("peak/saved").filter(name => name.ends_with(".csv"))
  expect names.has("1970-01-01_000100-000200.csv")
  expect names.all(name => io.read("peak/saved/{name}") == whole)
}

fn saved_rows(night: Night) -> List<Text> {
  text = io.read_text("peak/saved/{save("peak", night, second_minute).trim_prefix("saved/")}")
  text.cut_text("time,detector,shower\n").1?.lines().map(line => "{line}") else []
}

test "a shower is saved to the last nanosecond of its window" {
  var night = small_night()
  night.add_hits(2, [2 * minute + 999])
  night.update()
  expect saved_rows(night).last() == "120.000000999,C,119.999999999"
}

test "a period in which only a removed detector had hits still has them" {
  var night = Night.new(peak)
  night.add_hits(3, [minute - 1, minute, 2 * minute - 1, 2 * minute])
  night.toggle(3)
  night.update()
  expect saved_rows(night) == ["60.000000000,D,", "119.999999999,D,"]
}

test "a save has all of a detector's hits, or else names it, however far its file has got" (
  seed: u32,
) {
  var rng = random.new(seed), night = Night.new(peak)
  whole = List.filled_by(180, n => Time(n * second))
  reached = List.filled_by(4, id => if id < 2 { 179 } else { 110 + rng.below(20) })
  for id, last in reached { night.add_hits(id, whole[..last + 1]) }

  // Neither a removal nor a stray line from the future excuses it.
  if rng.chance(0.5) { night.toggle(2) }
  if rng.chance(0.5) { night.add_hits(3, [1000 * minute]) }
  night.update()

  lines = io.read_text("peak/saved/{save("peak", night, second_minute).trim_prefix("saved/")}")
    .lines()
    .map(line => "{line}")
  warning = lines.first_where(line => line.starts_with("# May be incomplete:")) else ""
  for id, detector in night.station.detectors {
    is_named = warning.words().has(detector.name)
    expect is_named or lines.count(line => line.contains(",{detector.name},")) == 60
    expect is_named == (reached[id] < 120)
  }
}

test "an interval is saved with a warning just when over 1% of its windows have a hit" (seed: u32) {
  var rng = random.new(seed)
  window_ns = [2000, 100_000, 125_000, 250_000, 1_000_000][rng.below(5)]
  var night = Night.new(station_of(4, window_ns)), totals = [0, 0]
  for id in 0..4 {
    is_removed = id >= 2 and rng.chance(0.3)
    if is_removed { night.toggle(id) }

    // It has its own rate in each of two minutes, and may stop halfway through the second.
    for at in 0..2 {
      rate = 10 * (1 + rng.below(4))
      seconds = if at == 1 and rng.chance(0.3) { 30 } else { 60 }
      night.add_hits(
        id,
        List.filled_by(rate * seconds + 1, n => Time(at * minute + n * second / rate)),
      )
      if not is_removed { totals[at] += rate }
    }
  }

  night.update()
  text = report(night, Period { from: 0, to: 2 * minute })
  for at, total in totals {
    line =
      text.lines().first_where(it => it.starts_with("# 00:0{at}:00")) else panic("it's missing")
    expect line.contains("chance is overestimated") == (100 * total * window_ns > second)
  }
}
