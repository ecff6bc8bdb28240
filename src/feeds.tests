import io
import system { FakeDisk }
import ./helpers { peak, with_delays }
import ./times { second }

with Fs, Disk, FileInfo, FileControl = FakeDisk.new()

test "good lines are used, and the rest are reported" {
  Fs.write_file("peak/hits/A.txt", "# counter A\r\n100.0\r\n\r\n 101.0 \r\n")
  Fs.write_file("peak/hits/B.txt", "100.0\nGPS lost\n-4\n101.0\n102.0")
  Fs.write_file("peak/hits/C.txt", "100.000001\n101.5\n")
  Fs.write_file("peak/pressure.txt", "90 651.5\n95 0\n")
  var night = Night.new(peak), feeds = Feeds.new("peak", night.station)
  feeds.poll(edit night)
  expect night.detectors.map(detector => detector.times.size) == [2, 2, 2, 0]
  expect night.log.showers.map(shower => shower.start) == [100 * second]
  expect night.tallies.map(tally => tally.hpa) == [651.5]
  expect feeds.problems() == [
    "hits/B.txt: 2 bad lines skipped, the last at line 3",
    "hits/D.txt: no such file or folder",
    "pressure.txt: 1 bad line skipped, the last at line 2",
  ]
}

test "a file that's mended stops being a problem, and its hits aren't counted twice" {
  for name in ["A", "B", "C"] { Fs.write_file("peak/hits/{name}.txt", "1\noops\n2\n") }
  var night = Night.new(peak), feeds = Feeds.new("peak", night.station)
  feeds.poll(edit night)
  expect feeds.problems().size == 5

  for name in ["A", "B", "C", "D"] { io.save("peak/hits/{name}.txt", "1\n2\n3\n") }
  io.save("peak/pressure.txt", "")
  feeds.poll(edit night)
  expect feeds.problems().is_empty() and night.log.showers.size == 3
  expect night.detectors.all(detector => detector.times.size == 3)
}

test "a line is bad if its time is out of range, as it's written or once it's corrected" {
  (delay, bad, good, corrected) = each(
    (3000, "0.000002999", "0.000003000", 0),
    (-3000, "8999999999.999997000", "8999999999.999996999", 9_000_000_000 * second - 1),
    (3000, "9000000000", "8999999999.999999999", 9_000_000_000 * second - 3001),
    (-3000, "-0.000000001", "0", 3000),
  )
  Fs.write_file("peak/hits/C.txt", "{bad}\n{good}\n")
  var night = Night.new(with_delays(peak, [0, 0, delay]))
  var feeds = Feeds.new("peak", night.station)
  feeds.poll(edit night)
  expect night.detectors[2].times == [corrected]
  expect feeds.problems().has("hits/C.txt: 1 bad line skipped, the last at line 1")
}

test "a file that's emptied stops being a problem" {
  Fs.write_file("peak/hits/A.txt", "1\noops\n2\n")
  var night = Night.new(peak), feeds = Feeds.new("peak", night.station)
  feeds.poll(edit night)
  expect feeds.problems().has("hits/A.txt: 1 bad line skipped, the last at line 2")

  io.open_to_write("peak/hits/A.txt").resize(0)
  feeds.poll(edit night)
  expect feeds.problems().all(problem => not problem.starts_with("hits/A.txt"))
}

test "a file that's moved aside has just its later bad lines reported, until the new one has a line" {
  Fs.write_file("peak/hits/A.txt", "oops\n")
  var night = Night.new(peak), feeds = Feeds.new("peak", night.station)
  feeds.poll(edit night)
  io.rename("peak/hits/A.txt", "peak/hits/A.old")
  later = "hits/A.txt: 1 bad line skipped, the last at line 2"
  for (name, added, expected) in [
    ("A.txt", "", ""),
    ("A.old", "oops\n", later),
    ("A.txt", "1", later),
    ("A.txt", "\n", ""),
  ] {
    io.open_to_write("peak/hits/{name}").add(added)
    feeds.poll(edit night)
    expect feeds.problems().filter(problem => problem.starts_with("hits/A.txt")).join("")
      == expected
  }
}

type Edit = add_good | add_bad | add_half | empty | replace_with_empty | replace_with_bad

test "however a file is edited, the message is about the bad lines that it has now" (
  edits: List<Edit>,
  is_barometer: Bool,
) {
  (name, good) = if is_barometer { ("pressure.txt", "1 650\n") } else { ("hits/A.txt", "1\n") }
  path: Path = if is_barometer { "peak/pressure.txt" } else { "peak/hits/A.txt" }
  Fs.write_file("peak/{name}", "")
  var night = Night.new(peak), feeds = Feeds.new("peak", night.station)
  for change in edits.first_items(12) {
    match change {
      :add_good => io.open_to_write(path).add(good)
      :add_bad => io.open_to_write(path).add("oops\n")
      :add_half => io.open_to_write(path).add("oo")
      :empty => io.open_to_write(path).resize(0)
      :replace_with_empty => io.save(path, "")
      :replace_with_bad => io.save(path, "{good}oops\n")
    }

    feeds.poll(edit night)
    text = io.read_text(path)
    lines = text.split('\n').list()
    finished = lines[..lines.size - 1]
    count = finished.count(line => line.starts_with("oo")).with_noun("bad line", "bad lines")
    expected = finished
      .find_last_where(line => line.starts_with("oo"))
      .map(at => "{name}: {count} skipped, the last at line {at + 1}")
    expect feeds.problems().filter(problem => problem.starts_with(name)).first() == expected
  }
}
