import io
import system { FakeDisk }
import ./helpers { station_json }
import ./times { second }

with Fs, Disk, FileInfo, FileControl = FakeDisk.new()

test "good lines are used, and the rest are reported" {
  Fs.write_file("peak/hits/A.txt", "# counter A\r\n100.0\r\n\r\n 101.0 \r\n")
  Fs.write_file("peak/hits/B.txt", "100.0\nGPS lost\n-4\n101.0\n102.0")
  Fs.write_file("peak/hits/C.txt", "100.000001\n101.5\n")
  Fs.write_file("peak/pressure.txt", "90 651.5\n95 0\n")
  var night = Night.new(station.parse(station_json)), feeds = Feeds.new("peak", night.station)
  feeds.poll(edit night)
  expect night.detectors.map(detector => detector.times.size) == [2, 2, 2, 0]
  expect night.log.showers.map(shower => shower.start) == [100 * second]
  expect night.tallies.map(tally => tally.hpa) == [651.5]
  expect feeds.problems() == [
    "hits/B.txt: 2 bad lines skipped, the last at line 3",
    "hits/D.txt: no such file or folder",
    "pressure.txt: 1 bad line skipped, the last at line 2",
  ]
}

test "a file that's mended stops being a problem, and its hits aren't counted twice" {
  for name in ["A", "B", "C"] { Fs.write_file("peak/hits/{name}.txt", "1\noops\n2\n") }
  var night = Night.new(station.parse(station_json)), feeds = Feeds.new("peak", night.station)
  feeds.poll(edit night)
  expect feeds.problems().size == 5

  for name in ["A", "B", "C", "D"] { io.save("peak/hits/{name}.txt", "1\n2\n3\n") }
  io.save("peak/pressure.txt", "")
  feeds.poll(edit night)
  expect feeds.problems().is_empty() and night.log.showers.size == 3
  expect night.detectors.all(detector => detector.times.size == 3)
}
