// These tests run the real main on a fake terminal. Time is simulated, so waiting takes no time.
import random
import sockets { FakeSignals }
import system { FakeDisk, FakeEnv, FakeLog, FakeStdin, FakeStdout }
import tasks
import unix { FakeStderr, FakeTerminal }
import extra/tui
import ./helpers { hit_file, station_json }
import ./times

fn disk_with_station() -> FakeDisk {
  var disk = FakeDisk.new()
  disk.write_file("peak/station.json", station_json)
  disk
}

with Env = FakeEnv { vars: Map(), arguments: ["peak"] },
  Fs, Disk, FileInfo, FileControl = disk_with_station(),
  Log = FakeLog.new(),
  Signals = FakeSignals.new(),
  Stderr = FakeStderr {},
  Stdin = FakeStdin { input: [], stays_open: true },
  Stdout, Console = FakeStdout.new(),
  Terminal = FakeTerminal.new()

test "q quits, and the terminal is put back" {
  // If the q were lost, the program would rightly keep running.
  run_as_written()
  Stdin.after(2s, "q")
  expect main() == 0 and Terminal.mode is :normal
  expect Stdout.out.contains("Test Peak")
}

test "Ctrl-C isn't a success" {
  run_as_written()
  Stdin.after(1s, "\x03")
  expect main() == 130
}

test "the terminal is put back after SIGTERM" {
  run_as_written()  // If the signal were lost, the program would rightly keep running.
  Signals.after(1s, :term)
  _ = main()
  expect Terminal.mode is :normal and Signals.exit_signal == :term
}

test "it says so if there's no terminal" {
  Terminal.attached = false
  expect main() == 1 and Log.lines.any(line => line.contains("can't use the terminal"))
}

test "it says what's wrong with the station's settings" {
  Fs.write_file("peak/station.json", station_json.replace("650", "65"))
  Stdin.after(1s, "q")
  expect main() == 2 and Log.lines.any(line => line.contains("reference_hpa"))
}

test "it refuses spans and percentages that are out of bounds, and names the setting" {
  (name, value) = each(
    ("spans", "[1]"),
    ("spans", "[181]"),
    ("spans", "[5, 10, 20, 40]"),
    ("spans", "[2.5]"),
    ("spans", "10"),
    ("spans", "null"),
    ("slow_percent", "-1"),
    ("slow_percent", "50.1"),
    ("slow_percent", `"1"`),
    ("slow_percent", "null"),
  )
  settings = station_json.replace(`"window_ns"`, "\"{name}\": {value}, \"window_ns\"")
  Fs.write_file("peak/station.json", settings)
  Stdin.after(1s, "q")
  expect main() == 2 and Log.lines.any(line => line.contains(name))
}

fn with_delay_for_c(delay_ns: Str) -> Text {
  station_json.replace(`"name": "C"`, "\"name\": \"C\", \"delay_ns\": {delay_ns}")
}

test "it refuses a delay that isn't a whole number within bounds, and names the setting" {
  delay = each("1000001", "-1000001", "2.5", `"3000"`, "null", "true", "[3000]", "1e30")
  Fs.write_file("peak/station.json", with_delay_for_c(delay))
  Stdin.after(1s, "q")
  expect main() == 2 and Log.lines.any(line => line.contains("delay_ns"))
}

test "it starts with a delay of a millisecond either way" {
  run_as_written()  // If the q were lost, the program would rightly keep running.
  Fs.write_file("peak/station.json", with_delay_for_c(each("1000000", "-1000000")))
  Stdin.after(1s, "q")
  expect main() == 0 and Stdout.out.contains("Test Peak")
}

// A, B and C work for just over three minutes, and D stops in the second.
fn write_hits() {
  for name, seconds in Map.of_pairs([("A", 185), ("B", 185), ("C", 185), ("D", 100)]) {
    Fs.write_file("peak/hits/{name}.txt", hit_file(List.filled_by(seconds, n => n * times.second)))
  }
}

// Runs the panel for half a minute, while another holds up its saves until `free_at`. Returns the
// screen at each tenth of a second.
fn screens_with_saves_held(free_at: Duration) -> List<Text> {
  run_as_written()
  write_hits()
  io.make_folders("peak/saved")
  Stdin.after(31s, "q")
  var screens = List<Text>()
  _ = tasks.all(
    () => {
      var held: io.Lock? = io.lock("peak/saved/"), pane = tui.Pane.new(80, 24, 0), seen = 0
      for tenth in 0..300 {
        if 100ms * tenth >= free_at { held = none }
        out = Stdout.out
        _ = pane.push(out[seen..])
        seen = out.size
        screens.push(pane.frame(0).text())
        _ = tasks.sleep(100ms)
      }
    },
    () => main(),
  )

  screens
}

// For how many tenths of a second the screen had this text, to within two.
fn is_shown_for(screens: [Text], text: Str, tenths: Int) -> Bool {
  (screens.count(screen => screen.contains(text)) - tenths).abs() <= 2
}

test "a slow save's answer is shown for six seconds from when it ends" {
  (free_at, answer) = each(
    (5s, "Wrote saved/1970-01-01_000200-000300.csv. May be incomplete: D"),
    (30s, "NOT SAVED: it's busy"),
  )
  Stdin.after(1s, "s")
  expect is_shown_for(screens_with_saves_held(free_at), answer, 60)
}

test "whatever is typed during a save, every save's answer is shown for six seconds" (seed: u32) {
  var rng = random.new(seed)
  free_at = 100ms * (25 + rng.below(130))
  Stdin.after(1s, "s")
  for press in 0..rng.below(4) {
    Stdin.after(1100ms + 400ms * press, ["s", "s", "m", "n", "x", "\x1b[D"][rng.below(6)])
  }

  screens = screens_with_saves_held(free_at)
  var answers = io.list_names("peak/saved").map(name => "Wrote saved/{name}")
  if free_at > 6100ms { answers.push("NOT SAVED") }
  for answer in answers {
    expect screens.count(screen => screen.contains(answer)) >= 58
  }

  expect screens[299].contains("pressure.txt: no such file")
}

test "a save's answer is printed if the panel is closed before it could be read" {
  (quit_at, is_printed) = each((2s, true), (20s, false))
  Stdin.after(1s, "s")
  Stdin.after(quit_at, each("q", "\x03"))
  _ = screens_with_saves_held(30s)
  expect Stderr.bytes.contains("NOT SAVED: it's busy") == is_printed
}
