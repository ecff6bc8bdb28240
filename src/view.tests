import io
import system { FakeDisk }
import ./helpers { Minute, after_calm, at_ridge, dusk, midnight, ridge_night, spell, station_of }
import ./panel_helpers { Panel, down, has_words, left, right }
import ./periods

with Fs, Disk, FileInfo, FileControl = FakeDisk.new()

const b_is_noisy = Minute { background: [10.0, 50.0, 10.0, 10.0] }

// The tests that expect exact figures have them from nights of this minute.
const sparse = Minute { background: [19.3; 7], showers_per_second: 0.92 }

// ---- Verdicts and rates

test "a change in the sky is announced" {
  var panel = Panel.new(after_calm([Minute { background: [15.0; 4] }]))
  screen = panel.press("")
  expect screen.contains("SKY CHANGE: most detectors rose together")
    and not screen.contains("Fault")
}

test "a fall in the showers is announced and marked as a fall" {
  usual = Minute { background: [60.0; 4], showers_per_second: 3.5 }
  var panel = Panel.new(List.filled(10, usual) + [Minute { ..usual, showers_per_second: 1.0 }])
  screen = panel.press("")
  expect screen.contains("SKY CHANGE: showers fell") and screen.contains("─▼…")
}

test "showers that one detector adds are shown and saved as unclear, and not as the sky" {
  dull = Minute { background: [60.0; 4], showers_per_second: 3.0, efficiency: [0.5, 0.5, 0.5, 0.0] }
  keen = Minute { ..dull, efficiency: [0.5, 0.5, 0.5, 1.0] }
  var panel = Panel.new(List.filled(10, dull) + [keen, keen])
  screen = panel.press("")
  expect has_words(screen, "03:11:00 Unclear: showers rose, maybe from one detector")
  expect screen.contains("─??…") and not screen.contains("SKY CHANGE")

  expect panel.press("s").contains("Wrote saved/2027-01-07_031000-031200.csv")
  saved = io.read_text("peak/saved/2027-01-07_031000-031200.csv")
  expect saved.contains("# 03:10:00 Unclear: showers rose") and not saved.contains("SKY CHANGE")
}

test "a rise in most detectors that are called noisy is put down to faults" {
  var panel = Panel.showing(ridge_night(spell(at_ridge, at_ridge.times([5.0; 4]), 12, 13, 13)))
  screen = panel.press("")
  expect has_words(screen, "00:12:00 Unclear: rates rose, maybe from faults")
  expect ["A", "B", "C", "D"].all(name => screen.contains("! {name}"))
  expect screen.count("% noisy") == 4 and not screen.contains("SKY CHANGE")
}

test "a slow change is announced, marked and found, and is saved from the start of its span" {
  var panel = Panel.showing(ridge_night(spell(sparse, sparse.times([0.92; 7], 0.92), 40, 50, 50)))
  screen = panel.press("p")
  expect has_words(screen, "00:47:00 SKY CHANGE: most detectors fell 6.8% over 10 min")
  expect screen.contains("──▼▼▼…")
  expect has_words(panel.press("{left}{left}n"), "00:47:00 SKY CHANGE")

  expect panel.press("{right}s").contains("Wrote saved/2027-01-07_003800-005000.csv")
  saved = io.read_text("peak/saved/2027-01-07_003800-005000.csv")
  expect saved.contains("# 00:38:00 Sky steady; ")
    and saved.contains("# 00:47:00 SKY CHANGE: most detectors fell 6.8% over 10 min; ")
}

test "a drifting detector is named after the other faults, marked, and saved with its onset" {
  var drifted = sparse
  drifted.background[2] = 21.7
  minutes = List.filled(30, sparse)
    + List.filled(10, drifted)
    + [Minute { ..drifted, seconds_off: [0, 0, 0, 60, 0, 0, 0] }]
  var panel = Panel.showing(ridge_night(minutes))
  expect has_words(panel.press(""), "00:40:00 Sky steady Fault: D silent, C drifting")

  screen = panel.press("pps")
  expect has_words(screen, "00:36:00 Sky steady Fault: C drifting")
  expect screen.contains("% drifting") and screen.contains("! C") and screen.contains("─!!!!!…")
  expect io.read_text("peak/saved/2027-01-07_002700-004000.csv")
    .contains("# 00:36:00 Sky steady; C drifting; ")
}

test "a rate with no pressure reading says so" {
  var panel = Panel.new(List.filled(3, Minute { hpa: none }))
  screen = panel.press("")
  expect screen.contains("s live, not corrected") and screen.contains("└~~~…")
}

test "a wide window's rate comes with a warning, on the screen and in a save" {
  (window_ns, rate, is_wide) =
    each((1_000_000, "-58.9 ± 30.1/min", true), (2000, "52.0 ± 7.4/min", false))
  var panel = Panel.showing(ridge_night([sparse], station_of(7, window_ns, 2)))
  screen = panel.press("s")
  saved = io.read_text("peak/saved/2027-01-07_000000-000100.csv")
  line = saved.lines().first_where(it => it.starts_with("# 00:00:00")) else panic("it's missing")
  for text in [screen[..], line] {
    expect text.contains(rate)
    expect text.contains("chance is overestimated and the rate runs low") == is_wide
  }
}

test "g shows a fall of 8% as a step in the hit rates, and then the showers again" {
  set_time_limit(120s)
  var panel =
    Panel.showing(ridge_night(spell(at_ridge, at_ridge.times([0.92; 7], 0.92), 120, 180, 270)))
  showers = panel.press("--")
  screen = panel.press("g")
  expect screen.contains("Hit rate of usual") and screen.contains("100%┤")

  // Each bar is four minutes, and just those from 02:00 to 03:00 reach down to 94%.
  row = screen.lines().first_where(line => line.contains(" 94%┤")) else panic("it's missing")
  expect row.contains("┤{" ".repeat(30)}{"█".repeat(15)}{" ".repeat(26)}│")
  expect showers.contains("Showers a minute") and panel.press("g") == showers
}

// ---- Detectors

test "a noisy detector is named, and x removes it and puts it back" {
  var panel = Panel.new(after_calm([b_is_noisy]))
  before = panel.press(down)
  expect has_words(before, "03:12:00 Sky steady Fault: B noisy") and before.contains("x remove")

  removed = panel.press("x")
  expect panel.app.night.kept == [0, 2, 3] and removed.contains("x restore")
  expect removed.contains("removed") and not removed.contains("noisy")
  expect panel.press("x") == before
}

test "a suspect detector is shown as learning, and as no fault" {
  var panel = Panel.new(List.filled(7, Minute {}) + [b_is_noisy])
  screen = panel.press("")
  expect panel.app.night.verdicts[7].checkups[1].health is :suspect
  expect screen.count("learning") == 4 and screen.contains("○ B") and not screen.contains("Fault")
}

test "with every detector removed, they can still be put back" {
  var panel = Panel.new([Minute {}])
  expect panel.press("x{down}x{down}x{down}x").contains("Waiting for two working detectors")
  expect panel.press("x\x1b[Ax").contains("Too few detectors working")
}

test "a detector that stops is shown at once" {
  var panel = Panel.new([Minute {}])
  for id in 0..3 {
    panel.app.night.add_hits(id, List.filled_by(8, n => dusk + (66 + n) * times.second))
  }

  panel.app.night.update()
  expect panel.press("").contains("silent 8 s")
}

test "looking back shows a detector as it was then" {
  ailing = Minute { background: [10.0, 10.0, 5.0, 0.0], efficiency: [0.8, 0.8, 0.8, 0.0] }
  var panel = Panel.new(after_calm([ailing, Minute {}]))
  screen = panel.press("p")
  expect screen.contains("Fault: C weak, D silent")
  expect screen.contains("! C") and screen.contains("? D")
}

// ---- Flashes

// Adds a hit for each of these detectors, just after the first minute's last, and polls.
fn Panel.fire(edit self, ids: [Int], now: Duration) {
  for id in ids { @app.night.add_hits(id, [dusk + 65 * times.second]) }
  @app.night.update()
  @app.note_poll([], now)
}

test "a new shower flashes its detectors on the map, for a moment" {
  var panel = Panel.new([Minute {}])
  expect not panel.press("").contains("*")

  for id in [0, 1, 3] { panel.app.night.add_hits(id, [dusk + 65 * times.second]) }

  panel.app.night.update()
  panel.app.note_poll([], 0s)
  screen = panel.press("")
  expect ["* A", "* B", "○ C", "* D"].all(mark => screen.contains(mark))
  expect screen.contains("Last shower 03:01:05: A B D")

  panel.session.advance(400ms)
  panel.app.note_poll([], 400ms)
  expect not panel.press("").contains("*")
}

test "a removed detector leaves the flash and the last shower at once" {
  var panel = Panel.new([Minute {}])
  panel.fire([0, 1, 2, 3], 0s)
  expect panel.press("").contains("* A")
  screen = panel.press("x")
  expect screen.contains("Last shower 03:01:05: B C D") and not screen.contains("* A")
}

test "a detector whose file is behind flashes when its hit joins the last shower" {
  var panel = Panel.new([Minute {}])
  panel.fire([0, 1, 2], 0s)
  panel.session.advance(1s)
  panel.fire([3], 1s)
  expect panel.press("").contains("* D")
}

test "a shower that a late file completes flashes, though a later one has been found" {
  var panel = Panel.new([Minute {}])
  earlier = dusk + 64 * times.second
  for id in [0, 1] { panel.app.night.add_hits(id, [earlier]) }
  panel.fire([0, 1, 2], 0s)
  panel.session.advance(1s)
  panel.app.night.add_hits(3, [earlier])
  panel.fire([], 1s)
  screen = panel.press("")
  expect ["* A", "* B", "○ C", "* D"].all(mark => screen.contains(mark))
}

// ---- Moving through the night

test "the arrows look back through the night, and l returns" {
  var panel = Panel.new(after_calm([b_is_noisy, Minute { hpa: 655.0 }]))
  live = panel.press("")
  expect live.contains("in 60.0 s live × 1.036 for 655.0 hPa") and not live.contains("noisy")
  expect has_words(panel.press(left), "03:12:00 Sky steady Fault: B noisy")
  expect has_words(panel.press(left.repeat(20)), "03:00:00 Learning")
  expect has_words(panel.press("--{right}"), "03:04:00 Learning")
  expect panel.press("").contains("LOOKING BACK") and panel.press("++l") == live
  expect panel.press(right).contains("Still counting") and panel.press(right) == live
}

test "- zooms out, and = zooms in just as + does" {
  var panel = Panel.showing(ridge_night(List.filled(60, at_ridge)))
  expect panel.press("--").contains("(4 min a bar)")
  expect panel.press(each("=", "+")).contains("(2 min a bar)")
  expect panel.press("+").contains("(60 s a bar)")
}

test "n and p step between unusual periods" {
  var panel = Panel.new(after_calm([b_is_noisy, b_is_noisy, Minute {}, b_is_noisy]))
  expect has_words(panel.press("p"), "03:15:00 Sky steady Fault: B noisy")
  expect has_words(panel.press("p"), "03:12:00 Sky steady Fault: B noisy")
  expect panel.press("p").contains("Nothing unusual before this")
  expect has_words(panel.press("n"), "03:15:00 Sky steady")

  panel.session.advance(6s)
  expect not panel.press("").contains("Nothing unusual")
}

// ---- Saves

test "s saves the whole of the unusual period that's shown" {
  var panel = Panel.new(after_calm([b_is_noisy, b_is_noisy, Minute {}]))
  expect panel.press("ps").contains("Wrote saved/2027-01-07_031200-031400.csv")
  expect io.read_text("peak/saved/2027-01-07_031200-031400.csv")
    .contains("# 03:13:00 Sky steady; B noisy; ")
}

test "s saves the whole of a long change, from any of its intervals" {
  raised = at_ridge.times([1.3; 7], 1.3)
  var panel = Panel.showing(ridge_night(spell(at_ridge, raised, 15, 60, 90)))
  whole = periods.Period { from: midnight + 15 * times.minute, to: midnight + 60 * times.minute }
  for at in 15..60 {
    panel.app.cursor = midnight + at * times.minute
    expect panel.app.period_to_save() == whole
  }

  expect panel.press("s").contains("Wrote saved/2027-01-07_001500-010000.csv")
}

test "m marks one end of any period, and outlasts a save that fails" {
  var panel = Panel.new(List.filled(4, Minute {}))
  Fs.free_bytes = 0
  expect panel.press("m{left}{left}s").contains("NOT SAVED: ")
  Fs.free_bytes = 1 << 20
  expect panel.press("s").contains("Wrote saved/2027-01-07_030100-030400.csv")
  expect panel.press("mm{left}s").contains("Wrote saved/2027-01-07_030000-030100.csv")
}

test "with no hits there's nothing to save" {
  var panel = Panel.new([])
  expect panel.press("ms").contains("There's nothing to save yet")
}

test "a save says so if a detector's file hasn't reached the end of the period" {
  var panel = Panel.new([Minute {}])
  for id in 0..3 {
    panel.app.night.add_hits(id, List.filled_by(60, n => dusk + (65 + n) * times.second))
  }

  panel.app.night.update()
  expect panel.press("s").contains("Wrote saved/2027-01-07_030100-030200.csv. May be incomplete: D")
  expect io.read_text("peak/saved/2027-01-07_030100-030200.csv")
    .contains("\n# May be incomplete: D\n")
}

test "the whole of a save's answer is shown, even if it takes two lines" {
  stopped = Minute { ..at_ridge, seconds_off: [65, 65, 65, 65, 0, 0, 0] }
  var panel = Panel.showing(ridge_night(spell(at_ridge, stopped, 1, 3, 3)), (60, 24))
  screen = panel.press("s").words().list().join(" ")
  expect screen.contains("Wrote saved/2027-01-07_000100-000300.csv. May be incomplete: A B C D")
}

// ---- The title, the messages and the keys

test "files that stand still aren't called live" {
  var panel = Panel.new([Minute {}])
  expect has_words(panel.press(""), "2027-01-07 03:01:04 UTC LIVE")
  panel.session.advance(4999ms)
  expect panel.press("").contains("UTC  LIVE")
  panel.session.advance(1ms)
  expect panel.press("").contains("STALLED 5 s")
  panel.session.advance(2s)
  panel.app.note_poll([], 7s)
  expect panel.press("").contains("STALLED 7 s")
}

test "the files' problems take turns" {
  var panel = Panel.new([])
  panel.app.note_poll(["first", "second"], 0s)
  expect panel.press("").contains("(1/2) first")
  panel.session.advance(3s)
  expect panel.press("").contains("(2/2) second")
}

test "a notice has six seconds from when it appears, however often its key is pressed" {
  var panel = Panel.new([Minute {}])
  _ = panel.press("n")
  panel.session.advance(4s)
  _ = panel.press("p")
  panel.session.advance(5999ms)
  expect panel.press("p").contains("Nothing unusual before this")
  panel.session.advance(1ms)
  expect not panel.press("").contains("Nothing unusual")
}

test "a save's answer replaces a notice, and a later one is shown below it for its own time" {
  var panel = Panel.new([Minute {}])
  expect not panel.press("ns").contains("Nothing unusual")
  for tenth in 1..100 {
    panel.session.advance(100ms)
    screen = panel.press(if tenth == 30 { "n" } else { "" })
    (has_answer, has_notice) = (screen.contains("Wrote saved/"), screen.contains("Nothing unusual"))
    expect has_answer == (tenth <= 60) and has_notice == (30 <= tenth < 90)
    if has_answer and has_notice { expect screen.contains(".csv\nNothing unusual") }
  }
}

test "the help line has every key, even at 80 columns" {
  var panel = Panel.new([Minute {}], (each(80, 87, 88), 24))
  help = "↑↓ pick x restore ←→ time n/p event +- zoom g graph l live m mark s save q quit"
  expect has_words(panel.press("x"), help)
}

test "any keys can be pressed at any size" (choices: List<u8>, columns: u8, rows: u8) {
  var panel = Panel.new([Minute {}, Minute {}], (Int(columns), rows % 60))
  _ = panel.press("")
  for choice in choices.first_items(30) {
    events = panel.session.active_events()
    if events.is_empty() { return }
    panel.session.send_event(events[choice % events.size])
    _ = panel.press("")
    expect panel.app.selected < 4 and panel.app.zoom >= 1
  }
}
