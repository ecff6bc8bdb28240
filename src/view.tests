// A Session runs the view with no terminal.
import io
import system { FakeDisk }
import ./feeds { Feeds }
import ./helpers {
  Minute, after_calm, at_ridge, dusk, hit_file, midnight, night_of, ridge, ridge_night, spell,
  station_of, with_delays,
}
import ./night { Night }
import ./periods
import ./station { Station }
import ./times { Time }

with Fs, Disk, FileInfo, FileControl = FakeDisk.new()

const down = "\x1b[B"
const right = "\x1b[C"
const left = "\x1b[D"

type Panel { app: App, session: ui.Session }

fn Panel.new(minutes: [Minute], size: (Int, Int) = (80, 24)) -> Panel {
  Panel.showing(night_of(minutes), size)
}

fn Panel.showing(take night: Night, size: (Int, Int) = (80, 24)) -> Panel {
  var app = App.new(night)
  app.note_poll([], 0s)
  Panel { app, session: ui.Session.new(size) }
}

// Types the keys, and returns the text on the screen.
fn Panel.press(edit self, keys: Str) -> Text {
  @session.send_keys(keys)
  @session
    .render((edit provider) => with ui.View = edit provider { show(edit @app, "peak") })
    .text()
}

// Whether some line has these words in a row, however they're spaced.
fn has_words(screen: Str, expected: Str) -> Bool {
  screen.lines().any(line => line.words().list().join(" ").contains(expected))
}

const b_is_noisy = Minute { background: [10.0, 50.0, 10.0, 10.0] }

test "a noisy detector is named, and x removes it and puts it back" {
  var panel = Panel.new(after_calm([b_is_noisy]))
  before = panel.press(down)
  expect has_words(before, "03:12:00 Sky steady Fault: B noisy") and before.contains("x remove")

  removed = panel.press("x")
  expect panel.app.night.kept == [0, 2, 3] and removed.contains("x restore")
  expect removed.contains("removed") and not removed.contains("noisy")
  expect panel.press("x") == before
}

test "with every detector removed, they can still be put back" {
  var panel = Panel.new([Minute {}])
  expect panel.press("x{down}x{down}x{down}x").contains("Waiting for two working detectors")
  expect panel.press("x\x1b[Ax").contains("Too few detectors working")
}

test "a change in the sky is announced" {
  var panel = Panel.new(after_calm([Minute { background: [15.0; 4] }]))
  screen = panel.press("")
  expect screen.contains("SKY CHANGE: most detectors rose together")
    and not screen.contains("Fault")
}

test "a detector that stops is shown at once" {
  var panel = Panel.new([Minute {}])
  for id in 0..3 {
    panel.app.night.add_hits(id, List.filled_by(8, n => dusk + (66 + n) * times.second))
  }

  panel.app.night.update()
  expect panel.press("").contains("silent 8 s")
}

test "files that stand still aren't called live" {
  var panel = Panel.new([Minute {}])
  expect has_words(panel.press(""), "2027-01-07 03:01:04 UTC LIVE")
  panel.session.advance(4999ms)
  expect panel.press("").contains("UTC  LIVE")
  panel.session.advance(1ms)
  expect panel.press("").contains("STALLED 5 s")
  panel.session.advance(2s)
  panel.app.note_poll([], 7s)
  expect panel.press("").contains("STALLED 7 s")
}

test "the files' problems take turns" {
  var panel = Panel.new([])
  panel.app.note_poll(["first", "second"], 0s)
  expect panel.press("").contains("(1/2) first")
  panel.session.advance(3s)
  expect panel.press("").contains("(2/2) second")
}

test "a new shower flashes its detectors on the map, for a moment" {
  var panel = Panel.new([Minute {}])
  expect not panel.press("").contains("*")

  for id in [0, 1, 3] { panel.app.night.add_hits(id, [dusk + 65 * times.second]) }

  panel.app.night.update()
  panel.app.note_poll([], 0s)
  screen = panel.press("")
  expect ["* A", "* B", "○ C", "* D"].all(mark => screen.contains(mark))
  expect screen.contains("Last shower 03:01:05: A B D")

  panel.session.advance(400ms)
  panel.app.note_poll([], 400ms)
  expect not panel.press("").contains("*")
}

test "the arrows look back through the night, and l returns" {
  var panel = Panel.new(after_calm([b_is_noisy, Minute { hpa: 655.0 }]))
  live = panel.press("")
  expect live.contains("in 60.0 s live × 1.036 for 655.0 hPa") and not live.contains("noisy")
  expect has_words(panel.press(left), "03:12:00 Sky steady Fault: B noisy")
  expect has_words(panel.press(left.repeat(20)), "03:00:00 Learning")
  expect has_words(panel.press("--{right}"), "03:04:00 Learning")
  expect panel.press("").contains("LOOKING BACK") and panel.press("++l") == live
  expect panel.press(right).contains("Still counting") and panel.press(right) == live
}

test "any keys can be pressed at any size" (choices: List<u8>, columns: u8, rows: u8) {
  var panel = Panel.new([Minute {}, Minute {}], (Int(columns), rows % 60))
  _ = panel.press("")
  for choice in choices.first_items(30) {
    events = panel.session.active_events()
    if events.is_empty() { return }
    panel.session.send_event(events[choice % events.size])
    _ = panel.press("")
    expect panel.app.selected < 4 and panel.app.zoom >= 1
  }
}

test "n and p step between unusual periods" {
  var panel = Panel.new(after_calm([b_is_noisy, b_is_noisy, Minute {}, b_is_noisy]))
  expect has_words(panel.press("p"), "03:15:00 Sky steady Fault: B noisy")
  expect has_words(panel.press("p"), "03:12:00 Sky steady Fault: B noisy")
  expect panel.press("p").contains("Nothing unusual before this")
  expect has_words(panel.press("n"), "03:15:00 Sky steady")

  panel.session.advance(notice_time)
  expect not panel.press("").contains("Nothing unusual")
}

test "s saves the whole of the unusual period that's shown" {
  var panel = Panel.new(after_calm([b_is_noisy, b_is_noisy, Minute {}]))
  expect panel.press("ps").contains("Wrote saved/2027-01-07_031200-031400.csv")
  expect io.read_text("peak/saved/2027-01-07_031200-031400.csv")
    .contains("# 03:13:00 Sky steady; B noisy; ")
}

test "m marks one end of any period, and outlasts a save that fails" {
  var panel = Panel.new(List.filled(4, Minute {}))
  Fs.free_bytes = 0
  expect panel.press("m{left}{left}s").contains("NOT SAVED: ")
  Fs.free_bytes = 1 << 20
  expect panel.press("s").contains("Wrote saved/2027-01-07_030100-030400.csv")
  expect panel.press("mm{left}s").contains("Wrote saved/2027-01-07_030000-030100.csv")
}

test "with no hits there's nothing to save" {
  var panel = Panel.new([])
  expect panel.press("ms").contains("There's nothing to save yet")
}

test "a rate with no pressure reading says so" {
  var panel = Panel.new(List.filled(3, Minute { hpa: none }))
  screen = panel.press("")
  expect screen.contains("s live, not corrected") and screen.contains("└~~~…")
}

test "looking back shows a detector as it was then" {
  ailing = Minute { background: [10.0, 10.0, 5.0, 0.0], efficiency: [0.8, 0.8, 0.8, 0.0] }
  var panel = Panel.new(after_calm([ailing, Minute {}]))
  screen = panel.press("p")
  expect screen.contains("Fault: C weak, D silent")
  expect screen.contains("! C") and screen.contains("? D")
}

test "showers that one detector adds are shown and saved as unclear, and not as the sky" {
  dull = Minute { background: [60.0; 4], showers_per_second: 3.0, efficiency: [0.5, 0.5, 0.5, 0.0] }
  keen = Minute { ..dull, efficiency: [0.5, 0.5, 0.5, 1.0] }
  var panel = Panel.new(List.filled(10, dull) + [keen, keen])
  screen = panel.press("")
  expect has_words(screen, "03:11:00 Unclear: showers rose, maybe from one detector")
  expect screen.contains("─??…") and not screen.contains("SKY CHANGE")

  expect panel.press("s").contains("Wrote saved/2027-01-07_031000-031200.csv")
  saved = io.read_text("peak/saved/2027-01-07_031000-031200.csv")
  expect saved.contains("# 03:10:00 Unclear: showers rose") and not saved.contains("SKY CHANGE")
}

test "a fall in the showers is announced and marked as a fall" {
  usual = Minute { background: [60.0; 4], showers_per_second: 3.5 }
  var panel = Panel.new(List.filled(10, usual) + [Minute { ..usual, showers_per_second: 1.0 }])
  screen = panel.press("")
  expect screen.contains("SKY CHANGE: showers fell") and screen.contains("─▼…")
}

// Adds a hit for each of these detectors, just after the first minute's last, and polls.
fn Panel.fire(edit self, ids: [Int], now: Duration) {
  for id in ids { @app.night.add_hits(id, [dusk + 65 * times.second]) }
  @app.night.update()
  @app.note_poll([], now)
}

test "a removed detector leaves the flash and the last shower at once" {
  var panel = Panel.new([Minute {}])
  panel.fire([0, 1, 2, 3], 0s)
  expect panel.press("").contains("* A")
  screen = panel.press("x")
  expect screen.contains("Last shower 03:01:05: B C D") and not screen.contains("* A")
}

test "a detector whose file is behind flashes when its hit joins the last shower" {
  var panel = Panel.new([Minute {}])
  panel.fire([0, 1, 2], 0s)
  panel.session.advance(1s)
  panel.fire([3], 1s)
  expect panel.press("").contains("* D")
}

test "a save says so if a detector's file hasn't reached the end of the period" {
  var panel = Panel.new([Minute {}])
  for id in 0..3 {
    panel.app.night.add_hits(id, List.filled_by(60, n => dusk + (65 + n) * times.second))
  }

  panel.app.night.update()
  expect panel.press("s").contains("Wrote saved/2027-01-07_030100-030200.csv. May be incomplete: D")
  expect io.read_text("peak/saved/2027-01-07_030100-030200.csv")
    .contains("\n# May be incomplete: D\n")
}

test "a shower that a late file completes flashes, though a later one has been found" {
  var panel = Panel.new([Minute {}])
  earlier = dusk + 64 * times.second
  for id in [0, 1] { panel.app.night.add_hits(id, [earlier]) }
  panel.fire([0, 1, 2], 0s)
  panel.session.advance(1s)
  panel.app.night.add_hits(3, [earlier])
  panel.fire([], 1s)
  screen = panel.press("")
  expect ["* A", "* B", "○ C", "* D"].all(mark => screen.contains(mark))
}

test "s saves the whole of a long change, from any of its intervals" {
  raised = at_ridge.times([1.3; 7], 1.3)
  var panel = Panel.showing(ridge_night(spell(at_ridge, raised, 15, 60, 90)))
  whole = periods.Period { from: midnight + 15 * times.minute, to: midnight + 60 * times.minute }
  for at in 15..60 {
    panel.app.cursor = midnight + at * times.minute
    expect panel.app.period_to_save() == whole
  }

  expect panel.press("s").contains("Wrote saved/2027-01-07_001500-010000.csv")
}

test "a rise in most detectors that are called noisy is put down to faults" {
  var panel = Panel.showing(ridge_night(spell(at_ridge, at_ridge.times([5.0; 4]), 12, 13, 13)))
  screen = panel.press("")
  expect has_words(screen, "00:12:00 Unclear: rates rose, maybe from faults")
  expect ["A", "B", "C", "D"].all(name => screen.contains("! {name}"))
  expect screen.count("% noisy") == 4 and not screen.contains("SKY CHANGE")
}

// The ridge's night up to 00:35, read from a pressure file with these readings from 00:30 on.
fn panel_with_readings(unusual: [F64]) -> Panel {
  var night = ridge_night(List.filled(35, Minute { ..at_ridge, hpa: none })), lines = ""
  for at in 0..35 {
    lines.add("{midnight / times.second + 60 * at} {unusual.get(at - 30) else 650.0}\n")
  }

  Fs.write_file("peak/pressure.txt", lines)
  for detector in night.station.detectors { Fs.write_file("peak/hits/{detector.name}.txt", "") }
  var feeds = Feeds.new("peak", night.station)
  feeds.poll(edit night)
  var panel = Panel.showing(night)
  panel.app.note_poll(feeds.problems(), 0s)
  panel.app.cursor = midnight + 30 * times.minute
  panel
}

test "one wild reading is skipped, and the screen says so" {
  var panel = panel_with_readings([560.0])
  screen = panel.press("")
  expect has_words(screen, "00:30:00 Sky steady") and screen.contains("for 650.0 hPa")
  expect screen.contains("pressure.txt: 1 reading skipped")
}

test "three wild readings in a row are skipped, and the next is used" {
  var panel = panel_with_readings([720.0, 720.0, 720.0, 650.5])
  expect panel.press("").contains("pressure.txt: 3 readings skipped")
  expect panel.app.night.tallies[30..34].map(tally => tally.hpa) == [650.0, 650.0, 650.0, 650.5]
}

test "a reading may be 5 hPa from the median, and no more" {
  (hpa, used) = each((655.0, 655.0), (655.1, 650.0), (645.0, 645.0), (644.9, 650.0))
  var panel = panel_with_readings([hpa])
  screen = panel.press("")
  expect screen.contains("for {used.to_fixed(1)} hPa")
    and screen.contains("skipped") == (used != hpa)
}

// Reads those of the source's hits that came from `from` up to `to`, and polls. `logged` gives the
// time that a detector's file has for a hit.
fn Panel.read(
  edit self,
  source: Night,
  from: Int,
  to: Int,
  now: Duration,
  logged: fn(Int, Time) -> Time,
) {
  for id, detector in source.detectors {
    @app.night.add_hits(id, detector.between(from, to).map(time => logged(id, time)))
  }

  @app.night.update()
  @app.note_poll([], now)
}

fn at_clock(hours: Int, minutes: Int, seconds: Int = 0) -> Int {
  midnight + (3600 * hours + 60 * minutes + seconds) * times.second
}

// A and B log the second from 00:20:00 thirty days ahead.
fn with_glitch(id: Int, time: Time) -> Time {
  is_wrong = id < 2 and at_clock(0, 20) <= time < at_clock(0, 20, 1)
  if is_wrong { time + 30 * 24 * 60 * times.minute } else { time }
}

test "a second of hits from next month doesn't end the night" {
  source = ridge_night(List.filled(30, at_ridge))
  var panel = Panel.showing(Night.new(source.station))
  panel.read(source, midnight, at_clock(0, 29, 50), 0s, with_glitch)
  panel.session.advance(15s)
  panel.read(source, at_clock(0, 29, 50), at_clock(0, 31), 15s, with_glitch)
  screen = panel.press("")
  expect has_words(screen, "2027-01-07 00:30:04 UTC LIVE")
    and has_words(screen, "00:29:00 Sky steady")
  expect screen.contains("* C") and not screen.contains("silent")
  expect screen.lines().has("Ahead, after a break of over an hour: A B")
    and screen.count("% ahead") == 2

  // The hits are kept, and a panel that's opened now shows the same once the flash is over.
  expect panel.app.night.detectors[0].times.size == source.detectors[0].times.size
  var reopened = Panel {
    app: App.new(Night.new(source.station)),
    session: ui.Session.new((80, 24)),
  }

  reopened.read(source, midnight, at_clock(0, 31), 0s, with_glitch)
  panel.session.advance(1s)
  expect reopened.press("") == panel.press("")
}

// The whole array stopped at 00:30.
fn stopped_panel() -> Panel {
  source = ridge_night(List.filled(30, at_ridge))
  var panel = Panel.showing(Night.new(source.station))
  panel.read(source, midnight, at_clock(0, 30), 0s, (_, time) => time)
  panel
}

test "after a stop of over an hour, the present follows once the array has worked for a minute" {
  var panel = stopped_panel()
  before = panel.app.night.extent
  resumed = night_of([at_ridge, at_ridge], 2, ridge, at_clock(2, 0))
  panel.read(resumed, at_clock(2, 0), at_clock(2, 0, 50), 0s, (_, time) => time)
  waiting = panel.press("")
  expect panel.app.night.extent == before and waiting.contains("00:29:59 UTC")
  expect waiting.contains("Ahead, after a break of over an hour: A B C D E F G")

  panel.read(resumed, at_clock(2, 0, 50), at_clock(2, 1, 10), 0s, (_, time) => time)
  following = panel.press("")
  expect following.contains("02:01:09 UTC") and not following.lower_ascii().contains("ahead")
  expect panel.app.night.tallies[30].from == at_clock(2, 0)
  expect panel.app.night.tallies[30].showers == resumed.tallies[0].showers > 40
}

test "after a stop of under an hour, the present follows at once" {
  var panel = stopped_panel()
  resumed = night_of([at_ridge], 2, ridge, at_clock(1, 20))
  panel.read(resumed, at_clock(1, 20), at_clock(1, 20, 2), 0s, (_, time) => time)
  screen = panel.press("")
  expect screen.contains("01:20:01 UTC") and not screen.lower_ascii().contains("ahead")
}

test "a detector that returns on time after over an hour isn't ahead, and a wrong clock still is" {
  source = ridge_night(
    spell(at_ridge, Minute { ..at_ridge, seconds_off: [0, 0, 60, 0, 0, 0, 0] }, 10, 80, 81)
  )
  var panel = Panel.showing(Night.new(source.station))
  panel.read(source, midnight, at_clock(1, 20, 30), 0s, (_, time) => time)
  expect not panel.press("").lower_ascii().contains("ahead")

  panel.read(source, at_clock(0, 20), at_clock(0, 20, 1), 0s, with_glitch)
  expect panel.press("").lines().has("Ahead, after a break of over an hour: A B")
}

// The figures that these tests expect are those of this minute's nights.
const sparse = Minute { background: [19.3; 7], showers_per_second: 0.92 }

test "a slow change is announced, marked and found, and is saved from the start of its span" {
  var panel = Panel.showing(ridge_night(spell(sparse, sparse.times([0.92; 7], 0.92), 40, 50, 50)))
  screen = panel.press("p")
  expect has_words(screen, "00:47:00 SKY CHANGE: most detectors fell 6.8% over 10 min")
  expect screen.contains("──▼▼▼…")
  expect has_words(panel.press("{left}{left}n"), "00:47:00 SKY CHANGE")

  expect panel.press("{right}s").contains("Wrote saved/2027-01-07_003800-005000.csv")
  saved = io.read_text("peak/saved/2027-01-07_003800-005000.csv")
  expect saved.contains("# 00:38:00 Sky steady; ")
    and saved.contains("# 00:47:00 SKY CHANGE: most detectors fell 6.8% over 10 min; ")
}

test "a drifting detector is named after the other faults, marked, and saved with its onset" {
  var drifted = sparse
  drifted.background[2] = 21.7
  minutes = List.filled(30, sparse)
    + List.filled(10, drifted)
    + [Minute { ..drifted, seconds_off: [0, 0, 0, 60, 0, 0, 0] }]
  var panel = Panel.showing(ridge_night(minutes))
  expect has_words(panel.press(""), "00:40:00 Sky steady Fault: D silent, C drifting")

  screen = panel.press("pps")
  expect has_words(screen, "00:36:00 Sky steady Fault: C drifting")
  expect screen.contains("% drifting") and screen.contains("! C") and screen.contains("─!!!!!…")
  expect io.read_text("peak/saved/2027-01-07_002700-004000.csv")
    .contains("# 00:36:00 Sky steady; C drifting; ")
}

test "g shows a fall of 8% as a step in the hit rates, and then the showers again" {
  set_time_limit(120s)
  var panel =
    Panel.showing(ridge_night(spell(at_ridge, at_ridge.times([0.92; 7], 0.92), 120, 180, 270)))
  showers = panel.press("--")
  screen = panel.press("g")
  expect screen.contains("Hit rate of usual") and screen.contains("100%┤")

  // Each bar is four minutes, and just those from 02:00 to 03:00 reach down to 94%.
  row = screen.lines().first_where(line => line.contains(" 94%┤")) else panic("it's missing")
  expect row.contains("┤{" ".repeat(30)}{"█".repeat(15)}{" ".repeat(26)}│")
  expect showers.contains("Showers a minute") and panel.press("g") == showers
}

test "the help line has every key, even at 80 columns" {
  var panel = Panel.new([Minute {}], (each(80, 87, 88), 24))
  help = "↑↓ pick x restore ←→ time n/p event +- zoom g graph l live m mark s save q quit"
  expect has_words(panel.press("x"), help)
}

test "a wide window's rate comes with a warning, on the screen and in a save" {
  (window_ns, rate, is_wide) =
    each((1_000_000, "-58.9 ± 30.1/min", true), (2000, "52.0 ± 7.4/min", false))
  var panel = Panel.showing(ridge_night([sparse], station_of(7, window_ns, 2)))
  screen = panel.press("s")
  saved = io.read_text("peak/saved/2027-01-07_000000-000100.csv")
  line = saved.lines().first_where(it => it.starts_with("# 00:00:00")) else panic("it's missing")
  for text in [screen[..], line] {
    expect text.contains(rate)
    expect text.contains("chance is overestimated and the rate runs low") == is_wide
  }
}

// A detector's stamps from 00:00 to 00:08: ten a second, far from any other's, and these too.
fn stamps_with(id: Int, more: [Int]) -> List<Int> {
  (List.filled_by(4800, n => midnight + (100 * n + 10 * (id + 1)) * 1_000_000) + more).sorted()
}

// Writes the files, in which A, B and C each have one of these hits.
fn write_hits(a: Int, b: Int, c: Int) {
  Fs.write_file("peak/hits/A.txt", hit_file(stamps_with(0, [a])))
  Fs.write_file("peak/hits/B.txt", hit_file(stamps_with(1, [b])))
  Fs.write_file("peak/hits/C.txt", hit_file(stamps_with(2, [c])))
  Fs.write_file("peak/hits/D.txt", hit_file(stamps_with(3, [])))
}

fn Panel.poll(edit self, edit feeds: Feeds) {
  feeds.poll(edit @app.night)
  @app.note_poll(feeds.problems(), 0s)
}

// A panel that has just read the files of four detectors with these delays.
fn Panel.open(delays_ns: [Int]) -> Panel {
  var night = Night.new(with_delays(station_of(4), delays_ns))
  var feeds = Feeds.new("peak", night.station)
  feeds.poll(edit night)
  Panel.showing(night)
}

fn Panel.shower_counts(self) -> List<Int> { @app.night.tallies.map(tally => tally.showers) }

const one_at_five_past: List<Int> = [0, 0, 0, 0, 0, 1, 0, 0]

test "a late detector's hit makes a shower once its delay is given" {
  at = at_clock(0, 5, 30)
  write_hits(at, at, at + 3000)
  var panel = Panel.open([0, 0, 3000])
  expect panel.shower_counts() == one_at_five_past
  expect panel.press("").contains("Last shower 00:05:30: A B C")

  expect Panel.open([]).app.night.log.showers.is_empty()
  expect Panel.open([0, 0, 0]).app.night.log.showers.is_empty()
}

test "a delay is taken off to the nanosecond, whichever its sign" {
  (delay, after, showers) = each(
    (3000, 5000, 1),
    (3000, 1000, 1),
    (3000, 5001, 0),
    (3000, 999, 0),
    (-3000, -3000, 1),
    (3000, -3000, 0),
  )
  at = at_clock(0, 5, 30)
  write_hits(at, at, at + after)
  expect Panel.open([0, 0, delay]).app.night.log.showers.size == showers
}

test "a shower is counted and shown at its corrected time" {
  at = at_clock(0, 6) + 1000
  write_hits(at, at, at)
  var panel = Panel.open([3000, 3000, 3000])
  expect panel.shower_counts() == one_at_five_past
  expect panel.press("").contains("Last shower 00:05:59: A B C")
}

test "hits that arrive later are corrected too, and stay so through a removal" {
  at = at_clock(0, 5, 30)
  write_hits(at, at, at + 3000)
  stamps = stamps_with(2, [at + 3000])
  Fs.write_file("peak/hits/C.txt", hit_file(stamps.filter(stamp => stamp < at_clock(0, 5))))
  var panel = Panel.showing(Night.new(with_delays(station_of(4), [0, 0, 3000])))
  var feeds = Feeds.new("peak", panel.app.night.station)
  panel.poll(edit feeds)
  expect panel.press("").contains("No shower yet")

  io.append_lines("peak/hits/C.txt", hit_file(stamps.filter(stamp => stamp >= at_clock(0, 5))))
  panel.poll(edit feeds)
  expect panel.press("").contains("Last shower 00:05:30: A B C")
  expect panel.press("{down}{down}x").contains("No shower yet")
  expect panel.press("x").contains("Last shower 00:05:30: A B C")
  expect panel.shower_counts() == one_at_five_past
}

test "a save has the hits of the corrected period, each with the time that its file gave" {
  at = at_clock(0, 6) - 2500
  write_hits(at, at, at + 3000)

  // D is early, so the first of these is in the minute at 00:05, and the second isn't.
  edges = [at_clock(0, 5) - 40_000, at_clock(0, 6) - 40_000]
  Fs.write_file("peak/hits/D.txt", hit_file(stamps_with(3, edges)))
  var panel = Panel.open([0, 0, 3000, -40_000])
  expect panel.press("{left}s").contains("Wrote saved/2027-01-07_000500-000600.csv")

  saved = io.read_text("peak/saved/2027-01-07_000500-000600.csv")
  expect station.parse(saved.lines()[0].trim_prefix("# Station: "))
    == with_delays(station_of(4), [0, 0, 3000, -40_000])
  expect saved.contains("time,detector,shower\n1799280299.999960000,D,\n1799280300.010000000,A,\n")
  expect saved.lines().last_items(4) == [
    "1799280359.940000000,D,",
    "1799280359.999997500,A,1799280359.999997500",
    "1799280359.999997500,B,1799280359.999997500",
    "1799280360.000000500,C,1799280359.999997500",
  ]
}

test "the whole of a save's answer is shown, even if it takes two lines" {
  stopped = Minute { ..at_ridge, seconds_off: [65, 65, 65, 65, 0, 0, 0] }
  var panel = Panel.showing(ridge_night(spell(at_ridge, stopped, 1, 3, 3)), (60, 24))
  screen = panel.press("s").words().list().join(" ")
  expect screen.contains("Wrote saved/2027-01-07_000100-000300.csv. May be incomplete: A B C D")
}
