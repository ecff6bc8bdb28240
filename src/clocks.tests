// These tests read the screen after a wrong clock or a long stop, which may move the present.
import system { FakeDisk }
import extra/term_ui as ui
import ./app { App }
import ./helpers { Minute, at_clock, at_ridge, midnight, night_of, ridge, ridge_night, spell }
import ./night { Night }
import ./panel_helpers { Panel, has_words }
import ./times { Time }

with Fs, Disk, FileInfo, FileControl = FakeDisk.new()

// Reads those of the source's hits that came from `from` up to `to`, and polls. `logged` gives the
// time that a detector's file has for a hit.
fn Panel.read(
  edit self,
  source: Night,
  from: Int,
  to: Int,
  now: Duration,
  logged: fn(Int, Time) -> Time,
) {
  for id, detector in source.detectors {
    @app.night.add_hits(id, detector.between(from, to).map(time => logged(id, time)))
  }

  @app.night.update()
  @app.note_poll([], now)
}

// A and B log the second from 00:20:00 thirty days ahead.
fn with_glitch(id: Int, time: Time) -> Time {
  is_wrong = id < 2 and at_clock(0, 20) <= time < at_clock(0, 20, 1)
  if is_wrong { time + 30 * 24 * 60 * times.minute } else { time }
}

test "a second of hits from next month doesn't end the night" {
  source = ridge_night(List.filled(30, at_ridge))
  var panel = Panel.showing(Night.new(source.station))
  panel.read(source, midnight, at_clock(0, 29, 50), 0s, with_glitch)
  panel.session.advance(15s)
  panel.read(source, at_clock(0, 29, 50), at_clock(0, 31), 15s, with_glitch)
  screen = panel.press("")
  expect has_words(screen, "2027-01-07 00:30:04 UTC LIVE")
    and has_words(screen, "00:29:00 Sky steady")
  expect screen.contains("* C") and not screen.contains("silent")
  expect screen.lines().has("Ahead, after a break of over an hour: A B")
    and screen.count("% ahead") == 2

  // The hits are kept, and a panel that's opened now shows the same once the flash is over.
  expect panel.app.night.detectors[0].times.size == source.detectors[0].times.size
  var reopened = Panel {
    app: App.new(Night.new(source.station)),
    session: ui.Session.new((80, 24)),
  }

  reopened.read(source, midnight, at_clock(0, 31), 0s, with_glitch)
  panel.session.advance(1s)
  expect reopened.press("") == panel.press("")
}

// The whole array stopped at 00:30.
fn stopped_panel() -> Panel {
  source = ridge_night(List.filled(30, at_ridge))
  var panel = Panel.showing(Night.new(source.station))
  panel.read(source, midnight, at_clock(0, 30), 0s, (_, time) => time)
  panel
}

test "after a stop of over an hour, the present follows once the array has worked for a minute" {
  var panel = stopped_panel()
  before = panel.app.night.extent
  resumed = night_of([at_ridge, at_ridge], 2, ridge, at_clock(2, 0))
  panel.read(resumed, at_clock(2, 0), at_clock(2, 0, 50), 0s, (_, time) => time)
  waiting = panel.press("")
  expect panel.app.night.extent == before and waiting.contains("00:29:59 UTC")
  expect waiting.contains("Ahead, after a break of over an hour: A B C D E F G")

  panel.read(resumed, at_clock(2, 0, 50), at_clock(2, 1, 10), 0s, (_, time) => time)
  following = panel.press("")
  expect following.contains("02:01:09 UTC") and not following.lower_ascii().contains("ahead")
  expect panel.app.night.tallies[30].from == at_clock(2, 0)
  expect panel.app.night.tallies[30].showers == resumed.tallies[0].showers > 40
}

test "after a stop of under an hour, the present follows at once" {
  var panel = stopped_panel()
  resumed = night_of([at_ridge], 2, ridge, at_clock(1, 20))
  panel.read(resumed, at_clock(1, 20), at_clock(1, 20, 2), 0s, (_, time) => time)
  screen = panel.press("")
  expect screen.contains("01:20:01 UTC") and not screen.lower_ascii().contains("ahead")
}

test "a detector that returns on time after over an hour isn't ahead, and a wrong clock still is" {
  source = ridge_night(
    spell(at_ridge, Minute { ..at_ridge, seconds_off: [0, 0, 60, 0, 0, 0, 0] }, 10, 80, 81)
  )
  var panel = Panel.showing(Night.new(source.station))
  panel.read(source, midnight, at_clock(1, 20, 30), 0s, (_, time) => time)
  expect not panel.press("").lower_ascii().contains("ahead")

  panel.read(source, at_clock(0, 20), at_clock(0, 20, 1), 0s, with_glitch)
  expect panel.press("").lines().has("Ahead, after a break of over an hour: A B")
}
