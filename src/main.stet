// shower-panel FOLDER
//
// Follows the hit files in a station's folder, and shows the showers that they hold.
import cli
import io
import screen_io { ScreenIo }
import terminal
import extra/term_ui as ui
import ./app { App }
import ./feeds { Feeds }
import ./night { Night }
import ./station { Station }
import ./view

// Finds cosmic ray showers in the hit files of the station in FOLDER.
data Options { folder: cli.File }

Options is cli.Cli { folder as "FOLDER" }

// How long the program has to finish after a signal such as SIGTERM.
const time_to_stop = 5s

// How often the files are read.
const poll_period = 100ms

// A detector whose clock is hours slow makes every poll redo those hours. Resting for as long as a
// poll took, up to this, leaves time for the keys.
const max_rest = 2s

// Reads the files, and returns the earliest time to do so again.
fn poll(edit feeds: Feeds, edit app: App) -> MonotonicTime {
  started = Clock.monotonic()
  feeds.poll(edit app.night)
  finished = Clock.monotonic()
  app.note_poll(feeds.problems(), ui.elapsed() + (finished - started))
  finished + min(finished - started, max_rest)
}

// Takes over the terminal, runs the view until it ends, and then puts the terminal back.
fn run_on_screen(folder: Path, settings: Station) -> ui.Ending {
  var app = App.new(Night.new(settings)), feeds = Feeds.new(folder, settings)
  var rest_until = Clock.monotonic()
  (ending, received) = terminal.full_screen(time_to_stop, screen => with ScreenIo = screen.io() {
    // A night's hits are too many to copy at each event, as `ui.run` would.
    ui.run_without_undo((edit provider) => with ui.View = edit provider {
      if ui.every("poll", poll_period) and Clock.monotonic() >= rest_until {
        rest_until = poll(edit feeds, edit app)
      }

      view.show(edit app, folder)
    })
  })

  if app.messages.unseen_answer() is some(answer) { io.print_error(answer) }

  // If a signal stopped the program, it exits by that signal once main has returned.
  if received is some(signal) { Signals.exit_with_signal(signal) }
  ending
}

fn main() -> u8 {
  options = cli.read<Options>("shower-panel") catch e { return cli.report(e) }
  folder = options.folder.path()
  source = io.read("{folder}/station.json") catch e { return io.report(2, "shower-panel: {e}") }
  settings = station.parse(source) catch e {
    return io.report(2, "shower-panel: station.json: {e}")
  }

  ending = run_on_screen(folder, settings) catch e {
    return io.report(1, "shower-panel: can't use the terminal: {e}")
  }

  match ending {
    :quit => 0
    :interrupted => 130  // as a shell reports Ctrl-C
  }
}
