// shower-panel FOLDER
//
// Follows the hit files in a station's folder, and shows the showers that they hold.
import cli
import io
import screen_io { ScreenIo }
import terminal
import extra/term_ui as ui
import ./station { Station }
import ./view

// Finds cosmic ray showers in the hit files of the station in FOLDER.
data Options { folder: cli.File }

Options is cli.Cli { folder as "FOLDER" }

// How long the program has to finish after a signal such as SIGTERM.
const time_to_stop = 5s

// Takes over the terminal, runs the view until it ends, and then puts the terminal back.
fn run_on_screen(settings: Station) -> ui.Ending {
  (ending, received) = terminal.full_screen(time_to_stop, screen => with ScreenIo = screen.io() {
    ui.run_without_undo((edit provider) => with ui.View = edit provider { view.show(settings) })
  })

  // If a signal stopped the program, it exits by that signal once main has returned.
  if received is some(signal) { Signals.exit_with_signal(signal) }
  ending
}

fn main() -> u8 {
  options = cli.read<Options>("shower-panel") catch e { return cli.report(e) }
  folder = options.folder.path()
  source = io.read("{folder}/station.json") catch e { return io.report(2, "shower-panel: {e}") }
  settings = station.parse(source) catch e {
    return io.report(2, "shower-panel: station.json: {e}")
  }

  ending = run_on_screen(settings) catch e {
    return io.report(1, "shower-panel: can't use the terminal: {e}")
  }

  match ending {
    :quit => 0
    :interrupted => 130  // as a shell reports Ctrl-C
  }
}
