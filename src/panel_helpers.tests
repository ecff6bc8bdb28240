// What the tests that read the screen share. A Session runs the view with no terminal.
import extra/term_ui as ui
import ./app { App }
import ./helpers { Minute, night_of }
import ./night { Night }
import ./view

pub const down = "\x1b[B"
pub const right = "\x1b[C"
pub const left = "\x1b[D"
pub data Panel { app: App, session: ui.Session }

pub fn Panel.new(minutes: [Minute], size: (Int, Int) = (80, 24)) -> Panel {
  Panel.showing(night_of(minutes), size)
}

pub fn Panel.showing(take night: Night, size: (Int, Int) = (80, 24)) -> Panel {
  var app = App.new(night)
  app.note_poll([], 0s)
  Panel { app, session: ui.Session.new(size) }
}

// Types the keys, and returns the text on the screen.
pub fn Panel.press(edit self, keys: Str) -> Text {
  @session.send_keys(keys)
  @session
    .render((edit provider) => with ui.View = edit provider { view.show(edit @app, "peak") })
    .text()
}

// Whether some line has these words in a row, however they're spaced.
pub fn has_words(screen: Str, expected: Str) -> Bool {
  screen.lines().any(line => line.words().list().join(" ").contains(expected))
}
