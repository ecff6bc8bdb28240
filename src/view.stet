// What the screen shows, and what each key does.
import extra/term_ui as ui
import extra/tui { Run }
import ./app { App }
import ./array_map
import ./detector_list
import ./graph
import ./saving
import ./styles
import ./times
import ./words

const problem_time = 3s

// The columns that the help line takes with two spaces between its entries.
const roomy_help_width = 88

// `folder` is the station's, where periods are saved.
pub fn show(edit app: App, folder: Path) {
  title_line(app)
  verdict_line(app)
  ui.row(height: :percent(42), () => {
    ui.panel("Map, north up", width: :fill, () => array_map.show(app))
    ui.panel("Detectors", width: :fixed(44), () => detector_list.show(edit app))
  })

  ui.panel(graph.title(app), height: :fill, () => graph.show(app))
  app.messages.expire()
  message_line(app)
  help_line(app)
  handle_keys(edit app, folder)
}

// The table of detectors takes the up and down arrows.
fn handle_keys(edit app: App, folder: Path) {
  if ui.is_pressed(:char('x')) { app.toggle_selected() }
  if ui.is_pressed(:left) { app.move_cursor(-1) }
  if ui.is_pressed(:right) { app.move_cursor(1) }
  if ui.is_pressed(:char('n')) { app.go_to_next_period() }
  if ui.is_pressed(:char('p')) { app.go_to_previous_period() }
  if ui.is_pressed(:char('+')) or ui.is_pressed(:char('=')) { app.zoom_in() }
  if ui.is_pressed(:char('-')) { app.zoom_out() }
  if ui.is_pressed(:char('g')) { app.graphs_hits = not app.graphs_hits }
  if ui.is_pressed(:char('l')) { app.cursor = none }
  if ui.is_pressed(:char('m')) { app.toggle_mark() }
  if ui.is_pressed(:char('s')) {
    app.messages.answer_save(save(edit app, folder), ui.elapsed())
  }

  if ui.is_pressed(:char('q')) { ui.quit() }
}

// Returns what to tell the observer. After a failure the mark is kept, for another try.
fn save(edit app: App, folder: Path) -> Text {
  period = app.period_to_save() else return "There's nothing to save yet"
  name = saving.save(folder, app.night, period) catch e { return "NOT SAVED: {e.reason}" }
  app.mark = none
  if saving.warning(app.night, period) is some(line) {
    "Wrote {name}. {line}"
  } else {
    "Wrote {name}"
  }
}

// `ui.key_help` has an entry for each key, which wouldn't fit in 80 columns.
fn help_line(app: App) {
  entries = [
    ("↑↓", "pick"),
    ("x", if app.night.kept.has(app.selected) { "remove" } else { "restore" }),
    ("←→", "time"),
    ("n/p", "event"),
    ("+-", "zoom"),
    ("g", "graph"),
    ("l", "live"),
    ("m", "mark"),
    ("s", "save"),
    ("q", "quit"),
  ]
  ui.with_size(height: :fixed(1), (columns, _) => {
    gap = if columns < roomy_help_width { " " } else { "  " }
    var runs = List<Run>()
    for (keys, action) in entries {
      runs.push(Run { text: if runs.is_empty() { keys } else { gap + keys }, style: styles.title })
      runs.push(Run { text: " {action}", style: styles.faint })
    }

    ui.styled_text(runs, wraps: false)
  })
}

fn title_line(app: App) {
  ui.row(gap: 2, () => {
    ui.label(app.night.station.name, style: styles.title, width: :fill)
    if app.night.extent is some(extent) {
      ui.label("{times.date(extent.latest)} {times.clock(extent.latest)} UTC")
      if app.stalled_for(ui.elapsed()) is some(waited) {
        ui.label("STALLED {times.roughly(waited.ms() * 1_000_000)}", style: styles.fault)
      } else if app.cursor is not none {
        ui.label("LOOKING BACK", style: styles.warning)
      } else {
        ui.label("LIVE", style: styles.good)
      }
    }
  })
}

fn verdict_line(app: App) {
  if app.file_problems is none { return ui.label("Reading the files…") }
  shown =
    app.shown() else return ui.label("Waiting for two working detectors", style: styles.warning)

  verdict = app.night.verdicts[shown]
  faults = words.of_faults(verdict, app.night.station)
  var runs: List<Run> = [
    Run { text: "{times.clock(app.night.tallies[shown].from)}  " },
    Run { text: words.of_verdict(verdict), style: styles.of_sky(verdict.shown_sky()) },
  ]
  if not faults.is_empty() {
    runs.push(Run { text: "  Fault: {faults}", style: styles.fault })
  }

  ui.styled_text(runs, wraps: false)
}

fn message_line(app: App) {
  (answer, notice) = (app.messages.answer(), app.messages.notice[..])
  if answer is some(text) { ui.text(text, style: styles.title) }
  if not notice.is_empty() { return ui.label(notice, style: styles.title) }
  if answer is not none { return }

  // Problems take turns, so that one that lasts can't hide the others.
  problems = app.problems()
  if problems.is_empty() { return ui.label(graph.legend, style: styles.faint) }
  turn = ui.elapsed().ms() / problem_time.ms() % problems.size
  place = if problems.size > 1 { "({turn + 1}/{problems.size}) " } else { "" }
  ui.label(place + problems[turn], style: styles.warning)
}
