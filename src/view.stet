// What the screen shows, and what each key does.
import extra/term_ui as ui
import extra/tui { Run }
import ./app { App }
import ./array_map
import ./detector_list
import ./styles
import ./times
import ./words

pub fn show(edit app: App) {
  title_line(app)
  verdict_line(app)
  ui.row(height: :fill, () => {
    ui.panel("Map, north up", width: :fill, () => array_map.show(app))
    ui.panel("Detectors", width: :fixed(44), () => detector_list.show(edit app))
  })

  message_line(app)
  handle_keys(edit app)
  ui.key_help()
}

fn handle_keys(edit app: App) {
  toggle_help = if app.night.kept.has(app.selected) { "remove" } else { "restore" }
  if ui.is_pressed(:char('x'), help: toggle_help) { app.toggle_selected() }
  if ui.is_pressed(:char('q'), help: "quit") { ui.quit() }
}

fn title_line(app: App) {
  ui.row(gap: 2, () => {
    ui.label(app.night.station.name, style: styles.title, width: :fill)
    if app.night.extent is some(extent) {
      ui.label("{times.date(extent.latest)} {times.clock(extent.latest)} UTC")
      if app.stalled_for(ui.elapsed()) is some(waited) {
        ui.label("STALLED {times.roughly(waited.ms() * 1_000_000)}", style: styles.fault)
      } else {
        ui.label("LIVE", style: styles.good)
      }
    }
  })
}

fn verdict_line(app: App) {
  if app.file_problems is none { return ui.label("Reading the files…") }
  shown =
    app.shown() else return ui.label("Waiting for two working detectors", style: styles.warning)

  verdict = app.night.verdicts[shown]
  faults = words.of_faults(verdict, app.night.station)
  var runs: List<Run> = [
    Run { text: "{times.clock(app.night.tallies[shown].from)}  " },
    Run { text: words.of_sky(verdict.sky), style: styles.of_sky(verdict.sky) },
  ]
  if not faults.is_empty() {
    runs.push(Run { text: "  Fault: {faults}", style: styles.fault })
  }

  ui.styled_text(runs, wraps: false)
}

// Several problems take turns, so that one that lasts can't hide the others.
fn message_line(app: App) {
  problems = app.file_problems else []
  if problems.is_empty() { return ui.label("") }
  turn = ui.elapsed().ms() / 3000 % problems.size
  place = if problems.size > 1 { "({turn + 1}/{problems.size}) " } else { "" }
  ui.label(place + problems[turn], style: styles.warning)
}
