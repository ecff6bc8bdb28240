// What the screen shows, and what each key does.
import extra/term_ui as ui
import ./station { Station }

pub fn show(station: Station) {
  ui.panel(station.name, height: :fill, () => {
    for detector in station.detectors { ui.label(detector.name) }
  })

  if ui.is_pressed(:char('q'), help: "quit") { ui.quit() }
  ui.key_help()
}
