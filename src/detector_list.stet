// The table of detectors.
import extra/term_ui as ui
import extra/tui { Style }
import ./app { App }
import ./health { Checkup, Health }
import ./station { DetectorId }
import ./styles
import ./times

const columns = [
  ui.TableColumn { title: "Name", width: :fill },
  ui.TableColumn { title: "Hits/s", width: :fixed(8), align: :right },
  ui.TableColumn { title: "Of usual", width: :fixed(8), align: :right },
  ui.TableColumn { title: "State", width: :fixed(13) },
]

pub fn show(edit app: App) {
  count = app.night.detectors.size
  app.selected = ui.table_list("detectors", columns, count, app.selected, (id, column) => {
    match column {
      0 => ui.label(app.night.station.detectors[id].name)
      1 => ui.label(hit_rate(app, id) else "-", align: :right)
      2 => ui.label(share_of_usual(app, id) else "-", align: :right)
      else => {
        status = status_of(app, id)
        ui.label(status.text, style: status.style)
      }
    }
  })
}

fn checkup_of(app: App, id: DetectorId) -> Checkup? {
  app.night.verdicts[try app.shown()].checkups.get(id)
}

fn health_of(app: App, id: DetectorId) -> Health? {
  app.night.verdicts[try app.shown()].shown_healths().get(id)
}

fn hit_rate(app: App, id: DetectorId) -> Text? {
  (try app.night.tallies[try app.shown()].detectors[id].per_second()).to_fixed(1)
}

fn share_of_usual(app: App, id: DetectorId) -> Text? {
  "{(100.0 * try checkup_of(app, id)?.ratio).to_fixed(0)}%"
}

// `symbol` stands for the detector on the map.
pub data Status { text: Text, symbol: Str, style: Style }

pub fn status_of(app: App, id: DetectorId) -> Status {
  // The observer shouldn't have to wait for the end of an interval to see a detector stop.
  if app.cursor is none and app.night.kept.has(id) and app.night.silent_for(id) is some(length) {
    return Status { text: "silent {times.roughly(length)}", symbol: "?", style: styles.warning }
  }

  unjudged = if app.night.kept.has(id) { Health.learning } else { :removed }
  match health_of(app, id) else unjudged {
    :removed => Status { text: "removed", symbol: "×", style: styles.faint }
    :silent => Status { text: "silent", symbol: "?", style: styles.warning }
    :learning | :suspect | :ok if app.cursor is none and app.night.is_ahead(id) => Status {
      text: "ahead",
      symbol: "○",
      style: styles.warning,
    }
    :learning | :suspect | :too_few_intervals => Status {
      text: "learning",
      symbol: "○",
      style: styles.plain,
    }
    :ok => Status { text: "ok", symbol: "○", style: styles.good }
    :noisy => Status { text: "noisy", symbol: "!", style: styles.fault }
    :weak => Status { text: "weak", symbol: "!", style: styles.fault }
    :drifting => Status { text: "drifting", symbol: "!", style: styles.fault }
  }
}
