// The map of the array, on which a shower's detectors flash.
import extra/term_ui as ui
import extra/tui { Frame, Style }
import ./app { App }
import ./detector_list
import ./station { Detector }
import ./styles
import ./times

// A terminal's cell is about twice as tall as it's wide.
const columns_per_row = 2.0

pub fn show(app: App) {
  now = ui.elapsed()
  ui.canvas((edit frame) => draw(edit frame, app, now))
  if app.recent_showers.last() is some(shower) {
    names = shower.detectors.sorted().map(id => app.night.station.detectors[id].name)
    ui.label("Last shower {times.clock(shower.start)}: {names.join(" ")}", style: styles.faint)
  } else {
    ui.label("No shower yet", style: styles.faint)
  }
}

fn draw(edit frame: Frame, app: App, now: Duration) {
  detectors = app.night.station.detectors[..]
  longest_name = detectors.map(detector => detector.name.size).max() else 0

  // A mark is a space, the symbol, a space and the name. Long names are cut off before they squeeze
  // the map.
  label_width = min(longest_name + 4, frame.columns / 3)
  cells = place(detectors, frame.columns - label_width, frame.rows)

  // Where marks overlap, symbols go over names, and flashes over both.
  for id, (column, row) in cells {
    style = Style { underline: id == app.selected, bold: id == app.selected }
    frame.put(column + 3, row, detectors[id].name, style)
  }

  for id, (column, row) in cells {
    status = detector_list.status_of(app, id)
    frame.put(column + 1, row, status.symbol, status.style)
  }

  for id, (column, row) in cells {
    if app.is_lit(id, now) {
      frame.put(column, row, " * {detectors[id].name} ", styles.flash)
    }
  }
}

// Each detector's column and row, centered and as large as fits, with the same scale both ways.
fn place(detectors: [Detector], columns: Int, rows: Int) -> List<(Int, Int)> {
  (middle_east, width) = middle_and_size(detectors.map(detector => detector.east))
  (middle_north, height) = middle_and_size(detectors.map(detector => detector.north))
  last_column = max(columns - 1, 0)
  last_row = max(rows - 1, 0)
  rows_per_meter = min(F64(last_row) / height, F64(last_column) / columns_per_row / width)
  detectors.map(detector => {
    right = (detector.east - middle_east) * rows_per_meter * columns_per_row
    up = (detector.north - middle_north) * rows_per_meter
    (
      (F64(last_column) / 2.0 + right).round().to_int_clamped(0, last_column),
      (F64(last_row) / 2.0 - up).round().to_int_clamped(0, last_row),
    )
  })
}

// The size is at least a centimeter, since detectors may be in a line or in a stack.
fn middle_and_size(positions: [F64]) -> (F64, F64) {
  ordered = positions.sorted_by(position => position)
  (low, high) = (ordered[0], ordered[ordered.size - 1])
  ((low + high) / 2.0, max(high - low, 0.01))
}
