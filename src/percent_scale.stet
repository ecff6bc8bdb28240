// A scale for percentages, which are drawn as bars up or down from a line at 100%.
import extra/tui { Frame, Style }
import ./styles

// Each row is `step` percent. The line runs through the middle of its row.
pub data PercentScale { step: F64, line_row: Int, height: Int }

// The finest round scale that has the line and all of these in `height` rows.
pub fn PercentScale.fitting(percents: [F64], height: Int) -> PercentScale {
  require height >= 1

  var power = 0.1
  loop {
    for round in [1.0, 2.0, 3.0, 4.0, 5.0, 6.0, 8.0] {
      step = round * power
      var above = 0, below = 0
      for percent in percents {
        rows = half_rows(percent, step) / 2
        (above, below) = (max(above, rows), max(below, -rows))
      }

      if above + below < height {
        return PercentScale { step, line_row: height - 1 - below, height }
      }
    }

    power *= 10.0
  }
}

// How long a bar is, which is less than 0 if it goes down.
fn half_rows(percent: F64, step: F64) -> Int {
  (2.0 * (percent - 100.0) / step).round().to_int_clamped(-1_000_000, 1_000_000)
}

// Draws the labels in the first `width` columns, and the line in the rest.
pub fn PercentScale.draw_axis(self, edit frame: Frame, width: Int) {
  for row in 0..@height {
    percent = 100.0 + F64(@line_row - row) * @step
    label = if percent < 0.0 { "" } else { "{percent.to_fixed(if @step < 1.0 { 1 } else { 0 })}%" }
    frame.put(0, row, label.pad_start(width - 1) + "┤", styles.faint)
  }

  frame.put(width, @line_row, "┄".repeat(frame.columns - width), styles.faint)
  frame.put(width - 1, @height, "└", styles.faint)
}

pub fn PercentScale.draw_bar(self, edit frame: Frame, column: Int, percent: F64, style: Style) {
  length = half_rows(percent, @step)
  if length == 0 { return frame.put(column, @line_row, "━", style) }

  // These count half rows from the top.
  line = 2 * @line_row + 1
  (from, to) = (min(line, line - length), max(line, line - length))
  for row in from / 2..to.ceil_div(2) {
    symbol = if 2 * row < from { "▄" } else if 2 * row + 1 >= to { "▀" } else { "█" }
    frame.put(column, row, symbol, style)
  }
}
