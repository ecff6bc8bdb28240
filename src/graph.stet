// The graph of the shower rate or the hit rates: a bar for each stretch of time, a row of marks,
// and a time axis.
import math
import extra/term_ui as ui
import extra/tui { Frame, Style }
import ./app { App }
import ./percent_scale { PercentScale }
import ./statistics
import ./styles
import ./tally { Rate }
import ./times
import ./verdict { Verdict }
import ./words

pub const legend = "▲▼ sky change  ? unclear  ! faulty detector  × too few  ~ no pressure  · chance"

const axis_width = 7
const columns_per_tick = 15
const eighths = [" ", "▁", "▂", "▃", "▄", "▅", "▆", "▇", "█"]

// A bar that covers several intervals takes the first of these that any of them has.
table Mark    | symbol: Str | style: Style      | bar_style: Style {
  sky_rose    | "▲"         | styles.sky_change | styles.sky_change
  sky_fell    | "▼"         | styles.sky_change | styles.sky_change
  unclear     | "?"         | styles.warning    | styles.warning
  too_few     | "×"         | styles.fault      | styles.faint
  fault       | "!"         | styles.fault      | styles.warning
  uncorrected | "~"         | styles.warning    | styles.bar
  usual       | "─"         | styles.faint      | styles.bar
  counting    | "…"         | styles.faint      | styles.faint
}

fn mark_of(verdict: Verdict, has_pressure: Bool) -> Mark {
  claim (result is :sky_rose) == (verdict.shown_sky() is :changed(:rose, _))
  claim (result is :sky_fell) == (verdict.shown_sky() is :changed(:fell, _))

  match verdict.shown_sky() {
    :changed(:rose, _) => :sky_rose
    :changed(:fell, _) => :sky_fell
    :unclear(_, _) => :unclear
    :too_few_detectors | :too_few_intervals => :too_few
    :counting => :counting
    _ if not verdict.faults().is_empty() => :fault
    :too_few_sound => :too_few
    :learning | :steady => if has_pressure { :usual } else { :uncorrected }
  }
}

// `percent` is the detectors' hit rate, of usual.
data Bar { from: Int, rate: Rate?, percent: F64? = none, mark: Mark, is_chosen: Bool }

fn Bar.style(self) -> Style {
  if @is_chosen { styles.title } else { @mark.bar_style }
}

fn bar_length(app: App) -> Int { app.zoom * app.night.station.interval() }

pub fn title(app: App) -> Text {
  subject = if app.graphs_hits {
    "Hit rate of usual, median of the sound detectors"
  } else {
    "Showers a minute, less chance, corrected for pressure"
  }

  "{subject} ({times.roughly(bar_length(app))} a bar)"
}

pub fn show(app: App) {
  shown = app.shown() else return
  ui.canvas((edit frame) => draw(edit frame, app, shown))
  counted = app.night.tallies[shown]
  ui.label(words.of_rate(counted))
  if words.rate_warning(counted) is some(line) { ui.label(line, style: styles.warning) }
}

// The bars to draw. They end at the present, unless that would leave out the interval that's shown.
fn bars_around(app: App, shown: Size, count: Size) -> List<Bar> {
  tallies = app.night.tallies[..]
  length = bar_length(app)
  chosen = tallies[shown].from / length
  first = max(tallies[0].from / length, tallies[tallies.size - 1].from / length - count + 1)
  start = if chosen >= first { first } else { max(tallies[0].from / length, chosen - count / 2) }
  end = min(start + count, tallies[tallies.size - 1].from / length + 1)
  List.filled_by(end - start, n => bar_at(app, (start + n) * length, shown))
}

fn bar_at(app: App, from: Int, shown: Size) -> Bar {
  night = app.night
  (first, end) = (night.position_of(from), night.position_of(from + bar_length(app)))
  marks = List.filled_by(end - first, n => {
    mark_of(night.verdicts[first + n], night.tallies[first + n].hpa is not none)
  })

  Bar {
    from,
    rate: tally.rate(night.tallies[first..end]),
    percent: if app.graphs_hits { percent_of_usual(night.verdicts[first..end]) } else { none },
    // An interval is missing if no detector worked in it.
    mark: marks.min_by(mark => Int(mark)) else :too_few,
    is_chosen: app.cursor is not none and first <= shown < end,
  }
}

// The mean of those of the intervals that have a figure.
fn percent_of_usual(verdicts: [Verdict]) -> F64? {
  ratios = verdicts.filter_map(verdict => median_ratio(verdict))
  if ratios.is_empty() {
    none
  } else {
    100.0 * math.sum_of(ratios, ratio => ratio) / F64(ratios.size)
  }
}

// Of the detectors that aren't at fault. One that's removed or learning has no ratio.
fn median_ratio(verdict: Verdict) -> F64? {
  var ratios = List<F64>()
  for id, health in verdict.shown_healths() {
    if not health.is_fault and verdict.checkups[id].ratio is some(ratio) { ratios.push(ratio) }
  }

  statistics.median(ratios)
}

fn draw(edit frame: Frame, app: App, shown: Size) {
  height = frame.rows - 2
  if height < 1 or frame.columns <= axis_width { return }
  bars = bars_around(app, shown, frame.columns - axis_width)
  if bars.find_where(bar => bar.is_chosen) is some(n) {
    for row in 0..height { frame.put(axis_width + n, row, "┊", styles.title) }
  }

  if app.graphs_hits {
    draw_hits(edit frame, bars, height)
  } else {
    draw_showers(edit frame, bars, height)
  }

  length = bar_length(app)
  marked = app.marked_period()
  for n, bar in bars {
    column = axis_width + n
    is_marked = marked is some(period) and period.from < bar.from + length and bar.from < period.to
    style = Style { ..bar.mark.style, reverse: bar.is_chosen or is_marked }
    frame.put(column, height, bar.mark.symbol, style)
    if bar.from / length % columns_per_tick == 0 {
      clock = times.clock(bar.from)
      label = if length % times.minute == 0 { clock.first_bytes(5) } else { clock }
      if column + label.size < frame.columns {
        frame.put(column, height + 1, "╵{label}", styles.faint)
      }
    }
  }
}

fn draw_hits(edit frame: Frame, bars: [Bar], height: Int) {
  scale = PercentScale.fitting(bars.filter_map(bar => bar.percent), height)
  scale.draw_axis(edit frame, axis_width)
  for n, bar in bars {
    if bar.percent is some(percent) {
      scale.draw_bar(edit frame, axis_width + n, percent, bar.style())
    }
  }
}

fn draw_showers(edit frame: Frame, bars: [Bar], height: Int) {
  top = scale_top(bars)
  draw_axis(edit frame, top, height)
  for n, bar in bars { draw_bar(edit frame, axis_width + n, bar, top, height) }
}

// A round number that the bars fit under. A rate from a moment of live time can be wild, so those
// bars may be cut off.
fn scale_top(bars: [Bar]) -> F64 {
  var highest = 0.1
  has_settled = bars.any(bar => bar.mark is not :counting | :too_few)
  for bar in bars {
    if has_settled and bar.mark is :counting | :too_few { continue }
    if bar.rate is some(rate) { highest = max(highest, max(rate.corrected, rate.chance)) }
  }

  power = F64(10).pow(highest.log10().floor())
  step = [1.0, 1.5, 2.0, 3.0, 4.0, 5.0, 6.0, 8.0].first_where(it => it * power >= highest) else 10.0
  step * power
}

fn draw_axis(edit frame: Frame, top: F64, height: Int) {
  for row in 0..height { frame.put(axis_width - 1, row, "│", styles.faint) }
  label = top.to_fixed(if top < 1.0 { 2 } else if top < 10.0 { 1 } else { 0 })
  frame.put(0, 0, label.pad_start(axis_width - 1) + "┐", styles.faint)
  frame.put(0, height, "0".pad_start(axis_width - 1) + "└", styles.faint)
}

fn draw_bar(edit frame: Frame, column: Int, bar: Bar, top: F64, height: Int) {
  rate = bar.rate else return
  style = bar.style()
  filled = to_eighths(rate.corrected, top, height)
  for level in 0..filled.ceil_div(8) {
    frame.put(column, height - 1 - level, eighths[min(filled - 8 * level, 8)], style)
  }

  chance = to_eighths(rate.chance, top, height)
  if chance > 0 {
    level = (chance - 1) / 8
    frame.put(column, height - 1 - level, "·", Style { ..style, reverse: filled > 8 * level + 4 })
  }
}

fn to_eighths(value: F64, top: F64, height: Int) -> Int {
  (value / top * F64(8 * height)).round().to_int_clamped(0, 8 * height)
}
