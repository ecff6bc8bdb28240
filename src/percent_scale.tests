import random

test "bars go up or down from the line, by half rows" {
  percents = [100.0, 100.4, 101.0, 102.0, 103.0, 99.0, 98.0, 95.0]
  scale = PercentScale.fitting(percents, 4)
  var frame = Frame.new((16, 5))
  scale.draw_axis(edit frame, 6)
  for at, percent in percents { scale.draw_bar(edit frame, 6 + at, percent, styles.bar) }
  expect frame.text().lines() == [
    " 102%┤   ▄█",
    " 100%┤━━▀▀▀▄▄▄┄┄",
    "  98%┤      ▀█",
    "  96%┤       █",
    "     └",
  ]
}

test "a scale holds the line and every bar, and isn't much wider than it has to be" (seed: u32) {
  var rng = random.new(seed)
  (height, spread) = (1 + rng.below(40), F64(1000).pow(rng.float() - 0.9))
  percents = List.filled_by(rng.below(5), _ => 100.0 * (spread * (2.0 * rng.float() - 1.0)).exp())
  scale = PercentScale.fitting(percents, height)
  top = 100.0 + (F64(scale.line_row) + 0.75) * scale.step
  bottom = top - (F64(height) + 0.5) * scale.step
  expect 0 <= scale.line_row < height and percents.all(percent => bottom <= percent <= top)

  ordered = (percents + [100.0]).sorted_by(percent => percent)
  range = ordered[ordered.size - 1] - ordered[0]
  expect scale.step == 0.1 or F64(height - 1) * scale.step <= 4.0 * range
}
