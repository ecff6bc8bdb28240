import random
import ./helpers { Minute, dusk, night_of }
import ./times { second }

test "in whatever order hits arrive, a poll flashes just the showers that are new" (seed: u32) {
  var rng = random.new(seed), app = App.new(night_of([Minute {}]))
  app.note_poll([], 0s)
  for poll in 1..30 {
    now = Duration.from_ms(1000 * poll)
    before = copy app.night.log.showers
    app.night.add_hits(rng.below(4), [dusk + 20 * rng.below(4) * second])
    app.night.update()
    app.note_poll([], now)
    new = app.night.log.showers.filter(shower => not before.has(shower))
    for id in 0..4 {
      expect app.is_lit(id, now) == new.any(shower => shower.detectors.has(id))
    }
  }
}
