import ./helpers { Minute, after_calm, dusk, is_near, night_of, station_of }

const dead = Minute { background: [0.0; 4], showers_per_second: 0.0 }

fn eventful_app() -> App {
  App.new(night_of(after_calm([
    Minute { background: [15.0; 4], showers_per_second: 3.0 },
    Minute {},
    dead,
    dead,
    Minute { background: [10.0, 50.0, 10.0, 10.0] },
  ])))
}

fn drawn(app: App, columns: Int) -> Text {
  var frame = Frame.new((columns, 6))
  draw(edit frame, app, app.shown() else panic("the night has intervals"))
  frame.text()
}

test "the graph has a bar and a mark for each minute, and a gap where nothing worked" {
  expect drawn(eventful_app(), 30).lines() == [
    "   150┐            █",
    "      │            █",
    "      │▄▃▄▁▄▅▂ ▂▁▂▄█▂  ▁▂",
    "      │██████████████  ██",
    "     0└────────────▲─××!…",
    "       ╵03:00         ╵03:15",
  ]
}

test "zooming out keeps what's unusual in sight" {
  var app = eventful_app()
  app.zoom = 4
  expect drawn(app, 30).contains("└───▲!")
}

test "the graph scrolls to keep the cursor in sight" {
  app = App { ..eventful_app(), cursor: dusk }
  shown = each(0..app.night.tallies.size)
  bars = bars_around(app, shown, 5)
  expect bars.size == 5
  expect bars.filter(bar => bar.is_chosen).map(bar => bar.from) == [app.night.tallies[shown].from]
}

test "chance groupings are drawn at their own height" {
  var frame = Frame.new((1, 4))
  rate = Rate { chance: 7.0, corrected: 3.0, error: 1.0 }
  draw_bar(edit frame, 0, Bar { from: 0, rate, mark: :usual, is_chosen: false }, 8.0, 4)
  expect frame.text().lines() == ["·", "", "▄", "█"]
}

test "a wide bar's rate is over the live time of all its intervals" {
  var app = eventful_app()
  app.zoom = 4

  // Two of these four minutes were dead.
  bar = bar_at(app, dusk + 12 * times.minute, 0)
  live = app.night.tallies[12..14]
  expected = F64(live.sum(it => it.showers)) / 2.0
  expect is_near(bar.rate?.corrected else 0.0, expected, 0.01)
}

test "the hit rate graph has the same marks, and is blank where there's no figure" {
  expect drawn(App { ..eventful_app(), graphs_hits: true }, 30).lines() == [
    "  160%┤            ▄",
    "  140%┤            █",
    "  120%┤            █",
    "  100%┤┄┄┄┄┄┄┄┄┄┄━━▀━┄┄━┄┄┄┄┄┄",
    "      └────────────▲─××!…",
    "       ╵03:00         ╵03:15",
  ]
}

test "its figure is the median of the detectors that aren't removed or at fault" {
  var drifted = Minute { background: [400.0, 400.0, 400.0, 400.0, 10.0, 10.0, 10.0] }
  calm = List.filled(20, drifted)
  drifted.background[0] = 410.0
  var last = drifted
  last.background[1] = 500.0
  var night = night_of(calm + List.filled(9, drifted) + [last], 1, station_of(7, 1000))
  night.toggle(2)
  night.update()
  verdict = night.verdicts[29]
  expect verdict.faults() == [(0, :drifting), (1, :noisy)]

  ratios = verdict.checkups[3..].filter_map(checkup => checkup.ratio).sorted_by(ratio => ratio)
  bar = bar_at(App { ..App.new(night), graphs_hits: true }, dusk + 29 * times.minute, 0)
  expect is_near(bar.percent else 0.0, 50.0 * (ratios[1] + ratios[2]), 1e-9)
}

test "a wide bar's figure is the mean of those of its intervals that have one" {
  var app = App { ..eventful_app(), graphs_hits: true }
  [raised, usual] = [12, 13].filter_map(at => bar_at(app, dusk + at * times.minute, 0).percent)
    else panic("both have one")
  app.zoom = 4
  wide = bar_at(app, dusk + 12 * times.minute, 0)
  expect raised > 150.0 and is_near(wide.percent else 0.0, (raised + usual) / 2.0, 1e-9)
}
