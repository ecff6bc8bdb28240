const threefold = Rule { window: 10, min_detectors: 3 }

fn sorted_hits(pairs: [(Time, DetectorId)]) -> List<Hit> {
  pairs.map(((time, detector)) => Hit { time, detector }).sorted_by(hit => hit.time)
}

fn found(pairs: [(Time, DetectorId)], rule: Rule = threefold) -> List<(Time, List<DetectorId>)> {
  var log = ShowerLog.new(rule)
  log.search(sorted_hits(pairs), Int.max_value())
  log.showers.map(shower => (shower.start, shower.detectors.sorted()))
}

test "the window includes its last nanosecond and no more" {
  expect found([(0, 0), (5, 1), (10, 2)]) == [(0, [0, 1, 2])]
  expect found([(0, 0), (5, 1), (11, 2)]).is_empty()
  expect found([(7, 2), (7, 1), (7, 0)]) == [(7, [0, 1, 2])]
}

test "a detector that rings counts once" {
  expect found([(0, 0), (1, 0), (2, 0), (3, 1), (4, 1)]).is_empty()
}

test "a stray hit just before a shower doesn't hide it" {
  expect found([(0, 3), (9, 0), (12, 1), (15, 2)]) == [(9, [0, 1, 2])]
}

test "a shower's hits aren't used again" {
  expect found([(0, 0), (9, 1), (10, 2), (11, 0), (12, 3)]) == [(0, [0, 1, 2])]
}

type Early = Int where 0 <= it < 60
type OneOfFour = Int where 0 <= it < 4

// Takes showers out of the pile of hits, one at a time.
fn model(pairs: [(Time, DetectorId)], needed: Int) -> List<(Time, List<DetectorId>)> {
  var pile = copy pairs, showers = List<(Time, List<DetectorId>)>()
  while pile.map(pair => pair.0).min() is some(start) {
    fired = Set.of(pile.filter(pair => pair.0 <= start + 10).map(pair => pair.1))
    if fired.size >= needed {
      showers.push((start, fired.keys().sorted()))
      pile.retain(pair => pair.0 > start + 10)
    } else {
      pile.retain(pair => pair.0 > start)
    }
  }

  showers
}

test "the search agrees with a plain model" (drawn: List<(Early, OneOfFour)>) {
  pairs: List<(Time, DetectorId)> = drawn.map(((time, detector)) => (Time(time), Size(detector)))
  needed = each(2..=4)
  expect found(pairs, Rule { window: 10, min_detectors: needed }) == model(pairs, needed)
}

test "searching in two parts finds the same showers" (drawn: List<(Early, OneOfFour)>, cut: Early) {
  all = sorted_hits(drawn.map(((time, detector)) => (Time(time), Size(detector))))
  var whole = ShowerLog.new(threefold)
  whole.search(all, 60)

  var parts = ShowerLog.new(threefold)
  parts.search(all.filter(hit => hit.time < cut + 10), cut)
  parts.search(all.filter(hit => hit.time >= cut), 60)
  expect parts.showers == whole.showers

  parts.forget_from(cut)
  expect parts.showers == whole.between(0, cut)
}

test "the candidates hold every shower, with or without a detector" (
  drawn: List<(Early, OneOfFour)>,
) {
  all = sorted_hits(drawn.map(((time, detector)) => (Time(time), Size(detector))))
  ignored = each(0..=4)
  var expected = ShowerLog.new(threefold), log = ShowerLog.new(threefold)
  expected.search(all.filter(hit => hit.detector != ignored), 60)
  log.search(candidates(all, threefold).filter(hit => hit.detector != ignored), 60)
  expect log == expected
}
