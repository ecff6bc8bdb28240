import ./helpers { station_json }
import ./times { second }

// Intervals of a second, a silence of 0.4 s and a window of 0.1 s, so that a few hits make a night.
fn tiny_night() -> Night {
  settings = `"window_ns": 100000000, "min_detectors": 2, "silence_ms": 400, "interval_seconds": 1`
  Night.new(station.parse(station_json.replace(`"window_ns": 1000`, settings)))
}

fn tenths(counts: [Int]) -> List<Time> { counts.map(count => Time(count * (second / 10))) }

test "a shower across the end of an interval is found once" {
  var night = tiny_night()
  for id, counts in [[6, 9], [10, 13], [10, 12]] { night.add_hits(id, tenths(counts)) }
  night.add_hits(3, tenths([1, 3]))
  night.update()
  expect night.log.showers.map(shower => (shower.start, shower.detectors))
    == [(9 * second / 10, [0, 1, 2]), (12 * second / 10, [2, 1])]
}

test "one detector's wrong clock doesn't move the night" {
  var night = tiny_night()
  for id in 0..3 { night.add_hits(id, tenths([1000, 1003, 1006, 1009, 1012])) }
  night.add_hits(0, tenths([1, 2, 80_000_000_000, 80_000_000_001]))
  night.add_hits(1, tenths([5, 70_000_000_000]))
  night.update()
  expect night.extent == Extent { from: 100 * second, latest: 1012 * second / 10 }
  expect night.tallies.map(tally => tally.from) == [100 * second, 101 * second]
}

test "hits that arrive late can make the night start earlier" {
  var night = tiny_night()
  night.add_hits(0, tenths([10, 11]))
  night.add_hits(1, tenths([0, 1]))
  night.update()
  night.add_hits(0, tenths([0, 1]))
  night.update()
  expect night.extent?.from == 0 and night.log.showers.size == 1
}

test "years with no hits are stepped over" {
  var night = tiny_night()
  for id in 0..2 {
    night.add_hits(id, tenths([1, 2, 80_000_000_000, 80_000_000_001]))
  }

  night.update()
  expect night.tallies.size == 2 and night.log.showers.size == 2
}

type OneOfFour = Int where 0 <= it < 4
type Tenth = Int where 0 <= it < 150
type Gap = Int where 1 <= it <= 5

// `run` is a detector's hits at even gaps, for up to 15 seconds.
type Step =
  | run(OneOfFour, Tenth, Tenth, Gap)
  | hit(OneOfFour, Tenth)
  | reading(Tenth)
  | toggle(OneOfFour)

type Steps = List<Step> where it.size <= 16

fn Night.take_step(edit self, step: Step) {
  match step {
    :run(id, one, other, gap) => {
      count = (one - other).abs() / gap + 1
      @add_hits(id, tenths(List.filled_by(count, n => min(one, other) + n * gap)))
    }
    :hit(id, at) => @add_hits(id, tenths([at]))
    :reading(at) => @add_readings([Reading { time: tenths([at])[0], hpa: 600.0 + F64(at) / 2.0 }])
    :toggle(id) => @toggle(id)
  }
}

test "following the files gives what reading them at the end does, in any order" (steps: Steps) {
  var followed = tiny_night(), afterward = tiny_night()
  for step in steps {
    followed.take_step(step)
    followed.update()
  }

  for step in steps.reversed() { afterward.take_step(step) }
  afterward.update()
  expect followed == afterward
}

// The tallies, apart from the row of detector D.
fn Night.without_last_row(self) -> List<Tally> {
  var tallies = @tallies
  for edit tally in tallies { tally.detectors.truncate(3) }
  tallies
}

test "a removed detector's hits make no difference" (steps: Steps) {
  var with_hits = tiny_night(), without_hits = tiny_night()
  for step in steps {
    if step is :toggle(3) { continue }
    with_hits.take_step(step)
    with_hits.update()
    if step is not :run(3, _, _, _) | :hit(3, _) { without_hits.take_step(step) }
  }

  with_hits.toggle(3)
  without_hits.toggle(3)
  with_hits.update()
  without_hits.update()
  expect with_hits.log == without_hits.log and with_hits.extent == without_hits.extent
  expect with_hits.without_last_row() == without_hits.without_last_row()
  expect with_hits.verdicts == without_hits.verdicts
}
