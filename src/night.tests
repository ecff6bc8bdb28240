import random
import ./health { Health }
import ./helpers { peak, station_of }
import ./times { second }

// The window and the silence are in tenths of a second.
data Setup { window: Int = 1, silence: Int = 4, needed: Int = 2 }

// Its intervals are a second long, so that a few hits make a night.
fn tiny_night(setup: Setup = Setup {}) -> Night {
  station = station_of(4, setup.window * second / 10, setup.needed)
  Night.new(Station { ..station, silence_ms: 100 * setup.silence, interval_seconds: 1 })
}

fn tenths(counts: [Int]) -> List<Time> { counts.map(count => Time(count * (second / 10))) }

test "a shower across the end of an interval is found once" {
  var night = tiny_night()
  for id, counts in [[6, 9], [10, 13], [10, 12]] { night.add_hits(id, tenths(counts)) }
  night.add_hits(3, tenths([1, 3]))
  night.update()
  expect night.log.showers.map(shower => (shower.start, shower.detectors))
    == [(9 * second / 10, [0, 1, 2]), (12 * second / 10, [2, 1])]
}

test "one detector's wrong clock doesn't move the night" {
  var night = tiny_night()
  for id in 0..3 { night.add_hits(id, tenths([1000, 1003, 1006, 1009, 1012])) }
  night.add_hits(0, tenths([1, 2, 80_000_000_000, 80_000_000_001]))
  night.add_hits(1, tenths([5, 70_000_000_000]))
  night.update()
  expect night.extent == Extent { from: 100 * second, latest: 1012 * second / 10 }
  expect night.tallies.map(tally => tally.from) == [100 * second, 101 * second]
}

test "hits that arrive late can make the night start earlier" {
  var night = tiny_night()
  night.add_hits(0, tenths([10, 11]))
  night.add_hits(1, tenths([0, 1]))
  night.update()
  night.add_hits(0, tenths([0, 1]))
  night.update()
  expect night.extent?.from == 0 and night.log.showers.size == 1
}

test "years with no hits are stepped over" {
  var night = tiny_night()
  for id in 0..2 {
    night.add_hits(id, tenths([1, 2] + List.filled_by(151, n => 80_000_000_000 + 4 * n)))
  }

  night.update()
  expect night.tallies.size == 1 + 60 and night.log.showers.size == 1 + 151
}

type OneOfFour = Int where 0 <= it < 4
type Tenth = Int where 0 <= it < 150
type Gap = Int where 1 <= it <= 5

// `run` is a detector's hits at even gaps, for up to 15 seconds.
type Step =
  | run(OneOfFour, Tenth, Tenth, Gap)
  | hit(OneOfFour, Tenth)
  | reading(Tenth)
  | toggle(OneOfFour)

type Steps = List<Step> where it.size <= 16

fn Night.take_step(edit self, step: Step) {
  match step {
    :run(id, one, other, gap) => {
      count = (one - other).abs() / gap + 1
      @add_hits(id, tenths(List.filled_by(count, n => min(one, other) + n * gap)))
    }
    :hit(id, at) => @add_hits(id, tenths([at]))
    :reading(at) => @add_readings([Reading { time: tenths([at])[0], hpa: 600.0 + F64(at) / 2.0 }])
    :toggle(id) => @toggle(id)
  }
}

test "following the files gives what reading them at the end does, in any order" (steps: Steps) {
  var followed = tiny_night(), afterward = tiny_night()
  for step in steps {
    followed.take_step(step)
    followed.update()
  }

  for step in steps.reversed() { afterward.take_step(step) }
  afterward.update()
  expect followed == afterward
}

// The tallies, apart from the row of detector D.
fn Night.without_last_row(self) -> List<Tally> {
  var tallies = @tallies
  for edit tally in tallies { tally.detectors.truncate(3) }
  tallies
}

test "a removed detector's hits make no difference" (steps: Steps) {
  var with_hits = tiny_night(), without_hits = tiny_night()
  for step in steps {
    if step is :toggle(3) { continue }
    with_hits.take_step(step)
    with_hits.update()
    if step is not :run(3, _, _, _) | :hit(3, _) { without_hits.take_step(step) }
  }

  with_hits.toggle(3)
  without_hits.toggle(3)
  with_hits.update()
  without_hits.update()
  expect with_hits.log == without_hits.log and with_hits.extent == without_hits.extent
  expect with_hits.without_last_row() == without_hits.without_last_row()
  expect with_hits.verdicts == without_hits.verdicts
}

test "a batch of readings changes each interval that it's about, and no other" {
  var night = tiny_night()
  for id in 0..2 { night.take_step(:run(id, 0, 39, 1)) }
  night.update()
  night.add_readings([
    Reading { time: 3 * second, hpa: 648.0 },
    Reading { time: second, hpa: 640.0 },
  ])
  night.update()
  expect night.tallies.map(tally => tally.hpa) == [none, 640.0, 640.0, 648.0]
}

// A whole night as NOTES.md describes it, a tenth of a second at a time. It shares no code with the
// panel. `fired` has, for each detector, whether it had a hit at each tenth.
data Model {
  setup: Setup,
  fired: [[Bool; 170]; 4] = [[false; 170]; 4],
  is_kept: [Bool; 4] = [true; 4],
}

data Interval { from: Int, live_time: Int, showers: Int, is_judged: Bool }

fn Model.take_step(edit self, step: Step) {
  match step {
    :run(id, one, other, gap) => for at in min(one, other)..=max(one, other) {
      if (at - min(one, other)) % gap == 0 { @fired[id][at] = true }
    }
    :hit(id, at) => @fired[id][at] = true
    :reading(_) => {}
    :toggle(id) => @is_kept[id] = not @is_kept[id]
  }
}

// For each detector that isn't removed, whether it was working at each tenth.
fn Model.working(self) -> List<[Bool; 170]> {
  var all = List<[Bool; 170]>()
  for id, fired in @fired {
    var working = [false; 170]
    for from in 0..150 {
      for to in from..=from + @setup.silence {
        if fired[from] and fired[to] {
          for at in from..to { working[at] = true }
        }
      }
    }

    if @is_kept[id] { all.push(working) }
  }

  all
}

fn Model.showers(self, from: Int, to: Int) -> List<(Int, List<Int>)> {
  var found = List<(Int, List<Int>)>(), at = from
  while at < to {
    ids = [0, 1, 2, 3].filter(
      id => @is_kept[id] and @fired[id][at..at + @setup.window + 1].has(true)
    )
    if ids.size >= @setup.needed and ids.any(id => @fired[id][at]) {
      found.push((at, ids))
      at += @setup.window
    }

    at += 1
  }

  found
}

fn Model.night(self) -> (List<(Int, List<Int>)>, List<Interval>) {
  working = @working()
  starts = working.filter_map(tenths => tenths.find(true)).sorted()
  ends = working.filter_map(tenths => tenths.find_last_where(it => it)).sorted().reversed()
  if starts.size < 2 { return ([], []) }
  (first, latest) = (starts[1] / 10, ends[1] + 1)
  found = @showers(10 * first, 10 * (latest / 10 + 1))

  var intervals = List<Interval>()
  for from in 10 * first..=latest by 10 {
    if not working.any(tenths => tenths[from..from + 10].has(true)) { continue }
    live =
      List.filled_by(10, n => from + n).filter(at => working.count(it => it[at]) >= @setup.needed)
    intervals.push(Interval {
      from,
      live_time: live.size,
      showers: found.count(shower => live.has(shower.0)),
      is_judged: from + 10 + max(@setup.silence, @setup.window) <= latest,
    })
  }

  (found, intervals)
}

fn Night.in_tenths(self) -> (List<(Int, List<Int>)>, List<Interval>) {
  tenth = second / 10
  found = @log.showers.map(it => (it.start / tenth, it.detectors.map(id => Int(id)).sorted()))
  intervals = List.filled_by(@tallies.size, at => Interval {
    from: @tallies[at].from / tenth,
    live_time: @tallies[at].live_time / tenth,
    showers: @tallies[at].showers,
    is_judged: @verdicts[at].sky is not :counting,
  })

  (found, intervals)
}

// Generated lists of steps are mostly too short and too early to make a night.
fn random_step(edit rng: random.Rng) -> Step {
  (id, at) = (rng.below(4), rng.below(150))
  match rng.below(8) {
    0 => :toggle(id)
    1 => :reading(at)
    2 | 3 => :hit(id, at)
    else => :run(id, at, min(at + rng.below(60), 149), 1 + rng.below(5))
  }
}

test "after every step, the night is what a plain model and a new panel make of it" (seed: u32) {
  setup = each(Setup {}, Setup { window: 6, silence: 2 }, Setup { silence: 5, needed: 3 })
  var rng = random.new(seed), night = tiny_night(setup), model = Model { setup }
  var unread = tiny_night(setup)
  for _ in 0..24 {
    step = random_step(edit rng)
    model.take_step(step)
    unread.take_step(step)
    night.take_step(step)
    night.update()
    expect night.in_tenths() == model.night()

    var opened_now = copy unread
    opened_now.update()
    expect night == opened_now
  }
}

test "a fault is reported until fewer than ten of the last 360 intervals are free of it" {
  var night = tiny_night()
  for id in 0..3 { night.add_hits(id, tenths(List.filled_by(2600, n => 3 * n))) }
  night.add_hits(3, List.filled_by(400 * 100, n => Time(n * second / 100)))
  night.add_hits(3, List.filled_by(380 * 300, n => Time(400 * second + n * second / 300)))
  night.update()
  expect night.verdicts.count(verdict => verdict.checkups.get(3)?.health == :noisy) == 351
  expect night.verdicts[751..762].map(verdict => verdict.checkups[3].health)
    == List.filled(5, Health.suspect) + List.filled(5, Health.learning) + [Health.ok]
}

// A plain model of the present, for hits at whole seconds and a silence of two. It's apart from the
// model above, whose nights are too short for a break. It shares no code with the panel.
fn seconds_worked(fired: Set<Int>) -> List<Int> {
  var worked = Set<Int>()
  for at in fired {
    if fired.has(at + 1) { worked.add(at) }
    if fired.has(at + 2) { worked.extend([at, at + 1]) }
  }

  worked.keys().sorted()
}

// Those that come before any break of over an hour that has had less than a minute's work since.
fn seconds_that_count(worked: [Int]) -> [Int] {
  for at in 1..worked.size {
    if worked[at] - (worked[at - 1] + 1) > 3600 and worked.size - at < 60 { return worked[..at] }
  }

  worked
}

// Each detector's spells of a hit every second. Their lengths and the breaks are near the limits.
fn random_spells(edit rng: random.Rng) -> List<(Int, List<Int>)> {
  var spells = List<(Int, List<Int>)>()
  for id in 0..4 {
    var at = rng.below(100)
    for _ in 0..=rng.below(4) {
      length = [0, 1, 1, 29, 30, 59, 60, 61][rng.below(8)]
      spells.push((id, List.filled_by(length + 1, n => at + n)))
      at += length + [2, 3, 1800, 3600, 3601, 3601, 30 * 86_400][rng.below(7)]
    }
  }

  rng.shuffle(edit spells)
  spells
}

test "whatever the breaks, and in any order, the present is where a plain model has it" (
  seed: u32,
) {
  var rng = random.new(seed), night = Night.new(peak), unread = copy night
  var fired = List.filled(4, Set<Int>())
  for (id, seconds) in random_spells(edit rng) {
    fired[id].extend(seconds)
    arrived = seconds.map(at => Time(at * second))
    night.add_hits(id, arrived)
    unread.add_hits(id, arrived)
    if rng.chance(0.15) {
      night.toggle(id)
      unread.toggle(id)
    }

    night.update()
    worked = fired.map(it => seconds_worked(it))
    ends =
      night.kept.filter_map(kept => seconds_that_count(worked[kept]).last()).sorted().reversed()
    expect night.extent?.latest == ends.get(1).map(last => (last + 1) * second)
    for other, own in worked {
      is_beyond = own.last() is some(last) and ends.get(1) is some(present) and last > present + 2
      expect night.is_ahead(other)
        == (night.kept.has(other) and seconds_that_count(own) != own and is_beyond)
    }

    var opened_now = copy unread
    opened_now.update()
    expect night == opened_now
  }
}

test "a detector that returns after a long break is ahead from just over a silence beyond" {
  var night = Night.new(peak)
  for id in 0..2 {
    night.add_hits(id, List.filled_by(4001, n => Time(n * second)))
  }

  (last, is_ahead) = each((4002 * second, false), (4002 * second + 1, true))
  night.add_hits(2, [0, second, 4001 * second, last])
  night.update()
  expect night.extent?.latest == 4000 * second and night.is_ahead(2) == is_ahead
}
