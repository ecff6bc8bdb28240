// Why adding up stretches gives what a look at every nanosecond would.
part of uptime

// The live stretches cover just the live nanoseconds, and each of them once.
pub proof fn live_stretches_are_the_live_time(
  detectors: [HitTimes],
  kept: [DetectorId],
  silence: Int,
  needed: Int,
  from: Int,
  to: Int,
  all: [Stretch],
  live: [Stretch],
) {
  require tile(all, from, to), every stretch in all { is_accurate(stretch, detectors, silence) }
  require are_live_parts(live, all, kept, needed)
  claim live.sum(stretch => stretch.to - stretch.from)
    == range_list(from, to).count(at => is_live(detectors, kept, silence, needed, at))
  claim every at: Int {
    live.any(stretch => stretch.from <= at < stretch.to)
      == (from <= at < to and is_live(detectors, kept, silence, needed, at))
  }

  prove every stretch in all, at in stretch.from..stretch.to {
    (stretch.working.count(id => kept.has(id)) >= needed)
      == is_live(detectors, kept, silence, needed, at)
  } by {
    lists_those_working(stretch, detectors, kept, silence, needed, at)
  }

  lengths_add_up(
    all,
    from,
    to,
    stretch => stretch.working.count(id => kept.has(id)) >= needed,
    at => is_live(detectors, kept, silence, needed, at),
  )
  same_spans(live, all.filter(stretch => stretch.working.count(id => kept.has(id)) >= needed))
  tiles_cover(all, from, to)
}

// The stretches that list a detector add up to the time for which it was working.
pub proof fn listed_stretches_are_the_working_time(
  detectors: [HitTimes],
  id: DetectorId,
  silence: Int,
  from: Int,
  to: Int,
  all: [Stretch],
) {
  require id < detectors.size
  require tile(all, from, to), every stretch in all { is_accurate(stretch, detectors, silence) }
  claim all.filter(stretch => stretch.working.has(id)).sum(stretch => stretch.to - stretch.from)
    == range_list(from, to).count(at => is_working(detectors[id], silence, at))

  detector = detectors[id]
  lengths_add_up(
    all,
    from,
    to,
    stretch => stretch.working.has(id),
    at => is_working(detector, silence, at),
  )
}

proof fn lists_those_working(
  stretch: Stretch,
  detectors: [HitTimes],
  kept: [DetectorId],
  silence: Int,
  needed: Int,
  at: Int,
) {
  require is_accurate(stretch, detectors, silence), stretch.from <= at < stretch.to
  claim (stretch.working.count(id => kept.has(id)) >= needed)
    == is_live(detectors, kept, silence, needed, at)

  counts_members(stretch.working, kept, detectors.size)
}

proof fn counts_members(ids: [DetectorId], kept: [DetectorId], limit: Size) {
  require every id in ids { id < limit }
  require every i in 1..ids.size { ids[i - 1] < ids[i] }
  claim ids.count(id => kept.has(id))
    == range_list(0, limit).count(id => ids.has(id) and kept.has(id))
  decreases ids.size

  if ids.last() is some(last) {
    rest = ids[..ids.size - 1]
    counts_members(rest, kept, limit)
    count_differs_at(
      range_list(0, limit),
      last,
      id => ids.has(id) and kept.has(id),
      id => rest.has(id) and kept.has(id),
    )
  }
}

proof fn same_spans(one: [Stretch], other: [Stretch]) {
  require one.size == other.size
  require every i in 0..one.size { one[i].from == other[i].from and one[i].to == other[i].to }
  claim one.sum(stretch => stretch.to - stretch.from)
    == other.sum(stretch => stretch.to - stretch.from)
}

proof fn tiles_cover(all: [Stretch], from: Int, to: Int) {
  require tile(all, from, to)
  claim every stretch in all { from <= stretch.from and stretch.to <= to }
  claim every at in from..to {
    any stretch in all { stretch.from <= at < stretch.to }
  }

  decreases all.size

  if all.size > 1 {
    tiles_cover(all[..all.size - 1], from, all[all.size - 1].from)
  }
}

proof fn lengths_add_up(
  all: [Stretch],
  from: Int,
  to: Int,
  is_chosen: fn(Stretch) -> Bool,
  is_counted: fn(Int) -> Bool,
) {
  require tile(all, from, to)
  require every stretch in all, at in stretch.from..stretch.to {
    is_chosen(stretch) == is_counted(at)
  }

  claim all.filter(is_chosen).sum(stretch => stretch.to - stretch.from)
    == range_list(from, to).count(is_counted)
  decreases all.size

  last = all[all.size - 1]
  tiles_cover(all, from, to)
  if all.size > 1 {
    lengths_add_up(all[..all.size - 1], from, last.from, is_chosen, is_counted)
  }

  prove range_list(last.from, to).count(is_counted)
    == if is_chosen(last) { to - last.from } else { 0 }
}

// A detector that was working still is with any hits added, or any taken away that aren't near.
pub proof fn only_near_hits_matter(one: HitTimes, other: HitTimes, silence: Int, at: Int) {
  require every time in one.times {
    if at - silence <= time <= at + silence { other.times.has(time) }
  }

  claim if is_working(one, silence, at) { is_working(other, silence, at) }
}
