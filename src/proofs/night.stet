// Why an interval that's been counted stays right as the night changes around it.
part of night

// Hits that are more than a silence away from an interval don't change who was working in it.
proof fn far_hits_change_nothing(
  counted: Tally,
  station: Station,
  before: [HitTimes],
  after: [HitTimes],
  kept: [DetectorId],
  found: [Shower],
  id: DetectorId,
  arrived: [Time],
) {
  require id < before.size and after.size == before.size
  require every other in 0..before.size { other == id or after[other] == before[other] }
  require every time: Time {
    after[id].times.has(time) == (before[id].times.has(time) or arrived.has(time))
  }

  require every time in arrived {
    time + station.silence() < counted.from or time - station.silence() >= counted.to
  }

  require is_counted_right(counted, station, before, kept, found)
  claim is_counted_right(counted, station, after, kept, found)

  prove every at in counted.from..counted.to {
    is_live(station, before, kept, at) == is_live(station, after, kept, at)
  } by {
    uptime.only_near_hits_matter(before[id], after[id], station.silence(), at)
    uptime.only_near_hits_matter(after[id], before[id], station.silence(), at)
  }
}

proof fn later_showers_change_nothing(
  tallies: [Tally],
  station: Station,
  detectors: [HitTimes],
  kept: [DetectorId],
  fewer: [Shower],
  more: [Shower],
  from: Int,
) {
  require more.starts_with(fewer) and every i in fewer.size..more.size { more[i].start >= from }
  require every tally in tallies { tally.to <= from }
  claim every tally in tallies {
    is_counted_right(tally, station, detectors, kept, fewer)
      == is_counted_right(tally, station, detectors, kept, more)
  }
}

proof fn other_showers_are_not_counted(
  all: [Shower],
  between: [Shower],
  station: Station,
  detectors: [HitTimes],
  kept: [DetectorId],
  from: Int,
  to: Int,
) {
  require between == all.filter(shower => from <= shower.start < to)
  claim all.count(
    shower => from <= shower.start < to and is_live(station, detectors, kept, shower.start)
  )
    == between.count(
      shower => from <= shower.start < to and is_live(station, detectors, kept, shower.start)
    )
}
