// Each detector's hits, and the merge of several detectors' hits into one stream.
import ./station { DetectorId }
import ./times { Time }

pub data Hit { time: Time, detector: DetectorId }

// All of one detector's hits.
pub type HitTimes { pub readonly times: List<Time> = [] }
  // They're in order, and none is there twice.
  claim every i in 0..@times.size, j in i + 1..@times.size { @times[i] < @times[j] }

pub fn HitTimes.new() -> HitTimes { HitTimes {} }

// Takes hits in any order. A time that's already here is the same hit, so it does no harm to read a
// file twice.
pub fn HitTimes.add(edit self, arrived: [Time]) {
  // No hit is lost, and none is made up.
  claim every time: Time {
    @times.has(time) == ((old @times).has(time) or arrived.has(time))
  }

  earliest = arrived.min() else return
  kept = @times.partition_point(time => time < earliest)
  var rest = @times.split_off(kept)
  rest.extend(arrived)
  rest.sort()
  rest.dedup()
  @times.append(rest)
}

// The position of the first hit that's at `at` or later.
fn HitTimes.position_of(self, at: Int) -> Size { @times.partition_point(time => time < at) }

pub fn HitTimes.first_from(self, at: Int) -> Time? {
  claim if result is some(first) { @times.has(first) and first >= at }
  claim every time in @times { time < at or (result is some(first) and first <= time) }

  @times.get(@position_of(at))
}

pub fn HitTimes.last_before(self, at: Int) -> Time? { @times.get(@position_of(at) - 1) }

// The hits from `from` up to, but not including, `to`.
pub fn HitTimes.between(self, from: Int, to: Int) -> [Time] {
  require from <= to
  claim every time: Time { result.has(time) == (@times.has(time) and from <= time < to) }
  claim every i in 0..result.size, j in i + 1..result.size { result[i] < result[j] }

  @times[@position_of(from)..@position_of(to)]
}

pub spec fn in_order(hits: [Hit]) -> Bool {
  every i in 0..hits.size, j in i..hits.size { hits[i].time <= hits[j].time }
}

// The hits that the chosen detectors had.
pub spec fn of_detectors(hits: [Hit], chosen: [DetectorId]) -> [Hit] {
  claim every hit: Hit {
    result.has(hit) == (hits.has(hit) and chosen.has(hit.detector))
  }

  hits.filter(hit => chosen.has(hit.detector))
}

// Whether this hit is in its detector's list.
pub spec fn was_read(detectors: [HitTimes], hit: Hit) -> Bool {
  hit.detector < detectors.size and detectors[hit.detector].times.has(hit.time)
}

// Merges the hits that the `chosen` detectors had from `from` up to `to`.
pub fn merge(detectors: [HitTimes], chosen: [DetectorId], from: Int, to: Int) -> List<Hit> {
  require from <= to
  claim in_order(result)

  // It has just those hits, and has each of them once.
  claim every hit: Hit {
    result.has(hit)
      == (was_read(detectors, hit) and chosen.has(hit.detector) and from <= hit.time < to)
  }

  claim if chosen.all_distinct(id => id) { result.all_distinct(hit => hit) }

  var merged = List<Hit>()
  for done, detector in chosen {
    invariant every hit: Hit {
      merged.has(hit)
        == (was_read(detectors, hit) and chosen[..done].has(hit.detector) and from <= hit.time < to)
    }

    invariant if chosen.all_distinct(id => id) { merged.all_distinct(hit => hit) }

    spec before = merged
    times = detectors[detector].between(from, to)
    for at, time in times {
      invariant every hit: Hit {
        merged.has(hit)
          == (before.has(hit) or (hit.detector == detector and times[..at].has(hit.time)))
      }

      merged.push(Hit { time, detector })
    }
  }

  merged.sort_by_int(hit => hit.time)
  merged
}
