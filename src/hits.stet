// Each detector's hits, and the merge of several detectors' hits into one stream.
import ./station { DetectorId }
import ./times { Time }

pub data Hit { time: Time, detector: DetectorId }

// All of one detector's hits.
pub type HitTimes { pub readonly times: List<Time> = [] }
  // They're in order, and none is there twice.
  claim every i in 0..@times.size, j in i + 1..@times.size { @times[i] < @times[j] }

pub fn HitTimes.new() -> HitTimes { HitTimes {} }

// Takes hits in any order. A time that's already here is the same hit, so it does no harm to read a
// file twice.
pub fn HitTimes.add(edit self, arrived: [Time]) {
  earliest = arrived.min() else return
  kept = @times.partition_point(time => time < earliest)
  var rest = @times.split_off(kept)
  rest.extend(arrived)
  rest.sort()
  rest.dedup()
  @times.append(rest)
}

// The position of the first hit that's at `at` or later.
fn HitTimes.position_of(self, at: Int) -> Size { @times.partition_point(time => time < at) }

pub fn HitTimes.first_from(self, at: Int) -> Time? { @times.get(@position_of(at)) }
pub fn HitTimes.last_before(self, at: Int) -> Time? { @times.get(@position_of(at) - 1) }

// The hits from `from` up to, but not including, `to`.
pub fn HitTimes.between(self, from: Int, to: Int) -> [Time] {
  require from <= to

  @times[@position_of(from)..@position_of(to)]
}

pub spec fn in_order(hits: [Hit]) -> Bool {
  every i in 0..hits.size, j in i..hits.size { hits[i].time <= hits[j].time }
}

// Merges the hits that the `chosen` detectors had from `from` up to `to`.
pub fn merge(detectors: [HitTimes], chosen: [DetectorId], from: Int, to: Int) -> List<Hit> {
  require from <= to
  claim in_order(result)

  var merged = List<Hit>()
  for detector in chosen {
    for time in detectors[detector].between(from, to) { merged.push(Hit { time, detector }) }
  }

  merged.sort_by_int(hit => hit.time)
  merged
}
