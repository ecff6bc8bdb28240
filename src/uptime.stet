// Works out when each detector was working, and when enough of them were.
//
// A detector is working from one of its hits up to the next, if they're at most `silence` apart.
part proofs/uptime

import ./hits { HitTimes }
import ./station { DetectorId }
import ./times { Time, minute }

pub spec fn is_working(detector: HitTimes, silence: Int, at: Int) -> Bool {
  any i in 1..detector.times.size {
    detector.times[i - 1] <= at < detector.times[i]
      and detector.times[i] - detector.times[i - 1] <= silence
  }
}

// Whether at least `needed` of the `kept` detectors were working at this nanosecond.
pub spec fn is_live(
  detectors: [HitTimes],
  kept: [DetectorId],
  silence: Int,
  needed: Int,
  at: Int,
) -> Bool {
  range_list(0, detectors.size).count(id => {
    kept.has(id) and detectors.get(id) is some(detector) and is_working(detector, silence, at)
  }) >= needed
}

// A detector's state, which doesn't change before `until`.
data State { is_working: Bool, until: Int }

spec fn holds_from(state: State, detector: HitTimes, silence: Int, from: Int) -> Bool {
  every at in from..state.until { is_working(detector, silence, at) == state.is_working }
}

// Looks no further ahead than `limit`.
fn state_at(detector: HitTimes, silence: Int, at: Int, limit: Int) -> State {
  proved require at < limit
  claim at < result.until <= limit and holds_from(result, detector, silence, at)

  times = detector.times[..]
  var next = times.partition_point(time => time <= at)
  if next == times.size { return State { is_working: false, until: limit } }
  if next == 0 or times[next] - times[next - 1] > silence {
    return State { is_working: false, until: min(times[next], limit) }
  }

  while times[next] < limit and next + 1 < times.size and times[next + 1] - times[next] <= silence {
    next += 1
  }

  State { is_working: true, until: min(times[next], limit) }
}

// A span of time in which no detector started or stopped working.
pub data Stretch { from: Int, to: Int, working: List<DetectorId> }

pub fn Stretch.length(self) -> Int { @to - @from }

// The stretch lists, once each, just the detectors that were working at every moment of it. The
// others were working at none.
spec fn is_accurate(stretch: Stretch, detectors: [HitTimes], silence: Int) -> Bool {
  stretch.from < stretch.to
    and (every i in 1..stretch.working.size { stretch.working[i - 1] < stretch.working[i] })
    and (every id in stretch.working { id < detectors.size })
    and every id, detector in detectors, at in stretch.from..stretch.to {
      stretch.working.has(id) == is_working(detector, silence, at)
    }
}

// The stretches cover the time from `from` up to `to` exactly, with no gap and no overlap.
spec fn tile(all: [Stretch], from: Int, to: Int) -> Bool {
  all.size > 0
    and all[0].from == from
    and all[all.size - 1].to == to
    and (every i in 1..all.size { all[i - 1].to == all[i].from })
    and every stretch in all { stretch.from < stretch.to }
}

// Cuts the time from `from` up to `to` into stretches.
pub fn stretches(detectors: [HitTimes], silence: Int, from: Int, to: Int) -> List<Stretch> {
  require from < to
  claim tile(result, from, to)
  claim every stretch in result { is_accurate(stretch, detectors, silence) }

  var states = List.filled(detectors.size, State { is_working: false, until: from })
  var found = List<Stretch>(), at = from
  while at < to {
    invariant if found.is_empty() { at == from } else { tile(found, from, at) }

    stretch = next_stretch(detectors, silence, edit states, at, to)
    at = stretch.to
    found.push(stretch)
  }

  found
}

// `states` remembers how far each detector has been looked at, so that its hits are read just once.
fn next_stretch(
  detectors: [HitTimes],
  silence: Int,
  edit states: List<State>,
  from: Int,
  limit: Int,
) -> Stretch {
  proved require from < limit and states.size == detectors.size
  proved require every id, state in states { holds_from(state, detectors[id], silence, from) }
  claim states.size == detectors.size
  claim every id, state in states { holds_from(state, detectors[id], silence, from) }
  claim result.from == from and result.to <= limit and is_accurate(result, detectors, silence)

  var to = limit, working = List<DetectorId>()
  for id, detector in detectors {
    // The stretch ends no later than the first change among the detectors so far.
    invariant every other in 0..id {
      to <= states[other].until and working.has(other) == states[other].is_working
    }

    if states[id].until <= from { states[id] = state_at(detector, silence, from, limit) }
    if states[id].is_working { working.push(id) }
    to = min(to, states[id].until)
  }

  Stretch { from, to, working }
}

// The stretches in which at least `needed` of the `kept` detectors were working. Each lists just
// those detectors.
pub fn live_stretches(all: [Stretch], kept: [DetectorId], needed: Int) -> List<Stretch> {
  claim are_live_parts(result, all, kept, needed)

  all
    .filter(stretch => stretch.working.count(id => kept.has(id)) >= needed)
    .map(stretch => Stretch { ..stretch, working: stretch.working.filter(id => kept.has(id)) })
}

// `live` has each of the stretches in which enough were working, once and in order, and no other.
spec fn are_live_parts(live: [Stretch], all: [Stretch], kept: [DetectorId], needed: Int) -> Bool {
  enough = all.filter(stretch => stretch.working.count(id => kept.has(id)) >= needed)
  live.size == enough.size and every i in 0..live.size {
    live[i].from == enough[i].from
      and live[i].to == enough[i].to
      and live[i].working == enough[i].working.filter(id => kept.has(id))
  }
}

pub fn total_length(all: [Stretch]) -> Int {
  claim result == all.sum(stretch => stretch.to - stretch.from)

  all.sum(stretch => stretch.length())
}

// A longer break may be a jump in the detector's clock, so the hits after one aren't trusted until
// it has worked for `probation` since.
const max_break = 60 * minute
const probation = minute

// When a detector first started working, and when it last stopped. If it has worked since `to`, in
// hits that aren't trusted yet, `untrusted_to` is the last of those.
pub data Life { from: Time, to: Time, untrusted_to: Time? }

// None if it has never worked.
pub fn working_life(detector: HitTimes, silence: Int) -> Life? {
  times = detector.times[..]
  var first = 1, last = times.size - 1
  while first <= last and times[first] - times[first - 1] > silence { first += 1 }
  while first <= last and times[last] - times[last - 1] > silence { last -= 1 }
  if first > last { return none }

  // Goes back through its last minute of work, to the earliest break in that.
  var to = times[last], resumed = times[last], worked = 0
  for at in reverse first..last + 1 {
    gap = times[at] - times[at - 1]
    if gap > silence { continue }
    if resumed - times[at] > max_break { to = times[at] }
    resumed = times[at - 1]
    worked += gap
    if worked >= probation { break }
  }

  Life {
    from: times[first - 1],
    to,
    untrusted_to: if to < times[last] { times[last] } else { none },
  }
}
