// An interval's hits, boiled down so that their showers are quick to count for any choice of
// detectors.
//
// Most showers fit in one window, with no other hit near. Whichever detectors are chosen, such a
// group is one shower if enough of them are in it, so only the other hits have to be searched
// again.
part proofs/digest

import ./hits { Hit, in_order, of_detectors }
import ./showers { Rule, fired, opens, shower_count }
import ./station { DetectorId }

// How many showers the chosen detectors saw before `to`. No other detector's hits come into it.
pub spec fn showers_seen(hits: [Hit], chosen: [DetectorId], rule: Rule, to: Int) -> Int {
  shower_count(of_detectors(hits, chosen), rule, 0, to)
}

// The different detectors that fired in a group.
type Group = List<DetectorId>

spec fn is_shower(group: [DetectorId], chosen: [DetectorId], rule: Rule) -> Bool {
  group.count(id => chosen.has(id)) >= rule.min_detectors
}

pub type Digest { rule: Rule, to: Int, groups: List<Group>, tangled: List<Hit> }
  claim in_order(@tangled) and every group in @groups { group.all_distinct(id => id) }

pub spec fn Digest.showers_seen_by(self, chosen: [DetectorId]) -> Int {
  @groups.count(group => is_shower(group, chosen, @rule))
    + showers_seen(@tangled, chosen, @rule, @to)
}

// For the showers that start before `to`.
pub fn Digest.new(hits: [Hit], rule: Rule, to: Int) -> Digest {
  proved require in_order(hits)
  claim every chosen: List<DetectorId> {
    result.showers_seen_by(chosen) == showers_seen(hits, chosen, rule, to)
  }

  var groups = List<Group>(), tangled = List<Hit>(), at = 0
  while at < hits.size {
    invariant 0 <= at <= hits.size and is_break(hits, at, rule)
    invariant in_order(tangled) and every hit in tangled { hits[..at].has(hit) }
    invariant every chosen: List<DetectorId> {
      groups.count(group => is_shower(group, chosen, rule))
          + showers_seen(tangled, chosen, rule, to)
        == showers_seen(hits[..at], chosen, rule, to)
    }

    end = next_break(hits, at, rule)
    run = hits[at..end]
    proof runs_add_up(hits[..at], run, hits[..end], rule, to)
    if hits[end - 1].time - hits[at].time <= rule.window and hits[end - 1].time < to {
      group = detectors_in(run)
      proof a_group_is_one_shower(run, group, rule, to)
      groups.push(group)
    } else {
      spec before = tangled
      tangled.extend(run)
      proof runs_add_up(before, run, tangled, rule, to)
    }

    at = end
  }

  Digest { rule, to, groups, tangled }
}

// No window has both the hit at this position and an earlier one.
spec fn is_break(hits: [Hit], at: Int, rule: Rule) -> Bool {
  if 0 < at < hits.size { hits[at].time - hits[at - 1].time > rule.window } else { true }
}

fn next_break(hits: [Hit], after: Size, rule: Rule) -> Size {
  proved require after < hits.size
  claim after < result <= hits.size and is_break(hits, result, rule)

  var at = after + 1
  while at < hits.size and hits[at].time - hits[at - 1].time <= rule.window { at += 1 }
  at
}

fn detectors_in(run: [Hit]) -> Group {
  claim result.all_distinct(id => id)
  claim every id: DetectorId { result.has(id) == run.any(hit => hit.detector == id) }

  var group = Group()
  for hit in run { group.push_unique(hit.detector) }
  group
}

// The showers that some detectors saw, and how many they'd have seen without each of the station's.
pub data Counts { all: Size, without: List<Size> }

pub spec fn Digest.has_counts(self, counts: Counts, chosen: [DetectorId]) -> Bool {
  counts.all == @showers_seen_by(chosen) and every left_out, count in counts.without {
    count == @showers_seen_by(chosen.filter(id => id != left_out))
  }
}

pub fn Digest.count(self, chosen: [DetectorId]) -> Size {
  claim result == @showers_seen_by(chosen)

  @count_groups(chosen) + @count_tangled(chosen)
}

pub fn Digest.counts(self, station_size: Size, chosen: [DetectorId]) -> Counts {
  claim @has_counts(result, chosen) and result.without.size == station_size

  grouped = @count_groups(chosen)
  lost = @count_losses(station_size, chosen)
  without = List.filled_by(station_size, left_out => {
    proof leaving_out(@groups, chosen, left_out, @rule)
    Size(grouped - lost[left_out] + @count_tangled(chosen.filter(id => id != left_out)))
  })

  Counts { all: grouped + @count_tangled(chosen), without }
}

// Whether the group is a shower with this detector, but has none to spare.
spec fn rests_on(group: [DetectorId], id: Int, chosen: [DetectorId], rule: Rule) -> Bool {
  chosen.has(id) and group.has(id) and group.count(other => chosen.has(other)) == rule.min_detectors
}

// For each of the station's detectors, how many groups would stop being showers without it.
fn Digest.count_losses(self, station_size: Size, chosen: [DetectorId]) -> List<Int> {
  claim result.size == station_size and every id, count in result {
    count == @groups.count(group => rests_on(group, id, chosen, @rule))
  }

  is_chosen = flags(chosen)
  var lost = List.filled(station_size, 0)
  for at, group in @groups {
    invariant lost.size == station_size and every id, count in lost {
      count == @groups[..at].count(earlier => rests_on(earlier, id, chosen, @rule))
    }

    if count_flagged(group, is_chosen) != @rule.min_detectors { continue }
    for id, edit count in lost {
      if group.has(id) and chosen.has(id) { count += 1 }
    }
  }

  lost
}

fn Digest.count_groups(self, chosen: [DetectorId]) -> Size {
  claim result == @groups.count(group => is_shower(group, chosen, @rule))

  is_chosen = flags(chosen)
  @groups.count(group => count_flagged(group, is_chosen) >= @rule.min_detectors)
}

// In a large array, searching `chosen` for each hit would take most of the time.
fn flags(chosen: [DetectorId]) -> List<Bool> {
  claim every id: DetectorId { (result.get(id) == true) == chosen.has(id) }

  List.filled_by((chosen.max() else 0) + 1, id => chosen.has(id))
}

fn count_flagged(group: [DetectorId], is_chosen: [Bool]) -> Size {
  group.count(id => is_chosen.get(id) == true)
}

fn Digest.count_tangled(self, chosen: [DetectorId]) -> Size {
  claim result == showers_seen(@tangled, chosen, @rule, @to)

  showers.count(@tangled.filter(hit => chosen.has(hit.detector)), @rule, @to)
}
