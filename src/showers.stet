// Finds showers in a merged stream of hits.
//
// The earliest hit that's in no shower opens a window. If enough different detectors fire within
// it, all the hits in the window are one shower. Otherwise the next hit opens a window.
part proofs/showers

import ./hits { Hit, in_order, of_detectors }
import ./station { DetectorId, MinDetectors, Station, WindowNs }
import ./times { Time }

pub data Rule { window: WindowNs, min_detectors: MinDetectors }

pub fn Rule.of(station: Station) -> Rule {
  Rule { window: station.window_ns, min_detectors: station.min_detectors }
}

// `end` is the last nanosecond of the window.
pub data Shower { start: Time, end: Int, detectors: List<DetectorId> }

pub fn Shower.covers(self, time: Time) -> Bool { @start <= time <= @end }

pub type ShowerLog { pub readonly rule: Rule, pub readonly showers: List<Shower> = [] }
  claim every shower in @showers { follows(shower, @rule) }
  // Each shower is over before the next one starts.
  claim every i in 0..@showers.size, j in i + 1..@showers.size {
    @showers[i].end < @showers[j].start
  }

// A shower is one window long, and has enough different detectors.
spec fn follows(shower: Shower, rule: Rule) -> Bool {
  shower.end == shower.start + rule.window
    and shower.detectors.size >= rule.min_detectors
    and are_different(shower.detectors)
}

spec fn are_different(detectors: [DetectorId]) -> Bool {
  every i in 0..detectors.size, j in i + 1..detectors.size { detectors[i] != detectors[j] }
}

// The different detectors that have a hit from `start` up to and including `end`.
pub spec fn fired(hits: [Hit], start: Int, end: Int) -> [DetectorId] {
  claim are_different(result)
  claim every id: DetectorId {
    result.has(id) == any hit in hits { hit.detector == id and start <= hit.time <= end }
  }

  last = hits.last() else return []
  before = fired(hits[..hits.size - 1], start, end)
  is_new = start <= last.time <= end and not before.has(last.detector)
  if is_new { before + [last.detector] } else { before }
}

// Whether enough different detectors fire in the window from `start`.
pub spec fn has_enough(hits: [Hit], rule: Rule, start: Int) -> Bool {
  fired(hits, start, start + rule.window).size >= rule.min_detectors
}

// Whether a shower starts at this nanosecond, unless it's part of an earlier one.
pub spec fn opens(hits: [Hit], rule: Rule, at: Int) -> Bool {
  (any hit in hits { hit.time == at }) and has_enough(hits, rule, at)
}

// The shower lists just the detectors that had a hit during it.
spec fn is_borne_out(shower: Shower, hits: [Hit]) -> Bool {
  every id: DetectorId {
    shower.detectors.has(id) == any hit in hits {
      hit.detector == id and shower.start <= hit.time <= shower.end
    }
  }
}

// How many showers start from `from` up to `to`, going a nanosecond at a time.
pub spec fn shower_count(hits: [Hit], rule: Rule, from: Int, to: Int) -> Int {
  claim result >= 0
  decreases max(to - from, 0)

  if from >= to { return 0 }
  if opens(hits, rule, from) {
    1 + shower_count(hits, rule, from + rule.window + 1, to)
  } else {
    shower_count(hits, rule, from + 1, to)
  }
}

pub proof fn no_hit_is_in_two_showers(log: ShowerLog, hit: Hit) {
  claim every i, one in log.showers, j, other in log.showers {
    if one.covers(hit.time) and other.covers(hit.time) { i == j }
  }
}

pub fn ShowerLog.new(rule: Rule) -> ShowerLog { ShowerLog { rule } }

// Adds the showers that start before `limit`. So that the last of them is whole, `hits` should go
// on for one window past that. A hit that's no later than the log's last shower is passed over.
pub fn ShowerLog.search(edit self, hits: [Hit], limit: Int) {
  proved require in_order(hits)
  claim @rule == old @rule and @showers.starts_with(old @showers)
  claim every i in old @showers.size..@showers.size {
    @showers[i].start < limit
      and opens(hits, @rule, @showers[i].start)
      and is_borne_out(@showers[i], hits)
  }

  // No shower is missed.
  claim every hit in hits {
    if hit.time < limit and has_enough(hits, @rule, hit.time) {
      is_accounted_for(hit.time, old @showers, @showers)
    }
  }

  spec earlier = @showers
  for at, first in hits {
    invariant every i in earlier.size..@showers.size {
      @showers[i].start < limit
        and opens(hits, @rule, @showers[i].start)
        and is_borne_out(@showers[i], hits)
        and at > 0
        and @showers[i].start <= hits[at - 1].time
    }

    invariant every i in 0..at {
      if has_enough(hits, @rule, hits[i].time) { is_accounted_for(hits[i].time, earlier, @showers) }
    }

    if first.time >= limit { break }
    if @showers.last() is some(last) and first.time <= last.end { continue }
    if shower_opened_by(hits, at, @rule) is some(shower) { @showers.push(shower) }
  }
}

// A hit at this time is in one of the showers `after` a search, or was passed over by it.
spec fn is_accounted_for(time: Int, before: [Shower], after: [Shower]) -> Bool {
  (before.last() is some(last) and time <= last.end)
    or any shower in after { shower.start <= time <= shower.end }
}

fn shower_opened_by(hits: [Hit], at: Size, rule: Rule) -> Shower? {
  proved require at < hits.size and in_order(hits)
  claim if result is some(shower) {
    shower.start == hits[at].time and follows(shower, rule) and has_enough(hits, rule, shower.start)
  }

  // It doesn't look back at hits of the same nanosecond, which have had their turn.
  claim if at == 0 or hits[at - 1].time < hits[at].time {
    if result is some(shower) {
      is_borne_out(shower, hits)
    } else {
      not has_enough(hits, rule, hits[at].time)
    }
  }

  spec is_first = at == 0 or hits[at - 1].time < hits[at].time
  spec all = fired(hits, hits[at].time, hits[at].time + rule.window)
  if not is_crowded(hits, at, rule) {
    prove if is_first { all.size < rule.min_detectors } by {
      no_more_detectors_than_hits(
        hits,
        rule,
        hits[at].time,
        at,
        min(at + rule.min_detectors - 1, hits.size),
      )
    }

    return none
  }

  start = hits[at].time
  end = start + rule.window
  var detectors = List<DetectorId>()
  for next in at..hits.size {
    invariant are_different(detectors)
    invariant every id in detectors {
      any i in at..next { hits[i].detector == id }
    }

    invariant every i in at..next { hits[i].time <= end and detectors.has(hits[i].detector) }

    if hits[next].time > end { break }
    detectors.push_unique(hits[next].detector)
  }

  proof pigeonhole(detectors, id => id, all)
  prove if is_first { all.size <= detectors.size } by { pigeonhole(all, id => id, detectors) }
  if detectors.size < rule.min_detectors { return none }
  Shower { start, end, detectors }
}

// Whether the window that this hit opens has enough hits for a shower, whichever detectors they're
// from. Nearly all hits fail this quick test.
fn is_crowded(hits: [Hit], at: Size, rule: Rule) -> Bool {
  require at < hits.size

  rule.min_detectors <= hits.size - at
    and hits[at + rule.min_detectors - 1].time - hits[at].time <= rule.window
}

// How many showers start before `limit`.
pub fn count(hits: [Hit], rule: Rule, limit: Int) -> Size {
  proved require in_order(hits)
  claim result == shower_count(hits, rule, 0, limit)

  var log = ShowerLog.new(rule)
  log.search(hits, limit)
  proof all_are_counted(log.showers, hits, rule, 0, limit)
  log.showers.size
}

// `kept` has none but these hits, and has all those of each window in which enough detectors fire.
pub spec fn are_candidates(kept: [Hit], hits: [Hit], rule: Rule) -> Bool {
  (every hit in kept { hits.has(hit) }) and every opener in hits, hit in hits {
    if opener.time <= hit.time <= opener.time + rule.window
        and has_enough(hits, rule, opener.time) {
      kept.has(hit)
    }
  }
}

// Leaves out hits that can't be in a shower, whichever detectors are later ignored.
pub fn candidates(hits: [Hit], rule: Rule) -> List<Hit> {
  proved require in_order(hits)
  claim in_order(result) and are_candidates(result, hits, rule)

  var kept = List<Hit>(), keep_before = 0
  for at, hit in hits {
    invariant every other in kept { hits[..at].has(other) }
    invariant every first in 0..at {
      if starts_crowd(hits, rule, first) { first + rule.min_detectors <= keep_before }
    }

    invariant every first in 0..at, i in first..at {
      if starts_crowd(hits, rule, first) and i < first + rule.min_detectors { kept.has(hits[i]) }
    }

    if is_crowded(hits, at, rule) { keep_before = at + rule.min_detectors }
    if at < keep_before { kept.push(hit) }
  }

  prove every opener in hits, i, hit in hits {
    if opener.time <= hit.time <= opener.time + rule.window
        and has_enough(hits, rule, opener.time) {
      kept.has(hit)
    }
  } by {
    is_in_a_crowd(hits, rule, opener.time, i)
  }

  kept
}

// The position of the first shower that starts at `at` or later.
fn ShowerLog.position_of(self, at: Int) -> Size {
  @showers.partition_point(shower => shower.start < at)
}

// The showers that start from `from` up to, but not including, `to`.
pub fn ShowerLog.between(self, from: Int, to: Int) -> [Shower] {
  require from <= to
  claim result == @showers.filter(shower => from <= shower.start < to)

  @showers[@position_of(from)..@position_of(to)]
}

// The start of the one shower, if any, that a hit at this time belongs to.
pub fn ShowerLog.start_of_shower_at(self, time: Time) -> Time? {
  claim every shower in @showers { shower.covers(time) == (result == shower.start) }

  shower = try @showers.get(@position_of(time + 1) - 1)
  if shower.covers(time) { shower.start } else { none }
}

// Forgets the showers that start at `at` or later, so that they can be searched for again.
pub fn ShowerLog.forget_from(edit self, at: Int) {
  claim @rule == old @rule and (old @showers).starts_with(@showers)
  claim every i, shower in old @showers { (i < @showers.size) == (shower.start < at) }

  @showers.truncate(@position_of(at))
}
