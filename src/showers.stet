// Finds showers in a merged stream of hits.
//
// The earliest hit that's in no shower opens a window. If enough different detectors fire within
// it, all the hits in the window are one shower. Otherwise the next hit opens a window.
import ./hits { Hit, in_order }
import ./station { DetectorId, MinDetectors, Station, WindowNs }
import ./times { Time }

pub data Rule { window: WindowNs, min_detectors: MinDetectors }

pub fn Rule.of(station: Station) -> Rule {
  Rule { window: station.window_ns, min_detectors: station.min_detectors }
}

// `end` is the last nanosecond of the window.
pub data Shower { start: Time, end: Int, detectors: List<DetectorId> }

pub fn Shower.covers(self, time: Time) -> Bool { @start <= time <= @end }

pub type ShowerLog { pub readonly rule: Rule, pub readonly showers: List<Shower> = [] }
  claim every shower in @showers { follows(shower, @rule) }
  // Each shower is over before the next one starts.
  claim every i in 0..@showers.size, j in i + 1..@showers.size {
    @showers[i].end < @showers[j].start
  }

// A shower is one window long, and has enough different detectors.
spec fn follows(shower: Shower, rule: Rule) -> Bool {
  shower.end == shower.start + rule.window
    and shower.detectors.size >= rule.min_detectors
    and are_different(shower.detectors)
}

spec fn are_different(detectors: [DetectorId]) -> Bool {
  every i in 0..detectors.size, j in i + 1..detectors.size { detectors[i] != detectors[j] }
}

// Each of the shower's detectors really had a hit during it.
spec fn is_borne_out(shower: Shower, hits: [Hit]) -> Bool {
  every detector in shower.detectors {
    any hit in hits {
      hit.detector == detector and shower.start <= hit.time <= shower.end
    }
  }
}

pub proof fn no_hit_is_in_two_showers(log: ShowerLog, hit: Hit) {
  claim every i, one in log.showers, j, other in log.showers {
    if one.covers(hit.time) and other.covers(hit.time) { i == j }
  }
}

pub fn ShowerLog.new(rule: Rule) -> ShowerLog { ShowerLog { rule } }

// Adds the showers that start before `limit`. So that the last of them is whole, `hits` should go
// on for one window past that. A hit that's no later than the log's last shower is passed over.
pub fn ShowerLog.search(edit self, hits: [Hit], limit: Int) {
  proved require in_order(hits)
  claim @rule == old @rule and @showers.starts_with(old @showers)
  claim every i in old @showers.size..@showers.size { is_borne_out(@showers[i], hits) }

  for at, first in hits {
    if first.time >= limit { break }
    if @showers.last() is some(last) and first.time <= last.end { continue }
    if shower_opened_by(hits, at, @rule) is some(shower) { @showers.push(shower) }
  }
}

fn shower_opened_by(hits: [Hit], at: Size, rule: Rule) -> Shower? {
  proved require at < hits.size and in_order(hits)
  claim if result is some(shower) {
    shower.start == hits[at].time and follows(shower, rule) and is_borne_out(shower, hits)
  }

  if not is_crowded(hits, at, rule) { return none }
  start = hits[at].time
  end = start + rule.window
  var detectors = List<DetectorId>()
  for next in at..hits.size {
    if hits[next].time > end { break }
    detectors.push_unique(hits[next].detector)
  }

  if detectors.size < rule.min_detectors { return none }
  Shower { start, end, detectors }
}

// Whether the window that this hit opens has enough hits for a shower, whichever detectors they're
// from. Nearly all hits fail this quick test.
fn is_crowded(hits: [Hit], at: Size, rule: Rule) -> Bool {
  require at < hits.size

  rule.min_detectors <= hits.size - at
    and hits[at + rule.min_detectors - 1].time - hits[at].time <= rule.window
}

// Leaves out hits that can't be in a shower, whichever detectors are later ignored.
pub fn candidates(hits: [Hit], rule: Rule) -> List<Hit> {
  proved require in_order(hits)
  claim in_order(result)

  var kept = List<Hit>(), keep_before = 0
  for at, hit in hits {
    if is_crowded(hits, at, rule) { keep_before = at + rule.min_detectors }
    if at < keep_before { kept.push(hit) }
  }

  kept
}

// The position of the first shower that starts at `at` or later.
fn ShowerLog.position_of(self, at: Int) -> Size {
  @showers.partition_point(shower => shower.start < at)
}

// The showers that start from `from` up to, but not including, `to`.
pub fn ShowerLog.between(self, from: Int, to: Int) -> [Shower] {
  require from <= to

  @showers[@position_of(from)..@position_of(to)]
}

// The start of the one shower, if any, that a hit at this time belongs to.
pub fn ShowerLog.start_of_shower_at(self, time: Time) -> Time? {
  claim every shower in @showers { shower.covers(time) == (result == shower.start) }

  shower = try @showers.get(@position_of(time + 1) - 1)
  if shower.covers(time) { shower.start } else { none }
}

// Forgets the showers that start at `at` or later, so that they can be searched for again.
pub fn ShowerLog.forget_from(edit self, at: Int) {
  claim @rule == old @rule and (old @showers).starts_with(@showers)
  claim every i, shower in old @showers { (i < @showers.size) == (shower.start < at) }

  @showers.truncate(@position_of(at))
}
