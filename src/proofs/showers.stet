// Lemmas about the search for showers.
part of showers

// If a window's hits are all at positions from `low` up to `high`, that limits its detectors.
proof fn no_more_detectors_than_hits(hits: [Hit], rule: Rule, start: Int, low: Int, high: Int) {
  require 0 <= low <= high <= hits.size
  require every i, hit in hits {
    if start <= hit.time <= start + rule.window { low <= i < high }
  }

  claim fired(hits, start, start + rule.window).size <= high - low

  detectors = hits[low..high].map(hit => hit.detector)
  prove every i in low..high { detectors[i - low] == hits[i].detector }
}

// The hit at `first` is the first of `min_detectors` in a row that fit in one window.
spec fn starts_crowd(hits: [Hit], rule: Rule, first: Int) -> Bool {
  0 <= first <= hits.size - rule.min_detectors
    and hits[first + rule.min_detectors - 1].time - hits[first].time <= rule.window
}

// Each hit in a window with enough detectors is part of such a run.
proof fn is_in_a_crowd(hits: [Hit], rule: Rule, start: Int, at: Int) {
  require in_order(hits), has_enough(hits, rule, start)
  require 0 <= at < hits.size and start <= hits[at].time <= start + rule.window
  claim any first in 0..at + 1 {
    starts_crowd(hits, rule, first) and at < first + rule.min_detectors
  }

  low = hits.find_where(hit => hit.time >= start) else hits.size
  high = hits.find_where(hit => hit.time > start + rule.window) else hits.size
  no_more_detectors_than_hits(hits, rule, start, low, high)
}

// Showers that are all real, don't overlap and miss none are as many as `shower_count` says.
proof fn all_are_counted(showers: [Shower], hits: [Hit], rule: Rule, from: Int, to: Int) {
  require every shower in showers {
    from <= shower.start < to
      and shower.end == shower.start + rule.window
      and opens(hits, rule, shower.start)
  }

  require every i in 0..showers.size, j in i + 1..showers.size { showers[i].end < showers[j].start }
  require every at in from..to {
    if opens(hits, rule, at) {
      any shower in showers { shower.start <= at <= shower.end }
    }
  }

  claim showers.size == shower_count(hits, rule, from, to)
  decreases max(to - from, 0)

  if from < to {
    if opens(hits, rule, from) {
      all_are_counted(showers[1..], hits, rule, from + rule.window + 1, to)
    } else {
      all_are_counted(showers, hits, rule, from + 1, to)
    }
  }
}

// Whichever detectors are chosen, the candidates have as many showers as all the hits do.
pub proof fn candidates_lose_no_shower(
  kept: [Hit],
  hits: [Hit],
  rule: Rule,
  chosen: [DetectorId],
  to: Int,
) {
  require are_candidates(kept, hits, rule)
  claim shower_count(of_detectors(kept, chosen), rule, 0, to)
    == shower_count(of_detectors(hits, chosen), rule, 0, to)

  few = of_detectors(kept, chosen)
  many = of_detectors(hits, chosen)
  prove every at in 0..to { opens(few, rule, at) == opens(many, rule, at) } by {
    fewer_hits_open_less(few, many, rule, at)
    fewer_hits_open_less(many, hits, rule, at)
    if opens(many, rule, at) { fewer_hits_open_less(many, few, rule, at) }
  }
}

pub proof fn fewer_hits_open_less(fewer: [Hit], more: [Hit], rule: Rule, at: Int) {
  require every hit in fewer {
    if at <= hit.time <= at + rule.window { more.has(hit) }
  }

  claim if opens(fewer, rule, at) { opens(more, rule, at) }

  pigeonhole(fired(fewer, at, at + rule.window), id => id, fired(more, at, at + rule.window))
}
