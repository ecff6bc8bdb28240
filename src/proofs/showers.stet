// Lemmas about the search for showers.
part of showers

// If a window's hits are all at positions from `low` up to `high`, that limits its detectors.
proof fn no_more_detectors_than_hits(hits: [Hit], rule: Rule, start: Int, low: Int, high: Int) {
  require 0 <= low <= high <= hits.size
  require every i, hit in hits {
    if start <= hit.time <= start + rule.window { low <= i < high }
  }

  claim fired(hits, start, start + rule.window).size <= high - low

  detectors = hits[low..high].map(hit => hit.detector)
  prove every i in low..high { detectors[i - low] == hits[i].detector }
  pigeonhole(fired(hits, start, start + rule.window), id => id, detectors)
}
