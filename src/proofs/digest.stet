// Why groups of hits that are over a window apart can be counted by themselves.
part of digest

// `all` has the hits of both, and no window reaches from an early one to a late one.
spec fn splits(all: [Hit], early: [Hit], late: [Hit], rule: Rule) -> Bool {
  (every hit: Hit { all.has(hit) == (early.has(hit) or late.has(hit)) })
    and every one in early, other in late { one.time + rule.window < other.time }
}

proof fn runs_add_up(early: [Hit], late: [Hit], all: [Hit], rule: Rule, to: Int) {
  require splits(all, early, late, rule)
  claim every chosen: List<DetectorId> {
    showers_seen(all, chosen, rule, to)
      == showers_seen(early, chosen, rule, to) + showers_seen(late, chosen, rule, to)
  } by {
    counts_add_up(
      of_detectors(early, chosen),
      of_detectors(late, chosen),
      of_detectors(all, chosen),
      rule,
      0,
      to,
    )
  }
}

proof fn counts_add_up(early: [Hit], late: [Hit], all: [Hit], rule: Rule, from: Int, to: Int) {
  require splits(all, early, late, rule)
  claim shower_count(all, rule, from, to)
    == shower_count(early, rule, from, to) + shower_count(late, rule, from, to)
  decreases max(to - from, 0)

  if from < to {
    showers.fewer_hits_open_less(early, all, rule, from)
    showers.fewer_hits_open_less(late, all, rule, from)
    if early.any(hit => hit.time == from) {
      showers.fewer_hits_open_less(all, early, rule, from)
      nothing_opens(late, rule, from, from + rule.window + 1, to)
    } else if late.any(hit => hit.time == from) {
      showers.fewer_hits_open_less(all, late, rule, from)
      nothing_opens(early, rule, from, from + rule.window + 1, to)
    }

    if opens(all, rule, from) {
      counts_add_up(early, late, all, rule, from + rule.window + 1, to)
    } else {
      counts_add_up(early, late, all, rule, from + 1, to)
    }
  }
}

proof fn nothing_opens(hits: [Hit], rule: Rule, from: Int, until: Int, to: Int) {
  require from <= until and every at in from..until { not opens(hits, rule, at) }
  claim shower_count(hits, rule, from, to) == shower_count(hits, rule, until, to)
  decreases until - from

  if from < until { nothing_opens(hits, rule, from + 1, until, to) }
}

proof fn a_group_is_one_shower(run: [Hit], group: [DetectorId], rule: Rule, to: Int) {
  require every one in run, other in run { one.time - other.time <= rule.window and one.time < to }
  require group.all_distinct(id => id)
  require every id: DetectorId { group.has(id) == run.any(hit => hit.detector == id) }
  claim every chosen: List<DetectorId> {
    showers_seen(run, chosen, rule, to) == if is_shower(group, chosen, rule) { 1 } else { 0 }
  } by {
    one_window(of_detectors(run, chosen), group.filter(id => chosen.has(id)), rule, 0, to)
  }
}

proof fn one_window(run: [Hit], group: [DetectorId], rule: Rule, from: Int, to: Int) {
  require every one in run, other in run {
    one.time - other.time <= rule.window and from <= one.time < to
  }

  require group.all_distinct(id => id)
  require every id: DetectorId { group.has(id) == run.any(hit => hit.detector == id) }
  claim shower_count(run, rule, from, to) == if group.size >= rule.min_detectors { 1 } else { 0 }
  decreases max(to - from, 0)

  if from < to {
    if not run.any(hit => hit.time == from) {
      one_window(run, group, rule, from + 1, to)
    } else if group.size >= rule.min_detectors {
      pigeonhole(group, id => id, fired(run, from, from + rule.window))
      nothing_opens(run, rule, from + rule.window + 1, max(to, from + rule.window + 1), to)
    } else {
      prove every at in from..to { not opens(run, rule, at) } by {
        pigeonhole(fired(run, at, at + rule.window), id => id, group)
      }
    }
  }
}

proof fn leaving_out(groups: [Group], chosen: [DetectorId], left_out: DetectorId, rule: Rule) {
  require every group in groups { group.all_distinct(id => id) }
  claim groups.count(group => is_shower(group, chosen.filter(id => id != left_out), rule))
    == groups.count(group => is_shower(group, chosen, rule))
      - groups.count(group => rests_on(group, left_out, chosen, rule))
  decreases groups.size

  if groups.last() is some(last) {
    one_fewer(last, chosen, left_out)
    leaving_out(groups[..groups.size - 1], chosen, left_out, rule)
  }
}

proof fn one_fewer(group: [DetectorId], chosen: [DetectorId], left_out: DetectorId) {
  require group.all_distinct(id => id)
  claim group.count(id => chosen.filter(other => other != left_out).has(id))
    == group.count(id => chosen.has(id))
      - if chosen.has(left_out) and group.has(left_out) { 1 } else { 0 }
  decreases group.size

  if group.size > 0 { one_fewer(group[..group.size - 1], chosen, left_out) }
}
