// Everything that the files have said so far, and what has been worked out from it.
//
// Files are written at their own pace, so a hit can arrive after its interval has been counted.
// Rather than wait for it or drop it, the night is worked out again from that interval on.
part proofs/night

import ./history { History, Learned }
import ./hits { Hit, HitTimes, in_order, was_read }
import ./pressure { Barometer, Reading }
import ./showers { Rule, Shower, ShowerLog }
import ./sky
import ./spans { SpanJudge }
import ./station { DetectorId, Station }
import ./tally { Tally, is_live }
import ./times { Time }
import ./uptime
import ./verdict { Span, Verdict, has_a_second_witness, has_only }

// The part of the record that's worked out. `latest` is the panel's idea of the present.
pub data Extent { from: Int, latest: Int }

pub type Night {
  pub readonly station: Station,
  pub readonly detectors: List<HitTimes>,
  pub readonly barometer: Barometer,
  // The detectors that haven't been removed, in order.
  pub readonly kept: List<DetectorId>,
  pub readonly extent: Extent? = none,
  pub readonly log: ShowerLog,
  // One of each for every interval, in order. An interval in which no detector worked is left out.
  pub readonly tallies: List<Tally> = [],
  pub readonly verdicts: List<Verdict> = [],
  // The earliest time that has been affected since the last update.
  stale_from: Int? = none,
}
  claim @tallies.size == @verdicts.size
  claim @log.rule.window == @station.window_ns and @log.rule.min_detectors == @station.min_detectors
  // Each of a shower's detectors had a hit during it, and hasn't been removed.
  claim every shower in @log.showers, id in shower.detectors {
    @kept.has(id) and had_hit_during(@detectors, id, shower)
  }
  // The intervals are whole ones, in order, within the night.
  claim if @extent is some(extent) { extent.from >= 0 }
  claim every tally in @tallies {
    tally.to == tally.from + @station.interval()
      and tally.from.floor_mod(@station.interval()) == 0
      and @extent is some(extent)
      and extent.from <= tally.from
  }
  claim every i in 0..@tallies.size, j in i + 1..@tallies.size {
    @tallies[i].to <= @tallies[j].from
  }
  // Each is counted right for all the hits so far, unless it's waiting for the next update.
  claim every tally in @tallies {
    (@stale_from is some(stale_from) and stale_from < tally.to)
      or is_counted_right(tally, @station, @detectors, @kept, @log.showers)
  }
  // A removed detector has no say in any verdict, and a change in the hit rates is in two or more.
  claim every verdict in @verdicts {
    verdict.uses_only(@kept) and has_a_second_witness(verdict.sky, verdict.checkups)
  }
  claim every verdict in @verdicts, span in verdict.spans {
    has_only(span.checkups, @kept) and has_a_second_witness(span.sky, span.checkups)
  }

// Its live time is when enough detectors were working, and it has just the showers of that time.
spec fn is_counted_right(
  counted: Tally,
  station: Station,
  detectors: [HitTimes],
  kept: [DetectorId],
  found: [Shower],
) -> Bool {
  opaque

  counted.live_time
      == range_list(counted.from, counted.to).count(at => is_live(station, detectors, kept, at))
    and counted.showers == found.count(shower => {
      counted.from <= shower.start < counted.to and is_live(station, detectors, kept, shower.start)
    })
}

spec fn had_hit_during(detectors: [HitTimes], id: DetectorId, shower: Shower) -> Bool {
  id < detectors.size and any time in detectors[id].times { shower.start <= time <= shower.end }
}

pub fn Night.new(station: Station) -> Night {
  Night {
    station,
    detectors: List.filled(station.detectors.size, HitTimes.new()),
    barometer: Barometer.new(),
    kept: List.filled_by(station.detectors.size, id => Size(id)),
    log: ShowerLog.new(Rule.of(station)),
  }
}

// After this or either of the next two, call `update`.
pub fn Night.add_hits(edit self, id: DetectorId, arrived: [Time]) {
  // The hits go to that detector and no other, even if it has been removed.
  claim @kept == old @kept and every hit: Hit {
    was_read(@detectors, hit)
      == (was_read(old @detectors, hit) or (hit.detector == id and arrived.has(hit.time)))
  }

  if arrived.is_empty() { return }

  // A hit from before the night can only matter by moving the night's start, which every update
  // looks for. So a clock that has gone back to 1970 doesn't have the whole night redone each time.
  start = @extent?.from else 0
  relevant = arrived.filter(time => time + @reach() >= start)
  @mark_stale((relevant.min() else Int.max_value()) - @reach())
  spec before = @detectors
  @detectors[id].add(arrived)
  prove every tally in @tallies {
    (@stale_from is some(stale_from) and stale_from < tally.to)
      or is_counted_right(tally, @station, @detectors, @kept, @log.showers)
  } by {
    if not (@stale_from is some(stale_from) and stale_from < tally.to) {
      far_hits_change_nothing(tally, @station, before, @detectors, @kept, @log.showers, id, arrived)
    }
  }
}

pub fn Night.add_readings(edit self, arrived: [Reading]) {
  @mark_stale(arrived.map(reading => reading.time).min() else return)
  @barometer.add(arrived)
}

// Removes a detector from the whole night, or puts it back.
pub fn Night.toggle(edit self, id: DetectorId) {
  require id < @detectors.size
  claim every other: DetectorId {
    @kept.has(other) == ((old @kept).has(other) != (other == id))
  }

  claim @detectors == old @detectors

  @forget_from(0)
  if @kept.has(id) { @kept.retain(other => other != id) } else { @kept = (@kept + [id]).sorted() }
  @mark_stale(0)
}

fn Night.mark_stale(edit self, from: Int) { @stale_from = min(@stale_from else from, from) }

// How far away in time a hit can make a difference, to a shower or to who was working.
fn Night.reach(self) -> Int { max(@station.silence(), @station.window_ns) }

fn Night.interval_start(self, at: Int) -> Int {
  claim result <= at < result + @station.interval() and result.floor_mod(@station.interval()) == 0

  at - at.floor_mod(@station.interval())
}

// Brings the showers, the tallies and the verdicts up to date.
pub fn Night.update(edit self) {
  claim @kept == old @kept and @detectors == old @detectors
  claim @stale_from is none

  stale_from = @stale_from else return
  found = @find_extent()
  var from = 0
  if @extent is some(earlier) and found is some(extent) and earlier.from == extent.from {
    unfinished_from = min(earlier.latest, extent.latest) - @reach()
    from = @interval_start(min(stale_from, unfinished_from))
  }

  @forget_from(from)
  (@extent, @stale_from) = (found, none)
  extent = found else return

  from = max(from, extent.from)
  var span_judges = spans.judges_for(@station)
  while @next_interval_with_hits(from) is some(start) and start <= extent.latest {
    @work_out(start, extent.latest, edit span_judges)
    from = start + @station.interval()
  }
}

// The night runs from when a second detector started working until the last but one stopped, so
// that one detector with a wrong clock can't carry the panel off to another year.
fn Night.find_extent(self) -> Extent? {
  claim if result is some(extent) {
    extent.from >= 0 and extent.from.floor_mod(@station.interval()) == 0
  }

  lives = @kept.filter_map(id => uptime.working_life(@detectors[id], @station.silence()))
  if lives.size < 2 { return none }
  starts = lives.map(life => life.from).sorted()
  ends = lives.map(life => life.to).sorted()
  Extent { from: @interval_start(starts[1]), latest: ends[ends.size - 2] }
}

// Whether a detector has hits, after a long break, that don't move the present yet, and are over a
// silence beyond it.
pub fn Night.is_ahead(self, id: DetectorId) -> Bool {
  extent = @extent else return false
  @kept.has(id)
    and uptime.working_life(@detectors[id], @station.silence())?.untrusted_to is some(last)
    and last > extent.latest + @station.silence()
}

// How far behind the others a detector's last hit is, if that's too far for one that's working.
pub fn Night.silent_for(self, id: DetectorId) -> Int? {
  extent = try @extent
  last_hit = @detectors[id].last_before(extent.latest + @station.silence()) else extent.from
  if extent.latest - last_hit > @station.silence() { extent.latest - last_hit } else { none }
}

// Whether a detector's file has got as far as this time. A stray hit from the future doesn't count.
pub fn Night.has_reached(self, id: DetectorId, at: Int) -> Bool {
  extent = @extent else return false
  @detectors[id].first_from(at) is some(next) and next <= extent.latest + @station.silence()
}

fn Night.forget_from(edit self, from: Int) {
  proved require from.floor_mod(@station.interval()) == 0
  claim every tally in @tallies { tally.to <= from }
  claim every shower in @log.showers { shower.start < from }

  count = @position_of(from)
  @tallies.truncate(count)
  @verdicts.truncate(count)
  @log.forget_from(from)
}

// The position of the first interval that starts at `at` or later.
pub fn Night.position_of(self, at: Int) -> Size {
  @tallies.partition_point(tally => tally.from < at)
}

fn Night.next_interval_with_hits(self, from: Int) -> Int? {
  proved require from.floor_mod(@station.interval()) == 0
  claim if result is some(start) { start >= from and start.floor_mod(@station.interval()) == 0 }

  next_hits = @kept.filter_map(id => @detectors[id].first_from(from))
  @interval_start(try next_hits.min())
}

fn Night.work_out(edit self, from: Int, latest: Int, edit span_judges: [SpanJudge]) {
  proved require from.floor_mod(@station.interval()) == 0
  proved require @extent is some(extent) and extent.from <= from
  proved require every tally in @tallies { tally.to <= from }
  claim every tally in @tallies { tally.to <= from + @station.interval() }

  to = from + @station.interval()
  merged = hits.merge(@detectors, @kept, from, to + @station.window_ns)
  spec before = @log.showers
  @log.search(merged, to)
  proof later_showers_change_nothing(
    @tallies, @station, @detectors, @kept, before, @log.showers, from,
  )

  hpa = @barometer.during(from, to)
  tally = Tally.count(@station, @detectors, @kept, @log.between(from, to), hpa, from)
  prove is_counted_right(tally, @station, @detectors, @kept, @log.showers) by {
    other_showers_are_not_counted(
      @log.showers,
      @log.between(from, to),
      @station,
      @detectors,
      @kept,
      from,
      to,
    )
  }

  if @kept.all(id => tally.detectors[id].working_time == 0) { return }

  verdict = if to + @reach() <= latest {
    @judge(tally, merged, edit span_judges)
  } else {
    Verdict.pending()
  }

  @tallies.push(tally)
  @verdicts.push(verdict)
}

// Judges the interval after the last, and the spans that end with it.
fn Night.judge(self, tally: Tally, merged: [Hit], edit span_judges: [SpanJudge]) -> Verdict {
  proved require in_order(merged)
  claim result.uses_only(@kept) and has_a_second_witness(result.sky, result.checkups)
  claim every span in result.spans {
    has_only(span.checkups, @kept) and has_a_second_witness(span.sky, span.checkups)
  }

  stretches = uptime.stretches(@detectors, @station.silence(), tally.from, tally.to)
  live = uptime.live_stretches(stretches, @kept, @station.min_detectors)
  learned = Learned.new(History.latest(@tallies, @verdicts), @detectors.size)
  var verdict = sky.judge(@station, @kept, tally, live, merged, learned), judged = List<Span>()
  for edit span_judge in span_judges {
    judged.push(span_judge.judge(@station, @kept, learned, spans.Interval { tally, verdict }))
  }

  verdict.spans = judged
  verdict
}
