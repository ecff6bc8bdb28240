// Everything that the files have said so far, and what has been worked out from it.
//
// Files are written at their own pace, so a hit can arrive after its interval has been counted.
// Rather than wait for it or drop it, the night is worked out again from that interval on.
import ./hits { Hit, HitTimes, was_read }
import ./pressure { Barometer, Reading }
import ./showers { Rule, Shower, ShowerLog }
import ./sky { History, Verdict }
import ./station { DetectorId, Station }
import ./tally { Tally }
import ./times { Time }
import ./uptime

// How many earlier intervals an interval is compared with.
const max_history = 360

// The part of the record that's worked out. `latest` is the panel's idea of the present.
pub data Extent { from: Int, latest: Int }

pub type Night {
  pub readonly station: Station,
  pub readonly detectors: List<HitTimes>,
  barometer: Barometer,
  // The detectors that haven't been removed, in order.
  pub readonly kept: List<DetectorId>,
  pub readonly extent: Extent? = none,
  pub readonly log: ShowerLog,
  // One of each for every interval, in order. An interval in which no detector worked is left out.
  pub readonly tallies: List<Tally> = [],
  pub readonly verdicts: List<Verdict> = [],
  // The earliest time that has been affected since the last update.
  stale_from: Int? = none,
}
  claim @tallies.size == @verdicts.size
  claim @log.rule == Rule.of(@station)
  // Each of a shower's detectors had a hit during it, and hasn't been removed.
  claim every shower in @log.showers, id in shower.detectors {
    @kept.has(id) and had_hit_during(@detectors, id, shower)
  }

spec fn had_hit_during(detectors: [HitTimes], id: DetectorId, shower: Shower) -> Bool {
  id < detectors.size and any time in detectors[id].times { shower.start <= time <= shower.end }
}

pub fn Night.new(station: Station) -> Night {
  Night {
    station,
    detectors: List.filled(station.detectors.size, HitTimes.new()),
    barometer: Barometer.new(),
    kept: List.filled_by(station.detectors.size, id => Size(id)),
    log: ShowerLog.new(Rule.of(station)),
  }
}

// After this or either of the next two, call `update`.
pub fn Night.add_hits(edit self, id: DetectorId, arrived: [Time]) {
  // The hits go to that detector and no other, even if it has been removed.
  claim @kept == old @kept and every hit: Hit {
    was_read(@detectors, hit)
      == (was_read(old @detectors, hit) or (hit.detector == id and arrived.has(hit.time)))
  }

  if arrived.is_empty() { return }
  @detectors[id].add(arrived)

  // A hit from before the night can only matter by moving the night's start, which every update
  // looks for. So a clock that has gone back to 1970 doesn't have the whole night redone each time.
  start = @extent?.from else 0
  relevant = arrived.filter(time => time + @reach() >= start)
  @mark_stale((relevant.min() else Int.max_value()) - @reach())
}

pub fn Night.add_readings(edit self, arrived: [Reading]) {
  @mark_stale(arrived.map(reading => reading.time).min() else return)
  @barometer.add(arrived)
}

// Removes a detector from the whole night, or puts it back.
pub fn Night.toggle(edit self, id: DetectorId) {
  require id < @detectors.size
  claim every other: DetectorId {
    @kept.has(other) == ((old @kept).has(other) != (other == id))
  }

  claim @detectors == old @detectors

  @forget_from(0)
  if @kept.has(id) { @kept.retain(other => other != id) } else { @kept = (@kept + [id]).sorted() }
  @mark_stale(0)
}

fn Night.mark_stale(edit self, from: Int) { @stale_from = min(@stale_from else from, from) }

// How far away in time a hit can make a difference, to a shower or to who was working.
fn Night.reach(self) -> Int { max(@station.silence(), @station.window_ns) }

fn Night.interval_start(self, at: Int) -> Int { at - at.floor_mod(@station.interval()) }

// Brings the showers, the tallies and the verdicts up to date.
pub fn Night.update(edit self) {
  claim @kept == old @kept and @detectors == old @detectors

  stale_from = @stale_from.take() else return
  before = replace(edit @extent, @find_extent())
  extent = @extent else return @forget_from(0)

  var from = extent.from
  if before is some(earlier) and earlier.from == extent.from {
    unfinished_from = min(earlier.latest, extent.latest) - @reach()
    from = max(from, @interval_start(min(stale_from, unfinished_from)))
    @forget_from(from)
  } else {
    @forget_from(0)
  }

  while @next_interval_with_hits(from) is some(start) and start <= extent.latest {
    @work_out(start, extent.latest)
    from = start + @station.interval()
  }
}

// The night runs from when a second detector started working until the last but one stopped, so
// that one detector with a wrong clock can't carry the panel off to another year.
fn Night.find_extent(self) -> Extent? {
  lives = @kept.filter_map(id => uptime.working_life(@detectors[id], @station.silence()))
  if lives.size < 2 { return none }
  starts = lives.map(life => life.0).sorted()
  ends = lives.map(life => life.1).sorted()
  Extent { from: @interval_start(starts[1]), latest: ends[ends.size - 2] }
}

// How far behind the others a detector's last hit is, if that's too far for one that's working.
pub fn Night.silent_for(self, id: DetectorId) -> Int? {
  extent = try @extent
  last_hit = @detectors[id].last_before(extent.latest + @station.silence()) else extent.from
  if extent.latest - last_hit > @station.silence() { extent.latest - last_hit } else { none }
}

fn Night.forget_from(edit self, from: Int) {
  @log.forget_from(from)
  count = @position_of(from)
  @tallies.truncate(count)
  @verdicts.truncate(count)
}

// The position of the first interval that starts at `at` or later.
pub fn Night.position_of(self, at: Int) -> Size {
  @tallies.partition_point(tally => tally.from < at)
}

fn Night.next_interval_with_hits(self, from: Int) -> Int? {
  next_hits = @kept.filter_map(id => @detectors[id].first_from(from))
  @interval_start(try next_hits.min())
}

fn Night.work_out(edit self, from: Int, latest: Int) {
  to = from + @station.interval()
  merged = hits.merge(@detectors, @kept, from, to + @station.window_ns)
  @log.search(merged, to)

  hpa = @barometer.during(from, to)
  tally = Tally.count(@station, @detectors, @kept, @log.between(from, to), hpa, from)
  if @kept.all(id => tally.detectors[id].working_time == 0) { return }

  verdict = if to + @reach() <= latest {
    history = History {
      tallies: @tallies.last_items(max_history),
      verdicts: @verdicts.last_items(max_history),
    }

    sky.judge(@station, @kept, tally, merged, history)
  } else {
    Verdict.pending()
  }

  @tallies.push(tally)
  @verdicts.push(verdict)
}
