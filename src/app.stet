// The state of the panel, and what the observer can do to it. There are no ports here, so the
// caller says what time it is, as the time since the panel opened.
import ./messages { Messages }
import ./night { Night }
import ./periods { Period }
import ./showers { Shower }
import ./station { DetectorId }
import ./times

// How long the files can stand still, beyond the station's silence, before the panel says so.
const stall_time = 3s

const flash_time = 400ms

// How long before the newest shower one can be, and still flash when a late file brings it.
const max_lateness = 5 * times.minute

pub data App {
  night: Night,
  // What's wrong with the files, or none before they've been read.
  file_problems: List<Text>? = none,
  selected: DetectorId = 0,
  // The start of the interval that's being looked at, or none to follow the latest. It's a time and
  // not a position, since intervals come and go when a detector is removed.
  cursor: Int? = none,
  // The interval that the observer has marked, as one end of a period to save.
  mark: Period? = none,
  messages: Messages = Messages.new(),
  // How many intervals a column of the graph covers.
  zoom: Size = 1,
  // Whether the graph is of the hit rates, and not the showers.
  graphs_hits: Bool = false,
  // The night's latest time, and when that last moved on.
  latest: Int? = none,
  latest_moved_at: Duration = 0s,
  // The showers as they were at the last poll, from `max_lateness` before the newest.
  recent_showers: List<Shower> = [],
  flashed_at: Map<DetectorId, Duration> = Map(),
}

pub fn App.new(take night: Night) -> App { App { night } }

// Call this whenever the files have been read into the night.
pub fn App.note_poll(edit self, take file_problems: List<Text>, now: Duration) {
  // The showers that were in the files when the panel opened are old news.
  if @file_problems is not none { @flash_new_showers(now) }
  @remember_showers()
  @file_problems = file_problems
  if replace(edit @latest, @night.extent?.latest) != @latest { @latest_moved_at = now }
}

// A shower is also new if a file that was behind has added a detector to it.
fn App.flash_new_showers(edit self, now: Duration) {
  for shower in showers_since(@night, @recent_showers.last()) {
    at = @recent_showers.partition_point(known => known.start < shower.start)
    if @recent_showers.get(at) == shower { continue }
    for id in shower.detectors { @flashed_at[id] = now }
  }
}

fn App.remember_showers(edit self) {
  @recent_showers = copy showers_since(@night, @night.log.showers.last())
}

// The showers from `max_lateness` before this one on, or else all of them.
fn showers_since(night: Night, newest: read Shower?) -> [Shower] {
  night.log.between((newest?.start else 0) - max_lateness, Int.max_value())
}

// What's wrong with the files, or with what they say.
pub fn App.problems(self) -> List<Text> {
  var problems: List<Text> = @file_problems else []
  skipped = @night.barometer.skipped_count()
  if skipped > 0 {
    count = skipped.with_noun("reading", "readings")
    problems.push("pressure.txt: {count} skipped, over 5 hPa from the recent median")
  }

  ahead = @night.kept.filter(id => @night.is_ahead(id))
  if not ahead.is_empty() {
    names = ahead.map(id => @night.station.detectors[id].name)
    problems.push("Ahead, after a break of over an hour: {names.join(" ")}")
  }

  problems
}

pub fn App.is_lit(self, id: DetectorId, now: Duration) -> Bool {
  @flashed_at.get(id) is some(at) and now < at + flash_time
}

// How long it is since new hits came from more than one detector, if that's too long.
pub fn App.stalled_for(self, now: Duration) -> Duration? {
  waited = now - @latest_moved_at
  if waited >= stall_time + Duration.from_ms(@night.station.silence_ms) { waited } else { none }
}

// Removes the selected detector, or puts it back.
pub fn App.toggle_selected(edit self) {
  @night.toggle(@selected)
  @night.update()
  @remember_showers()
  @flashed_at.clear()
}

// The position of the interval that the screen describes. With no cursor, it's the latest that has
// been judged, if any has.
pub fn App.shown(self) -> Size? {
  last = try Size.of(@night.tallies.size - 1)
  if @cursor is some(at) { return min(@night.position_of(at), last) }
  @night.verdicts.find_last_where(verdict => verdict.sky is not :counting) else last
}

// Moves by columns of the graph. Moving past the last interval goes back to following.
pub fn App.move_cursor(edit self, columns: Int) {
  target = (@shown() else return) + columns * @zoom
  @cursor = @night.tallies.get(max(target, 0))?.from
}

pub fn App.go_to_next_period(edit self) {
  shown = @shown() else return
  @go_to(periods.starts(@night).first_where(start => start > shown), "Nothing unusual after this")
}

pub fn App.go_to_previous_period(edit self) {
  before = if @cursor is none { @night.tallies.size } else { @shown() else return }
  @go_to(periods.starts(@night).last_where(start => start < before), "Nothing unusual before this")
}

fn App.go_to(edit self, position: Size?, otherwise: Str) {
  if position is some(at) { @cursor = @night.tallies[at].from } else { @messages.notify(otherwise) }
}

pub fn App.toggle_mark(edit self) {
  if @mark.take() is not none {
    @messages.notify("Mark cleared")
    return
  }

  tally = @night.tallies[@shown() else return]
  @mark = Period { from: tally.from, to: tally.to }
  @messages.notify("Marked. Move to the other end of the period, and press s")
}

// From the mark to the interval that's shown, whichever comes first.
pub fn App.marked_period(self) -> Period? {
  mark = try @mark
  tally = @night.tallies[try @shown()]
  Period { from: min(mark.from, tally.from), to: max(mark.to, tally.to) }
}

pub fn App.period_to_save(self) -> Period? {
  @marked_period() else periods.around(@night, try @shown())
}

pub fn App.zoom_in(edit self) { @zoom = max(@zoom / 2, 1) }

// It stops once a single column would hold the night.
pub fn App.zoom_out(edit self) {
  if @zoom < @night.tallies.size { @zoom *= 2 }
}
