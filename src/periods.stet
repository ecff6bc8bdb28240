// Finds unusual periods, which are runs of intervals with the same thing to report.
import ./health { Health }
import ./night { Night }
import ./station { DetectorId }
import ./statistics { Direction }
import ./verdict { Verdict }

// From `from` up to, but not including, `to`. Both are edges of intervals.
pub data Period { from: Int, to: Int } where from < to

// A detector that fails during a change in the sky doesn't cut that period in two.
type Story = rates(Direction) | faults(List<(DetectorId, Health)>)

fn story_at(night: Night, at: Size) -> Story? {
  verdict = night.verdicts[at]
  if verdict.shown_sky() is :changed(direction, _) | :unclear(direction, _) {
    return :rates(direction)
  }

  faults = verdict.faults()
  if faults.is_empty() { none } else { :faults(faults) }
}

// Whether this interval carries on an unusual period from the one just before it.
fn continues(night: Night, at: Size) -> Bool {
  0 < at < night.tallies.size
    and night.tallies[at - 1].to == night.tallies[at].from
    and story_at(night, at) is some(story)
    and story_at(night, at - 1) == story
}

// The position of each unusual period's first interval.
pub fn starts(night: Night) -> List<Size> {
  List
    .filled_by(night.tallies.size, at => Size(at))
    .filter(at => story_at(night, at) is not none and not continues(night, at))
}

// The unusual period that an interval is part of, or else just that interval. One that begins with
// a span's verdict is taken from the start of that span, to catch the onset.
pub fn around(night: Night, at: Size) -> Period {
  var first = at, last = at
  while continues(night, first) { first -= 1 }
  while continues(night, last + 1) { last += 1 }
  from = onset(night.verdicts[first]) else night.tallies[first].from
  Period { from, to: night.tallies[last].to }
}

// The start of the span, if any, that an interval's story comes from.
fn onset(verdict: Verdict) -> Int? {
  if verdict.shown_sky() is :changed(_, _) | :unclear(_, _) { return verdict.shown_span()?.from }
  drifting = verdict.faults().filter(((_, health)) => health is :drifting)
  verdict.spans.first_where(span => drifting.any(((id, _)) => span.finds_drifting(id)))?.from
}
