// What was found in an interval and in the spans that end with it, and which of that is shown.
import ./health { Checkup, Health }
import ./sample { Sample }
import ./station { DetectorId }
import ./statistics { Direction }

pub type Sky =
  | counting  // The interval isn't over.
  | too_few_detectors
  | too_few_sound  // Enough were working, but faults and stops left too few to compare the showers.
  | too_few_intervals  // Less than half of a span is left to pool.
  | learning
  | steady
  | changed(Direction, Sign)
  | unclear(Direction, Doubt)

// Which rates a change showed in.
pub type Sign = hits | showers

// Why a change can't be put down to the sky.
pub type Doubt = no_pressure | one_detector | faults

// The verdict on the time from `from` up to `to`.
pub data Span {
  from: Int,
  to: Int,
  sky: Sky,
  checkups: List<Checkup>,
  // The rate that a change showed in, as a share of the usual one.
  ratio: F64? = none,
}

pub fn Span.is_unusual_for(self, detector: DetectorId?) -> Bool {
  @sky is :changed(_, _) | :unclear(_, _) or (detector is some(id) and @finds_drifting(id))
}

pub fn Span.finds_drifting(self, id: DetectorId) -> Bool {
  @checkups.get(id)?.health is some(:drifting)
}

// `sky` and `checkups` are of the interval alone.
pub data Verdict {
  sky: Sky,
  checkups: List<Checkup>,
  sample: Sample? = none,
  // Those of the sample's detectors whose showers were compared with earlier ones.
  compared: List<DetectorId> = [],
  // The spans that end with the interval, shortest first.
  spans: List<Span> = [],
}

// The verdict on an interval that isn't over, in which a file that's behind would look silent.
pub fn Verdict.pending() -> Verdict { Verdict { sky: :counting, checkups: [] } }

// Whether it found this detector noisy or weak, or suspects that it is.
pub fn Verdict.distrusts(self, id: DetectorId) -> Bool {
  @checkups.get(id) is some(checkup) and checkup.health.is_distrusted
}

// The span whose verdict is shown in place of the interval's own.
pub fn Verdict.shown_span(self) -> read Span? {
  if @sky is not :steady { return none }
  @spans.first_where(span => span.sky is :changed(_, _))
    else @spans.first_where(span => span.sky is :unclear(_, _))
}

pub fn Verdict.shown_sky(self) -> Sky {
  // A span never hides the interval's own report, and a steady one never hides a span's.
  claim if @sky is not :steady { result == @sky }
  claim result == @sky or @spans.any(span => span.sky == result)
  claim if @sky is :steady {
    (result is :changed(_, _)) == @spans.any(span => span.sky is :changed(_, _))
      and (result is :steady) == @spans.all(span => span.sky is not :changed(_, _) | :unclear(_, _))
  }

  @shown_span()?.sky else @sky
}

// Each detector's health as it's shown. A fault in the interval itself comes before a drift.
pub fn Verdict.shown_healths(self) -> List<Health> {
  List.filled_by(@checkups.size, id => {
    own = @checkups[id].health
    if not own.is_fault and @spans.any(span => span.finds_drifting(id)) { :drifting } else { own }
  })
}

pub fn Verdict.faults(self) -> List<(DetectorId, Health)> {
  var faults = List<(DetectorId, Health)>()
  for id, health in @shown_healths() {
    if health.is_fault { faults.push((id, health)) }
  }

  faults
}

// Any other detector is shown as removed, has no trend, and isn't in the sample of showers.
pub spec fn Verdict.uses_only(self, kept: [DetectorId]) -> Bool {
  has_only(@checkups, kept)
    and if @sample is some(sample) { sample.detectors.all(id => kept.has(id)) } else { true }
}

pub spec fn has_only(checkups: [Checkup], kept: [DetectorId]) -> Bool {
  every id, checkup in checkups {
    kept.has(id) or (checkup.health is :removed and checkup.trend is :unknown)
  }
}

// If the sky is a change in the hit rates, more than one witness has seen it.
pub spec fn has_a_second_witness(sky: Sky, checkups: [Checkup]) -> Bool {
  :changed(direction, :hits) = sky else return true
  checkups.count(checkup => is_witness(checkup) and checkup.trend == :moved(direction)) >= 2
}

// A witness is a detector that wasn't already faulty, and isn't found to have gone wrong now.
pub spec fn is_witness(checkup: Checkup) -> Bool {
  not checkup.was_faulty and checkup.health is not :suspect | :noisy | :weak | :drifting
}
