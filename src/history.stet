// What the earlier intervals teach: the usual rates, and which detectors are already faulty.
import ./basis { Basis }
import ./hit_rates { Past }
import ./sample { Sample }
import ./shower_rates { Calm }
import ./station { DetectorId }
import ./tally { Tally }
import ./verdict { Span, Verdict }

// How many earlier intervals an interval is compared with.
const history_length = 360

// The intervals before the one that's being judged, oldest first.
pub data History { tallies: [Tally], verdicts: [Verdict] } where tallies.size == verdicts.size

pub fn History.latest(tallies: [Tally], verdicts: [Verdict]) -> History {
  History {
    tallies: tallies.last_items(history_length),
    verdicts: verdicts.last_items(history_length),
  }
}

// What a history teaches about each of the station's detectors. It's worked out once, for an
// interval and the spans that end with it.
pub type Learned {
  pub readonly history: History,
  pub readonly pasts: List<Past>,
  // The two ways to be already faulty.
  blamed: List<Bool>,
  drifting: List<Bool>,
}
  claim @blamed.size == @pasts.size and @drifting.size == @pasts.size
  claim every id, past in @pasts { identical(past, past_of(id, @history)) }
  claim if @history.verdicts.last() is some(last) {
    every id in 0..@pasts.size {
      (@blamed[id] or not blames(last, id))
        and (@drifting[id] or not last.spans.any(span => span.finds_drifting(id)))
    }
  }

pub fn Learned.new(history: History, station_size: Size) -> Learned {
  Learned {
    history,
    pasts: List.filled_by(station_size, id => past_of(id, history)),
    blamed: List.filled_by(station_size, id => has_standing_fault(id, history.verdicts)),
    drifting: List.filled_by(station_size, id => has_standing_drift(id, history.verdicts)),
  }
}

// Whether the detector is already faulty in the interval after the history.
pub fn Learned.is_faulty(self, id: DetectorId) -> Bool { @blamed[id] or @drifting[id] }

// Whether it's already faulty in the spans that end with the `latest` interval. They're reported
// beside that interval's own verdict, so they go by what it found too.
pub fn Learned.is_faulty_after(self, id: DetectorId, latest: Verdict) -> Bool {
  latest.distrusts(id) or @drifting[id] or (@blamed[id] and not finds_usual(latest, id))
}

// Whether it distrusts this detector, other than while most of them moved together.
pub fn blames(verdict: Verdict, id: DetectorId) -> Bool {
  verdict.sky is not :changed(_, :hits) | :unclear(_, :no_pressure) and verdict.distrusts(id)
}

fn finds_usual(verdict: Verdict, id: DetectorId) -> Bool {
  verdict.checkups.get(id)?.trend is some(:steady)
}

// Whether the detector has been blamed, and hasn't been back to its usual rate since. Otherwise
// faults that start one at a time would add up to most of the detectors.
fn has_standing_fault(id: DetectorId, earlier: [Verdict]) -> Bool {
  claim if earlier.last() is some(last) and blames(last, id) { result }

  last = earlier.find_last_where(verdict => blames(verdict, id) or finds_usual(verdict, id))
  last is some(at) and blames(earlier[at], id)
}

// Whether a span has found the detector drifting, and none of the same length has since found it
// usual, or had to learn it afresh.
fn has_standing_drift(id: DetectorId, earlier: [Verdict]) -> Bool {
  claim if earlier.last() is some(last) and last.spans.any(span => span.finds_drifting(id)) {
    result
  }

  for place in 0..(earlier.last()?.spans.size else 0) {
    last = earlier.find_last_where(verdict => {
      verdict.spans.get(place) is some(span) and settles(span, id)
    })

    if last is some(at) and earlier[at].spans[place].finds_drifting(id) { return true }
  }

  false
}

fn settles(span: Span, id: DetectorId) -> Bool {
  checkup = span.checkups.get(id) else return false
  checkup.health is :drifting | :learning or checkup.trend is :steady
}

// Whether it reported a change or a doubt about one, or distrusts this detector.
fn is_unusual_for(verdict: Verdict, id: DetectorId) -> Bool {
  verdict.sky is :changed(_, _) | :unclear(_, _) or verdict.distrusts(id)
}

// Whether the interval at this position is in a span, ending with it or later, that was a
// change or unclear, or found the given detector drifting.
spec fn is_in_unusual_span(history: History, at: Int, detector: DetectorId?) -> Bool {
  any later, verdict in history.verdicts, span in verdict.spans {
    later >= at
      and history.tallies.get(at) is some(tally)
      and span.from <= tally.from
      and (span.sky is :changed(_, _) | :unclear(_, _)
        or (detector is some(id) and span.checkups.get(id)?.health is some(:drifting)))
  }
}

// That, for each interval. It's looked up, and not noted in the interval's verdict, since a late
// hit can undo the span and leave the interval.
fn in_unusual_spans(history: History, detector: DetectorId?) -> List<Bool> {
  claim result.size == history.verdicts.size
    and every at, is_in in result { is_in == is_in_unusual_span(history, at, detector) }

  var found = List.filled(history.verdicts.size, false), earliest: Int? = none
  for at, verdict in reverse history.verdicts {
    invariant found.size == history.verdicts.size and every done in at..found.size {
      found[done] == is_in_unusual_span(history, done, detector)
    }

    invariant every later in at..found.size, span in history.verdicts[later].spans {
      if span.is_unusual_for(detector) { earliest is some(from) and from <= span.from }
    }

    invariant if earliest is some(from) {
      any later in at..found.size, span in history.verdicts[later].spans {
        span.is_unusual_for(detector) and span.from == from
      }
    }

    for span in verdict.spans {
      if span.is_unusual_for(detector) { earliest = min(earliest else span.from, span.from) }
    }

    found[at] = earliest is some(from) and from <= history.tallies[at].from
  }

  found
}

pub fn past_of(id: DetectorId, history: History) -> Past {
  Past {
    lessons: lessons_for(id, history),
    intervals_learning: history.verdicts.count(verdict => {
      verdict.checkups.get(id)?.health is some(:learning | :suspect)
    }),
  }
}

// The intervals that teach a detector's usual hit rate. If what was reported did, it would be
// dropped while it lasted, and its end would be an alarm.
fn lessons_for(id: DetectorId, history: History) -> List<read Tally> {
  claim every tally in result {
    any at, verdict in history.verdicts {
      identical(history.tallies[at], tally)
        and verdict.sky is not :changed(_, _) | :unclear(_, _)
        and verdict.checkups.get(id)?.health is not some(:suspect | :noisy | :weak)
        and not is_in_unusual_span(history, at, id)
    }
  }

  // All of the others do.
  claim result.size == range_list(0, history.verdicts.size).count(at => {
    history.verdicts.get(at) is some(verdict)
      and not is_unusual_for(verdict, id)
      and not is_in_unusual_span(history, at, id)
  })

  is_spoiled = in_unusual_spans(history, id)
  var lessons = List<read Tally>()
  for at, verdict in history.verdicts {
    if not is_unusual_for(verdict, id) and not is_spoiled[at] { lessons.push(history.tallies[at]) }
  }

  lessons
}

// A burst mustn't become part of what's usual, or its end would be reported as a fall.
pub fn calm_samples(history: History, basis: Basis) -> Calm {
  // Each is of a calm interval, of the kind that's wanted.
  claim result.basis == basis and every sample in result.samples {
    any at, verdict in history.verdicts {
      verdict.sample is some(own)
        and identical(own, sample)
        and verdict.sky is :steady | :learning
        and not is_in_unusual_span(history, at, none)
        and (basis is :both_kinds
          or (history.tallies[at].hpa is none) == (basis is :without_pressure))
    }
  }

  is_spoiled = in_unusual_spans(history, none)
  var samples = List<read Sample>()
  for at, verdict in history.verdicts {
    if verdict.sky is :steady | :learning
        and not is_spoiled[at]
        and basis.takes(history.tallies[at])
        and verdict.sample is some(sample) {
      samples.push(sample)
    }
  }

  Calm { samples, basis }
}
