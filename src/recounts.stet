// Adds up the showers that some chosen detectors saw in samples.
import ./digest { Counts }
import ./sample { Sample }
import ./station { DetectorId }

// A span has nearly the same samples as the one before, so it's worth remembering their counts.
pub type Recounts = afresh | remembered(Memory)

// What the chosen detectors saw in each sample, by the time that it ends.
pub type Memory { chosen: List<DetectorId> = [], by_end: Map<Int, Counts> = Map() }

pub fn Recounts.remembering() -> Recounts { :remembered(Memory {}) }

fn Memory.counts_in(
  edit self,
  sample: Sample,
  station_size: Size,
  chosen: [DetectorId],
) -> edit Counts {
  if chosen != @chosen { self = Memory { chosen } }
  @by_end.get_or_insert_by(sample.to, () => sample.counts_with(station_size, chosen))
}

pub fn Recounts.total(
  edit self,
  samples: [read Sample],
  station_size: Size,
  chosen: [DetectorId],
) -> Int {
  claim if old self is :afresh {
    self is :afresh and result == samples.sum(sample => sample.showers_seen_by(chosen))
  }

  match edit self {
    :afresh => samples.sum(sample => sample.count_with(chosen))
    :remembered(memory) => {
      var total = 0
      for sample in samples { total += memory.counts_in(sample, station_size, chosen).all }
      total
    }
  }
}

// What the total would be without each of the station's detectors.
pub fn Recounts.totals_without(
  edit self,
  samples: [read Sample],
  station_size: Size,
  chosen: [DetectorId],
) -> List<Int> {
  claim result.size == station_size
  claim if old self is :afresh {
    self is :afresh and every left_out, total in result {
      total == samples.sum(sample => sample.showers_seen_by(chosen.filter(id => id != left_out)))
    }
  }

  var totals = List.filled(station_size, 0)
  for sample in samples {
    match edit self {
      :afresh => add(edit totals, sample.counts_with(station_size, chosen))
      :remembered(memory) => add(edit totals, memory.counts_in(sample, station_size, chosen))
    }
  }

  totals
}

fn add(edit totals: [Int], counts: Counts) {
  claim every id, total in totals {
    counts.without.get(id) is some(count) and total == (old totals)[id] + count
  }

  for id, edit total in totals { total += counts.without[id] }
}
