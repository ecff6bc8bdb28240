// Chooses the detectors, and the part of an interval, in which showers are counted to judge the
// sky.
//
// The count is only fair over time when all of those detectors were working. So a detector that
// stopped for long is left out, and a moment when one or all of them paused is cut out.
import ./hits { Hit, in_order }
import ./station { DetectorId }
import ./uptime { Stretch, total_length }

pub data Watch { detectors: List<DetectorId>, stretches: List<Stretch> }

// Takes each of the `healthy` detectors in turn, unless that would leave less than nine tenths of
// the `live` time.
pub fn choose(healthy: [DetectorId], live: [Stretch]) -> Watch {
  claim every id in result.detectors {
    healthy.has(id) and every stretch in result.stretches { stretch.working.has(id) }
  }

  claim every stretch in result.stretches { live.has(stretch) }

  // One that worked for all of the live time is never left out.
  claim every id in healthy {
    if live.all(stretch => stretch.working.has(id)) { result.detectors.has(id) }
  }

  spare = total_length(live) / 10
  var watch = Watch { detectors: [], stretches: live }, lost = 0
  for id in healthy {
    missed = watch.stretches.filter(stretch => not stretch.working.has(id))
    if not missed.is_empty() and lost + total_length(missed) > spare { continue }
    lost += total_length(missed)
    watch.stretches.retain(stretch => stretch.working.has(id))
    watch.detectors.push(id)
  }

  watch
}

pub fn Watch.length(self) -> Int { total_length(@stretches) }

// The hits that came during the watch, and those from `to` on, which may finish its last shower.
pub fn Watch.hits_in(self, merged: [Hit], to: Int) -> List<Hit> {
  proved require in_order(merged)
  claim in_order(result) and every hit in result { merged.has(hit) }

  merged.filter(hit => hit.time >= to or @covers(hit.time))
}

fn Watch.covers(self, at: Int) -> Bool {
  next = @stretches.partition_point(stretch => stretch.to <= at)
  @stretches.get(next) is some(stretch) and stretch.from <= at
}
