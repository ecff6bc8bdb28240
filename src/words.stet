// How verdicts are put into words.
import ./sky { Sky, Verdict }
import ./station { Station }

pub fn of_sky(sky: Sky) -> Text {
  match sky {
    :counting => "Still counting"
    :too_few_detectors => "Too few detectors working"
    :learning => "Learning the usual rates"
    :steady => "Sky steady"
    :changed(direction, :hits) => "SKY CHANGE: most detectors {direction.name} together"
    :changed(direction, :showers) => "SKY CHANGE: showers {direction.name}"
    :unclear(direction, :no_pressure) => "Unclear: rates {direction.name}, but there's no pressure"
    :unclear(direction, :one_detector) =>
      "Unclear: showers {direction.name}, maybe from one detector"
  }
}

// As in "B noisy, D silent". It's empty if nothing is at fault.
pub fn of_faults(verdict: Verdict, station: Station) -> Text {
  var faults = List<Text>()
  for id, checkup in verdict.checkups {
    if checkup.health.is_fault {
      faults.push("{station.detectors[id].name} {checkup.health.name}")
    }
  }

  faults.join(", ")
}
