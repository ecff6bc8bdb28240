// How verdicts and rates are put into words.
import ./station { Station }
import ./tally { Tally }
import ./times
import ./verdict { Sky, Span, Verdict }

// What's shown and saved about the sky.
pub fn of_verdict(verdict: Verdict) -> Text {
  claim result.starts_with("SKY CHANGE") == (verdict.shown_sky() is :changed(_, _))

  if verdict.shown_span() is some(span) { of_span(span) } else { of_sky(verdict.sky) }
}

fn of_span(span: Span) -> Text {
  seconds = (span.to - span.from) / times.second
  length = if seconds % 60 == 0 { "{seconds / 60} min" } else { "{seconds} s" }
  :changed(direction, sign) = span.sky else return "{of_sky(span.sky)}, over {length}"
  rates = if sign is :hits { "most detectors" } else { "showers" }
  size = span.ratio.map(ratio => " {(100.0 * (ratio - 1.0).abs()).to_fixed(1)}%") else ""
  "SKY CHANGE: {rates} {direction.name}{size} over {length}"
}

fn of_sky(sky: Sky) -> Text {
  // Nothing else is announced as one.
  claim result.starts_with("SKY CHANGE") == (sky is :changed(_, _))

  match sky {
    :counting => "Still counting"
    :too_few_detectors => "Too few detectors working"
    :too_few_sound => "Too few sound detectors to judge"
    :too_few_intervals => "Too few intervals to judge"
    :learning => "Learning the usual rates"
    :steady => "Sky steady"
    :changed(direction, :hits) => "SKY CHANGE: most detectors {direction.name} together"
    :changed(direction, :showers) => "SKY CHANGE: showers {direction.name}"
    :unclear(direction, :no_pressure) => "Unclear: rates {direction.name}, but there's no pressure"
    :unclear(direction, :faults) => "Unclear: rates {direction.name}, maybe from faults"
    :unclear(direction, :one_detector) =>
      "Unclear: showers {direction.name}, maybe from one detector"
  }
}

// As in "B noisy, D silent, A drifting". It's empty if nothing is at fault.
pub fn of_faults(verdict: Verdict, station: Station) -> Text {
  verdict.faults()
    .sorted_by(((_, health)) => health is :drifting)
    .map(((id, health)) => "{station.detectors[id].name} {health.name}")
    .join(", ")
}

// An interval's shower rate, with the working that leads to it.
pub fn of_rate(counted: Tally) -> Text {
  rate = tally.rate([counted]) else return "No rate: there was no live time"
  correction = if counted.hpa is some(hpa) {
    " × {counted.factors.showers.to_fixed(3)} for {hpa.to_fixed(1)} hPa"
  } else {
    ", not corrected"
  }

  live = times.in_seconds(counted.live_time).to_fixed(1)
  "{rate.corrected.to_fixed(1)} ± {rate.error.to_fixed(1)}/min"
    + " = ({counted.showers} - {small_number(counted.chance)} chance) in {live} s live{correction}"
}

pub fn rate_warning(counted: Tally) -> Text? {
  if not counted.is_chance_overestimated { return none }
  "Warning: chance is overestimated and the rate runs low"
}

// Chance groupings are often far below one, and are then written as in "2.5e-4".
fn small_number(value: F64) -> Text {
  if value >= 1.0 or value <= 0.0 { return value.to_fixed(1) }
  if value >= 0.01 { return value.to_fixed(3) }
  exponent = value.log10().floor()
  "{(value / F64(10).pow(exponent)).to_fixed(1)}e{exponent}"
}

test small_number {
  0.0     => "0.0"
  0.00025 => "2.5e-4"
  0.25    => "0.250"
  12.34   => "12.3"
}
