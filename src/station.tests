import ./helpers { peak, station_json, station_of, with_delays }

// Returns why the test station is refused once `from` has been replaced.
fn refusal(from: Str, to: Str) -> Text {
  _ = parse(station_json.replace(from, to)) catch e { return "{e}" }
  "accepted"
}

test "settings that are left out take their defaults" {
  station = parse(station_json)
  expect station.detectors.map(detector => detector.name).join(" ") == "A B C D"
  expect (station.min_detectors, station.silence_ms, station.interval_seconds) == (3, 2000, 60)
  expect station.spans == [10, 60] and station.slow_percent == 1.0
  expect station.detectors.all(detector => detector.delay_ns == 0)
}

test "every setting is read" {
  expect parse(station_json) == peak

  more = `"min_detectors": 2, "silence_ms": 500, "interval_seconds": 1, "spans": [15, 5], `
    + `"slow_percent": 14.9, "window_ns": 2000`
  source = station_json
    .replace(`"window_ns": 1000`, more)
    .replace(`"name": "B"`, `"name": "B", "delay_ns": -3000`)
  expect parse(source) == Station {
    ..with_delays(station_of(4, 2000, 2), [0, -3000]),
    silence_ms: 500,
    interval_seconds: 1,
    spans: [15, 5],
    slow_percent: 14.9,
  }
}

test "a station that can't work is refused, with the reason" {
  window = `"window_ns": 1000`
  expect refusal(window, `"window_ns": 0`).contains("window_ns")
  expect refusal(window, `"window": 1000`).contains("window")
  expect refusal(window, window + `, "min_detectors": 1`).contains("must be 2 or more")
  expect refusal(window, window + `, "min_detectors": 5`).contains("more than the station has")
  expect refusal(window, window + `, "silence_ms": 30001`).contains("more than half an interval")
  expect refusal("-0.7", "0.7").contains("must be -10 to 0")
  expect refusal(`"B"`, `"a"`).contains("the same name")
  expect refusal(`"B"`, `"../B"`).contains("must be letters")
}

test "spans and slow_percent may be anything up to their limits" {
  setting = each(
    `"spans": []`,
    `"spans": [180, 2, 2]`,
    `"slow_percent": 0`,
    `"slow_percent": 0.5`,
    `"slow_percent": 50`,
  )
  expect refusal(`"window_ns"`, setting + `, "window_ns"`) == "accepted"
}
