import farm/turbine { Rules }

test "a contract and readings can be made in code, and what's still needed can be read" {
  rules = Rules { guaranteed_percent: 95, required_from: 8, required_to: 8, min_total_hours: 1 }
  contract = Contract {
    turbine: turbine.Turbine { name: "T1", east: 0, north: 0, rotor_diameter: 100 },
    neighbors: [],
    power_curve: [
      turbine.Point { wind_speed: 8, power: 1000 },
      turbine.Point { wind_speed: 9, power: 1200 },
    ],
    annual_wind: turbine.AnnualWind { weibull_scale: 9.0, weibull_shape: 2.0 },
    rules,
  }

  slowed = Reading {
    start: Moment.epoch(),
    status: :slowdown,
    wind_speed: 8,
    wind_direction: 270,
    power: 100,
    temperature: 10,
  }

  assessment = turbine.assess(contract, [slowed])
  expect (assessment.verdict, assessment.fates[0]) == (:inconclusive, :excluded(:slowdown))
  expect turbine.hours_for(assessment.readings_needed) == 1
  expect assessment.groups.map(group => turbine.shortfall(rules, group)) == [3, 0, 0]
}

test "a log can be made in code" {
  contract = Contract.from_json(contract_json)
  readings = turbine.readings_from_csv(readings_csv, contract)
  start = readings[0].start
  order = turbine.Event { turbine: "t07", kind: :slowdown, start, end: start + 1s, line: 41 }
  assessment = turbine.assess(contract, readings, [order])
  expect (assessment.fates[0], assessment.event_lines[0]) == (:excluded(:slowdown), 41)
  expect assessment.events?.own == 1
}

test "unseen characters don't change a heading, or a name that's made in code" {
  contract = Contract.from_json(contract_json.replace("T07", "\u{feff}T07"))
  readings = turbine.readings_from_csv(readings_csv.replace("humidity", "humidity\u{a0}"), contract)
  expect readings == turbine.readings_from_csv(readings_csv, contract)
  start = readings[0].start
  order = turbine.Event { turbine: "T\u{ad}07", kind: :slowdown, start, end: start, line: 2 }
  expect turbine.assess(contract, readings, [order]).fates[0] == :excluded(:slowdown)
}

fn refusal(contract: Str) -> Text {
  _ = Contract.from_json(contract) catch e { return "{e}" }
  "accepted"
}

test "a fraction for a guarantee is refused, and so is a farm with no free wind" {
  expect turbine.Guarantee.of(turbine.Percent.units(97)) is none
  expect refusal(contract_json.replace(`percent": 97`, `percent": 0.97`)).contains("is written 97")

  tested = Contract.from_json(contract_json).turbine
  ring = [(1, 0), (0, 1), (-1, 0), (0, -1)].map(((x, y)) => {
    (east, north) = (tested.east + turbine.Meters(x * 100), tested.north + turbine.Meters(y * 100))
    "\{\"name\": \"N\", \"east\": {east}, \"north\": {north}, \"rotor_diameter\": 112},"
  })

  crowded = contract_json.replace(`"neighbors": [`, `"neighbors": [` + ring.join(""))
  expect refusal(crowded).contains("no wind direction is free")
}

test "commas in a note don't hide a log's semicolons" {
  log = "turbine;event;start;end;note\nT07;iced;2026-01-04T00:00:00Z;;\"a, b\nc, d\ne, f\"\n"
  expect turbine.events_from_csv(log).size == 1
}

test "a gap that's made in code doesn't cancel its reading" {
  contract = Contract.from_json(contract_json)
  readings = turbine.readings_from_csv(readings_csv, contract)
  gaps = readings.map(reading => Reading {
    start: reading.start,
    status: none,
    wind_speed: none,
    wind_direction: none,
    power: none,
    temperature: none,
  })

  expect turbine.assess(contract, gaps + readings).fates
    == List.filled(gaps.size, turbine.Fate.excluded(:missing_value))
      + turbine.assess(contract, readings).fates
}

test "a file's faults can be told apart" {
  expect turbine.readings_from_csv("") fails turbine.MissingColumn { column: "time" }
  expect turbine.readings_from_csv(readings_csv.replace("running", "on")) fails turbine.BadRow {
    problem: :bad_status,
    ..,
  }

  expect turbine.events_from_csv(events_csv.replace("iced", "icy")) fails turbine.BadEvent {
    line: 4,
    problem: :bad_event,
  }
}

test "a file with no pressure is refused for a contract with a reference density" {
  text = readings_csv.replace("pressure", "note")
  contract = Contract.from_json(contract_json)
  expect turbine.readings_from_csv(text, contract) fails turbine.MissingColumn {
    column: "pressure",
  }

  expect turbine.readings_from_csv(text).size == 7 * 144
}
