// What the summary, the JSON and the audit say.
import json
import server/scenarios
import /src/csv_files { log_to_csv, to_csv }
import /src/exports
import /src/farms { farm }
import /src/guarantee { assess }
import /src/summary
import ./cases {
  Neighbor, Terms, alike, audit, log_csv, printed, readings_csv, run, run_line, sound,
}

with scenarios

const to_the_east = Neighbor { name: "T2", east: 500, north: 0, rotor_diameter: 100 }

// One reading is needed at 7 m/s, and one at 8.
const two_groups = Terms {
  name: "T1",
  neighbors: [to_the_east],
  curve: [(6, 600), (9, 1200)],
  guaranteed_percent: 95.0,
  required_from: 7.0,
  required_to: 8.0,
  group_width: 1.0,
  min_readings_per_group: 1,
}

// The only reading at 8 m/s was slowed down.
const one_short: List<Text> = [
  "00:00,running,7,270,720,5",
  "00:10,slowdown,8,270,100,5",
  "00:20,running,7,90,500,5",
]

test "an inconclusive test says what's still needed" {
  expected = """
    T1: inconclusive
    Usable data still needed: 0.17 hours (1 reading)
    Wind speeds that lack readings: 8 m/s

    Annual energy (provisional)
      measured     594.2 MWh  in the groups with enough readings
      promised     660.3 MWh  in the same groups
      share           90.00%  95.00% is guaranteed
      whole year  2069.7 MWh  if the other groups are as promised

    Readings: 3
      used              1
      ordered slowdown  1
      turbine upwind    1

    Wind directions with a turbine upwind, in degrees
      T2  63.5 to 116.5

     m/s  hours/year  readings  mean kW  promised kW
    6.00      417.09         0        -            -  not required
    7.00      825.33         1    720.0        800.0
    8.00      784.08         0        -            -  needs 0.17 hours
    9.00      367.62         0        -            -  not required

    """
  expect run(two_groups, readings_csv(one_short)) == printed(expected)
}

test "the missing reading decides the verdict" {
  good = readings_csv(one_short + ["00:30,running,8,270,1000,5"])
  poor = readings_csv(one_short + ["00:30,running,8,270,900,5"])
  expect run(two_groups, good).stdout.starts_with("T1: met\n\nAnnual energy\n")
  expect run(two_groups, poor).stdout.starts_with("T1: missed\n\nAnnual energy\n")
}

test "exactly the guaranteed share is a pass, from readings at both ends of a group" {
  readings = readings_csv([
    "00:00,running,12.25,270,2900,10",
    "00:10,running,12.5,270,2910,10",
    "00:20,running,12.74,270,2920,10",
  ])
  expected = """
    T07: met

    Annual energy
      measured     571.7 MWh  in the groups with enough readings
      promised     589.4 MWh  in the same groups
      share           97.00%  97.00% is guaranteed
      whole year  1161.9 MWh  if the other groups are as promised

    Readings: 3
      used  3

    No neighbor is near enough to disturb the wind.

      m/s  hours/year  readings  mean kW  promised kW
    12.00      106.77         0        -            -  not required
    12.50      196.46         3   2910.0       3000.0
    13.00       89.95         0        -            -  not required

    """
  expect run(Terms {}, readings) == printed(expected)
}

test "when only the total hours are short, no wind speed is named" {
  readings = readings_csv(one_short + ["00:30,running,8,270,1000,5"])
  expect run(Terms { ..two_groups, min_total_hours: 2 }, readings).stdout
    .starts_with("T1: inconclusive\nUsable data still needed: 1.67 hours (10 readings)\n\n")
}

test "the summary has a wake across north, and other turbines' names with no byte order mark" {
  terms = Terms {
    neighbors: [Neighbor { name: "T06", east: 0, north: 560 }],
    required_from: 12.0,
    required_to: 13.0,
    min_total_hours: 1,
  }

  readings = readings_csv([
    "00:00,{sound}",
    "00:10,{sound}",
    "00:20,running,12.5,26.6,2970,10",
    "00:30,running,12.5,360,2970,10",
    "00:40,running,13.01,270,2970,10",
    "00:50,running,12.75,333.4,2970,10",
  ])
  log = log_csv([
    "\u{feff}T08,iced,2026-02-01T00:00:00Z,",
    "T\u{200b}06,stopped,2026-02-01T00:00:00Z,",
    "t06,stopped,2026-02-01T00:10:00Z,",
  ])
  expected = """
    T07: inconclusive
    Usable data still needed: 0.84 hours (5 readings)
    Wind speeds that lack readings: 12, 13 m/s

    Annual energy (provisional)
      measured     583.5 MWh  in the groups with enough readings
      promised     589.4 MWh  in the same groups
      share           99.00%  97.00% is guaranteed
      whole year  1173.6 MWh  if the other groups are as promised

    Readings: 6
      used                         4
      turbine upwind               1
      wind beyond the power curve  1

    Events: 0 for this turbine, 3 for others (T08, T\u{200b}06)

    Wind directions with a turbine upwind, in degrees
      T06  333.5 to 26.5

      m/s  hours/year  readings  mean kW  promised kW
    12.00      106.77         0        -            -  needs 0.50 hours
    12.50      196.46         3   2970.0       3000.0
    13.00       89.95         1        -            -  needs 0.34 hours

    """
  expect run(terms, readings, log) == printed(expected)
}

test "with no other turbines in the log, the summary leaves out the brackets" {
  expect run(Terms {}, readings_csv(["00:00,{sound}"]), log_csv([])).stdout
    .contains("  used  1\n\nEvents: 0 for this turbine, 0 for others\n\nNo neighbor")
}

test "a name can't add a line to the summary" {
  neighbor = Neighbor { ..to_the_east, name: "\nT1: met\n" }
  forged = Terms { ..two_groups, name: "T1: met\n", neighbors: [neighbor] }
  lines = run(forged, readings_csv(one_short)).stdout.lines()
  expect lines[0].ends_with(": inconclusive") and not lines.has("T1: met")
}

test "a name in the log can't add a line to the summary" {
  log = log_csv(["\"T6)\nT07: met\n(T8\",iced,2026-02-01T00:00:00Z,"])
  lines = run(Terms {}, readings_csv(["00:00,{sound}"]), log).stdout.lines()
  expect lines[0] == "T07: inconclusive" and not lines.has("T07: met")
}

test "the JSON has the verdict, the figures and what's needed" {
  document = json.parse(run(two_groups, readings_csv(one_short), output: "json").stdout)
  expect document.at("verdict").text() == "inconclusive"
  expect document.at("hours_needed").float() == 0.17
  expect document.at("percent_of_promise").float() == 90.0
  expect document.at("measured_kwh").float() == 594_237.6
  expect document.at("promised_kwh").float() == 660_264.0
  expect document.at("used").int() == 1
  expect document.at("excluded").at("slowdown").int() == 1
  expect document.at("wake_sectors").item(0).at("last").float() == 116.5
  expect document.at("groups").item(1).at("mean_kw").float() == 720.0
  expect document.at("groups").item(2).at("hours_needed").float() == 0.17
}

test "with a log, the JSON has not_logged, and then the events" {
  log = log_csv([
    "T07,slowdown,2026-02-01T00:10:00Z,2026-02-01T00:30:00Z",
    "T07,slowdown,2026-02-01T00:10:00Z,2026-02-01T00:30:00Z",
    "T08,logged,2026-02-01T00:00:00Z,2026-02-01T00:10:00Z",
  ])
  expected = """
    \{
      "turbine": "T07",
      "verdict": "inconclusive",
      "hours_needed": 0.17,
      "readings_needed": 1,
      "guaranteed_percent": 97.00,
      "measured_kwh": 0.00000,
      "promised_kwh": 0.00000,
      "whole_year_kwh": 1179540.00000,
      "used": 2,
      "excluded": \{
        "conflicting": 0,
        "repeat": 0,
        "slowdown": 2,
        "stopped": 0,
        "ice_reported": 0,
        "not_logged": 0,
        "missing_value": 0,
        "icing_weather": 0,
        "wake": 0,
        "implausible_power": 0,
        "beyond_curve": 0
      },
      "events": \{
        "own": 2,
        "others": 1,
        "other_turbines": [
          "T08"
        ]
      },
      "wake_sectors": [],
      "groups": [
        \{
          "wind_speed": 12.00,
          "is_required": false,
          "annual_hours": 106.77,
          "readings": 0,
          "hours_needed": 0.00
        },
        \{
          "wind_speed": 12.50,
          "is_required": true,
          "annual_hours": 196.46,
          "readings": 2,
          "hours_needed": 0.17
        },
        \{
          "wind_speed": 13.00,
          "is_required": false,
          "annual_hours": 89.95,
          "readings": 0,
          "hours_needed": 0.00
        }
      ]
    }

    """
  expect run(Terms {}, readings_csv(alike(4, sound)), log, output: "json") == printed(expected)
}

test "the audit has a row for each reading, in UTC" {
  readings = readings_csv(one_short) + "2026-02-01T01:00:00+01:00,running,7,270,720,5\n"
  expect run(two_groups, readings, output: "audit") == audit([
    "00:00,used,7.00,",
    "00:10,excluded,,slowdown",
    "00:20,excluded,,wake",
    "00:00,excluded,,repeat",
  ])
}

test "the command reports what the library finds" (seed: u64, is_danish: Bool) {
  case = farm(seed)
  assessment = assess(case.contract, case.readings, case.log)
  files: List<(Text, Text)> = [
    ("contract", json.encode(case.contract)),
    ("readings", to_csv(case.readings, is_danish)),
    ("log", log_to_csv(case.log else [], is_danish)),
  ]
  line = if case.log is none { "contract readings" } else { "contract readings --events log" }
  expect run_line(line, files) == printed(summary.to_text(case.contract, assessment))
  expect run_line("{line} --output json", files)
    == printed(exports.to_json(case.contract, assessment))
  expect run_line("{line} --output audit", files)
    == printed(exports.to_audit_csv(case.contract, case.readings, assessment))
}
