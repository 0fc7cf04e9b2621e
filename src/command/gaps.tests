// Gaps, and the readings that fill them in.
import server/scenarios
import /src/csv_files { in_danish }
import ./cases {
  Terms, audit, audit_with_log, log_csv, printed, readings_csv, run, sound, usual_columns,
  without_status,
}

with scenarios

// Each of the usual columns is blank.
const gap = ",,,,"

test "fetched readings can be joined on after the gaps that they fill" {
  exported = readings_csv(["00:00,{sound}", "00:10,{gap}", "00:20,{gap}"])
  fetched = readings_csv(["00:10,{sound}", "00:20,{sound}"])
  expected = """
    T07: met

    Annual energy
      measured     583.5 MWh  in the groups with enough readings
      promised     589.4 MWh  in the same groups
      share           99.00%  97.00% is guaranteed
      whole year  1173.6 MWh  if the other groups are as promised

    Readings: 5
      used                         3
      missing or impossible value  2

    No neighbor is near enough to disturb the wind.

      m/s  hours/year  readings  mean kW  promised kW
    12.00      106.77         0        -            -  not required
    12.50      196.46         3   2970.0       3000.0
    13.00       89.95         0        -            -  not required

    """
  expect run(Terms {}, exported + fetched) == printed(expected)
}

test "a gap may come before or after its reading, and hold words or impossible values" {
  readings = readings_csv([
    "00:00,{gap}",
    "00:00,{sound}",
    "00:10,{sound}",
    "00:10,running,,,,",
    "00:20,running,NaN,-9999,n/a,-9999",
    "00:20,{sound}",
  ])
  expect run(Terms {}, readings, output: "audit") == audit([
    "00:00,excluded,,missing_value",
    "00:00,used,12.50,",
    "00:10,used,12.50,",
    "00:10,excluded,,missing_value",
    "00:20,excluded,,missing_value",
    "00:20,used,12.50,",
  ])
}

test "a gap's slowdown or ice conflicts with a reading that would be used, but its stop doesn't" {
  readings = readings_csv([
    "00:00,slowdown,,,,",
    "00:00,{sound}",
    "00:10,{sound}",
    "00:10,iced,,,,",
    "00:20,stopped,,,,",
    "00:20,{sound}",
    "00:30,slowdown,,,,",
    "00:30,running,12.5,270,2970,-3",
  ])
  expect run(Terms {}, readings, output: "audit") == audit([
    "00:00,excluded,,slowdown",
    "00:00,excluded,,conflicting",
    "00:10,excluded,,conflicting",
    "00:10,excluded,,ice_reported",
    "00:20,excluded,,stopped",
    "00:20,used,12.50,",
    "00:30,excluded,,slowdown",
    "00:30,excluded,,icing_weather",
  ])
}

test "the rows beside a gap can still repeat or conflict with each other" {
  readings = readings_csv([
    "00:00,{gap}",
    "00:00,{gap}",
    "00:00,{sound}",
    "00:00,running,,,,",
    "00:00,{sound}",
    "00:10,{sound}",
    "00:10,{gap}",
    "00:10,running,12.5,270,2900,10",
  ])
  expect run(Terms {}, readings, output: "audit") == audit([
    "00:00,excluded,,missing_value",
    "00:00,excluded,,missing_value",
    "00:00,used,12.50,",
    "00:00,excluded,,missing_value",
    "00:00,excluded,,repeat",
    "00:10,excluded,,conflicting",
    "00:10,excluded,,missing_value",
    "00:10,excluded,,conflicting",
  ])
}

test "gaps alone repeat or conflict, and a reading that fills one can still be excluded" {
  readings = readings_csv([
    "00:00,{gap}",
    "00:00,{gap}",
    "00:10,{gap}",
    "00:10,running,,,,",
    "00:20,{gap}",
    "00:20,running,12.5,270,2970,1",
  ])
  expect run(Terms {}, readings, output: "audit") == audit([
    "00:00,excluded,,missing_value",
    "00:00,excluded,,repeat",
    "00:10,excluded,,conflicting",
    "00:10,excluded,,conflicting",
    "00:20,excluded,,missing_value",
    "00:20,excluded,,icing_weather",
  ])
}

test "a row with only an error code, a humidity of 0 or any other value isn't a gap" {
  rows: List<Text> = [
    "00:00,{gap},,",
    "00:00,{sound},70,1013",
    "00:10,,,,-999,,,",
    "00:10,{sound},70,1013",
    "00:20,{gap},0,",
    "00:20,{sound},70,1013",
    "00:30,{gap},,1013",
    "00:30,{sound},70,1013",
    "00:40,,,270,,,,",
    "00:40,{sound},70,1013",
  ]
  readings = readings_csv(rows, "{usual_columns},humidity,pressure")
  expect run(Terms {}, readings, output: "audit") == audit([
    "00:00,excluded,,missing_value",
    "00:00,used,12.50,",
    "00:10,excluded,,conflicting",
    "00:10,excluded,,conflicting",
    "00:20,excluded,,conflicting",
    "00:20,excluded,,conflicting",
    "00:30,excluded,,conflicting",
    "00:30,excluded,,conflicting",
    "00:40,excluded,,conflicting",
    "00:40,excluded,,conflicting",
  ])
}

test "the log gives its reasons to a gap and to the reading that fills it" {
  rows: List<Text> = [
    "00:00,,,,",
    "00:00,12.5,270,2970,10",
    "00:10,,,,",
    "00:10,12.5,270,2970,10",
    "00:20,,,,",
    "00:20,12.5,270,2970,10",
  ]
  log = log_csv([
    ",logged,2026-02-01T00:00:00Z,2026-02-01T00:20:00Z",
    "T07,stopped,2026-02-01T00:12:00Z,2026-02-01T00:15:00Z",
  ])
  expect run(Terms {}, readings_csv(rows, without_status), log, output: "audit") == audit_with_log([
    "00:00,excluded,,missing_value,",
    "00:00,used,12.50,,",
    "00:10,excluded,,stopped,3",
    "00:10,excluded,,stopped,3",
    "00:20,excluded,,not_logged,",
    "00:20,excluded,,not_logged,",
  ])
}

test "a filled gap counts in the JSON, and fills no group" {
  readings = readings_csv([
    "00:00,running,12.5,270,2700,10",
    "00:10,running,,,,",
    "00:10,running,12.5,270,2700,10",
  ])
  expected = """
    \{
      "turbine": "T07",
      "verdict": "inconclusive",
      "hours_needed": 0.17,
      "readings_needed": 1,
      "guaranteed_percent": 97.00,
      "measured_kwh": 0.00000,
      "promised_kwh": 0.00000,
      "whole_year_kwh": 1179540.00000,
      "used": 2,
      "excluded": \{
        "conflicting": 0,
        "repeat": 0,
        "slowdown": 0,
        "stopped": 0,
        "ice_reported": 0,
        "missing_value": 1,
        "icing_weather": 0,
        "wake": 0,
        "implausible_power": 0,
        "beyond_curve": 0
      },
      "wake_sectors": [],
      "groups": [
        \{
          "wind_speed": 12.00,
          "is_required": false,
          "annual_hours": 106.77,
          "readings": 0,
          "hours_needed": 0.00
        },
        \{
          "wind_speed": 12.50,
          "is_required": true,
          "annual_hours": 196.46,
          "readings": 2,
          "hours_needed": 0.17
        },
        \{
          "wind_speed": 13.00,
          "is_required": false,
          "annual_hours": 89.95,
          "readings": 0,
          "hours_needed": 0.00
        }
      ]
    }

    """
  expect run(Terms {}, in_danish(readings), output: "json") == printed(expected)
}
