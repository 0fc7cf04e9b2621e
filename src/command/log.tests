// What the event log does to the readings.
import server/scenarios
import ./cases {
  Terms, alike, audit_with_log, log_csv, printed, readings_csv, refused, run, sound, without_status,
}

with scenarios

test "an event excludes each period that it touches, even for a second" {
  log = log_csv([
    "T07,slowdown,2026-02-01T00:09:59Z,2026-02-01T00:20:00Z",
    "T07,stopped,2026-02-01T01:30:00+01:00,2026-02-01T01:40:01+01:00",
    "T07,iced,2026-02-01T01:00:00Z,2026-02-01T01:00:00Z",
    ",slowdown,2026-02-01T01:20:00Z,",
  ])
  expect run(Terms {}, readings_csv(alike(9, sound)), log, output: "audit") == audit_with_log([
    "00:00,excluded,,slowdown,2",
    "00:10,excluded,,slowdown,2",
    "00:20,used,12.50,,",
    "00:30,excluded,,stopped,3",
    "00:40,excluded,,stopped,3",
    "00:50,used,12.50,,",
    "01:00,excluded,,ice_reported,4",
    "01:10,used,12.50,,",
    "01:20,excluded,,slowdown,5",
  ])
}

test "the audit gives the first reason, and the lowest line that gives it" {
  readings = readings_csv([
    "00:00,stopped,12.5,270,0,10",
    "00:10,slowdown,12.5,270,1500,10",
    "00:20,,12.5,270,1500,10",
    "00:30,running,12.5,270,9999,10",
    "00:30,running,12.5,270,9999,10",
    "00:40,running,12.5,270,1500,10",
    "00:40,slowdown,12.5,270,1500,10",
    "00:50,iced,12.5,270,900,10",
    "01:00,,12.5,270,2970,10",
    "01:10,{sound}",
  ])
  log = log_csv([
    "T07,iced,2026-02-01T00:00:00Z,2026-02-01T01:00:00Z",
    "T07,stopped,2026-02-01T00:10:00Z,2026-02-01T00:30:00Z",
    "",
    "T07,slowdown,2026-02-01T00:05:00Z,2026-02-01T00:06:00Z",
    "T07,slowdown,2026-02-01T00:00:00Z,2026-02-01T00:10:00Z",
    "T07,slowdown,2026-02-01T00:30:00Z,2026-02-01T00:50:00Z",
  ])
  expect run(Terms {}, readings, log, output: "audit") == audit_with_log([
    "00:00,excluded,,slowdown,5",
    "00:10,excluded,,slowdown,",
    "00:20,excluded,,stopped,3",
    "00:30,excluded,,slowdown,7",
    "00:30,excluded,,repeat,",
    "00:40,excluded,,conflicting,",
    "00:40,excluded,,conflicting,",
    "00:50,excluded,,ice_reported,2",
    "01:00,excluded,,missing_value,",
    "01:10,used,12.50,,",
  ])
}

test "recovery follows the log's events, but not a status or a logged span" {
  readings = readings_csv(
    alike(6, sound) + ["01:00,slowdown,12.5,270,2970,10", "01:10,{sound}", "01:20,{sound}"]
  )
  log = log_csv([
    "T07,stopped,2026-01-31T23:00:00Z,2026-01-31T23:55:00Z",
    "T07,slowdown,2026-02-01T00:20:00Z,2026-02-01T00:25:01Z",
    "T07,logged,2026-01-31T00:00:00Z,2026-02-01T01:20:00Z",
  ])
  expect run(Terms { recovery_minutes: 15 }, readings, log, output: "audit") == audit_with_log([
    "00:00,excluded,,stopped,2",
    "00:10,used,12.50,,",
    "00:20,excluded,,slowdown,3",
    "00:30,excluded,,slowdown,3",
    "00:40,excluded,,slowdown,3",
    "00:50,used,12.50,,",
    "01:00,excluded,,slowdown,",
    "01:10,used,12.50,,",
    "01:20,excluded,,not_logged,",
  ])
}

test "a log that's complete stands in for the status column" {
  rows: List<Text> = [
    "00:00,12.5,270,2970,10",
    "00:10,12.5,270,1500,10",
    "00:20,12.5,270,1500,10",
    "00:30,12.5,270,2970,10",
    "00:40,12.5,270,2970,10",
    "00:50,12.5,270,1500,10",
  ]
  log = log_csv([
    ",logged,2026-02-01T00:00:00Z,2026-02-01T00:50:00Z",
    "T06,stopped,2026-02-01T00:00:00Z,",
    "t07,slowdown,2026-02-01T00:12:00Z,2026-02-01T00:25:30Z",
    "T7,iced,2026-02-01T00:30:00Z,2026-02-01T00:40:00Z",
    "t06,iced,2026-02-01T00:00:00Z,2026-02-01T01:00:00Z",
  ])
  expected = """
    T07: met

    Annual energy
      measured     583.5 MWh  in the groups with enough readings
      promised     589.4 MWh  in the same groups
      share           99.00%  97.00% is guaranteed
      whole year  1173.6 MWh  if the other groups are as promised

    Readings: 6
      used                   3
      ordered slowdown       2
      outside the event log  1

    Events: 2 for this turbine, 3 for others (T06, T7)

    No neighbor is near enough to disturb the wind.

      m/s  hours/year  readings  mean kW  promised kW
    12.00      106.77         0        -            -  not required
    12.50      196.46         3   2970.0       3000.0
    13.00       89.95         0        -            -  not required

    """
  expect run(Terms {}, readings_csv(rows, without_status), log) == printed(expected)
}

test "a logged span under a misspelled name doesn't stand in for it" {
  log = log_csv([
    "T7,logged,2026-02-01T00:00:00Z,2026-02-01T01:00:00Z",
    "T07,slowdown,2026-02-01T00:30:00Z,",
  ])
  expect run(Terms {}, readings_csv(["00:00,12.5,270,2970,10"], without_status), log)
    == refused("readings: there's no column called status")
}

test "a Danish log's joined exports cover what they cover together" {
  rows = alike(5, "12.5,270,2970,10") + ["00:50,12.5,270,,10", "01:00,12.5,270,1500,10"]
  readings = readings_csv(rows, without_status)
  log = """
    Start;End;Event;Turbine;Note
    2026-02-01T00:00:01Z;2026-02-01T00:25:00Z;Logged; MØLLE 7 ;first export
    Start;End;Event;Turbine;Note
    2026-02-01T00:25:00Z;2026-02-01T00:49:59Z;logged;;second export
    2026-02-01T00:00:00Z;2026-02-01T02:00:00Z;logged;Mølle 8;
    2026-02-01T01:05:00Z;2026-02-01T01:06:00Z;SLOWDOWN;mølle 7;grid

    """
  expect run(Terms { name: "Mølle 7" }, readings, log, output: "audit") == audit_with_log([
    "00:00,excluded,,not_logged,",
    "00:10,used,12.50,,",
    "00:20,used,12.50,,",
    "00:30,used,12.50,,",
    "00:40,excluded,,not_logged,",
    "00:50,excluded,,not_logged,",
    "01:00,excluded,,slowdown,6",
  ])
}
