// What a logger writes for a failed meter.
import server/scenarios
import ./cases { Terms, audit, printed, readings_csv, run }

with scenarios

// 9999 and -99 could both pass for this turbine's power.
const large = Terms { name: "T1", curve: [(12, 8000), (13, 8000)] }

test "a failed meter's 9999 doesn't pass a large turbine" {
  readings = readings_csv([
    "00:00,running,12.5,270,7520,10",
    "00:10,running,12.5,270,7520,10",
    "00:20,running,12.5,270,9999,10",
    "00:30,running,12.5,270,7520,10",
  ])
  expected = """
    T1: missed

    Annual energy
      measured    1477.4 MWh  in the groups with enough readings
      promised    1571.7 MWh  in the same groups
      share           94.00%  97.00% is guaranteed
      whole year  3051.1 MWh  if the other groups are as promised

    Readings: 4
      used               3
      implausible power  1

    No neighbor is near enough to disturb the wind.

      m/s  hours/year  readings  mean kW  promised kW
    12.00      106.77         0        -            -  not required
    12.50      196.46         3   7520.0       8000.0
    13.00       89.95         0        -            -  not required

    """
  expect run(large, readings) == printed(expected)
}

test "an error code is matched to the watt, and an earlier reason comes first" {
  readings = readings_csv([
    "00:00,running,12.5,270,-99,10",
    "00:10,running,12.5,270,-99.001,10",
    "00:20,running,12.5,270,9999.0004,10",
    "00:30,running,12.5,270,9998.999,10",
    "00:40,slowdown,12.5,270,9999,10",
    "00:50,running,12.5,270,9999,-3",
    "01:00,running,20,270,9999,10",
  ])
  expect run(large, readings, output: "audit") == audit([
    "00:00,excluded,,implausible_power",
    "00:10,used,12.50,",
    "00:20,excluded,,implausible_power",
    "00:30,used,12.50,",
    "00:40,excluded,,slowdown",
    "00:50,excluded,,icing_weather",
    "01:00,excluded,,implausible_power",
  ])
}

test "a contract's error codes replace the usual ones" {
  terms = Terms { ..large, power_error_codes: [8888.8, -999_999.0] }
  readings = readings_csv([
    "00:00,running,12.5,270,8888.80,10",
    "00:10,running,12.5,270,9999,10",
    "00:20,running,12.5,270,-99,10",
    "00:30,running,12.5,270,-999,10",
    "00:40,running,12.5,270,-999999,10",
  ])
  expect run(terms, readings, output: "audit") == audit([
    "00:00,excluded,,implausible_power",
    "00:10,used,12.50,",
    "00:20,used,12.50,",
    "00:30,excluded,,implausible_power",
    "00:40,excluded,,missing_value",
  ])
}
