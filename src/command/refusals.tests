// What's said of a contract, readings or a log that can't be judged by.
import server/scenarios
import ./cases { Terms, alike, log_csv, one_poor_period, readings_csv, refused, run, sound }

with scenarios

const guarantee_refused =
  `contract: "rules.guaranteed_percent": must be 1.01 to 100, and 97% is written 97`

test "bad input gets a message and no verdict" {
  typo = readings_csv(["00:00,{sound}", "00:10,slowdwon,12.5,270,1500,10", "00:20,{sound}"])
  expect run(Terms {}, typo)
    == refused("readings: line 3: the status isn't running, slowdown, iced or stopped")
  expect run(Terms { guaranteed_percent: 195.0 }, readings_csv(alike(3, sound)))
    == refused(guarantee_refused)
}

test "a guarantee that's written as a fraction is refused" {
  expect run(Terms { guaranteed_percent: each(0.97, 0.975) }, readings_csv(one_poor_period()))
    == refused(guarantee_refused)
}

test "a contract that promises nothing at the required speeds is refused" {
  terms = Terms { curve: [(2, 0), (4, 0), (12, 3000)], required_from: 3.0, required_to: 4.0 }
  expect run(terms, readings_csv(["00:00,running,3,270,0,10"]))
    == refused("contract: the power curve promises nothing at the required wind speeds")
}

test "a bad row refuses the log, even if it's another turbine's" {
  log = log_csv([
    "T07,slowdown,2026-02-01T00:00:00Z,2026-02-01T00:10:00Z",
    "T06,stopped,2026-02-01T00:30:00Z,2026-02-01T01:20:00+01:00",
  ])
  expect run(Terms {}, readings_csv(["00:00,{sound}"]), log)
    == refused("events: line 3: the end is before the start")
}

test "a short row of blank cells in quotes refuses the readings" {
  expect run(Terms {}, readings_csv(["00:00,{sound}"]) + "\"\",\"\"\n")
    == refused("readings: a row has a different number of cells than the header, on line 3")
}

test "ditto marks refuse the log, at the line where they begin" {
  log = log_csv([
    "T07,iced,2026-02-01T00:50:00Z,",
    "\",slowdown,2026-02-01T00:00:00Z,",
    "\",slowdown,2026-02-01T00:10:00Z,",
  ])
  expect run(Terms {}, readings_csv(["00:00,{sound}"]), log)
    == refused("events: line 3: a quote runs on into the next row")
}

test "a quote that runs from the header into the only row refuses the readings" {
  readings = """
    status,time,wind_speed,wind_direction,power,temperature,"note
    running",2026-02-01T00:00:00Z,12.5,270,2970,10,note

    """
  expect run(Terms {}, readings) == refused("readings: line 1: a quote runs on into the next row")
}
