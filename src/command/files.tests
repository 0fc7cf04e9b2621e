// Files as operators export them: joined, with other columns, or with unseen characters.
import server/scenarios
import /src/csv_files { Grid, in_danish }
import ./cases {
  Terms, audit, audit_with_log, log_csv, one_poor_period, readings_csv, run, usual_columns,
  without_status,
}

with scenarios

test "joined files with two columns of notes are read" {
  terms = Terms { curve: [(9, 2000), (11, 3000)], required_from: 10.0, required_to: 10.0 }
  columns = "{usual_columns},note,note"
  first: List<Text> = ["00:00,running,10,270,2400,10,a,b", "00:10,slowdown,10,270,900,10,,"]
  second: List<Text> = ["00:20,running,10.5,270,2700,10,,c"]
  expect run(terms, readings_csv(first, columns) + readings_csv(second, columns), output: "audit")
    == audit(["00:00,used,10.00,", "00:10,excluded,,slowdown", "00:20,used,10.50,"])
}

test "blank rows and marked headers are skipped among tabs and bars, and count as lines" {
  readings = "\n\u{feff}time\tstatus\twind_speed\twind_direction\tpower\ttemperature\n"
    + "2026-02-01T00:00:00Z\trunning\t12.5\t270\t2970\t10\n"
    + "\t\t\n"
    + "\"\"\t\"\"\t\t\t\t\n"
    + "\u{feff}\"time\"\t\"status\"\t\"wind_speed\"\t\"wind_direction\"\t\"power\"\t"
    + "\"temperature\"\r\n"
    + "2026-02-01T00:10:00Z\trunning\t12.5\t270\t2970\t10\r\n"
    + "\u{ad}\t\u{a0}\t\t\t\t\n"
    + "2026-02-01T00:20:00Z\trunning\t12.5\t270\t2970\t10\n"
  log = """
    \u{feff}turbine|event|start|end
    | |
    \u{feff}turbine|event|start|end

    \u{feff}T07|slowdown|2026-02-01T00:10:00Z|2026-02-01T00:20:00Z

    """
  expect run(Terms {}, readings, log, output: "audit")
    == audit_with_log(["00:00,used,12.50,,", "00:10,excluded,,slowdown,5", "00:20,used,12.50,,"])
}

test "commas in the headings that aren't read don't hide the semicolons" {
  plain = in_danish(readings_csv(one_poor_period()))
  quote = each("", `"`)
  var grid = Grid.of(plain, is_danish: true)
  for number in 1..=6 {
    grid.rows[0].push("{quote}Bearing {number}, temperature, mean{quote}")
    for edit row in grid.rows[1..] { row.push("41,5") }
  }

  answer = run(Terms {}, grid.to_text() + "\n")
  expect answer.stdout.starts_with("T07: missed\n") and answer.stdout.contains("86.75%")
  expect answer == run(Terms {}, plain)
}

test "commas in a log's note don't hide its semicolons" {
  log = """
    turbine;event;start;end;note
    T07;slowdown;2026-02-01T00:00:00Z;2026-02-01T00:10:00Z;"Service, gear
    Oil, filter
    Done, JH"

    """
  expect run(Terms {}, readings_csv(one_poor_period()), log, output: "audit") == audit_with_log([
    "00:00,excluded,,slowdown,2",
    "00:10,used,12.50,,",
    "00:20,used,12.50,,",
    "00:30,used,12.50,,",
  ])
}

test "a no-break space after a heading doesn't hide its column" {
  rows = one_poor_period("slowdown")
  log = log_csv([",logged,2026-01-01T00:00:00Z,2026-03-01T00:00:00Z"])
  answer = run(Terms {}, readings_csv(rows, "status\u{a0},{without_status}"), log)
  expect answer.stdout.starts_with("T07: met\n") and answer.stdout.contains("99.00%")
  expect answer == run(Terms {}, readings_csv(rows), log)
}

test "unseen characters don't hide the humidity, or give an event to another" {
  rows: List<Text> = [
    "00:00,running,12.5,270,1500,-3,50",
    "00:10,running,12.5,270,2970,-3,50",
    "00:20,running,12.5,270,2970,-3,95",
    "00:30,running,12.5,270,2970,-3,50",
  ]
  readings = readings_csv(rows, "{usual_columns},\u{200b}humidity\u{202f}")
  log = log_csv([
    "T07\u{200b},slowdown,2026-02-01T00:00:00Z,2026-02-01T00:10:00Z",
    "\u{2060},stopped,2026-02-01T00:30:00Z,2026-02-01T00:40:00Z",
  ])
  expect run(Terms {}, readings, log, output: "audit") == audit_with_log([
    "00:00,excluded,,slowdown,2",
    "00:10,used,12.50,,",
    "00:20,excluded,,icing_weather,",
    "00:30,excluded,,stopped,3",
  ])
}
