// These tests run the real main on a simulated machine.
import random
import server/scenarios { CommandResult, run_command, write_file }

const contract_json = """
  \{
    "turbine": \{"name": "T1", "east": 0, "north": 0, "rotor_diameter": 100},
    "neighbors": [\{"name": "T2", "east": 500, "north": 0, "rotor_diameter": 100}],
    "power_curve": [\{"wind_speed": 6, "power": 600}, \{"wind_speed": 9, "power": 1200}],
    "annual_wind": \{"weibull_scale": 9, "weibull_shape": 2},
    "rules": \{
      "guaranteed_percent": 95, "required_from": 7, "required_to": 8,
      "group_width": 1, "min_readings_per_group": 1, "min_total_hours": 0
    }
  }
  """

// The only reading at 8 m/s was slowed down.
const readings_csv = """
  time,status,wind_speed,wind_direction,power,temperature
  2026-03-01T00:00:00Z,running,7,270,720,5
  2026-03-01T00:10:00Z,slowdown,8,270,100,5
  2026-03-01T00:20:00Z,running,7,90,500,5

  """

fn with_tool(scene: fn()) {
  files = [("contract", contract_json), ("readings", readings_csv)]
  scenarios.run(main, autostart: false, files: files.map(x => (x.0, x.1.bytes)), scene)
}

fn refused(message: Str) -> CommandResult {
  CommandResult { exit_code: 2, stderr: "turbine-test: {message}\n" }
}

test "bad input gets a message and no verdict" with scenarios {
  with_tool(() => {
    write_file("typo", readings_csv.replace("slowdown", "slowdwon"))
    write_file("greedy", contract_json.replace("95", "195"))
    expect run_command("contract typo")
      == refused("readings: line 3: the status isn't running, slowdown, iced or stopped")
    expect run_command("greedy readings")
      == refused(`contract: "rules.guaranteed_percent": must be 1.01 to 100, and 97% is written 97`)
    expect run_command("contract nothing") == refused(`readings: "nothing": no such file or folder`)
    expect run_command("contract").exit_code == 2
  })
}

// A turbine with no neighbors. The curve's points are in m/s and kW.
fn lone_turbine(points: [(Int, Int)], rules: Str) -> Text {
  curve = points.map(((speed, power)) => "\{\"wind_speed\": {speed}, \"power\": {power}}")
  """
    \{
      "turbine": \{"name": "T1", "east": 0, "north": 0, "rotor_diameter": 160},
      "neighbors": [],
      "power_curve": [{curve.join(", ")}],
      "annual_wind": \{"weibull_scale": 9, "weibull_shape": 2},
      "rules": \{"guaranteed_percent": 97, "min_total_hours": 0, {rules}}
    }
    """
}

// The rows are given without their times, and are for one period after another.
fn sheet(more_columns: Str, rows: [Str]) -> Text {
  var text = "time,status,wind_speed,wind_direction,power,temperature{more_columns}\n"
  for i, row in rows { text.add("{period_start(i)},{row}\n") }
  text
}

fn period_start(i: Int) -> Text { "2026-02-01T{(i / 6).zero_pad(2)}:{i % 6}0:00Z" }

// The audit of periods that follow one another, as a sheet's do.
fn audit(fates: [Str]) -> CommandResult {
  var stdout = "time,fate,group,reason\n"
  for i, fate in fates { stdout.add("{period_start(i)},{fate}\n") }
  CommandResult { stdout }
}

fn run_on(contract: Str, rows: Str, options: Str = "") -> CommandResult {
  write_file("contract", contract)
  write_file("readings", rows)
  run_command("contract readings {options}")
}

fn small_turbine(more_rules: Str = "") -> Text {
  lone_turbine([(9, 2000), (11, 3000)], `"required_from": 10, "required_to": 10` + more_rules)
}

test "a contract that promises nothing at the required speeds is refused" with scenarios {
  contract = lone_turbine([(2, 0), (4, 0), (12, 3000)], `"required_from": 3, "required_to": 4`)
  with_tool(() => {
    expect run_on(contract, sheet("", ["running,3,270,0,10"]))
      == refused("contract: the power curve promises nothing at the required wind speeds")
  })
}

test "joined files with two columns of notes are read" with scenarios {
  rows = """
    time,status,wind_speed,wind_direction,power,temperature,note,note
    2026-02-01T00:00:00Z,running,10,270,2400,10,a,b
    2026-02-01T00:10:00Z,slowdown,10,270,900,10,,
    time,status,wind_speed,wind_direction,power,temperature,note,note
    2026-02-01T00:20:00Z,running,10.5,270,2700,10,,c

    """
  with_tool(() => {
    expect run_on(small_turbine(), rows, "--output audit")
      == audit(["used,10.00,", "excluded,,slowdown", "used,10.50,"])
  })
}

fn named_turbine(name: Str, more_rules: Str = "") -> Text {
  rules = `"required_from": 12.5, "required_to": 12.5` + more_rules
  lone_turbine([(12, 3000), (13, 3000)], rules).replace("T1", name)
}

fn event_log(rows: [Str]) -> Text { "turbine,event,start,end\n{rows.join("\n")}\n" }

fn run_with_log(contract: Str, rows: Str, log: Str, options: Str = "") -> CommandResult {
  write_file("log", log)
  run_on(contract, rows, "--events log {options}")
}

const sound_row = "running,12.5,270,2970,10"

test "a bad row refuses the log, even if it's another turbine's" with scenarios {
  log = event_log([
    "T07,slowdown,2026-02-01T00:00:00Z,2026-02-01T00:10:00Z",
    "T06,stopped,2026-02-01T00:30:00Z,2026-02-01T01:20:00+01:00",
  ])
  with_tool(() => {
    expect run_with_log(named_turbine("T07"), sheet("", [sound_row]), log)
      == refused("events: line 3: the end is before the start")
    expect run_command("contract readings --events nothing")
      == refused(`events: "nothing": no such file or folder`)
  })
}

// Like `audit`, but each fate ends with its line of the log.
fn audit_with_lines(fates: [Str]) -> CommandResult {
  CommandResult { stdout: audit(fates).stdout.replace("reason\n", "reason,event_line\n") }
}

// The turbine gives 99% of its promise, except in the first period.
fn one_poor_period(status: Str = "running") -> Text {
  sheet("", ["{status},12.5,270,1500,10", sound_row, sound_row, sound_row])
}

const slowed_first = "T07,slowdown,2026-02-01T00:00:00Z,2026-02-01T00:10:00Z"

fn second_log_refused() -> CommandResult {
  refused("--events can only be given once, so join the logs into one file (see --help)")
}

test "a second log is refused, and the two can be joined" with scenarios {
  later = event_log(["T07,iced,2026-02-10T00:00:00Z,2026-02-11T00:00:00Z"])
  contract = named_turbine("T07")
  with_tool(() => {
    write_file("later", later)
    expect run_with_log(contract, one_poor_period(), event_log([slowed_first]), "--events later")
      == second_log_refused()
    expect run_with_log(contract, one_poor_period(), event_log([slowed_first]) + later).stdout
      .starts_with("T07: met\n")
  })
}

// Each log slows down a period of its own, so the audit shows which were read.
test "a verdict takes in every log that's named" (seed: u64) with scenarios {
  set_time_limit(120s)
  var rng = random.new(seed)
  named = List.filled_by(each(0..4), _ => rng.below(3))
  var words: List<Text> = ["contract", "readings"]
  for number in named {
    option = "--events{if rng.chance(0.5) { " " } else { "=" }}log{number}"
    words.insert(rng.between(0, words.size), option)
  }

  // Another option may still be repeated, and its last value counts.
  if rng.chance(0.5) { words.insert(0, "--output json") }
  words.push("--output audit")
  with_tool(() => {
    write_file("contract", named_turbine("T07"))
    write_file("readings", sheet("", [sound_row; 3]))
    for i in 0..3 {
      write_file("log{i}", event_log(["T07,slowdown,{period_start(i)},{period_start(i + 1)}"]))
    }

    answer = run_command(words.join(" "))
    if named.size > 1 {
      expect answer == second_log_refused()
    } else {
      expect answer.exit_code == 0
      for i in 0..3 {
        expect answer.stdout.lines()[i + 1].contains("slowdown") == named.has(i)
      }
    }
  })
}

test "a file that's called --events isn't taken for a second log" with scenarios {
  with_tool(() => {
    write_file("contract", named_turbine("T07"))
    write_file("--events", one_poor_period())
    write_file("log", event_log([slowed_first]))
    expect run_command("--events log -- contract --events").stdout.starts_with("T07: met\n")
  })
}

test "a no-break space after a heading doesn't hide its column" with scenarios {
  rows = one_poor_period("slowdown")
  log = event_log([",logged,2026-01-01T00:00:00Z,2026-03-01T00:00:00Z"])
  with_tool(() => {
    answer = run_with_log(named_turbine("T07"), rows.replace("status", "status\u{a0}"), log)
    expect answer.stdout.starts_with("T07: met\n") and answer.stdout.contains("99.00%")
    expect answer == run_with_log(named_turbine("T07"), rows, log)
  })
}

test "unseen characters don't hide the humidity, or give an event to another" with scenarios {
  rows = sheet(",\u{200b}humidity\u{202f}", [
    "running,12.5,270,1500,-3,50",
    "running,12.5,270,2970,-3,50",
    "running,12.5,270,2970,-3,95",
    "running,12.5,270,2970,-3,50",
  ])
  log = event_log([
    "T07\u{200b},slowdown,2026-02-01T00:00:00Z,2026-02-01T00:10:00Z",
    "\u{2060},stopped,2026-02-01T00:30:00Z,2026-02-01T00:40:00Z",
  ])
  with_tool(() => {
    expect run_with_log(named_turbine("T07"), rows, log, "--output audit") == audit_with_lines([
      "excluded,,slowdown,2",
      "used,12.50,,",
      "excluded,,icing_weather,",
      "excluded,,stopped,3",
    ])
  })
}

test "a guarantee that's written as a fraction is refused" with scenarios {
  message = `contract: "rules.guaranteed_percent": must be 1.01 to 100, and 97% is written 97`
  with_tool(() => {
    expect run_on(named_turbine("T07").replace("97", each("0.97", "0.975")), one_poor_period())
      == refused(message)
  })
}

test "commas in the headings that aren't read don't hide the semicolons" with scenarios {
  plain = one_poor_period().replace(",", ";").replace(".", ",")
  quote = each("", `"`)
  headings = List.filled_by(6, i => ";{quote}Bearing {i + 1}, temperature, mean{quote}").join("")
  wide = plain
    .replace("temperature", "temperature{headings}")
    .replace(";10\n", ";10{";41,5".repeat(6)}\n")
  with_tool(() => {
    answer = run_on(named_turbine("T07"), wide)
    expect answer.stdout.starts_with("T07: missed\n") and answer.stdout.contains("86.75%")
    expect answer == run_on(named_turbine("T07"), plain)
  })
}

test "commas in a log's note don't hide its semicolons" with scenarios {
  note = "\"Service, gear\nOil, filter\nDone, JH\""
  log = "turbine;event;start;end;note\n{slowed_first.replace(",", ";")};{note}\n"
  with_tool(() => {
    expect run_with_log(named_turbine("T07"), one_poor_period(), log, "--output audit")
      == audit_with_lines(["excluded,,slowdown,2", "used,12.50,,", "used,12.50,,", "used,12.50,,"])
  })
}
