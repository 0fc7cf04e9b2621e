// Makes the command's inputs and the answers that are expected of it, and runs it on a simulated
// machine. The other files in this folder have the tests, by subject.
import json
import server/scenarios { CommandResult, run_command }
import /src/main as command

// A contract, which needn't be a valid one. A rule that's none is left out, and gets its default.
pub data Terms {
  name: Text = "T07",
  neighbors: List<Neighbor> = [],
  curve: List<(Int, Int)> = [(12, 3000), (13, 3000)],  // In m/s and kW.
  guaranteed_percent: F64 = 97.0,
  required_from: F64 = 12.5,
  required_to: F64 = 12.5,
  min_total_hours: Int = 0,
  group_width: F64? = none,
  min_readings_per_group: Int? = none,
  reference_air_density: F64? = none,
  power_error_codes: List<F64>? = none,
  recovery_minutes: Int? = none,
}

// Its position is from the tested turbine's.
pub data Neighbor { name: Text, east: Int, north: Int, rotor_diameter: Int = 112 }

pub Neighbor is json.Json

pub fn Terms.to_json(self) -> Text {
  points = @curve.map(((speed, power)) => "\{\"wind_speed\": {speed}, \"power\": {power}}")
  rules = [
    rule("guaranteed_percent", some(@guaranteed_percent)),
    rule("required_from", some(@required_from)),
    rule("required_to", some(@required_to)),
    rule("min_total_hours", some(@min_total_hours)),
    rule("group_width", @group_width),
    rule("min_readings_per_group", @min_readings_per_group),
    rule("reference_air_density", @reference_air_density),
    rule("power_error_codes", @power_error_codes),
    rule("recovery_minutes", @recovery_minutes),
  ].filter_map(entry => entry)
  """
    \{
      "turbine": \{"name": {json.quote(@name)}, "east": 0, "north": 0, "rotor_diameter": 112},
      "neighbors": {json.encode(@neighbors)},
      "power_curve": [{points.join(", ")}],
      "annual_wind": \{"weibull_scale": 9, "weibull_shape": 2},
      "rules": \{{rules.join(", ")}}
    }
    """
}

fn rule<T: json.Json>(name: Str, value: T?) -> Text? {
  value.map(given => "\"{name}\": {json.encode(given)}")
}

pub const usual_columns = "status,wind_speed,wind_direction,power,temperature"
pub const without_status = "wind_speed,wind_direction,power,temperature"

// Cells for the usual columns. With the default terms, they're used, at 99% of the promise.
pub const sound = "running,12.5,270,2970,10"

// Each row begins with its period's time of day on February 1, as in "00:10,{sound}". The columns
// are those after `time`.
pub fn readings_csv(rows: [Text], columns: Str = usual_columns) -> Text {
  dated("time,{columns}", rows)
}

// Rows with the same cells, for one period after another from midnight.
pub fn alike(count: Int, cells: Str) -> List<Text> {
  List.filled_by(count, i => "{(i / 6).zero_pad(2)}:{i % 6}0,{cells}")
}

// With the default terms, that's 99% of the promise if the first row is excluded, or else 86.75%.
pub fn one_poor_period(status: Str = "running") -> List<Text> {
  ["00:00,{status},12.5,270,1500,10", "00:10,{sound}", "00:20,{sound}", "00:30,{sound}"]
}

pub fn log_csv(rows: [Text]) -> Text { "turbine,event,start,end\n{rows.join("\n")}\n" }

// The rows begin with their time of day, as the readings' do.
pub fn audit(rows: [Text]) -> CommandResult { printed(dated("time,fate,group,reason", rows)) }

pub fn audit_with_log(rows: [Text]) -> CommandResult {
  printed(dated("time,fate,group,reason,event_line", rows))
}

fn dated(header: Str, rows: [Text]) -> Text {
  "{header}\n" + rows.map(row => "2026-02-01T{row[..5]}:00Z{row[5..]}\n").join("")
}

pub fn printed(stdout: Str) -> CommandResult { CommandResult { stdout } }

pub fn refused(message: Str) -> CommandResult {
  CommandResult { exit_code: 2, stderr: "turbine-test: {message}\n" }
}

pub fn run(terms: Terms, readings: Str, log: Str? = none, output: Str? = none) -> CommandResult {
  var arguments = "contract readings"
  var files: List<(Text, Text)> = [("contract", terms.to_json()), ("readings", readings)]
  if log is some(text) {
    arguments.add(" --events log")
    files.push(("log", text))
  }

  if output is some(kind) { arguments.add(" --output {kind}") }
  run_line(arguments, files)
}

// Runs any command line, on a machine that has just these files. Each is a name and its text.
pub fn run_line(arguments: Str, files: [(Text, Text)]) -> CommandResult {
  var answer = CommandResult {}
  contents = files.map(file => (file.0[..], file.1.bytes))
  scenarios.run(command.main, autostart: false, files: contents, () => {
    answer = run_command(arguments)
  })

  answer
}
