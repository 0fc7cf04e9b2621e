// turbine-test CONTRACT READINGS [--events FILE] [--output summary|json|audit]
//
// Reads the files, passes them to the library, and prints what it found.
import cli
import io
import system
import ./contract { Contract }
import ./events
import ./exports
import ./guarantee { assess }
import ./readings
import ./summary

// Judges whether a wind turbine meets its promised power curve.
data Options {
  contract: cli.File,         // the site, the promised curve and the test's rules, in JSON
  readings: cli.File,         // the ten-minute readings, in CSV
  events: cli.File? = none,   // the farm's log of slowdowns, stops and icing, in CSV
  output: Output = :summary,  // audit lists what became of each reading
}

type Output = summary | json | audit

Options is cli.Cli {
  contract as "CONTRACT", readings as "READINGS", events as "--events", output as "--output"
}

// `cli` keeps only the last value of a repeated option. Its `reject_repeats` would refuse a second
// --output too, and with a List the help would say that --events can be repeated.
fn read_options() -> Options {
  options = cli.read<Options>("turbine-test")
  var logs = 0
  for word in Env.args() {
    if word == "--" { break }
    if word == "--events" or word.starts_with("--events=") { logs += 1 }
  }

  if logs > 1 {
    fail cli.invalid(
      "turbine-test",
      "--events can only be given once, so join the logs into one file",
    )
  }

  options
}

type BadInput { message: Text }

fn run(options: Options) -> Text {
  terms = Contract.from_json(io.read(options.contract.path())) catch e {
    fail BadInput { message: "contract: {e}" }
  }

  log = options.events.map(file => events.from_csv(io.read_text(file.path()))) catch e {
    fail BadInput { message: "events: {e}" }
  }

  all = readings.from_csv(io.read_text(options.readings.path()), terms, log) catch e {
    fail BadInput { message: "readings: {e}" }
  }

  assessment = assess(terms, all, log)
  match options.output {
    :summary => summary.to_text(terms, assessment)
    :json => exports.to_json(terms, assessment)
    :audit => exports.to_audit_csv(terms, all, assessment)
  }
}

fn report_error(exit_code: u8, message: Str) -> u8 {
  io.report(exit_code, "turbine-test: {system.unquoted_line(message)}")
}

fn main() -> u8 {
  options = read_options() catch e { return cli.report(e) }
  output = run(options) catch e { return report_error(2, e.message) }
  io.with_stdout(print => print(output)) catch e {
    return report_error(3, "the output is incomplete: {e}")
  }

  0
}
