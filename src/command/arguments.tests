// The command line, and the files that it names.
import random
import server/scenarios { CommandResult }
import ./cases {
  Terms, alike, log_csv, one_poor_period, readings_csv, refused, run, run_line, sound,
}

with scenarios

// A contract and readings that nothing is wrong with, under those names.
fn good_files(rows: [Text]) -> List<(Text, Text)> {
  [("contract", Terms {}.to_json()), ("readings", readings_csv(rows))]
}

test "a file that's missing or isn't named gets no verdict" {
  files = good_files(alike(3, sound))
  expect run_line("contract nothing", files)
    == refused(`readings: "nothing": no such file or folder`)
  expect run_line("contract readings --events nothing", files)
    == refused(`events: "nothing": no such file or folder`)
  expect run_line("contract", files).exit_code == 2
}

// A log that slows down just the period with this number, in the first hour.
fn log_slowing(number: Int) -> Text {
  log_csv(["T07,slowdown,2026-02-01T00:{number}0:00Z,2026-02-01T00:{number + 1}0:00Z"])
}

fn second_log_refused() -> CommandResult {
  refused("--events can only be given once, so join the logs into one file (see --help)")
}

test "a second log is refused, and the two can be joined" {
  later = log_csv(["T07,iced,2026-02-10T00:00:00Z,2026-02-11T00:00:00Z"])
  files = good_files(one_poor_period()) + [("first", log_slowing(0)), ("later", later)]
  expect run_line("contract readings --events first --events later", files) == second_log_refused()
  expect run(Terms {}, readings_csv(one_poor_period()), log_slowing(0) + later).stdout
    .starts_with("T07: met\n")
}

// Each log slows down a period of its own, so the audit shows which were read.
test "a verdict takes in every log that's named" (seed: u64) {
  set_time_limit(120s)
  var rng = random.new(seed)
  named = List.filled_by(each(0..4), _ => rng.below(3))
  var words: List<Text> = ["contract", "readings"]
  for number in named {
    option = "--events{if rng.chance(0.5) { " " } else { "=" }}log{number}"
    words.insert(rng.between(0, words.size), option)
  }

  // Another option may still be repeated, and its last value counts.
  if rng.chance(0.5) { words.insert(0, "--output json") }
  words.push("--output audit")
  logs = List.filled_by(3, i => ("log{i}", log_slowing(i)))
  answer = run_line(words.join(" "), good_files(alike(3, sound)) + logs)
  if named.size > 1 {
    expect answer == second_log_refused()
  } else {
    expect answer.exit_code == 0
    for i in 0..3 {
      expect answer.stdout.lines()[i + 1].contains("slowdown") == named.has(i)
    }
  }
}

test "a file that's called --events isn't taken for a second log" {
  files: List<(Text, Text)> = [
    ("contract", Terms {}.to_json()),
    ("--events", readings_csv(one_poor_period())),
    ("log", log_slowing(0)),
  ]
  expect run_line("--events log -- contract --events", files).stdout.starts_with("T07: met\n")
}
