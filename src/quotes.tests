// Stray quotes, and the notes that look like them, in both kinds of file.
import random
import ./csv_files { FileKind, log_to_csv, refusal, to_csv, with_notes }
import ./events
import ./farms { draw_log, farm }
import ./readings

fn runs_on(line: Int) -> Text { "line {line}: a quote runs on into the next row" }

test "ditto marks for a note or a turbine don't hide a row" {
  for_notes = "time,status,wind_speed,wind_direction,power,temperature,humidity,note\n"
    + "2026-01-31T22:50:00Z,running,8,270,1,5,75,\"\n"
    + "2026-01-31T22:50:00Z,slowdown,8,270,1,5,75,\""
  for_turbines = "turbine,event,start,end\n" + "\",slowdown,2026-02-01T00:00:00Z,\n".repeat(2)
  expect refusal(:readings, for_notes) == runs_on(2)
  expect refusal(:events, for_turbines) == runs_on(2)
}

test "a quote that runs on from the header doesn't hide the only row" {
  one_reading = "status,time,wind_speed,wind_direction,power,temperature,\"note\n"
    + "running\",2026-01-31T22:50:00Z,8,270,1,5,note"
  one_event = "turbine,event,start,end,\"note\nT07\",iced,2026-02-01T00:00:00Z,,note"
  expect refusal(:readings, one_reading) == runs_on(1)
  expect refusal(:events, one_event) == runs_on(1)
}

// The quote that closes is usually in the same column as the one that opens, as ditto marks are.
fn with_stray_quotes(edit rng: random.Rng, file: Str, is_danish: Bool) -> Text {
  var grid = with_notes(edit rng, file, is_danish)
  columns = grid.rows[0].size
  first = rng.below(grid.rows.size)
  last = rng.between(first, grid.rows.size - 1)
  column = rng.below(columns)
  grid.rows[first][column].insert(0, `"`)
  grid.rows[last][if rng.chance(0.8) { column } else { rng.below(columns) }].add(`"`)
  grid.to_text()
}

test "no row is lost, wherever two stray quotes fall" (seed: u64, is_danish: Bool) {
  var rng = random.new(seed)
  match each(FileKind.all) {
    :readings => {
      rows = farm(seed).readings.first_items(4)
      text = with_stray_quotes(edit rng, to_csv(rows, is_danish), is_danish)
      found = readings.from_csv(text) catch _ { return }
      expect found == rows
    }
    :events => {
      rows = draw_log(edit rng).first_items(4)
      text = with_stray_quotes(edit rng, log_to_csv(rows, is_danish), is_danish)
      found = events.from_csv(text) catch _ { return }
      expect found == rows
    }
  }
}

test "a note may have several lines" (seed: u64, is_danish: Bool) {
  var rng = random.new(seed)
  rows = farm(seed).readings.first_items(4)
  note = "\"Checked at 2026-01-31T22:50:00Z:\r\n\r\nvane, cups; 8,25\""
  var grid = with_notes(edit rng, to_csv(rows, is_danish), is_danish)
  edit row = grid.rows[rng.below(grid.rows.size)]
  row[row.find("note") else panic("each row has a note")] = note
  expect readings.from_csv(grid.to_text()) == rows
}

test "a note of several lines is refused only if a time stands alone in it" {
  row = "turbine,event,start,end,note\nT07,iced,2026-02-01T00:00:00Z,,"
  expect refusal(:events, row + "\"By phone, 2026-01-31T16:00:00Z\nConfirmed\"") == runs_on(2)
  expect refusal(:events, row + "\"By phone at 2026-01-31T16:00:00Z\nConfirmed\"") == "accepted"
}
