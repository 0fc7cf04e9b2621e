// Writes files of readings and of events for tests, takes them apart, and says why one is refused.
import random { Rng }
import time
import ./events { Event }
import ./readings { Reading }

// Writes the readings as a Danish spreadsheet would, in local time, or else in English form and
// UTC.
pub fn to_csv(rows: [Reading], is_danish: Bool) -> Text {
  var text = "time,status,wind_speed,wind_direction,power,temperature,humidity,pressure\n"
  for reading in rows {
    cells: List<Text> = [
      time_cell(reading.start, 0, is_danish),
      reading.status?.name else "",
      number_cell(reading.wind_speed),
      number_cell(reading.wind_direction),
      number_cell(reading.power),
      number_cell(reading.temperature),
      number_cell(reading.humidity),
      number_cell(reading.pressure),
    ]
    text.add("{cells.join(",")}\n")
  }

  if is_danish { in_danish(text) } else { text }
}

pub fn log_to_csv(log: [Event], is_danish: Bool) -> Text {
  var text = "turbine,event,start,end\n"
  for event in log {
    end = event.end.map(moment => time_cell(moment, 6, is_danish)) else ""
    text.add("{event.turbine},{event.kind.name},{time_cell(event.start, 6, is_danish)},{end}\n")
  }

  if is_danish { text.replace(",", ";") } else { text }  // A time keeps its point.
}

// The same text with semicolons and decimal commas.
pub fn in_danish(text: Str) -> Text { text.replace(",", ";").replace(".", ",") }

fn time_cell(moment: Moment, places: Int, is_danish: Bool) -> Text {
  (offset, zone): (Duration, Str) = if is_danish { (2h, "+02:00") } else { (0s, "Z") }
  time.Timestamp.of(moment + offset).format_fixed(places).replace("Z", zone)
}

fn number_cell<T: Shown>(value: T?) -> Text {
  if value is some(number) { "{number}" } else { "" }
}

// A file cell by cell, with the header first. Quotes are just part of a cell's text.
pub data Grid { rows: List<List<Text>>, separator: Text }

pub fn Grid.of(file: Str, is_danish: Bool = false) -> Grid {
  separator = if is_danish { ";" } else { "," }
  rows = file.lines().map(line => line.split_text(separator).map(cell => Text(cell)))
  Grid { rows, separator }
}

// The last row has no line ending.
pub fn Grid.to_text(self) -> Text { @rows.map(cells => cells.join(@separator)).join("\n") }

// Puts in a column somewhere, with the same cell in each row below the heading.
pub fn Grid.add_column(edit self, edit rng: Rng, heading: Str, cell: Str) {
  column = rng.between(0, @rows[0].size)
  for i in 0..@rows.size {
    @rows[i].insert(column, if i == 0 { heading } else { cell })
  }
}

// The file, with a column somewhere that says "note" from top to bottom.
pub fn with_notes(edit rng: Rng, file: Str, is_danish: Bool) -> Grid {
  var grid = Grid.of(file, is_danish)
  grid.add_column(edit rng, "note", "note")
  grid
}

// Rewrites a file in English form with this separator, and adds columns that aren't read. Their
// headings and cells are full of every separator, and in quotes where they have to be.
pub fn cluttered(edit rng: Rng, file: Str, separator: Str) -> Text {
  point = if separator == ";" { "," } else { "." }
  var rows = Grid.of(file).rows.map(cells => {
    cells.map(cell => if cell.has(':') { cell } else { cell.replace(".", point) })
  })

  for _ in 0..rng.between(0, 8) {
    column = rng.between(0, rows[0].size)
    other = rng.choice([",", ";", "\t", "|"]) else panic("there are four")
    line = List.filled(rng.between(1, 12), "x").join(other)
    for edit row in rows {
      note = if rng.chance(0.1) { "{line}\n{line}\n{line}" } else { line }
      is_quoted = note.contains(separator) or note.has('\n') or rng.chance(0.1)
      row.insert(column, if is_quoted { "\"{note}\"" } else { note })
    }
  }

  Grid { rows, separator }.to_text()
}

pub type FileKind = readings | events

// Returns the message that the text is refused with, or else "accepted".
pub fn refusal(kind: FileKind, text: Str) -> Text {
  match kind {
    :readings => _ = readings.from_csv(text) catch e { return "{e}" }
    :events => _ = events.from_csv(text) catch e { return "{e}" }
  }

  "accepted"
}
