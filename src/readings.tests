import random
import ./csv_files { Grid, cluttered, in_danish, refusal, to_csv, with_notes }
import ./disguises { disguised }
import ./farms { farm }
import ./fixtures { small_contract }
import ./sheet { MissingColumn }

const header = "time,status,wind_speed,wind_direction,power,temperature,humidity\n"

fn read_row(row: Str) -> Reading { from_csv(header + row)[0] }

fn typical() -> Reading {
  Reading {
    start: time.parse("2026-01-31T22:50:00Z") else panic("that's a time"),
    status: :running,
    wind_speed: 8.25,
    wind_direction: 270,
    power: 1500.5,
    temperature: -1.5,
    humidity: 75,
  }
}

test "a row is read, and rounded to the places that are kept" {
  expect read_row("2026-01-31T23:50:00+01:00,running,8.25,270,1500.5,-1.5,75") == typical()
  expect read_row("2026-01-31T22:50:00Z, Running ,8.24999,270.04,1500.5,-1.5,75") == typical()
}

test "a Danish spreadsheet's semicolons, decimal commas and blank rows are read" {
  text = "\u{feff}"
    + in_danish(header)
    + "2026-01-31T22:50:00Z;running;8,25;270;1500,5;-1,5;75\r\n;;;;;;\r\n"
  expect from_csv(text) == [typical()]
}

test "a blank row needn't have the header's length" {
  text = header + "2026-01-31T22:50:00Z,running,8.25,270,1500.5,-1.5,75\n" + each(" \n", ",,\n")
  expect from_csv(text) == [typical()]
}

test "a row of blank cells in quotes isn't a reading" {
  expect from_csv(header + `"","","", ," ","",""`).is_empty()
}

test "a number that may have a thousands mark is refused" {
  expect from_csv(
    in_danish(header) + "2026-01-31T22:50:00Z;running;8;270;1.500;5;75"
  ) fails BadRow { line: 2, problem: :wrong_mark }
  expect read_row(`2026-01-31T22:50:00Z,running,8,270,"1,500",5,75`) fails BadRow {
    line: 2,
    problem: :wrong_mark,
  }
}

test "a number with a space for its thousands isn't taken for a blank" {
  row = "2026-01-31T22:50:00Z;running;8;270;{each("1 300,5", "1\u{a0}300,5", "1'300")};5;75"
  expect from_csv(in_danish(header) + row) fails BadRow { line: 2, problem: :wrong_mark }
}

test "a word with a point in it is no value, and not a number with the wrong mark" {
  row = "2026-01-31T22:50:00Z;running;8,25;270;n.a.;-1,5;75"
  expect from_csv(in_danish(header) + row) == [Reading { ..typical(), power: none }]
}

test "columns are found by name, and humidity may be left out" {
  text = "power,pitch,time,temperature,wind_direction,wind_speed,status\n"
    + "1500.5,2,2026-01-31T22:50:00Z,-1.5,270,8.25,running"
  expect from_csv(text) == [Reading { ..typical(), humidity: none }]
  expect from_csv(text.replace("status", "state")) fails MissingColumn { column: "status" }
}

fn logged_for(turbine: Str) -> Event {
  Event { turbine, kind: :logged, start: Moment.epoch(), end: Moment.epoch() + 1h, line: 2 }
}

test "status may be left out only if a logged span applies, and a blank one is still missing" {
  text = header + "2026-01-31T22:50:00Z,,8.25,270,1500.5,-1.5,75"
  without = text.replace("status", "note")
  logged = logged_for(each("", "t1"))
  expect from_csv(without, small_contract(), [logged]) == [typical()]
  expect from_csv(text, small_contract(), [logged]) == [Reading { ..typical(), status: none }]

  log: List<Event>? = each(none, [], [logged_for("T2"), Event { ..logged, kind: :slowdown }])
  expect from_csv(without, small_contract(), log) fails MissingColumn { column: "status" }
}

test "an optional column isn't ignored for its capital letter" {
  text =
    header.replace("humidity", "Humidity") + "2026-01-31T22:50:00Z,running,8.25,270,1500.5,-1.5,75"
  expect from_csv(text) == [typical()]
}

test "a sensor that dropped out leaves its value missing" {
  cell = each("", "NaN", "n/a", "-999999", "1e300")
  expect read_row("2026-01-31T22:50:00Z,,{cell},{cell},{cell},{cell},{cell}") == Reading {
    start: typical().start,
    status: none,
    wind_speed: none,
    wind_direction: none,
    power: none,
    temperature: none,
  }
}

test "pressure is read if it has a column" {
  text = header.replace("humidity", "pressure") + "2026-01-31T22:50:00Z,running,8,270,1,5,"
  expect from_csv(text + "1013.2")[0].pressure == 1013.2
  expect from_csv(text + "101320")[0].pressure is none
}

test "360 degrees is north" {
  expect read_row("2026-01-31T22:50:00Z,running,8,359.97,0,5,75").wind_direction == 0
  expect read_row("2026-01-31T22:50:00Z,running,8,360.1,0,5,75").wind_direction is none
}

test "a row whose time or status is unclear fails the file" {
  expect read_row("2026-01-31 22:50,running,8,270,1,5,75") fails BadRow { problem: :bad_time, .. }
  expect read_row("2026-01-31T22:55:00Z,running,8,270,1,5,75") fails BadRow {
    problem: :off_the_mark,
    ..,
  }

  expect read_row("2026-01-31T22:50:00Z,curtailed,8,270,1,5,75") fails BadRow {
    problem: :bad_status,
    ..,
  }
}

test "two files that are joined end to end are read as one" {
  file = header + "2026-01-31T22:50:00Z,running,8.25,270,1500.5,-1.5,75\n"
  expect from_csv(file + each("", "\u{feff}") + file) == [typical(), typical()]
}

test "a row that can't be split into the header's columns fails the file" {
  row = "2026-01-31T22:50:00Z,running,8,270,1,5,75"
  expect refusal(:readings, header + each(row.trim_suffix(",75"), row + ",1"))
    == "a row has a different number of cells than the header, on line 2"
  expect refusal(:readings, header.replace("power", "kw") + row) == "there's no column called power"

  // Either of these could hide a slowdown.
  slowed = row.replace("running", "slowdown")
  expect refusal(:readings, header + row.replace("75", `"75`) + "\n" + slowed)
    == "a quote isn't closed, on line 2"
  expect refusal(
    :readings,
    header.replace("humidity", each("status", " Status")) + row.replace("75", "slowdown"),
  ) == "two columns have the same name, on line 1"
}

// The power of a row whose other cells are in order.
fn read_power(cell: Str, is_danish: Bool) -> Power? {
  cells: List<Text> = ["2026-01-31T22:50:00Z", "running", "8", "270", "\"{cell}\"", "5", "75"]
  separator = if is_danish { ";" } else { "," }
  from_csv(header.replace(",", separator) + cells.join(separator))[0].power
}

// Losing only the large numbers, or only the negative ones, would skew a group's mean.
test "a number is read as it's meant or refused, and never lost" (power: Power, is_danish: Bool) {
  minus = each("-", "\u{2212}")
  point = each(".", ",")
  thousands = each("", ".", ",", " ", "\u{a0}", "\u{2009}", "\u{202f}", "'", "\u{2019}", "_")
  (whole, fraction) = (power.units.abs() / 1000, power.units.abs() % 1000)
  digits = whole.with_commas().replace(",", thousands)
  cell = "{if power < 0 { minus } else { "" }}{digits}{point}{fraction.zero_pad(3)}"
  found = read_power(cell, is_danish) catch e {
    expect e is BadRow { problem: :wrong_mark, .. }
    expect (point == ",") != is_danish or digits != "{whole}"
    return
  }

  expect found == power
}

test "a word is no value, whatever marks it has" (seed: u64, is_danish: Bool) {
  var rng = random.new(seed)
  var word = Text(each("na", "NaN", "---", "#DIV/0!", "Err502", "1#QNAN", "nodata"))
  for _ in 0..rng.below(4) {
    word.insert(rng.between(0, word.size), rng.choice([".", ",", " "]) else panic("it has three"))
  }

  expect read_power(word, is_danish) is none
}

test "a farm's readings are all read back, in either form" (seed: u64, is_danish: Bool) {
  readings = farm(seed).readings
  expect from_csv(to_csv(readings, is_danish)) == readings
}

test "every column is found, whatever its capitals and spaces" (seed: u64, is_danish: Bool) {
  var rng = random.new(seed)
  readings = farm(seed).readings.first_items(4)
  var grid = with_notes(edit rng, to_csv(readings, is_danish), is_danish)
  for edit name in grid.rows[0] {
    if rng.chance(0.3) { name = name.upper_ascii() }
    if rng.chance(0.3) { name = " {name} " }
  }

  expect from_csv(grid.to_text()) == readings
}

// A line break can only be in a cell that's in quotes.
fn as_cell(text: Str) -> Text {
  if text.has('\n') or text.has('\r') { "\"{text}\"" } else { text }
}

test "every column is found, whatever can't be seen in its heading" (seed: u64, is_danish: Bool) {
  var rng = random.new(seed)
  readings = farm(seed).readings.first_items(4)
  var grid = with_notes(edit rng, to_csv(readings, is_danish), is_danish)
  for edit name in grid.rows[0] { name = as_cell(disguised(edit rng, name)) }
  expect from_csv(grid.to_text()) == readings
}

test "columns that aren't read change nothing, whatever their names" (seed: u64, is_danish: Bool) {
  var rng = random.new(seed)
  readings = farm(seed).readings.first_items(4)
  var grid = with_notes(edit rng, to_csv(readings, is_danish), is_danish)
  for _ in 0..rng.between(1, 6) {
    name = rng.choice(["note", "Note", "", " ", "power_2"]) else panic("it has five")
    grid.add_column(edit rng, name, "slowdown")
  }

  expect from_csv(grid.to_text()) == readings
}

test "the other columns never change the separator, or the decimal mark" (seed: u64) {
  var rng = random.new(seed)
  readings = farm(seed).readings.first_items(each(0, 1, 4, 30))
  text = cluttered(edit rng, to_csv(readings, false), each(",", ";", "\t", "|"))
  expect from_csv(text) == readings
}

test "a header that has its columns by two separators, or by none, leaves it to the rows" {
  names = header.trim()
  row = "2026-01-31T22:50:00Z,running,8.25,270,1500.5,-1.5,75"
  (danish_names, danish_row) = (in_danish(names), in_danish(row))
  expect from_csv("{names},;{danish_names}\n{row},") == [typical()]
  expect from_csv("{danish_names};,{names}\n{danish_row};") == [typical()]
  expect refusal(:readings, "{danish_names.replace("power", "kw")}\n{danish_row}")
    == "there's no column called power"
}

test "a column that's read can't be there twice" (seed: u64, is_danish: Bool) {
  var rng = random.new(seed)
  var grid = with_notes(edit rng, to_csv(farm(seed).readings.first_items(4), is_danish), is_danish)
  name = rng.choice(grid.rows[0].filter(name => name != "note")) else panic("it has eight")
  twin = each(name, name.upper_ascii(), " {name}", as_cell(disguised(edit rng, name)))
  grid.add_column(edit rng, twin, "")
  expect refusal(:readings, grid.to_text()) == "two columns have the same name, on line 1"
}

test "blank rows only move the line numbers" (seed: u64, is_danish: Bool) {
  var rng = random.new(seed)
  readings = farm(seed).readings.first_items(4)
  var grid = with_notes(edit rng, to_csv(readings, is_danish), is_danish)
  for _ in 0..rng.between(1, 30) {
    blank_row = List.filled_by(rng.between(1, 12), _ => " ".repeat(rng.below(3)))
    grid.rows.insert(rng.between(0, grid.rows.size), blank_row)
  }

  text = each("", "\u{feff}") + grid.to_text()
  expect from_csv(text) == readings
  expect refusal(:readings, text + "\nx")
    == "a row has a different number of cells than the header, on line {grid.rows.size + 1}"
}

// Each export has its own byte order mark, blank rows, quotes and line endings.
fn export_text(edit rng: random.Rng, grid: Grid) -> Text {
  is_quoted = rng.chance(0.5)
  rows = grid.rows.map(row => {
    row.map(cell => if is_quoted or cell.has('\n') { "\"{cell}\"" } else { cell })
  })

  mark = if rng.chance(0.5) { "\u{feff}" } else { "" }
  text = mark + "\n".repeat(rng.below(2)) + Grid { ..grid, rows }.to_text() + "\n"
  if rng.chance(0.5) { text.replace("\n", "\r\n") } else { text }
}

test "exports that are joined give all their readings, and no others" (seed: u64, is_danish: Bool) {
  var rng = random.new(seed)
  readings = farm(seed).readings.first_items(8)
  var grid = with_notes(edit rng, to_csv(readings, is_danish), is_danish)
  for edit name in grid.rows[0] {
    if name == "note" and rng.chance(0.3) { name = "note\nby the crew" }
    if rng.chance(0.3) { name = name.upper_ascii() }
  }

  var text = "", part = Grid { ..grid, rows: grid.rows[..1] }
  for row in grid.rows[1..] {
    while rng.chance(0.3) {
      text.add(export_text(edit rng, part))
      part.rows.truncate(1)
    }

    part.rows.push(row)
  }

  text.add(export_text(edit rng, part))
  expect from_csv(text) == readings
  expect refusal(:readings, text + "x")
    == "a row has a different number of cells than the header, on line {text.count("\n") + 1}"
}

// The rows below it may have their columns in another order, or in other units.
test "any other header further down refuses the file" (seed: u64, is_danish: Bool) {
  var rng = random.new(seed)
  grid = with_notes(edit rng, to_csv(farm(seed).readings.first_items(4), is_danish), is_danish)
  var other = copy grid.rows[0]
  column = rng.below(other.size)
  match each(0..5) {
    0 => other.swap(column, (column + rng.between(1, 8)) % 9)
    1 => other[column] = other[column].upper_ascii()
    2 => other[column].add(each(" ", "_2", "\u{a0}", "\u{200b}"))
    3 => _ = other.remove(column)
    else => other.insert(column, "")
  }

  text = export_text(edit rng, grid) + export_text(edit rng, Grid { ..grid, rows: [other] })
  expect refusal(:readings, text) != "accepted"
}

test "an empty file is refused, but a header alone isn't" {
  expect from_csv(header).is_empty()
  expect from_csv("") fails MissingColumn { column: "time" }
}

test "a damaged file is read or refused, without a panic" (position: u16, byte: u8) {
  var bytes = concat([header, "2026-01-31T23:50:00+01:00,running,8.25,270,1500.5,-1.5,75\n"])
  bytes[Int(position) % bytes.size] = byte
  _ = from_csv(bytes.utf8_lossy()) catch _ { return }
}
