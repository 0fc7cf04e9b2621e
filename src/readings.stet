// The operator's ten-minute readings, and the CSV file that they come in.
import csv { DecimalMark }
import time
import ./contract { Contract }
import ./units {
  Celsius, Degrees, Direction, Hectopascals, Kilowatts, MetersPerSecond, Percent, Power, Pressure,
  Share, Speed, Temperature,
}

pub const period = 10m

// Periods begin on the clock's ten-minute marks, so two that overlap have the same start.
pub type PeriodStart = Moment where it.micros() % period.micros() == 0

pub type Status = running | slowdown | iced | stopped

// The means of one period. A value is none if it wasn't recorded, or is impossible.
pub data Reading {
  start: PeriodStart,
  status: Status?,
  wind_speed: Speed?,
  wind_direction: Direction?,
  power: Power?,
  temperature: Temperature?,
  humidity: Share? = none,
  pressure: Pressure? = none,
}

pub data MissingColumn { column: Text }

pub MissingColumn is Shown {
  fn text(self) -> Text { "there's no column called {@column}" }
}

pub data BadRow { line: Int, problem: Problem }

pub table Problem | message: Str {
  bad_time        | "the time isn't like 2026-01-31T23:50:00+01:00"
  off_the_mark    | "the time isn't on a ten-minute mark"
  bad_status      | "the status isn't running, slowdown, iced or stopped"
  wrong_mark      | "a number has the wrong decimal mark, or a thousands mark"
  runaway_quote   | "a quote runs on into the next row"
}

pub BadRow is Shown {
  fn text(self) -> Text { "line {@line}: {@problem.message}" }
}

// Returns one reading for each row, in the file's order. A sensor that dropped out only leaves a
// gap in its reading. But a row whose time or status can't be understood fails the whole file,
// since it may be the only record of a slowdown.
//
// With a contract, the file also has to have the columns that its rules need.
pub fn from_csv(source: Str, contract: Contract? = none) -> List<Reading> {
  text = tidied(source)
  separator = csv.guess_separator(text)
  mark: DecimalMark = if separator == ';' { :comma } else { :point }
  var rows = csv.reader(text, separator), readings = List<Reading>()
  header = if rows.next() { copy rows.row } else { List<Text>() }
  check_quotes(header, separator, rows.line)
  positions = find_columns(header, rows.line, contract)
  while rows.next() {
    if rows.row.size != header.size {
      fail csv.ParseError { line: rows.line, kind: :wrong_cell_count }
    }

    check_quotes(rows.row, separator, rows.line)
    if rows.row.all(cell => cell.is_blank()) { continue }  // Its blank cells were in quotes.
    if rows.row == header { continue }                     // Another export begins here.
    row = Row { cells: rows.row, positions }
    reading = row.to_reading(mark) catch problem { fail BadRow { line: rows.line, problem } }
    readings.push(reading)
  }

  readings
}

// Empties blank rows, since the reader skips an empty line and still counts it, but refuses a blank
// row of the wrong length. It also drops the byte order mark before each export's header, which the
// reader only allows once.
fn tidied(source: Str) -> Text {
  var text = "", header = ""
  for line in source.lines() {
    unmarked = line.trim_prefix(byte_order_mark)
    if unmarked.skip(0, spaces_and_separators) < unmarked.size {
      if header.is_empty() { header = unmarked.replace(`"`, "") }
      is_marked_header = line.starts_with(byte_order_mark) and unmarked.replace(`"`, "") == header
      text.add(if is_marked_header { unmarked } else { line })
    }

    text.push('\n')
  }

  text
}

const byte_order_mark = "\u{feff}"
const spaces_and_separators = ascii_set(" \t,;|")

type Column =
  | time
  | status
  | wind_speed
  | wind_direction
  | power
  | temperature
  | humidity
  | pressure

// Returns where each of `Column.all` is in the header. Capitals don't matter, or a column headed
// Pressure would pass for one that was left out. Only columns that aren't read may share a name,
// which is why this isn't left to `csv.named_reader`.
fn find_columns(header: [Text], line: Size, contract: Contract?) -> List<Int?> {
  names = header.map(heading => heading.trim().lower_ascii())
  if Column.all.any(column => names.count(name => name == column.name) > 1) {
    fail csv.ParseError { line, kind: :duplicate_column }
  }

  Column.all.map(column => {
    position = names.find_where(name => name == column.name)
    if position is none and is_needed(column, contract) {
      fail MissingColumn { column: column.name }
    }

    position
  })
}

// No reading could be used without it, so the file mustn't pass for one that needs more hours.
fn is_needed(column: Column, contract: Contract?) -> Bool {
  match column {
    :humidity => false
    :pressure => contract is some(terms) and terms.rules.reference_air_density is not none
    else => true
  }
}

// Two stray quotes, such as ditto marks, make one cell of all that's between them, and the rows
// there would be lost. A cell of several lines may be a note, but not if it has a row's time in it.
fn check_quotes(cells: [Text], separator: csv.Separator, line: Int) {
  for cell in cells {
    if not cell.has('\n') { continue }
    for text in cell.lines() {
      if text.split(separator).any(piece => time.parse(piece.trim()) is not none) {
        fail BadRow { line, problem: :runaway_quote }
      }
    }
  }
}

data Row { cells: [Text], positions: [Int?] }

// It's blank if the file has no such column.
fn Row.cell(self, column: Column) -> Str {
  position = @positions[Int(column)] else return ""
  @cells[position].trim_chars(spaces)
}

const spaces = ascii_set(" \t")

fn Row.to_reading(self, mark: DecimalMark) -> Reading {
  start = time.parse(@cell(:time)) else fail Problem.bad_time
  Reading {
    start: PeriodStart.of(start) else fail Problem.off_the_mark,
    status: parse_status(@cell(:status)),
    wind_speed: parse_speed(@cell(:wind_speed), mark),
    wind_direction: parse_direction(@cell(:wind_direction), mark),
    power: parse_power(@cell(:power), mark),
    temperature: parse_temperature(@cell(:temperature), mark),
    humidity: parse_share(@cell(:humidity), mark),
    pressure: parse_pressure(@cell(:pressure), mark),
  }
}

fn parse_status(cell: Str) -> Status? {
  if cell.is_empty() { return none }
  Status.from_name(cell.lower_ascii()) else fail Problem.bad_status
}

fn parse_speed(cell: Str, mark: DecimalMark) -> Speed? {
  Speed.of(try parse_number<MetersPerSecond>(cell, mark))
}

fn parse_direction(cell: Str, mark: DecimalMark) -> Direction? {
  degrees = try parse_number<Degrees>(cell, mark)
  if degrees == 360 { 0 } else { Direction.of(degrees) }
}

fn parse_power(cell: Str, mark: DecimalMark) -> Power? {
  Power.of(try parse_number<Kilowatts>(cell, mark))
}

fn parse_temperature(cell: Str, mark: DecimalMark) -> Temperature? {
  Temperature.of(try parse_number<Celsius>(cell, mark))
}

fn parse_share(cell: Str, mark: DecimalMark) -> Share? {
  Share.of(try parse_number<Percent>(cell, mark))
}

fn parse_pressure(cell: Str, mark: DecimalMark) -> Pressure? {
  Pressure.of(try parse_number<Hectopascals>(cell, mark))
}

// Rounds to D's places, and returns none for what isn't a number. A number with any mark but the
// file's own is refused. A Danish 1.500 kW mustn't be taken for one and a half, and to take 1 500
// for a gap would leave only the lower readings to judge by.
fn parse_number<D: Decimal>(cell: Str, mark: DecimalMark) -> D? {
  text = cell.replace(unicode_minus, "-")
  has_other_mark = text.has(if mark is :comma { '.' } else { ',' })
  if not has_other_mark and text.replace(",", ".").to_float() is some(number) {
    return D.from_float(number, :half_even)
  }

  if is_number_without_marks(text) { fail Problem.wrong_mark }
  none
}

const unicode_minus = "\u{2212}"

fn is_number_without_marks(text: Str) -> Bool {
  var bare = ""
  for char in text.chars {
    is_mark = char.is_space() or char is '.' | ',' | '\'' | '\u{2019}' | '_'
    if not is_mark { bare.push_char(char) }
  }

  bare.to_float() is some(number) and number.is_finite()
}
