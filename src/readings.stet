// The operator's ten-minute readings, and the CSV file that they come in.
import csv { DecimalMark }
import time
import ./contract { Contract }
import ./events { Event, has_logged_span }
import ./quotes { RunawayQuote }
import ./sheet { Heading, Row, read_rows }
import ./units {
  Celsius, Degrees, Direction, Hectopascals, Kilowatts, MetersPerSecond, Percent, Power, Pressure,
  Share, Speed, Temperature,
}

pub const period = 10m

// Periods begin on the clock's ten-minute marks, so two that overlap have the same start.
pub type PeriodStart = Moment where it.micros() % period.micros() == 0

pub type Status = running | slowdown | iced | stopped

// The means of one period. A value is none if it wasn't recorded, or is impossible.
pub data Reading {
  start: PeriodStart,
  status: Status?,
  wind_speed: Speed?,
  wind_direction: Direction?,
  power: Power?,
  temperature: Temperature?,
  humidity: Share? = none,
  pressure: Pressure? = none,
}

// A gap has no measurement at all, as when the link to the turbine was down. It may have a status.
pub fn is_gap(reading: Reading) -> Bool {
  spec bare = Reading {
    start: reading.start,
    status: reading.status,
    wind_speed: none,
    wind_direction: none,
    power: none,
    temperature: none,
  }

  claim result == (reading == bare)

  reading.wind_speed is none
    and reading.wind_direction is none
    and reading.power is none
    and reading.temperature is none
    and reading.humidity is none
    and reading.pressure is none
}

pub data BadRow { line: Int, problem: Problem }

pub table Problem | message: Str {
  bad_time        | "the time isn't like 2026-01-31T23:50:00+01:00"
  off_the_mark    | "the time isn't on a ten-minute mark"
  bad_status      | "the status isn't running, slowdown, iced or stopped"
  wrong_mark      | "a number has the wrong decimal mark, or a thousands mark"
  runaway_quote   | "a quote runs on into the next row"
}

pub BadRow is Shown {
  fn text(self) -> Text { "line {@line}: {@problem.message}" }
}

// Returns one reading for each row, in the file's order. A sensor that dropped out only leaves its
// value missing. But a row whose time or status can't be understood fails the whole file, since
// it may be the only record of a slowdown.
//
// With a contract, the file also has to have the columns that its rules need. It may lack `status`
// only if the log says when it's complete for that contract's turbine.
pub fn from_csv(
  source: Str,
  contract: Contract? = none,
  log: List<Event>? = none,
) -> List<Reading> {
  headings = Column.all.map(column => {
    Heading { name: column.name, is_needed: is_needed(column, contract, log) }
  })

  read_rows(source, headings, row => {
    to_reading(row) catch problem { fail BadRow { line: row.line, problem } }
  }) catch RunawayQuote(quote) {
    fail BadRow { line: quote.line, problem: :runaway_quote }
  }
}

type Column =
  | time
  | status
  | wind_speed
  | wind_direction
  | power
  | temperature
  | humidity
  | pressure

// No reading could be used without it, so the file mustn't pass for one that needs more hours.
fn is_needed(column: Column, contract: Contract?, log: List<Event>?) -> Bool {
  match column {
    :status => not (contract is some(terms)
      and log is some(events)
      and has_logged_span(events, terms.turbine.name))
    :humidity => false
    :pressure => contract is some(terms) and terms.rules.reference_air_density is not none
    else => true
  }
}

// It's blank if the file has no such column.
fn Column.cell(self, row: Row) -> Str { row.cell(Int(self)) else "" }

fn to_reading(row: Row) -> Reading {
  start = time.parse(Column.time.cell(row)) else fail Problem.bad_time
  Reading {
    start: PeriodStart.of(start) else fail Problem.off_the_mark,
    status: parse_status(row.cell(Int(Column.status)) else "running"),
    wind_speed: parse_speed(Column.wind_speed.cell(row), row.mark),
    wind_direction: parse_direction(Column.wind_direction.cell(row), row.mark),
    power: parse_power(Column.power.cell(row), row.mark),
    temperature: parse_temperature(Column.temperature.cell(row), row.mark),
    humidity: parse_share(Column.humidity.cell(row), row.mark),
    pressure: parse_pressure(Column.pressure.cell(row), row.mark),
  }
}

fn parse_status(cell: Str) -> Status? {
  if cell.is_empty() { return none }
  Status.from_name(cell.lower_ascii()) else fail Problem.bad_status
}

fn parse_speed(cell: Str, mark: DecimalMark) -> Speed? {
  Speed.of(try parse_number<MetersPerSecond>(cell, mark))
}

fn parse_direction(cell: Str, mark: DecimalMark) -> Direction? {
  degrees = try parse_number<Degrees>(cell, mark)
  if degrees == 360 { 0 } else { Direction.of(degrees) }
}

fn parse_power(cell: Str, mark: DecimalMark) -> Power? {
  Power.of(try parse_number<Kilowatts>(cell, mark))
}

fn parse_temperature(cell: Str, mark: DecimalMark) -> Temperature? {
  Temperature.of(try parse_number<Celsius>(cell, mark))
}

fn parse_share(cell: Str, mark: DecimalMark) -> Share? {
  Share.of(try parse_number<Percent>(cell, mark))
}

fn parse_pressure(cell: Str, mark: DecimalMark) -> Pressure? {
  Pressure.of(try parse_number<Hectopascals>(cell, mark))
}

// Rounds to D's places, and returns none for what isn't a number. A number with any mark but the
// file's own is refused. A Danish 1.500 kW mustn't be taken for one and a half, and to take 1 500
// for a blank would leave only the lower readings to judge by.
fn parse_number<D: Decimal>(cell: Str, mark: DecimalMark) -> D? {
  text = cell.replace(unicode_minus, "-")
  has_other_mark = text.has(if mark is :comma { '.' } else { ',' })
  if not has_other_mark and text.replace(",", ".").to_float() is some(number) {
    return D.from_float(number, :half_even)
  }

  if is_number_without_marks(text) { fail Problem.wrong_mark }
  none
}

const unicode_minus = "\u{2212}"

fn is_number_without_marks(text: Str) -> Bool {
  var bare = ""
  for char in text.chars {
    is_mark = char.is_space() or char is '.' | ',' | '\'' | '\u{2019}' | '_'
    if not is_mark { bare.push_char(char) }
  }

  bare.to_float() is some(number) and number.is_finite()
}
