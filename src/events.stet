// The farm's log of slowdowns, stops and icing, and the CSV file that it comes in.
import time
import unicode
import ./names { as_printed, turbine_key }
import ./quotes { RunawayQuote }
import ./sheet { Heading, Row, read_rows }

// `logged` isn't something that happened, but a span for which the log is complete.
pub type EventKind = slowdown | stopped | iced | logged

// It includes its start but not its end. One that ends as it starts still includes that moment.
// A row that would break its `where` is refused with an EventProblem, which has the message.
pub data Event {
  turbine: Text,  // It's blank for the whole farm.
  kind: EventKind,
  start: Moment,
  end: Moment?,  // It's none if the event is still going on.
  line: Int,     // What the audit knows it by. In a file, the header is line 1.
} where (end else start) >= start, kind != :logged or end is not none

pub fn Event.applies_to(self, turbine: Str) -> Bool {
  key = turbine_key(@turbine)
  key.is_empty() or key == turbine_key(turbine)
}

// Whether the log says when it's complete for this turbine.
pub fn has_logged_span(log: [Event], turbine: Str) -> Bool {
  log.any(event => event.kind == :logged and event.applies_to(turbine))
}

// How many of the log's rows apply, and whose the others are. A misspelled name shows up there.
pub data EventCounts { own: Int, others: Int, other_turbines: List<Text> }

pub fn count_events(log: [Event], turbine: Str) -> EventCounts {
  others = log.filter(event => not event.applies_to(turbine))
  var seen = Set<Text>(), other_turbines = List<Text>()
  for event in others {
    if seen.add(turbine_key(event.turbine)) { other_turbines.push(unicode.trim(event.turbine)) }
  }

  EventCounts { own: log.size - others.size, others: others.size, other_turbines }
}

pub data BadEvent { line: Int, problem: EventProblem }

pub table EventProblem | message: Str {
  bad_start            | "the start isn't like 2026-01-31T23:50:00+01:00"
  bad_end              | "the end isn't blank, or like 2026-01-31T23:50:00+01:00"
  bad_event            | "the event isn't slowdown, stopped, iced or logged"
  ends_before_start    | "the end is before the start"
  logged_without_end   | "a logged span has to have an end"
  runaway_quote        | "a quote runs on into the next row"
}

pub BadEvent is Shown {
  fn text(self) -> Text { "line {@line}: {@problem.message}" }
}

// Returns one event for each row, in the file's order. A row that can't be understood fails the
// whole file, whichever turbine it's for.
pub fn from_csv(source: Str) -> List<Event> {
  headings = Column.all.map(column => Heading { name: column.name, is_needed: true })
  read_rows(source, headings, row => {
    to_event(row) catch problem { fail BadEvent { line: row.line, problem } }
  }) catch RunawayQuote(quote) {
    fail BadEvent { line: quote.line, problem: :runaway_quote }
  }
}

type Column = turbine | event | start | end

fn Column.cell(self, row: Row) -> Str { row.cell(Int(self)) else panic("every column is needed") }

fn to_event(row: Row) -> Event {
  kind = EventKind.from_name(Column.event.cell(row).lower_ascii()) else fail EventProblem.bad_event
  start = time.parse(Column.start.cell(row)) else fail EventProblem.bad_start
  end = parse_end(Column.end.cell(row))
  if end is some(moment) and moment < start { fail EventProblem.ends_before_start }
  if end is none and kind is :logged { fail EventProblem.logged_without_end }
  Event { turbine: as_printed(Column.turbine.cell(row)), kind, start, end, line: row.line }
}

fn parse_end(cell: Str) -> Moment? {
  if cell.is_empty() { return none }
  time.parse(cell) else fail EventProblem.bad_end
}
