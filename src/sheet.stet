// Reads the rows of a CSV file that an operator has exported, and may have joined or edited.
import csv { DecimalMark }
import time
import ./names { as_seen, looks_blank }

// The name is in lower case.
pub data Heading { name: Str, is_needed: Bool }

pub data MissingColumn { column: Text }

pub MissingColumn is Shown {
  fn text(self) -> Text { "there's no column called {@column}" }
}

pub data RunawayQuote { line: Int }

pub type Row { pub line: Int, pub mark: DecimalMark, cells: [Text], positions: [Int?] }

// `column` is a position among the headings. It's none if the file has no such column.
pub fn Row.cell(self, column: Int) -> Str? { @cells[try @positions[column]].trim_chars(spaces) }

const spaces = ascii_set(" \t")

// Parses each row that isn't blank or a header, in the file's order.
pub fn read_rows<T: Owned, E>(
  source: Str,
  headings: [Heading],
  parse: fn(Row) -> T fails E,
) -> List<T> {
  text = tidied(source)
  separator = find_separator(text, headings)
  mark: DecimalMark = if separator == ';' { :comma } else { :point }
  var rows = csv.reader(text, separator), parsed = List<T>()
  header = if rows.next() { copy rows.row } else { List<Text>() }
  header_line = rows.line
  check_quotes(header, separator, header_line)
  positions = find_columns(header, header_line, headings)
  while rows.next() {
    if rows.row.size != header.size {
      fail csv.ParseError { line: rows.line, kind: :wrong_cell_count }
    }

    check_quotes(rows.row, separator, rows.line)
    if rows.row.all(cell => looks_blank(cell)) { continue }  // Its cells were quoted, or unseen.
    if rows.row == header { continue }                       // Another export begins here.
    parsed.push(parse(Row { line: rows.line, mark, cells: rows.row, positions }))
  }

  // A quote may run from the header into the last row, whose other cells then pass for headings.
  // From any other row, it leaves the next one too short.
  if parsed.is_empty()
      and header.any(cell => cell.has('\n'))
      and header.any(cell => is_time(cell)) {
    fail RunawayQuote { line: header_line }
  }

  parsed
}

// Empties blank rows, since the reader skips an empty line and still counts it, but refuses a blank
// row of the wrong length. It also drops the byte order mark before each export's header, which the
// reader only allows once.
fn tidied(source: Str) -> Text {
  var text = "", header = ""
  for line in source.lines() {
    unmarked = line.trim_prefix(byte_order_mark)
    if unmarked.skip(0, spaces_and_separators) < unmarked.size {
      if header.is_empty() { header = unmarked.replace(`"`, "") }
      is_marked_header = line.starts_with(byte_order_mark) and unmarked.replace(`"`, "") == header
      text.add(if is_marked_header { unmarked } else { line })
    }

    text.push('\n')
  }

  text
}

pub const byte_order_mark = "\u{feff}"
const spaces_and_separators = ascii_set(" \t,;|")

const separators: List<csv.Separator> = [',', ';', '\t', '|']

// The header decides if it can, since the commas in a note or another heading can mislead a guess.
fn find_separator(text: Str, headings: [Heading]) -> csv.Separator {
  fitting = separators.filter(separator => has_needed_columns(text, separator, headings))
  if fitting.size == 1 { fitting[0] } else { csv.guess_separator(text) }
}

fn has_needed_columns(text: Str, separator: csv.Separator, headings: [Heading]) -> Bool {
  var rows = csv.reader(text, separator)
  _ = rows.next() catch _ { return false }  // Its quotes make no sense with this separator.
  names = column_names(rows.row)
  headings.all(heading => not heading.is_needed or names.has(heading.name))
}

// Capitals and unseen characters don't matter, or a column headed Pressure would pass for one that
// was left out.
fn column_names(header: [Text]) -> List<Text> { header.map(cell => as_seen(cell).lower_ascii()) }

// Returns where each heading is in the header. Only columns that aren't read may share a name,
// which is why this isn't left to `csv.named_reader`.
fn find_columns(header: [Text], line: Size, headings: [Heading]) -> List<Int?> {
  names = column_names(header)
  if headings.any(heading => names.count(name => name == heading.name) > 1) {
    fail csv.ParseError { line, kind: :duplicate_column }
  }

  headings.map(heading => {
    position = names.find_where(name => name == heading.name)
    if position is none and heading.is_needed { fail MissingColumn { column: heading.name } }
    position
  })
}

// Two stray quotes, such as ditto marks, make one cell of all that's between them, and the rows
// there would be lost. A cell of several lines may be a note, but not if it has a row's time in it.
fn check_quotes(cells: [Text], separator: csv.Separator, line: Int) {
  for cell in cells {
    if not cell.has('\n') { continue }
    for text in cell.lines() {
      if text.split(separator).any(piece => is_time(piece)) { fail RunawayQuote { line } }
    }
  }
}

fn is_time(cell: Str) -> Bool { time.parse(cell.trim()) is not none }
