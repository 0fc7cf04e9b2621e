// Reads the rows of a CSV file that an operator has exported, and may have joined or edited.
import csv { DecimalMark }
import ./names { as_seen }
import ./quotes
import ./skipped

// The name is in lower case.
pub data Heading { name: Str, is_needed: Bool }

pub data MissingColumn { column: Text }

pub MissingColumn is Shown {
  fn text(self) -> Text { "there's no column called {@column}" }
}

pub type Row { pub line: Int, pub mark: DecimalMark, cells: [Text], positions: [Int?] }

// `column` is a position among the headings. It's none if the file has no such column.
pub fn Row.cell(self, column: Int) -> Str? { @cells[try @positions[column]].trim_chars(spaces) }

const spaces = ascii_set(" \t")

// Parses each row that isn't skipped, in the file's order.
pub fn read_rows<T: Owned, E>(
  source: Str,
  headings: [Heading],
  parse: fn(Row) -> T fails E,
) -> List<T> {
  text = skipped.prepared(source)
  separator = find_separator(text, headings)
  mark: DecimalMark = if separator == ';' { :comma } else { :point }
  var rows = csv.reader(text, separator), parsed = List<T>()
  header = if rows.next() { copy rows.row } else { List<Text>() }
  header_line = rows.line
  quotes.check_row(header, separator, header_line)
  positions = find_columns(header, header_line, headings)
  while rows.next() {
    if rows.row.size != header.size {
      fail csv.ParseError { line: rows.line, kind: :wrong_cell_count }
    }

    quotes.check_row(rows.row, separator, rows.line)
    if skipped.is_skipped(rows.row, header) { continue }
    parsed.push(parse(Row { line: rows.line, mark, cells: rows.row, positions }))
  }

  if parsed.is_empty() { quotes.check_header_with_no_rows(header, header_line) }
  parsed
}

const separators: List<csv.Separator> = [',', ';', '\t', '|']

// The header decides if it can, since the commas in a note or another heading can mislead a guess.
fn find_separator(text: Str, headings: [Heading]) -> csv.Separator {
  fitting = separators.filter(separator => has_needed_columns(text, separator, headings))
  if fitting.size == 1 { fitting[0] } else { csv.guess_separator(text) }
}

fn has_needed_columns(text: Str, separator: csv.Separator, headings: [Heading]) -> Bool {
  var rows = csv.reader(text, separator)
  _ = rows.next() catch _ { return false }  // Its quotes make no sense with this separator.
  names = column_names(rows.row)
  headings.all(heading => not heading.is_needed or names.has(heading.name))
}

// Capitals and unseen characters don't matter, or a column headed Pressure would pass for one that
// was left out.
fn column_names(header: [Text]) -> List<Text> { header.map(cell => as_seen(cell).lower_ascii()) }

// Returns where each heading is in the header. Only columns that aren't read may share a name,
// which is why this isn't left to `csv.named_reader`.
fn find_columns(header: [Text], line: Size, headings: [Heading]) -> List<Int?> {
  names = column_names(header)
  if headings.any(heading => names.count(name => name == heading.name) > 1) {
    fail csv.ParseError { line, kind: :duplicate_column }
  }

  headings.map(heading => {
    position = names.find_where(name => name == heading.name)
    if position is none and heading.is_needed { fail MissingColumn { column: heading.name } }
    position
  })
}
