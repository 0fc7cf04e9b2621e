// The rows of a file that hold no data, and are skipped: blank ones, and the header when it comes
// again. Each kind is told by its cells. But the CSV reader would trip over some of them before it
// gave their cells, so the text is prepared for it first.
import ./names { has_byte_order_mark, looks_blank, without_byte_order_mark }

pub fn is_skipped(cells: [Text], header: [Text]) -> Bool {
  is_blank_row(cells) or is_repeated_header(cells, header)
}

// Empties the lines that are plainly blank, and unmarks the headers. Every line keeps its number.
pub fn prepared(source: Str) -> Text {
  var text = "", header_line = ""
  for line in source.lines() {
    if not is_plainly_blank(line) {
      if header_line.is_empty() { header_line = bare(line) }
      is_marked = is_marked_header(line, header_line)
      text.add(if is_marked { without_byte_order_mark(line) } else { line })
    }

    text.push('\n')
  }

  text
}

// Blank rows, which a spreadsheet leaves wherever cells were cleared.

fn is_blank_row(cells: [Text]) -> Bool { cells.all(cell => looks_blank(cell)) }

// Such a line is emptied, and the reader passes over it. So it may have any length, or come before
// the header, as a blank row with quotes or other unseen characters may not.
fn is_plainly_blank(line: Str) -> Bool {
  unmarked = without_byte_order_mark(line)
  unmarked.skip(0, spaces_and_separators) == unmarked.size
}

const spaces_and_separators = ascii_set(" \t,;|")

// Repeated headers, which begin each export that's joined on.

// It has to match exactly, since the rows below another header may be in another order or unit.
fn is_repeated_header(cells: [Text], header: [Text]) -> Bool { cells == header }

// Such a line loses its byte order mark, which the reader only allows at the start of the file.
fn is_marked_header(line: Str, header_line: Str) -> Bool {
  has_byte_order_mark(line) and bare(line) == header_line
}

// One export may quote its headings, and the next not.
fn bare(line: Str) -> Text { without_byte_order_mark(line).replace(`"`, "") }
