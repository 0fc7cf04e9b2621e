// Refuses a file in which stray quotes have swallowed rows.
//
// Two stray quotes, such as ditto marks, make one cell of all that's between them, and the rows
// there would be lost. A cell of several lines may also be a note, so what gives the loss away is
// that every row has a time. It ends up in one of two places, and each has its check here.
import csv
import time

pub data RunawayQuote { line: Int }

// The time is usually inside the cell. A note with a time that stands alone can't be told from
// that, so it's refused too.
pub fn check_row(cells: [Text], separator: csv.Separator, line: Int) {
  for cell in cells {
    if not cell.has('\n') { continue }
    for text in cell.lines() {
      if text.split(separator).any(piece => is_time(piece)) { fail RunawayQuote { line } }
    }
  }
}

// If the quote runs from the header into the only row, the time may come after the cell, and pass
// for a heading. With more rows this isn't needed, since the next one is too short for that header.
pub fn check_header_with_no_rows(header: [Text], line: Int) {
  if header.any(cell => cell.has('\n')) and header.any(cell => is_time(cell)) {
    fail RunawayQuote { line }
  }
}

fn is_time(cell: Str) -> Bool { time.parse(cell.trim()) is not none }
