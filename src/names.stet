// What's done with the characters that can't be seen, in headings, turbines' names and blank rows.
import unicode

// Names are compared in this form, so that what can't be seen makes no difference. It drops what's
// ignored, makes any white space an ordinary space, and trims the ends.
pub fn as_seen(name: Str) -> Text {
  var seen = ""
  for char in name.chars {
    if not is_ignored(char) {
      seen.push_char(if char.is_space() { ' ' } else { char })
    }
  }

  seen.trim()
}

// It's the same for two names of one turbine, and empty for a blank one.
pub fn turbine_key(name: Str) -> Text { unicode.name_key(as_seen(name)) }

// Unlike `is_blank`, it allows soft hyphens and direction marks.
pub fn looks_blank(text: Str) -> Bool {
  text.chars.all(char => char.is_space() or is_ignored(char))
}

fn is_ignored(char: Char) -> Bool {
  char is '\u{ad}' | '\u{200b}'..='\u{200f}' | '\u{2060}' | '\u{feff}'
}

// Each export may begin with one, so in files that are joined it can come before any line.
// Comparisons ignore it, as above, so it's only taken off for the CSV reader and for printing.
const byte_order_mark = "\u{feff}"

pub fn has_byte_order_mark(text: Str) -> Bool { text.starts_with(byte_order_mark) }
pub fn without_byte_order_mark(text: Str) -> Str { text.trim_prefix(byte_order_mark) }

// A name from a file, as the summary and the JSON give it. The mark belongs to the file and not to
// the name, but any other unseen character inside it is kept.
pub fn as_printed(cell: Str) -> Str { unicode.trim(without_byte_order_mark(cell)) }
