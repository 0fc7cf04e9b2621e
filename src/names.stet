// How headings and turbines' names are compared, so that what can't be seen makes no difference.
import unicode

// Drops what's ignored, makes any white space an ordinary space, and trims the ends.
pub fn as_seen(name: Str) -> Text {
  var seen = ""
  for char in name.chars {
    if not is_ignored(char) {
      seen.push_char(if char.is_space() { ' ' } else { char })
    }
  }

  seen.trim()
}

// It's the same for two names of one turbine, and empty for a blank one.
pub fn turbine_key(name: Str) -> Text { unicode.name_key(as_seen(name)) }

// Unlike `is_blank`, it allows soft hyphens and direction marks.
pub fn looks_blank(text: Str) -> Bool {
  text.chars.all(char => char.is_space() or is_ignored(char))
}

fn is_ignored(char: Char) -> Bool {
  char is '\u{ad}' | '\u{200b}'..='\u{200f}' | '\u{2060}' | '\u{feff}'
}
