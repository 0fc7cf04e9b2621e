// Hides characters that can't be seen in a heading or a name.
import random { Rng }

const ignored = "\u{ad}\u{200b}\u{200c}\u{200d}\u{200e}\u{200f}\u{2060}\u{feff}"

const white_space = "\t\n\u{b}\u{c}\r \u{85}\u{a0}\u{1680}\u{2000}\u{2001}\u{2002}\u{2003}\u{2004}"
  + "\u{2005}\u{2006}\u{2007}\u{2008}\u{2009}\u{200a}\u{2028}\u{2029}\u{202f}\u{205f}\u{3000}"

// The same name, with white space of any kind around it and for its own spaces, and characters that
// are ignored anywhere in it.
pub fn disguised(edit rng: Rng, name: Str) -> Text {
  var text = ""
  for char in "{" ".repeat(rng.below(3))}{name}{" ".repeat(rng.below(3))}".chars {
    while rng.chance(0.2) { text.push_char(draw_char(edit rng, ignored)) }
    text.push_char(if char == ' ' { draw_char(edit rng, white_space) } else { char })
  }

  while rng.chance(0.3) { text.push_char(draw_char(edit rng, ignored)) }
  text
}

fn draw_char(edit rng: Rng, chars: Str) -> Char {
  rng.choice(chars.char_list()) else panic("there are some")
}
