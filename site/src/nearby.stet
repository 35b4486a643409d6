// The text on each side of a mark that may separate two ingredients.
import unicode

// How many bytes are read on each side, so that a long paste isn't copied for each mark.
const reach = 200

pub fn before(text: Str, at: Size) -> Text { text.bytes[max(at - reach, 0)..at].utf8_lossy() }

pub fn after(text: Str, at: Size) -> Str { text[at + 1..].first_bytes(reach) }

// Thai and wide digits, and typeset dashes, mean the same as the ASCII ones.
pub fn with_ascii_figures(text: Str) -> Text {
  var plain = ""
  for character in text.chars {
    if unicode.digit_value(character) is some(digit) {
      plain.add("{digit}")
    } else {
      plain.push_char(if character is '−' | '－' | '—' { '-' } else { character })
    }
  }

  plain
}
