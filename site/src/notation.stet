// The units, signs and words that an amount is written in. A limit is an amount that gives only one
// end of a range, as "<1%" and "min. 2%" do.
import unicode
import ./amount { one_percent }

pub table Unit | symbol: Str | size: Int {
  percent      | "%"         | one_percent
  ppm          | "ppm"       | 1_000
  ppb          | "ppb"       | 1
}

// What a figure is a share of.
pub table Basis    | mark: Str {
  weight           | "w/w"
  weight_in_volume | "w/v"
  volume           | "v/v"
}

// These have no spaces. One that starts with another comes first.
pub const at_least_signs: List<Text> = [">=", "≥", "atleast", "minimum", "min", "อย่างน้อย"]
pub const at_most_signs: List<Text> = ["<=", "≤", "atmost", "upto", "maximum", "max", "ไม่เกิน"]
pub const over_signs: List<Text> = [">", "morethan", "over", "above", "มากกว่า"]
pub const under_signs: List<Text> = ["<", "lessthan", "under", "below", "น้อยกว่า", "ต่ำกว่า"]
pub const denials: List<Text> = ["not", "no", "ไม่"]

pub const limit_signs = at_least_signs + at_most_signs + over_signs + under_signs

// What a figure is made of. A range of them may also have dashes and spaces.
pub const figure_marks = ascii_set("0123456789,.")
pub const range_marks = ascii_set_where(byte => figure_marks.has(byte) or byte is '-' | ' ')

// Leaves lower case, and turns Thai and other digits into ASCII. A space is only kept between two
// digits, or after a stop or a comma that follows none.
pub fn simplified(typed: Str) -> Text {
  var simple = "", ends_in_digit = false, ends_in_stop = false, is_after_space = false
  for character in unicode.lower(typed).chars {
    if character.is_space() {
      is_after_space = true
      continue
    }

    digit = unicode.digit_value(character)
    if is_after_space and (ends_in_stop or (ends_in_digit and digit is not none)) {
      simple.push(' ')
    }

    if digit is some(value) {
      simple.add("{value}")
    } else {
      simple.push_char(if character == '–' { '-' } else { character })
    }

    ends_in_stop = character is '.' | ',' and not ends_in_digit
    (ends_in_digit, is_after_space) = (digit is not none, false)
  }

  simple
}

// Punctuation that may come between a sign and its figure, and what stands for it.
const pause_forms: List<Text> = [". , ", ". ", ", "]
const pause = "\n"

// Simplifies text that may start with a sign, and takes out each stop or comma that's no decimal
// mark. The one in "max.5" only shortens a word. One before a space is a pause, as in "up to, 5".
pub fn without_stops(typed: Str) -> Text {
  var simple = simplified(typed.lower_ascii().replace("max.", "max").replace("min.", "min"))
  for form in pause_forms {
    if simple.contains(form) { simple = simple.replace(form, pause) }
  }

  simple
}

pub fn after_sign(text: Str, signs: [Text]) -> Str? {
  rest = try text.strip_prefix(try signs.first_where(sign => text.starts_with(sign)))
  rest.trim_prefix(pause)
}

// Drops the basis after each figure, and then any parentheses around it all, as in "(2%)w/w".
pub fn without_basis(simple: Str) -> Text {
  var text = Text(simple)
  for basis in Basis.all {
    if not text.contains(basis.mark) { continue }
    for form in ["({basis.mark})", "[{basis.mark}]", "\{{basis.mark}}", basis.mark] {
      text = text.trim_suffix(form)
      for unit in Unit.all { text = text.replace("{unit.symbol}{form}", unit.symbol) }
    }
  }

  in_parentheses(text) else text
}

pub fn in_parentheses(text: Str) -> Str? { (try text.strip_prefix("(")).strip_suffix(")") }
