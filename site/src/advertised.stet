// Reads an advertised amount, such as "5%", "at least 2", "<0.5", "2-5%" or "1,000 ppm".
import unicode
import ./amount { Span, one_percent, smallest, whole }
import ./ink { comes_apart, ink, ink_of_both, ink_of_joined, ink_of_words, is_ink }

pub table Problem | message: Str {
  unreadable      | "Not counted. Write a figure such as 5, 0.5%, >2, <1, 2-5 or 300 ppm."
  zero            | "Not counted. It's on the label, so there has to be more than none."
  over_whole      | "Not counted. Nothing can be more than 100% of the product."
}

table Unit | symbol: Str | size: Int {
  percent  | "%"         | one_percent
  ppm      | "ppm"       | 1_000
  ppb      | "ppb"       | 1
}

const at_least_signs: List<Text> = [">=", "≥", "atleast", "min"]
const at_most_signs: List<Text> = ["<=", "≤", "atmost", "upto", "max"]

// Leaves lower case with no spaces, and turns Thai and other digits into ASCII.
fn simplified(typed: Str) -> Text {
  var plain = ""
  for character in unicode.lower(typed).chars {
    if unicode.digit_value(character) is some(digit) {
      plain.add("{digit}")
    } else if not character.is_space() {
      plain.push_char(if character == '–' { '-' } else { character })
    }
  }

  plain
}

// A comma groups thousands in "1,000 ppm", and is a decimal mark in "2,5%".
fn with_point(figure: Str, unit: Unit) -> Text {
  groups = figure.cut('.').0.split(',').list()
  is_grouped = unit != :percent and groups[0] != "0" and groups[1..].all(group => group.size == 3)
  figure.replace(",", if is_grouped { "" } else { "." })
}

// A figure as a number of billionths, which may be zero.
fn read_figure(figure: Str, unit: Unit) -> Int fails Problem {
  plain = with_point(figure.strip_suffix(unit.symbol) else figure, unit)
  (units, decimals) = plain.cut('.')
  digits = "{units}{decimals else ""}"
  if digits.is_empty() or not digits.bytes.all(byte => byte.is_digit()) { fail Problem.unreadable }
  if digits.size > 11 { fail Problem.unreadable }

  number = digits.to_int() else fail Problem.unreadable
  scale = 10.pow((decimals else "").size)
  if number * unit.size / scale > whole { fail Problem.over_whole }
  if number * unit.size % scale != 0 { fail Problem.unreadable }
  number * unit.size / scale
}

fn between(low: Int, high: Int) -> Span fails Problem {
  if low > whole { fail Problem.over_whole }
  if high < smallest { fail Problem.zero }
  if low > high { fail Problem.unreadable }
  Span { low: max(low, smallest), high }
}

fn after_sign(text: Str, signs: [Text]) -> Str? {
  text.strip_prefix(try signs.first_where(sign => text.starts_with(sign)))
}

// A figure with no unit is a percentage.
pub fn read(typed: Str) -> Span fails Problem {
  text = simplified(typed)
  unit = Unit.all.first_where(unit => text.contains(unit.symbol)) else Unit.percent
  if after_sign(text, at_least_signs) is some(rest) {
    return between(read_figure(rest, unit), whole)
  }

  if after_sign(text, at_most_signs) is some(rest) { return between(0, read_figure(rest, unit)) }
  if text.strip_suffix("+") is some(rest) { return between(read_figure(rest, unit), whole) }
  if text.strip_prefix(">") is some(rest) { return between(read_figure(rest, unit) + 1, whole) }
  if text.strip_prefix("<") is some(rest) { return between(0, read_figure(rest, unit) - 1) }

  (from, to) = text.cut('-')
  between(read_figure(from, unit), read_figure(to else from, unit))
}

// A figure over 100% is still a figure, which the page then flags.
fn is_printed_amount(text: Str) -> Bool {
  if not Unit.all.any(unit => simplified(text).ends_with(unit.symbol)) { return false }
  _ = read(text) catch problem { return problem != :unreadable }
  true
}

// Some labels print an amount after a name, as in "Niacinamide (5%)" or "Retinol 300 ppm". This
// returns the name and the amount, which is blank if there's none.
pub fn take_printed(written: Str) -> (Text, Text) {
  claim comes_apart(written, result.0, result.1)

  if written.strip_suffix(")") is some(opened) {
    (name, figure) = opened.cut_last('(')
    if figure is some(text) and is_printed_amount(text) and not name.is_blank() {
      proof ink_of_bracketed(written, name, text)
      return (name.trim(), text.trim())
    }
  }

  // The unit may be a word by itself. A longer run could take the 20 from "Polysorbate 20 1%".
  words = written.words().list()
  proof ink_of_words(written)
  for count in 1..min(3, words.size) {
    figure = words[words.size - count..].join(" ")
    proof ink_of_joined(words[words.size - count..], " ")
    prove words == words[..words.size - count] + words[words.size - count..]
    if is_printed_amount(figure) { return with_sign(words[..words.size - count], figure) }
  }

  (written, "")
}

// Moves a sign that stands apart, as in "Retinol < 1%" or "Retinol up to 1%", to the amount.
fn with_sign(words: [Str], figure: Str) -> (Text, Text) {
  claim ink(result.0) + ink(result.1) == words.flat_map(word => ink(word)) + ink(figure)

  for count in 1..min(3, words.size) {
    (name, sign) = (words[..words.size - count], words[words.size - count..])
    if not is_sign(sign.join("")) { continue }
    gap = if sign[0] is "<" | ">" | "≤" | "≥" | "<=" | ">=" { "" } else { " " }
    proof ink_of_joined(name, " ")
    proof ink_of_joined(sign, " ")
    prove words == name + sign and ink(gap) == []
    return (name.join(" "), "{sign.join(" ")}{gap}{figure}")
  }

  proof ink_of_joined(words, " ")
  (words.join(" "), figure)
}

fn is_sign(text: Str) -> Bool {
  lower = text.lower_ascii()
  lower is "<" | ">" or at_least_signs.has(lower) or at_most_signs.has(lower)
}

proof fn ink_of_bracketed(written: Str, name: Str, figure: Str) {
  require written == "{name}({figure})"
  claim ink(written) == ink(name.trim()) + [Int('(')] + ink(figure.trim()) + [Int(')')]

  utf8_chars_trimmed(name, is_ink)
  utf8_chars_trimmed(figure, is_ink)
  ink_of_both("(", "{figure})")
  ink_of_both(name, "({figure})")
  prove ink("(") == [Int('(')] and ink(")") == [Int(')')]
}
