// Reads an advertised amount, such as "5%", "at least 2", "<0.5", "2-5%" or "1,000 ppm".
import unicode
import ./amount { Span, one_percent, smallest, whole }
import ./glossary { Glossary }
import ./ink { comes_apart, ink, ink_of_both, ink_of_joined, ink_of_words, is_ink }
import ./parts { Part }
import ./plain { in_plain_form, tidy }

pub table Problem | message: Str {
  unreadable      | "Not counted. Write a figure such as 5, 0.5%, >2, <1, 2-5 or 300 ppm."
  zero            | "Not counted. It's on the label, so there has to be more than none."
  over_whole      | "Not counted. Nothing can be more than 100% of the product."
  by_volume       | "Not counted. It isn't by weight, since w/v and v/v go by the product's volume."
}

table Unit | symbol: Str | size: Int {
  percent  | "%"         | one_percent
  ppm      | "ppm"       | 1_000
  ppb      | "ppb"       | 1
}

// These have no spaces. One that starts with another comes first.
const at_least_signs: List<Text> = [">=", "≥", "atleast", "minimum", "min", "อย่างน้อย"]
const at_most_signs: List<Text> = ["<=", "≤", "atmost", "upto", "maximum", "max", "ไม่เกิน"]
const over_signs: List<Text> = [">", "morethan", "over", "above", "มากกว่า"]
const under_signs: List<Text> = ["<", "lessthan", "under", "below", "น้อยกว่า", "ต่ำกว่า"]
const denials: List<Text> = ["not", "no", "ไม่"]

// Leaves lower case, and turns Thai and other digits into ASCII. A space is only kept between two
// digits. The stop in "max. 5" goes, since it isn't a decimal point.
fn simplified(typed: Str) -> Text {
  var simple = "", ends_in_digit = false, is_after_space = false
  for character in unicode.lower(typed).replace("max.", "max").replace("min.", "min").chars {
    if unicode.digit_value(character) is some(digit) {
      if ends_in_digit and is_after_space { simple.push(' ') }
      simple.add("{digit}")
      ends_in_digit = true
    } else if not character.is_space() {
      simple.push_char(if character == '–' { '-' } else { character })
      ends_in_digit = false
    }

    is_after_space = character.is_space()
  }

  simple
}

// A comma or a space groups thousands in "1,000 ppm", and a comma is a decimal mark in "2,5%".
fn with_point(figure: Str, unit: Unit) -> Text {
  units = figure.cut('.').0
  groups = units.replace(" ", ",").split(',').list().map(group => Text(group))
  is_grouped = unit != :percent
    and groups[0].to_int() is some(1..=999)
    and groups[1..].all(group => group.size == 3)
  if is_grouped { groups.join("") + figure[units.size..] } else { figure.replace(",", ".") }
}

// A figure as a number of billionths, which may be zero.
fn read_figure(figure: Str, unit: Unit) -> Int fails Problem {
  pointed = with_point(figure.strip_suffix(unit.symbol) else figure, unit)
  (units, decimals) = pointed.cut('.')
  digits = "{units}{decimals else ""}"
  if digits.is_empty() or not digits.bytes.all(byte => byte.is_digit()) { fail Problem.unreadable }
  if digits.size > 11 { fail Problem.unreadable }

  number = digits.to_int() else fail Problem.unreadable
  scale = 10.pow((decimals else "").size)
  if number * unit.size / scale > whole { fail Problem.over_whole }
  if number * unit.size % scale != 0 { fail Problem.unreadable }
  number * unit.size / scale
}

fn between(low: Int, high: Int, part: Part) -> Span fails Problem {
  if low > whole { fail Problem.over_whole }
  if high < smallest and part != :colors { fail Problem.zero }
  if low > high { fail Problem.unreadable }
  Span { low: max(low, part.unclaimed.low), high }
}

fn after_sign(text: Str, signs: [Text]) -> Str? {
  text.strip_prefix(try signs.first_where(sign => text.starts_with(sign)))
}

// What a figure is a share of.
table Basis        | mark: Str {
  weight           | "w/w"
  weight_in_volume | "w/v"
  volume           | "v/v"
}

// Drops the basis after each figure, and then any parentheses around it all, as in "(2%)w/w".
fn without_basis(simple: Str) -> Text {
  var text = Text(simple)
  for basis in Basis.all {
    if not text.contains(basis.mark) { continue }
    for form in ["({basis.mark})", "[{basis.mark}]", "\{{basis.mark}}", basis.mark] {
      text = text.trim_suffix(form)
      for unit in Unit.all { text = text.replace("{unit.symbol}{form}", unit.symbol) }
    }
  }

  in_parentheses(text) else text
}

fn in_parentheses(text: Str) -> Str? { (try text.strip_prefix("(")).strip_suffix(")") }

// A figure with no unit is a percentage, and one with no basis is by weight.
pub fn read(typed: Str, part: Part = :main) -> Span fails Problem {
  claim if succeeds and part != :colors { result.low >= smallest }

  text = simplified(in_plain_form(typed))
  span = read_span(without_basis(text), part)
  if Basis.all.any(basis => basis != :weight and text.contains(basis.mark)) {
    fail Problem.by_volume
  }

  span
}

fn read_span(text: Str, part: Part) -> Span fails Problem {
  unit = Unit.all.first_where(unit => text.contains(unit.symbol)) else Unit.percent

  // "Not under" is at least, and "not over" is at most.
  denied = after_sign(text, denials) else ""
  if (after_sign(text, at_least_signs) else after_sign(denied, under_signs)) is some(rest) {
    return between(read_figure(rest, unit), whole, part)
  }

  if (after_sign(text, at_most_signs) else after_sign(denied, over_signs)) is some(rest) {
    return between(0, read_figure(rest, unit), part)
  }

  if text.strip_suffix("+") is some(rest) { return between(read_figure(rest, unit), whole, part) }
  if after_sign(text, over_signs) is some(rest) {
    return between(read_figure(rest, unit) + 1, whole, part)
  }

  if after_sign(text, under_signs) is some(rest) {
    return between(0, read_figure(rest, unit) - 1, part)
  }

  range = text.replace("to", "-")
  (from, to) = range.cut('-')
  between(read_figure(from, unit), read_figure(to else from, unit), part)
}

// A figure that's over 100% or by volume is still a figure, which gets a message.
fn is_printed_amount(text: Str) -> Bool {
  figures = without_basis(simplified(text))
  if not Unit.all.any(unit => figures.trim_suffix("+").ends_with(unit.symbol)) { return false }
  _ = read(text) catch problem { return problem != :unreadable }
  true
}

// Some labels print an amount after a name, as in "Niacinamide (5%)" or "Retinol 300 ppm". This
// returns the name and the amount, which is blank if there's none.
pub fn take_printed(written: Str, glossary: Glossary) -> (Text, Text) {
  claim comes_apart(written, result.0, result.1)

  if take_bracketed(written) is some(parts) { return parts }

  // The longest run of words that's an amount is taken, so that a sign or a range isn't cut short.
  words = written.words().list()
  proof ink_of_words(written)
  for start in max(words.size - longest_amount, 1)..words.size {
    (name, figure) = (words[..start].join(" "), words[start..].join(" "))
    if not is_printed_amount(figure) or cuts_name_short(words, start, glossary) { continue }
    proof ink_of_joined(words[..start], " ")
    proof ink_of_joined(words[start..], " ")
    prove words == words[..start] + words[start..]
    return (tidy(name), figure)
  }

  (written, "")
}

// The most words in an amount, as in "1 000 ppm ( w / w ) - 2 000 ppm ( w / w )".
const longest_amount = 17

// The most parentheses that an amount opens, as in "(1% (w/w) - 2% (w/w))".
const most_openers = 3

// An amount in parentheses loses them, unless its basis comes after them.
fn take_bracketed(written: Str) -> (Text, Text)? {
  claim if result is some((name, printed)) { comes_apart(written, name, printed) }

  var at = written.size
  for _ in 0..most_openers {
    at = try written.bytes[..at].find_last('(')
    (name, rest) = (written[..at], written[at..])
    if name.is_blank() { return none }
    if in_parentheses(rest) is some(figure) and is_printed_amount(figure) {
      proof ink_of_bracketed(written, name, figure)
      return (name.trim(), figure.trim())
    }

    proof ink_of_both(name, rest)
    proof utf8_chars_trimmed(name, is_ink)
    if is_printed_amount(rest) { return (name.trim(), rest) }
  }

  none
}

const figure_marks = ascii_set("0123456789,.")

fn is_bare_figure(word: Str) -> Bool { simplified(word).bytes.all(byte => figure_marks.has(byte)) }

// Whether the word at `start` is a number that ends the name. Only the glossary can tell "Blue 1 -
// 5%" from "Aloe 2 - 5%". If it can't, a range is the safer reading, since that allows for 5% too.
// But "Polysorbate 80 100 ppm" is likelier than a space between thousands.
fn cuts_name_short(words: [Str], start: Size, glossary: Glossary) -> Bool {
  if not is_bare_figure(words[start]) { return false }
  if glossary.match_loosely(words[..start + 1].join(" ")) is not none { return true }
  is_before_figure = simplified(words.get(start + 1) else "").bytes.first() is some('0'..='9')
  is_before_figure and glossary.match_loosely(words[..start].join(" ")) is none
}

proof fn ink_of_bracketed(written: Str, name: Str, figure: Str) {
  require written == "{name}({figure})"
  claim ink(written) == ink(name.trim()) + [Int('(')] + ink(figure.trim()) + [Int(')')]

  utf8_chars_trimmed(name, is_ink)
  utf8_chars_trimmed(figure, is_ink)
  ink_of_both("(", "{figure})")
  ink_of_both(name, "({figure})")
  prove ink("(") == [Int('(')] and ink(")") == [Int(')')]
}
