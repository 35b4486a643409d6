// Reads an advertised amount, such as "5%", "at least 2", "<0.5", "2-5%" or "1,000 ppm".
import unicode
import ./amount { Span, one_percent, smallest, whole }
import ./glossary { Glossary }
import ./ink { comes_apart, ink, ink_of_both, is_ink }
import ./parts { Part }
import ./plain { in_plain_form, tidy }

pub table Problem | message: Str {
  unreadable      | "Not counted. Write a figure such as 5, 0.5%, >2, <1, 2-5 or 300 ppm."
  zero            | "Not counted. It's on the label, so there has to be more than none."
  over_whole      | "Not counted. Nothing can be more than 100% of the product."
  by_volume       | "Not counted. It isn't by weight, since w/v and v/v go by the product's volume."
}

table Unit | symbol: Str | size: Int {
  percent  | "%"         | one_percent
  ppm      | "ppm"       | 1_000
  ppb      | "ppb"       | 1
}

// These have no spaces. One that starts with another comes first.
const at_least_signs: List<Text> = [">=", "≥", "atleast", "minimum", "min", "อย่างน้อย"]
const at_most_signs: List<Text> = ["<=", "≤", "atmost", "upto", "maximum", "max", "ไม่เกิน"]
const over_signs: List<Text> = [">", "morethan", "over", "above", "มากกว่า"]
const under_signs: List<Text> = ["<", "lessthan", "under", "below", "น้อยกว่า", "ต่ำกว่า"]
const denials: List<Text> = ["not", "no", "ไม่"]

const limit_signs = at_least_signs + at_most_signs + over_signs + under_signs

// Leaves lower case, and turns Thai and other digits into ASCII. A space is only kept between two
// digits, or after a stop or a comma that follows none, since that's then no decimal mark. Nor is
// the stop in "max.5", which goes.
fn simplified(typed: Str) -> Text {
  var simple = "", ends_in_digit = false, ends_in_stop = false, is_after_space = false
  for character in unicode.lower(typed).replace("max.", "max").replace("min.", "min").chars {
    if character.is_space() {
      is_after_space = true
      continue
    }

    digit = unicode.digit_value(character)
    if is_after_space and (ends_in_stop or (ends_in_digit and digit is not none)) {
      simple.push(' ')
    }

    if digit is some(value) {
      simple.add("{value}")
    } else {
      simple.push_char(if character == '–' { '-' } else { character })
    }

    ends_in_stop = character is '.' | ',' and not ends_in_digit
    (ends_in_digit, is_after_space) = (digit is not none, false)
  }

  simple
}

// A comma or a space groups thousands in "1,000 ppm", and a comma is a decimal mark in "2,5%".
fn with_point(figure: Str, unit: Unit) -> Text {
  units = figure.cut('.').0
  groups = units.replace(" ", ",").split(',').list().map(group => Text(group))
  is_grouped = unit != :percent
    and groups[0].to_int() is some(1..=999)
    and groups[1..].all(group => group.size == 3)
  if is_grouped { groups.join("") + figure[units.size..] } else { figure.replace(",", ".") }
}

// A figure as a number of billionths, which may be zero.
fn read_figure(figure: Str, unit: Unit) -> Int fails Problem {
  pointed = with_point(figure.strip_suffix(unit.symbol) else figure, unit)
  (units, decimals) = pointed.cut('.')
  digits = "{units}{decimals else ""}"
  if digits.is_empty() or not digits.bytes.all(byte => byte.is_digit()) { fail Problem.unreadable }
  if digits.size > 11 { fail Problem.unreadable }

  number = digits.to_int() else fail Problem.unreadable
  scale = 10.pow((decimals else "").size)
  if number * unit.size / scale > whole { fail Problem.over_whole }
  if number * unit.size % scale != 0 { fail Problem.unreadable }
  number * unit.size / scale
}

// A limit's figure may be in parentheses, as in "max (5%)".
fn read_limit(figure: Str, unit: Unit) -> Int fails Problem {
  read_figure(in_parentheses(figure) else figure, unit)
}

fn between(low: Int, high: Int, part: Part) -> Span fails Problem {
  if low > whole { fail Problem.over_whole }
  if high < smallest and part != :colors { fail Problem.zero }
  if low > high { fail Problem.unreadable }
  Span { low: max(low, part.unclaimed.low), high }
}

fn after_sign(text: Str, signs: [Text]) -> Str? {
  rest = try text.strip_prefix(try signs.first_where(sign => text.starts_with(sign)))
  rest.trim_prefix(". ").trim_prefix(", ")
}

// What a figure is a share of.
table Basis        | mark: Str {
  weight           | "w/w"
  weight_in_volume | "w/v"
  volume           | "v/v"
}

// Drops the basis after each figure, and then any parentheses around it all, as in "(2%)w/w".
fn without_basis(simple: Str) -> Text {
  var text = Text(simple)
  for basis in Basis.all {
    if not text.contains(basis.mark) { continue }
    for form in ["({basis.mark})", "[{basis.mark}]", "\{{basis.mark}}", basis.mark] {
      text = text.trim_suffix(form)
      for unit in Unit.all { text = text.replace("{unit.symbol}{form}", unit.symbol) }
    }
  }

  in_parentheses(text) else text
}

fn in_parentheses(text: Str) -> Str? { (try text.strip_prefix("(")).strip_suffix(")") }

// A figure with no unit is a percentage, and one with no basis is by weight.
pub fn read(typed: Str, part: Part = :main) -> Span fails Problem {
  claim if succeeds and part != :colors { result.low >= smallest }

  text = simplified(in_plain_form(typed))
  span = read_span(without_basis(text), part)
  if Basis.all.any(basis => basis != :weight and text.contains(basis.mark)) {
    fail Problem.by_volume
  }

  span
}

fn read_span(text: Str, part: Part) -> Span fails Problem {
  unit = Unit.all.first_where(unit => text.contains(unit.symbol)) else Unit.percent

  // "Not under" is at least, and "not over" is at most.
  denied = after_sign(text, denials) else ""
  if (after_sign(text, at_least_signs) else after_sign(denied, under_signs)) is some(rest) {
    return between(read_limit(rest, unit), whole, part)
  }

  if (after_sign(text, at_most_signs) else after_sign(denied, over_signs)) is some(rest) {
    return between(0, read_limit(rest, unit), part)
  }

  if text.strip_suffix("+") is some(rest) { return between(read_figure(rest, unit), whole, part) }
  if after_sign(text, over_signs) is some(rest) {
    return between(read_limit(rest, unit) + 1, whole, part)
  }

  if after_sign(text, under_signs) is some(rest) {
    return between(0, read_limit(rest, unit) - 1, part)
  }

  range = text.replace("to", "-")
  (from, to) = range.cut('-')
  between(read_figure(from, unit), read_figure(to else from, unit), part)
}

// A figure that's over 100% or by volume is still a figure, which gets a message.
fn is_printed_amount(text: Str) -> Bool {
  figures = without_basis(simplified(text))
  ending = figures.trim_suffix(if figures.has('(') { ")" } else { "+" })
  if not Unit.all.any(unit => ending.ends_with(unit.symbol)) { return false }
  _ = read(text) catch problem { return problem != :unreadable }
  true
}

const limit_marks: List<Text> = ["<", ">", "≤", "≥"]
const rough_marks: List<Text> = ["~", "≈"]

// Whether this has an amount after a sign for "about".
pub fn is_rough(written: Str) -> Bool {
  rough_marks.any(mark => {
    rest = written.cut_text(mark).1 else return false
    Unit.all.any(unit => rest.lower_ascii().contains(unit.symbol))
  })
}

// A sign ends a word as a space does, but not the one in "1~2%", which is a range.
fn is_word_start(text: [u8], at: Size) -> Bool {
  (before, after) = (text[..at], text[at..])
  if after[0].is_space() { return false }
  before[at - 1].is_space()
    or limit_marks.any(mark => after.starts_with(mark) or before.ends_with(mark))
    or rough_marks.any(
      mark => before.strip_suffix(mark)?.last() is some(byte) and not byte.is_digit()
    )
}

// Where an amount could begin, if one ends this text. It can't be all of it.
fn amount_starts(text: Str) -> List<Size> {
  var starts = List<Size>()
  for at in reverse 1..text.size {
    if starts.size == longest_amount { break }
    if is_word_start(text, at) { starts.push(at) }
  }

  starts.reversed()
}

// Where a limit's sign or words begin, if they're outside brackets and only punctuation follows.
fn limit_start(text: Str) -> Size? {
  amount_starts(text).first_where(start => {
    simple = simplified(text[start..])
    denied = after_sign(simple, denials) else ""
    rest = after_sign(simple, limit_signs) else after_sign(denied, limit_signs) else return false
    not rest.char_list().any(character => unicode.is_word_char(character) or character is ')' | ']')
  })
}

// How many bytes are read on each side of a break, so that a long paste isn't copied for each one.
const reach = 200

fn last_bytes(text: Str) -> Text { text.bytes[max(text.size - reach, 0)..].utf8_lossy() }

pub fn ends_with_limit(text: Str) -> Bool { limit_start(last_bytes(text)) is not none }

const amount_words: Text = (
  limit_signs
    + denials
    + Unit.all.map(unit => Text(unit.symbol))
    + Basis.all.map(basis => Text(basis.mark))
).join(" ")

// This only saves time, by ruling out most names at a glance.
fn may_be_in_amount(text: Str) -> Bool {
  lower = unicode.lower(text)
  runs = unicode.split_where(lower, character => not unicode.is_letter(character))
  runs.all(letters => amount_words.contains(letters))
}

fn is_break(text: Str, at: Size) -> Bool {
  (next, _) = text.bytes.decode_char(at + 1) else (' ', 0)
  text[at] is '\n' | ';' or (text[at] is '.' | ',' and not unicode.is_digit(next))
}

// The end of an amount has one of these, from its unit, its basis or a closing plus.
const unit_bytes = ascii_set("%pPwWvV+")

// Whether what follows a break is an amount or the rest of one, and has no name of its own.
pub fn goes_on(before: Str, after: Str) -> Bool {
  rest = after.first_bytes(reach)
  first_end = rest.bytes.find_in(unit_bytes) else return false
  for end in first_end + 1..=rest.size {
    if end < rest.size and not is_break(rest, end) { continue }
    if not may_be_in_amount(rest[..end]) { return false }

    (head, tail) = (last_bytes(before), tidy(rest[..end]))
    if is_printed_amount(tail)
        or amount_starts(head).any(at => is_printed_amount("{head[at..]} {tail}")) {
      return true
    }
  }

  false
}

// Some labels print an amount after a name, as in "Niacinamide (5%)" or "Retinol 300 ppm". This
// returns the name and the amount, which is blank if there's none.
pub fn take_printed(written: Str, glossary: Glossary) -> (Text, Text) {
  claim comes_apart(written, result.0, result.1)

  (end, name, printed) =
    take_bracketed(written) else take_bare(written, glossary) else return (written, "")

  // Punctuation doesn't count in a name, so a limit that was left there would be lost.
  start = limit_start(written[..end]) else return (name, printed)
  proof ink_of_both(written.bytes[..start], written.bytes[start..])
  (tidy(written[..start]), written[start..])
}

// This and `take_bracketed` return where the amount starts, the name and the amount. The longest
// run of words that's an amount is taken, so that a sign or a range isn't cut short.
fn take_bare(written: Str, glossary: Glossary) -> (Size, Text, Text)? {
  claim if result is some((_, name, printed)) { comes_apart(written, name, printed) }

  for start in amount_starts(written) {
    (name, figure) = (written[..start], written[start..])
    if not is_printed_amount(figure) or cuts_name_short(name, figure, glossary) { continue }
    proof ink_of_both(name, figure)
    return (start, tidy(name), figure)
  }

  none
}

// The most words in an amount, as in "1 000 ppm ( w / w ) - 2 000 ppm ( w / w )".
const longest_amount = 17

// The most parentheses that an amount opens, as in "(1% (w/w) - 2% (w/w))".
const most_openers = 3

// An amount in parentheses loses them, unless its basis comes after them.
fn take_bracketed(written: Str) -> (Size, Text, Text)? {
  claim if result is some((_, name, printed)) { comes_apart(written, name, printed) }

  var at = written.size
  for _ in 0..most_openers {
    at = try written.bytes[..at].find_last('(')
    (name, rest) = (written[..at], written[at..])
    if name.is_blank() { return none }
    if in_parentheses(rest) is some(figure) and is_printed_amount(figure) {
      proof ink_of_bracketed(written, name, figure)
      return (at, name.trim(), figure.trim())
    }

    proof ink_of_both(name, rest)
    proof utf8_chars_trimmed(name, is_ink)
    if is_printed_amount(rest) { return (at, name.trim(), rest) }
  }

  none
}

const figure_marks = ascii_set("0123456789,.")

fn is_bare_figure(word: Str) -> Bool { simplified(word).bytes.all(byte => figure_marks.has(byte)) }

// Whether the figure starts with a number that ends the name. Only the glossary can tell "Blue 1 -
// 5%" from "Aloe 2 - 5%". If it can't, a range is the safer reading, since that allows for 5% too.
// But "Polysorbate 80 100 ppm" is likelier than a space between thousands.
fn cuts_name_short(name: Str, figure: Str, glossary: Glossary) -> Bool {
  (first, rest) = figure.cut(' ')
  if not is_bare_figure(first) { return false }
  if glossary.match_loosely(name + first) is not none { return true }
  is_before_figure = simplified(rest else "").bytes.first() is some('0'..='9')
  is_before_figure and glossary.match_loosely(name) is none
}

proof fn ink_of_bracketed(written: Str, name: Str, figure: Str) {
  require written == "{name}({figure})"
  claim ink(written) == ink(name.trim()) + [Int('(')] + ink(figure.trim()) + [Int(')')]

  utf8_chars_trimmed(name, is_ink)
  utf8_chars_trimmed(figure, is_ink)
  ink_of_both("(", "{figure})")
  ink_of_both(name, "({figure})")
  prove ink("(") == [Int('(')] and ink(")") == [Int(')')]
}
