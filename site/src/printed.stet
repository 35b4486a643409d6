// Takes a printed amount off the end of a name, as in "Niacinamide (5%)" or "Retinol 300 ppm".
import unicode
import ./advertised
import ./glossary { Glossary }
import ./ink { comes_apart, ink, ink_of_both, is_ink }
import ./notation {
  Unit, after_sign, denials, figure_marks, in_parentheses, limit_signs, simplified, without_basis,
}
import ./plain { tidy }

// Some labels print an amount after a name, as in "Niacinamide (5%)" or "Retinol 300 ppm". This
// returns the name and the amount, which is blank if there's none.
pub fn take_printed(written: Str, glossary: Glossary) -> (Text, Text) {
  claim comes_apart(written, result.0, result.1)

  (end, name, printed) =
    take_bracketed(written) else take_bare(written, glossary) else return (written, "")

  // Punctuation doesn't count in a name, so a limit that was left there would be lost.
  start = limit_start(written[..end]) else return (name, printed)
  proof ink_of_both(written.bytes[..start], written.bytes[start..])
  (tidy(written[..start]), written[start..])
}

// This and `take_bracketed` return where the amount starts, the name and the amount. The longest
// run of words that's an amount is taken, so that a sign or a range isn't cut short.
fn take_bare(written: Str, glossary: Glossary) -> (Size, Text, Text)? {
  claim if result is some((_, name, printed)) { comes_apart(written, name, printed) }

  for start in amount_starts(written) {
    (name, figure) = (written[..start], written[start..])
    if not is_amount(figure) or cuts_name_short(name, figure, glossary) { continue }
    proof ink_of_both(name, figure)
    return (start, tidy(name), figure)
  }

  none
}

// The most words in an amount, as in "1 000 ppm ( w / w ) - 2 000 ppm ( w / w )".
const longest_amount = 17

// The most parentheses that an amount opens, as in "(1% (w/w) - 2% (w/w))".
const most_openers = 3

// An amount in parentheses loses them, unless its basis comes after them.
fn take_bracketed(written: Str) -> (Size, Text, Text)? {
  claim if result is some((_, name, printed)) { comes_apart(written, name, printed) }

  var at = written.size
  for _ in 0..most_openers {
    at = try written.bytes[..at].find_last('(')
    (name, rest) = (written[..at], written[at..])
    if name.is_blank() { return none }
    if in_parentheses(rest) is some(figure) and is_amount(figure) {
      proof ink_of_bracketed(written, name, figure)
      return (at, name.trim(), figure.trim())
    }

    proof ink_of_both(name, rest)
    proof utf8_chars_trimmed(name, is_ink)
    if is_amount(rest) { return (at, name.trim(), rest) }
  }

  none
}

fn is_bare_figure(word: Str) -> Bool { simplified(word).bytes.all(byte => figure_marks.has(byte)) }

// Whether the figure starts with a number that ends the name. Only the glossary can tell "Blue 1 -
// 5%" from "Aloe 2 - 5%". If it can't, a range is the safer reading, since that allows for 5% too.
// But "Polysorbate 80 100 ppm" is likelier than a space between thousands.
fn cuts_name_short(name: Str, figure: Str, glossary: Glossary) -> Bool {
  (first, rest) = figure.cut(' ')
  if not is_bare_figure(first) { return false }
  if glossary.match_loosely(name + first) is not none { return true }
  is_before_figure = simplified(rest else "").bytes.first() is some('0'..='9')
  is_before_figure and glossary.match_loosely(name) is none
}

// A figure that's over 100% or by volume is still a figure, which gets a message.
pub fn is_amount(text: Str) -> Bool {
  figures = without_basis(simplified(text))
  ending = figures.trim_suffix(if figures.has('(') { ")" } else { "+" })
  if not Unit.all.any(unit => ending.ends_with(unit.symbol)) { return false }
  _ = advertised.read(text) catch problem { return problem != :unreadable }
  true
}

const limit_marks: List<Text> = ["<", ">", "≤", "≥"]
const rough_marks: List<Text> = ["~", "≈"]

// A sign ends a word as a space does, but not the one in "1~2%", which is a range.
fn is_word_start(text: [u8], at: Size) -> Bool {
  (before, after) = (text[..at], text[at..])
  if after[0].is_space() { return false }
  before[at - 1].is_space()
    or limit_marks.any(mark => after.starts_with(mark) or before.ends_with(mark))
    or rough_marks.any(
      mark => before.strip_suffix(mark)?.last() is some(byte) and not byte.is_digit()
    )
}

// Where an amount could begin, if one ends this text. It can't be all of it.
pub fn amount_starts(text: Str) -> List<Size> {
  var starts = List<Size>()
  for at in reverse 1..text.size {
    if starts.size == longest_amount { break }
    if is_word_start(text, at) { starts.push(at) }
  }

  starts.reversed()
}

// Where a limit's sign or words begin, if they're outside brackets and only punctuation follows.
pub fn limit_start(text: Str) -> Size? {
  amount_starts(text).first_where(start => {
    simple = simplified(text[start..])
    denied = after_sign(simple, denials) else ""
    rest = after_sign(simple, limit_signs) else after_sign(denied, limit_signs) else return false
    not rest.char_list().any(character => unicode.is_word_char(character) or character is ')' | ']')
  })
}

// Whether this has an amount after a sign for "about".
pub fn is_rough(written: Str) -> Bool {
  rough_marks.any(mark => {
    rest = written.cut_text(mark).1 else return false
    Unit.all.any(unit => rest.lower_ascii().contains(unit.symbol))
  })
}

proof fn ink_of_bracketed(written: Str, name: Str, figure: Str) {
  require written == "{name}({figure})"
  claim ink(written) == ink(name.trim()) + [Int('(')] + ink(figure.trim()) + [Int(')')]

  utf8_chars_trimmed(name, is_ink)
  utf8_chars_trimmed(figure, is_ink)
  ink_of_both("(", "{figure})")
  ink_of_both(name, "({figure})")
  prove ink("(") == [Int('(')] and ink(")") == [Int(')')]
}
