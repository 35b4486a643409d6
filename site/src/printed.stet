// Takes a printed amount off the end of a name, as in "Niacinamide (5%)" or "Retinol 300 ppm".
import unicode
import ./advertised
import ./glossary { Glossary }
import ./ink { comes_apart, ink, ink_of_both, is_ink }
import ./notation {
  Unit, after_sign, denials, figure_marks, in_parentheses, limit_signs, simplified, without_basis,
  without_stops,
}
import ./plain { tidy }

// The amount is blank if there's none.
pub data NameAndAmount { name: Text, amount: Text = "" }

// "(2%)" is enclosed, and loses its parentheses. "(2%) w/w" is only partly so, and keeps them.
type Setting = bare | partly_enclosed | enclosed

data Place { start: Size, setting: Setting }

pub fn take_printed(written: Str, glossary: Glossary) -> NameAndAmount {
  claim comes_apart(written, result.name, result.amount)

  place = find_amount(written, glossary) else return NameAndAmount { name: written }
  (name, amount) = (written[..place.start], written[place.start..])
  proof ink_of_both(name, amount)
  proof utf8_chars_trimmed(name, is_ink)
  match place.setting {
    :bare => NameAndAmount { name: tidy(name), amount }
    :partly_enclosed => NameAndAmount { name: name.trim(), amount }
    :enclosed => {
      figure = in_parentheses(amount) else panic("it was found in them")
      proof ink_of_bracketed(written, name, figure)
      NameAndAmount { name: name.trim(), amount: figure.trim() }
    }
  }
}

// An amount starts at any limit that's before its figure. Punctuation doesn't count in a name, so a
// sign that was left there would be lost.
fn find_amount(written: Str, glossary: Glossary) -> Place? {
  figure = try (find_bracketed(written) else find_bare(written, glossary))
  start = limit_start(written[..figure.start]) else return figure
  Place { start, setting: :bare }
}

// The most parentheses that an amount opens, as in "(1% (w/w) - 2% (w/w))".
const most_openers = 3

fn find_bracketed(written: Str) -> Place? {
  var start = written.size
  for _ in 0..most_openers {
    start = try written.bytes[..start].find_last('(')
    (name, rest) = (written[..start], written[start..])
    if name.is_blank() { return none }
    if in_parentheses(rest) is some(figure) and is_amount(figure) {
      return Place { start, setting: :enclosed }
    }

    if is_amount(rest) { return Place { start, setting: :partly_enclosed } }
  }

  none
}

// The longest run of words that's an amount is taken, so that a sign or a range isn't cut short.
fn find_bare(written: Str, glossary: Glossary) -> Place? {
  for start in amount_starts(written) {
    (name, figure) = (written[..start], written[start..])
    if is_amount(figure) and not cuts_name_short(name, figure, glossary) {
      return Place { start, setting: :bare }
    }
  }

  none
}

fn is_bare_figure(word: Str) -> Bool { simplified(word).bytes.all(byte => figure_marks.has(byte)) }

// Whether the figure starts with a number that ends the name. Only the glossary can tell "Blue 1 -
// 5%" from "Aloe 2 - 5%". If it can't, a range is the safer reading, since that allows for 5% too.
// But "Polysorbate 80 100 ppm" is likelier than a space between thousands.
fn cuts_name_short(name: Str, figure: Str, glossary: Glossary) -> Bool {
  (first, rest) = figure.cut(' ')
  if not is_bare_figure(first) { return false }
  if glossary.match_loosely(name + first) is not none { return true }
  is_before_figure = simplified(rest else "").bytes.first() is some('0'..='9')
  is_before_figure and glossary.match_loosely(name) is none
}

// A figure that's over 100% or by volume is still a figure, which gets a message.
pub fn is_amount(text: Str) -> Bool {
  figures = without_basis(simplified(text))
  ending = figures.trim_suffix(if figures.has('(') { ")" } else { "+" })
  if not Unit.all.any(unit => ending.ends_with(unit.symbol)) { return false }
  _ = advertised.read(text) catch problem { return problem != :unreadable }
  true
}

const limit_marks: List<Text> = ["<", ">", "≤", "≥"]
const rough_marks: List<Text> = ["~", "≈"]

// A sign ends a word as a space does, but not the one in "1~2%", which is a range.
fn is_word_start(text: [u8], at: Size) -> Bool {
  (before, after) = (text[..at], text[at..])
  if after[0].is_space() { return false }
  before[at - 1].is_space()
    or limit_marks.any(mark => after.starts_with(mark) or before.ends_with(mark))
    or rough_marks.any(
      mark => before.strip_suffix(mark)?.last() is some(byte) and not byte.is_digit()
    )
}

// The most words in an amount, as in "1 000 ppm ( w / w ) - 2 000 ppm ( w / w )".
const longest_amount = 17

// Where an amount could begin, if one ends this text. It can't be all of it.
pub fn amount_starts(text: Str) -> List<Size> {
  var starts = List<Size>()
  for at in reverse 1..text.size {
    if starts.size == longest_amount { break }
    if is_word_start(text, at) { starts.push(at) }
  }

  starts.reversed()
}

// Where a limit's sign or words begin, if they're outside brackets and only punctuation follows.
pub fn limit_start(text: Str) -> Size? {
  amount_starts(text).first_where(start => {
    simple = without_stops(text[start..])
    denied = after_sign(simple, denials) else ""
    rest = after_sign(simple, limit_signs) else after_sign(denied, limit_signs) else return false
    not rest.char_list().any(character => unicode.is_word_char(character) or character is ')' | ']')
  })
}

// Whether this has an amount after a sign for "about".
pub fn is_rough(written: Str) -> Bool {
  rough_marks.any(mark => {
    rest = written.cut_text(mark).1 else return false
    Unit.all.any(unit => rest.lower_ascii().contains(unit.symbol))
  })
}

proof fn ink_of_bracketed(written: Str, name: Str, figure: Str) {
  require written == "{name}({figure})"
  claim ink(written) == ink(name.trim()) + [Int('(')] + ink(figure.trim()) + [Int(')')]

  utf8_chars_trimmed(name, is_ink)
  utf8_chars_trimmed(figure, is_ink)
  ink_of_both("(", "{figure})")
  ink_of_both(name, "({figure})")
  prove ink("(") == [Int('(')] and ink(")") == [Int(')')]
}
