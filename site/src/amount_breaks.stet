// Tells a comma, a stop or a line break inside a printed amount from one between two ingredients.
import unicode
import ./nearby
import ./notation { Basis, Unit, denials, limit_signs, range_marks }
import ./plain { tidy }
import ./printed

// Whether the mark at this position is inside an amount, as in "max. 20%", or between one and its
// name. It is if what follows is an amount or the rest of one, and has no name of its own.
pub fn is_in_amount(text: Str, at: Size) -> Bool {
  rest = nearby.after(text, at)
  first_end = rest.bytes.find_in(ending_starts) else return false
  for end in first_end + 1..=rest.size {
    if end < rest.size and not is_break(rest, end) { continue }
    if not may_be_in_amount(rest[..end]) { return false }

    (head, tail) = (nearby.before(text, at), tidy(rest[..end]))
    if printed.is_amount(tail)
        or printed.amount_starts(head).any(start => printed.is_amount("{head[start..]} {tail}")) {
      return true
    }
  }

  false
}

// Whether the mark at this position is between a limit's sign or words and its figure.
pub fn is_in_limit(text: Str, at: Size) -> Bool {
  is_in_amount(text, at) and printed.limit_start(nearby.before(text, at)) is not none
}

// Whether a comma is inside a figure, as in "<0,5%", "7,5-10%" or "1,000 ppm". It takes the text on
// each side, with its figures in ASCII.
pub fn is_inside_figure(before: Str, after: Str) -> Bool {
  if before.bytes.last() is not some('0'..='9') or after.bytes.first() is not some('0'..='9') {
    return false
  }

  rest = after.lower_ascii().replace("\n", " ").replace(" to ", "-")
  ending = rest[rest.bytes.skip(0, range_marks)..]
  Unit.all.any(unit => ending.starts_with(unit.symbol))
}

// An amount ends in a unit, a basis or a plus.
const endings: List<Text> =
  Unit.all.map(unit => Text(unit.symbol)) + Basis.all.map(basis => Text(basis.mark)) + ["+"]

const ending_starts =
  ascii_set_where(byte => endings.any(ending => ending.starts_with_no_case_ascii([byte])))

const amount_words: Text = (limit_signs + denials + endings).join(" ")

// This only saves time, by ruling out most names at a glance.
fn may_be_in_amount(text: Str) -> Bool {
  lower = unicode.lower(text)
  runs = unicode.split_where(lower, character => not unicode.is_letter(character))
  runs.all(letters => amount_words.contains(letters))
}

fn is_break(text: Str, at: Size) -> Bool {
  (next, _) = text.bytes.decode_char(at + 1) else (' ', 0)
  text[at] is '\n' | ';' or (text[at] is '.' | ',' and not unicode.is_digit(next))
}
