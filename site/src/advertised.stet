// Reads an advertised amount, such as "5%", "at least 2", "<0.5", "2-5%" or "1,000 ppm".
import ./amount { Span, smallest, whole }
import ./notation {
  Basis, Unit, after_sign, at_least_signs, at_most_signs, denials, in_parentheses, over_signs,
  under_signs, without_basis, without_stops,
}
import ./parts { Part }
import ./plain { in_plain_form }

pub table Problem | message: Str {
  unreadable      | "Not counted. Write a figure such as 5, 0.5%, >2, <1, 2-5 or 300 ppm."
  zero            | "Not counted. It's on the label, so there has to be more than none."
  over_whole      | "Not counted. Nothing can be more than 100% of the product."
  by_volume       | "Not counted. It isn't by weight, since w/v and v/v go by the product's volume."
}

// A comma or a space groups thousands in "1,000 ppm", and a comma is a decimal mark in "2,5%".
fn with_point(figure: Str, unit: Unit) -> Text {
  units = figure.cut('.').0
  groups = units.replace(" ", ",").split(',').list().map(group => Text(group))
  is_grouped = unit != :percent
    and groups[0].to_int() is some(1..=999)
    and groups[1..].all(group => group.size == 3)
  if is_grouped { groups.join("") + figure[units.size..] } else { figure.replace(",", ".") }
}

// A figure as a number of billionths, which may be zero.
fn read_figure(figure: Str, unit: Unit) -> Int fails Problem {
  pointed = with_point(figure.strip_suffix(unit.symbol) else figure, unit)
  (units, decimals) = pointed.cut('.')
  digits = "{units}{decimals else ""}"
  if digits.is_empty() or not digits.bytes.all(byte => byte.is_digit()) { fail Problem.unreadable }
  if digits.size > 11 { fail Problem.unreadable }

  number = digits.to_int() else fail Problem.unreadable
  scale = 10.pow((decimals else "").size)
  if number * unit.size / scale > whole { fail Problem.over_whole }
  if number * unit.size % scale != 0 { fail Problem.unreadable }
  number * unit.size / scale
}

// A limit's figure may be in parentheses, as in "max (5%)".
fn read_limit(figure: Str, unit: Unit) -> Int fails Problem {
  read_figure(in_parentheses(figure) else figure, unit)
}

fn between(low: Int, high: Int, part: Part) -> Span fails Problem {
  if low > whole { fail Problem.over_whole }
  if high < smallest and part != :colors { fail Problem.zero }
  if low > high { fail Problem.unreadable }
  Span { low: max(low, part.unclaimed.low), high }
}

// A figure with no unit is a percentage, and one with no basis is by weight.
pub fn read(typed: Str, part: Part = :main) -> Span fails Problem {
  claim if succeeds and part != :colors { result.low >= smallest }

  text = without_stops(in_plain_form(typed))
  span = read_span(without_basis(text), part)
  if Basis.all.any(basis => basis != :weight and text.contains(basis.mark)) {
    fail Problem.by_volume
  }

  span
}

fn read_span(text: Str, part: Part) -> Span fails Problem {
  unit = Unit.all.first_where(unit => text.contains(unit.symbol)) else Unit.percent

  // "Not under" is at least, and "not over" is at most.
  denied = after_sign(text, denials) else ""
  if (after_sign(text, at_least_signs) else after_sign(denied, under_signs)) is some(rest) {
    return between(read_limit(rest, unit), whole, part)
  }

  if (after_sign(text, at_most_signs) else after_sign(denied, over_signs)) is some(rest) {
    return between(0, read_limit(rest, unit), part)
  }

  if text.strip_suffix("+") is some(rest) { return between(read_figure(rest, unit), whole, part) }
  if after_sign(text, over_signs) is some(rest) {
    return between(read_limit(rest, unit) + 1, whole, part)
  }

  if after_sign(text, under_signs) is some(rest) {
    return between(0, read_limit(rest, unit) - 1, part)
  }

  range = text.replace("to", "-")
  (from, to) = range.cut('-')
  between(read_figure(from, unit), read_figure(to else from, unit), part)
}
