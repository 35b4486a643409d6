// Puts the label, what's been entered and the ranges together, as the rows that the chart draws.
import ./advertised { Problem }
import ./amount { Span, one_percent, smallest, whole }
import ./conflict { Conflict }
import ./formula {
  any_order_below_the_line, any_order_outside_the_main_list, fits, is_possible, is_range,
  smaller_total, swapped,
}
import ./ingredient { Ingredient }
import ./label { Label }
import ./parts { MainList, Part }
import ./verdict { Verdict }
import ./worksheet { Worksheet }

// All that the ranges depend on. Most edits leave it as it was, and so cost no arithmetic.
pub data Question { claims: List<Span>, main: MainList, line: Size? }

// `held` is where the marker is during a drag.
pub fn Question.of(label: Label, sheet: Worksheet, held: Size?) -> Question {
  claim result.claims.size == label.ingredients.size and result.main == label.main
  claim (result.line else 0) <= result.main.size()
  claim every at, listed in label.ingredients { result.claims[at] == sheet.claim_for(listed) }
  claim every at, listed in label.ingredients {
    listed.part == :colors or result.claims[at].low >= smallest
  }

  claim is_marker_at(result.line, label, sheet, held)

  line: Size? = match held.map(place => min(place, label.main.size())) {
    none => sheet.line(label)
    some(0) => none
    some(place) => place
  }

  Question {
    claims: label.ingredients.map(listed => sheet.claim_for(listed)),
    main: label.main,
    line,
  }
}

spec fn is_marker_at(line: Size?, label: Label, sheet: Worksheet, held: Size?) -> Bool {
  place = held else return line == sheet.line(label)
  if place == 0 or label.main.size() == 0 {
    line is none
  } else {
    line == min(place, label.main.size())
  }
}

pub data Row {
  key id: (Part, Text),
  ingredient: Ingredient,
  claim_text: Text,
  advertised: Span,
  problem: Problem?,
  needs_check: Bool,
  is_below_line: Bool,
  range: Span?,
}

pub type Decoded {
  pub readonly rows: List<Row>,
  pub readonly claims: List<Span>,
  pub readonly main: MainList,
  pub readonly line: Size?,
  pub readonly conflict: Conflict?,
}
  claim @claims.size == @rows.size and every at, row in @rows { row.advertised == @claims[at] }
  claim every at, row in @rows {
    row.is_below_line == (@line is some(line) and @main.is_below(at, line))
  }

  // Only the main list's rows are taken to be in order, and only a color may be absent.
  claim @main.end <= @rows.size
    and every at, row in @rows { row.ingredient.part == @main.part_at(at) }
  claim every row in @rows {
    row.ingredient.part == :colors or row.advertised.low >= smallest
  }

  // There's a flag exactly when no formula fits these rows, and what it says is true.
  claim (@conflict is none)
    == any formula: List<Int> { is_possible(formula, @claims, @main, @line) }
  claim if @conflict is some(found) { found.is_true(@claims, @main, @line) }

  // Each row has its own range, or else there's a flag and none has one.
  claim every at, row in @rows {
    if row.range is some(span) {
      @conflict is none and is_range(span, at, @claims, @main, @line)
    } else {
      @conflict is not none
    }
  }

// `known` saves working the ranges out again, and is only used if it answers the same question.
pub fn Decoded.of(label: Label, sheet: Worksheet, held: Size?, known: Verdict) -> Decoded {
  claim result.rows.size == label.ingredients.size and is_marker_at(result.line, label, sheet, held)
  claim result.main == label.main
  claim every at, row in result.rows { row.shows(label.ingredients[at], sheet) }

  question = Question.of(label, sheet, held)
  if known.claims == question.claims
      and known.main == question.main
      and known.marker == question.line {
    Decoded.from(label, sheet, known)
  } else {
    Decoded.from(label, sheet, Verdict.of(question.claims, question.main, question.line))
  }
}

// The row has this ingredient, and the claim that's counted for it is the one in its own field.
spec fn Row.shows(self, listed: Ingredient, sheet: Worksheet) -> Bool {
  @id == (listed.part, listed.id)
    and @ingredient == listed
    and @claim_text == sheet.claim_text(listed)
    and @advertised == sheet.claim_for(listed)
    and @problem == sheet.problem_with(listed)
    and @needs_check == sheet.needs_check(listed)
}

fn Decoded.from(label: Label, sheet: Worksheet, verdict: Verdict) -> Decoded {
  proved require verdict.claims.size == label.ingredients.size and verdict.main == label.main
  proved require every at, listed in label.ingredients {
    verdict.claims[at] == sheet.claim_for(listed)
      and (listed.part == :colors or verdict.claims[at].low >= smallest)
  }

  claim result.rows.size == label.ingredients.size and result.line == verdict.marker
  claim result.main == verdict.main
  claim every at, row in result.rows { row.shows(label.ingredients[at], sheet) }

  var rows = List<Row>()
  for at, listed in label.ingredients {
    rows.push(Row {
      id: (listed.part, listed.id),
      ingredient: listed,
      claim_text: sheet.claim_text(listed),
      advertised: verdict.claims[at],
      problem: sheet.problem_with(listed),
      needs_check: sheet.needs_check(listed),
      is_below_line: verdict.marker is some(line) and verdict.main.is_below(at, line),
      range: verdict.ranges.get(at),
    })
  }

  Decoded {
    rows,
    claims: verdict.claims,
    main: verdict.main,
    line: verdict.marker,
    conflict: verdict.conflict,
  }
}

// No row's range contradicts what's in its own field, or its side of the line.
pub proof fn a_range_agrees_with_its_row(decoded: Decoded, at: Size) {
  require at < decoded.rows.size

  spec row = decoded.rows[at]
  claim if row.range is some(span) {
    row.advertised.low <= span.low and span.high <= row.advertised.high
  }

  claim if row.range is some(span) and decoded.line is not none and decoded.main.has(at) {
    if row.is_below_line { span.high <= one_percent } else { span.low >= one_percent }
  }
}

// A place below the line says nothing, so two rows there with the same claim have the same range.
pub proof fn order_below_the_line_is_ignored(decoded: Decoded, first: Size, second: Size) {
  require first < second < decoded.rows.size
  require decoded.rows[first].is_below_line and decoded.rows[second].is_below_line
  require decoded.rows[first].advertised == decoded.rows[second].advertised
  claim decoded.rows[first].range == decoded.rows[second].range

  (claims, line) = (decoded.claims, decoded.line else 0)
  if decoded.rows[first].range is some(one) and decoded.rows[second].range is some(other) {
    prove every formula: List<Int> {
      if is_possible(formula, claims, decoded.main, decoded.line) {
        one.has(formula[second]) and other.has(formula[first])
      }
    } by {
      any_order_below_the_line(formula, claims, decoded.main, line, first, second)
    }
  }
}

// An active or a color is never limited by its place. If two of them trade places, every ingredient
// has the range that it had. Any reordering is a series of such trades.
pub proof fn order_of_actives_and_colors_is_ignored(
  one: Decoded,
  other: Decoded,
  a: Size,
  b: Size,
) {
  require a < b < one.rows.size
    and one.rows[a].ingredient.part != :main
    and one.rows[b].ingredient.part != :main
  require other.main == one.main
    and other.line == one.line
    and other.claims == swapped(one.claims, a, b)
  claim (other.conflict is none) == (one.conflict is none)
  claim other.rows[a].range == one.rows[b].range and other.rows[b].range == one.rows[a].range
  claim every at in 0..one.rows.size {
    at == a or at == b or other.rows[at].range == one.rows[at].range
  }

  formulas_trade_too(one, other, a, b)
  formulas_trade_too(other, one, a, b)
}

proof fn formulas_trade_too(one: Decoded, other: Decoded, a: Size, b: Size) {
  require a < b < one.rows.size and not one.main.has(a) and not one.main.has(b)
  require other.main == one.main
    and other.line == one.line
    and other.claims == swapped(one.claims, a, b)
  claim every formula: List<Int> {
    if is_possible(formula, one.claims, one.main, one.line) {
      is_possible(swapped(formula, a, b), other.claims, other.main, other.line)
    }
  }
}

// Claims that come to more than the whole product are always flagged, wherever the marker is.
pub proof fn too_much_is_flagged(decoded: Decoded) {
  require decoded.claims.map(span => Int(span.low)).sum() > whole
  claim decoded.conflict is not none

  prove every formula: List<Int> {
    not is_possible(formula, decoded.claims, decoded.main, decoded.line)
  } by {
    if is_possible(formula, decoded.claims, decoded.main, decoded.line) {
      smaller_total(decoded.claims.map(span => Int(span.low)), formula)
    }
  }
}
