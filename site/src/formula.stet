// What it means for a formula to fit a label. Everything that's proved about the ranges is proved
// against this definition, which the page never runs.
//
// A formula has an amount for each ingredient, in the label's order. `claims` has what's
// advertised for each, which is `any_amount` for most. `line` is how many of the main list's
// ingredients are above the one percent line.
import ./amount { Span, one_percent, whole }
import ./parts { MainList }

// Real labels stop well short of this. A longer list is most likely a paste of something else, and
// would make the page slow.
pub const max_ingredients = 150

pub spec fn fits(formula: [Int], claims: [Span], main: MainList, line: Int) -> Bool {
  formula.sum() == whole and follows_label(formula, claims, main, line)
}

// All that the label asks for, apart from the total.
pub spec fn follows_label(amounts: [Int], claims: [Span], main: MainList, line: Int) -> Bool {
  amounts.size == claims.size
    and 0 <= line
    and main.start + line <= main.end <= claims.size
    and (every at in 0..claims.size { claims[at].low <= amounts[at] <= claims[at].high })
    and (every at in main.start..main.start + line { amounts[at] >= one_percent })
    and (every at in main.start + line..main.end { amounts[at] <= one_percent })
    and descends(amounts, main.start, main.start + line)
}

// These amounts are in descending order, though they may tie.
pub spec fn descends(amounts: [Int], start: Int, end: Int) -> Bool {
  every later in start..end {
    every earlier in start..later { amounts[earlier] >= amounts[later] }
  }
}

// `marker` is how many ingredients the person has put above the line, if she has placed it.
pub spec fn is_possible(formula: [Int], claims: [Span], main: MainList, marker: Size?) -> Bool {
  any line in 0..=main.size() {
    (marker is none or marker == line) and fits(formula, claims, main, line)
  }
}

// The span has every amount that this ingredient could have, and a formula reaches each end.
pub spec fn is_range(span: Span, at: Int, claims: [Span], main: MainList, marker: Size?) -> Bool {
  0 <= at < claims.size
    and (every formula: List<Int> {
      if is_possible(formula, claims, main, marker) { span.has(formula[at]) }
    })
    and (any formula: List<Int> {
      is_possible(formula, claims, main, marker) and formula[at] == span.low
    })
    and (any formula: List<Int> {
      is_possible(formula, claims, main, marker) and formula[at] == span.high
    })
}

// The label shows that one ingredient weighs at least as much as another, since no formula that
// fits has less of it.
pub spec fn is_never_less(
  heavier: Int,
  at: Int,
  claims: [Span],
  main: MainList,
  marker: Size?,
) -> Bool {
  every formula: List<Int> {
    if is_possible(formula, claims, main, marker) { formula[heavier] >= formula[at] }
  }
}

// Nothing below the line is taken to be in order. Any two ingredients there can trade amounts,
// if what's advertised for them allows it.
pub proof fn any_order_below_the_line(
  formula: [Int],
  claims: [Span],
  main: MainList,
  line: Int,
  a: Int,
  b: Int,
) {
  require fits(formula, claims, main, line), main.start + line <= a < b < main.end
  require claims[a].has(formula[b]), claims[b].has(formula[a])
  claim fits(formula.with_item_at(a, formula[b]).with_item_at(b, formula[a]), claims, main, line)
}

pub spec fn swapped<T>(items: [T], a: Int, b: Int) -> [T] {
  items.with_item_at(a, items[b]).with_item_at(b, items[a])
}

// Nor are actives and colors. Any two can trade places, each with its own claim and amount.
pub proof fn any_order_outside_the_main_list(
  formula: [Int],
  claims: [Span],
  main: MainList,
  line: Int,
  a: Int,
  b: Int,
) {
  require fits(formula, claims, main, line),
    0 <= a < b < claims.size,
    not main.has(a),
    not main.has(b)
  claim fits(swapped(formula, a, b), swapped(claims, a, b), main, line)
}

pub proof fn smaller_total(smaller: [Int], larger: [Int]) {
  require smaller.size == larger.size, every at in 0..smaller.size { smaller[at] <= larger[at] }
  claim smaller.sum() <= larger.sum()

  if smaller.size > 0 { smaller_total(smaller[1..], larger[1..]) }
}
