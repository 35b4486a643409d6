// The answer to a label's claims: a range for each ingredient, or else why there can be none.
import ./amount { Span }
import ./conflict { Conflict }
import ./formula { is_possible, is_range, max_ingredients }
import ./parts { MainList }
import ./possible { Possible }

pub type Verdict {
  pub readonly claims: List<Span>,
  pub readonly main: MainList,
  pub readonly marker: Size?,
  pub readonly possible: Possible?,
  pub readonly ranges: List<Span>,
  pub readonly conflict: Conflict?,
}
  // There's a flag exactly when no formula fits, and what it says is true.
  claim (@conflict is none)
    == any formula: List<Int> { is_possible(formula, @claims, @main, @marker) }
  claim if @conflict is some(found) {
    found.is_true(@claims, @main, @marker) and @ranges.is_empty()
  }

  // With no flag, each ingredient has its range, and examples are drawn for the same label.
  claim if @conflict is none { @ranges.size == @claims.size }
  claim every at, span in @ranges { is_range(span, at, @claims, @main, @marker) }
  claim (@possible is none) == (@conflict is not none)
  claim if @possible is some(found) {
    found.claims == @claims and found.main == @main and found.marker == @marker
  }

pub fn Verdict.of(claims: [Span], main: MainList, marker: Size?) -> Verdict {
  require (marker else 0) <= main.size() and main.end <= claims.size <= max_ingredients
  claim result.claims == claims and result.main == main and result.marker == marker
  claim terminates
  claim never panics

  if Possible.of(claims, main, marker) is some(possible) {
    return Verdict { claims, main, marker, possible, ranges: possible.ranges(), conflict: none }
  }

  Verdict {
    claims,
    main,
    marker,
    possible: none,
    ranges: [],
    conflict: conflict.find(claims, main, marker),
  }
}
