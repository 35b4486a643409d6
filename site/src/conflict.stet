// Says why a label's claims can't all be true. Whether they can is decided in possible.stet.
import ./amount { Span, one_percent, whole }
import ./room { ceilings, floors }

// The numbers in the first three cases are positions on the label.
pub type Conflict =
  | out_of_order(earlier: Size, later: Size)
  | too_big_for_below(at: Size)
  | too_small_for_above(at: Size)
  | over_total(least: Int)
  | under_total(most: Int)

// Two claims that clash wherever the line falls. The later one is over one percent, so it has to be
// in order, and yet it's more than the earlier one.
fn clashing_pair(claims: [Span]) -> Conflict? {
  for later, span in claims {
    if span.low <= one_percent { continue }
    if claims[..later].find_where(other => other.high < span.low) is some(earlier) {
      return :out_of_order(earlier, later)
    }
  }

  none
}

fn conflict_at(claims: [Span], line: Size) -> Conflict? {
  require line <= claims.size

  for at, span in claims {
    if at < line and span.high < one_percent { return :too_small_for_above(at) }
    if at >= line and span.low > one_percent { return :too_big_for_below(at) }
  }

  (least, most) = (floors(claims, line).sum(), ceilings(claims, line).sum())
  if least > whole { return :over_total(least) }
  if most < whole { return :under_total(most) }
  none
}

// With no marker, the claims get the benefit of the doubt. The highest line that they allow gives
// the smallest total, and the lowest line gives the largest.
fn conflict_anywhere(claims: [Span]) -> Conflict? {
  highest = (claims.find_last_where(span => span.low > one_percent) else -1) + 1
  lowest = claims.find_where(span => span.high < one_percent) else claims.size
  if conflict_at(claims, highest) is some(:over_total(least)) { return :over_total(least) }
  if conflict_at(claims, lowest) is some(:under_total(most)) { return :under_total(most) }
  none
}

pub fn find(claims: [Span], marker: Size?) -> Conflict? {
  require (marker else 0) <= claims.size

  if clashing_pair(claims) is some(pair) { return pair }
  if marker is some(line) { conflict_at(claims, line) } else { conflict_anywhere(claims) }
}

// The positions of the claims that a person should look at.
pub fn Conflict.suspects(self, claims: [Span]) -> List<Size> {
  positions = List.filled_by(claims.size, at => Size(at))
  match self {
    :out_of_order(earlier, later) => [earlier, later]
    :too_big_for_below(at) | :too_small_for_above(at) => [at]
    :over_total(_) => positions.filter(at => claims[at].low > amount.smallest)
    :under_total(_) => positions.filter(at => claims[at].high < whole)
  }
}
