// Says why a label's claims can't all be true. It has a reason whenever possible.stet has no
// formula, and only then.
import ./amount { Span, one_percent, whole }
import ./formula { follows_label, max_ingredients, smaller_total }
import ./room { ceilings, floors, has_room, total }

// The numbers in the first three cases are positions on the label.
pub type Conflict =
  | out_of_order(earlier: Size, later: Size)
  | too_big_for_below(at: Size)
  | too_small_for_above(at: Size)
  | over_total(least: Int)
  | under_total(most: Int)

// What each reason tells a person about the label.
pub spec fn Conflict.is_true(self, claims: [Span], marker: Size?) -> Bool {
  match self {
    :out_of_order(earlier, later) =>
      earlier < later < claims.size and claims[later].low > max(claims[earlier].high, one_percent)
    :too_big_for_below(at) =>
      marker is some(line) and line <= at < claims.size and claims[at].low > one_percent
    :too_small_for_above(at) =>
      marker is some(line) and at < line <= claims.size and claims[at].high < one_percent
    :over_total(least) => least > whole and every amounts: List<Int> {
      every line in 0..=claims.size {
        if (marker is none or marker == line) and follows_label(amounts, claims, line) {
          amounts.sum() >= least
        }
      }
    }
    :under_total(most) => most < whole and every amounts: List<Int> {
      every line in 0..=claims.size {
        if (marker is none or marker == line) and follows_label(amounts, claims, line) {
          amounts.sum() <= most
        }
      }
    }
  }
}

spec fn has_no_clash(claims: [Span]) -> Bool {
  every later in 0..claims.size {
    every earlier in 0..later { claims[later].low <= max(claims[earlier].high, one_percent) }
  }
}

// No claim is on the wrong side of this line.
spec fn suits(claims: [Span], line: Size) -> Bool {
  line <= claims.size
    and (every at in 0..line { claims[at].high >= one_percent })
    and (every at in line..claims.size { claims[at].low <= one_percent })
}

// Two claims that clash wherever the line falls. The later one is over one percent, so it has to be
// in order, and yet it's more than the earlier one.
fn clashing_pair(claims: [Span]) -> Conflict? {
  claim if result is some(found) {
    found is :out_of_order(_, _) and found.is_true(claims, none)
  } else {
    has_no_clash(claims)
  }

  for later, span in claims {
    if span.low <= one_percent { continue }
    if claims[..later].find_where(other => other.high < span.low) is some(earlier) {
      return :out_of_order(earlier, later)
    }
  }

  none
}

fn conflict_at(claims: [Span], line: Size) -> Conflict? {
  require line <= claims.size <= max_ingredients
  claim if result is some(found) { found.is_true(claims, line) }
  claim if result is none and has_no_clash(claims) { has_room(claims, line) }

  for at, span in claims {
    if at < line and span.high < one_percent { return :too_small_for_above(at) }
    if at >= line and span.low > one_percent { return :too_big_for_below(at) }
  }

  (least, most) = (total(floors(claims, line)), total(ceilings(claims, line)))
  if least > whole { return :over_total(least) }
  if most < whole { return :under_total(most) }
  none
}

// With no marker, the claims get the benefit of the doubt. The highest line that they allow gives
// the smallest total, and the lowest line gives the largest.
fn conflict_anywhere(claims: [Span]) -> Conflict? {
  proved require has_no_clash(claims)
  claim if result is some(found) { found.is_true(claims, none) }
  claim if result is none {
    any line in 0..=claims.size { has_room(claims, line) }
  }

  highest = (claims.find_last_where(span => span.low > one_percent) else -1) + 1
  lowest = claims.find_where(span => span.high < one_percent) else claims.size
  prove highest <= lowest and suits(claims, highest) and suits(claims, lowest)
  prove every amounts: List<Int> {
    every line in 0..=claims.size {
      if follows_label(amounts, claims, line) {
        floors(claims, highest).sum() <= amounts.sum() <= ceilings(claims, lowest).sum()
      }
    }
  } by {
    above_floors(amounts, claims, line, highest)
    below_ceilings(amounts, claims, line, lowest)
  }

  if conflict_at(claims, highest) is some(:over_total(least)) { return :over_total(least) }
  if conflict_at(claims, lowest) is some(:under_total(most)) { return :under_total(most) }
  proof some_line_has_room(claims, highest, lowest)
  none
}

pub fn find(claims: [Span], marker: Size?) -> Conflict? {
  require (marker else 0) <= claims.size <= max_ingredients
  claim if result is some(found) { found.is_true(claims, marker) }
  claim if result is none {
    any line in 0..=claims.size {
      (marker is none or marker == line) and has_room(claims, line)
    }
  }

  if clashing_pair(claims) is some(pair) { return pair }
  if marker is some(line) { conflict_at(claims, line) } else { conflict_anywhere(claims) }
}

// The positions of the claims that a person should look at.
pub fn Conflict.suspects(self, claims: [Span]) -> List<Size> {
  positions = List.filled_by(claims.size, at => Size(at))
  match self {
    :out_of_order(earlier, later) => [earlier, later]
    :too_big_for_below(at) | :too_small_for_above(at) => [at]
    :over_total(_) => positions.filter(at => claims[at].low > amount.smallest)
    :under_total(_) => positions.filter(at => claims[at].high < whole)
  }
}

proof fn above_floors(amounts: [Int], claims: [Span], line: Size, higher: Size) {
  require follows_label(amounts, claims, line), higher <= line
  claim floors(claims, higher).sum() <= amounts.sum()
}

proof fn below_ceilings(amounts: [Int], claims: [Span], line: Size, lower: Size) {
  require follows_label(amounts, claims, line), line <= lower, suits(claims, lower)
  claim amounts.sum() <= ceilings(claims, lower).sum()
}

// Moving the line down a row skips no total, since that row can be at just one percent on either
// side of it. So between a line that isn't overfull and one that isn't short, there's one that
// fits.
proof fn some_line_has_room(claims: [Span], highest: Size, lowest: Size) {
  require has_no_clash(claims), highest <= lowest, suits(claims, highest), suits(claims, lowest)
  require floors(claims, highest).sum() <= whole <= ceilings(claims, lowest).sum()
  decreases lowest - highest
  claim any line in 0..=claims.size { has_room(claims, line) }

  if ceilings(claims, highest).sum() < whole {
    smaller_total(floors(claims, highest + 1), ceilings(claims, highest))
    some_line_has_room(claims, highest + 1, lowest)
  }
}
