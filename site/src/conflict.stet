// Says why a label's claims can't all be true. It has a reason whenever possible.stet has no
// formula, and only then.
import ./amount { Span, one_percent, whole }
import ./formula { follows_label, max_ingredients, smaller_total }
import ./parts { MainList }
import ./room { ceilings, floors, has_room, total }

// The numbers in the first three cases are positions on the label, and are all in its main list.
pub type Conflict =
  | out_of_order(earlier: Size, later: Size)
  | too_big_for_below(at: Size)
  | too_small_for_above(at: Size)
  | over_total(least: Int)
  | under_total(most: Int)

// What each reason tells a person about the label.
pub spec fn Conflict.is_true(self, claims: [Span], main: MainList, marker: Size?) -> Bool {
  match self {
    :out_of_order(earlier, later) => main.start <= earlier < later < main.end <= claims.size
      and claims[later].low > max(claims[earlier].high, one_percent)
    :too_big_for_below(at) => marker is some(line)
      and main.is_below(at, line)
      and main.end <= claims.size
      and claims[at].low > one_percent
    :too_small_for_above(at) => marker is some(line)
      and main.start <= at < main.start + line <= main.end <= claims.size
      and claims[at].high < one_percent
    :over_total(least) => least > whole and every amounts: List<Int> {
      every line in 0..=main.size() {
        if (marker is none or marker == line) and follows_label(amounts, claims, main, line) {
          amounts.sum() >= least
        }
      }
    }
    :under_total(most) => most < whole and every amounts: List<Int> {
      every line in 0..=main.size() {
        if (marker is none or marker == line) and follows_label(amounts, claims, main, line) {
          amounts.sum() <= most
        }
      }
    }
  }
}

spec fn has_no_clash(claims: [Span], main: MainList) -> Bool {
  every later in main.start..main.end {
    every earlier in main.start..later {
      claims[later].low <= max(claims[earlier].high, one_percent)
    }
  }
}

// No claim is on the wrong side of this line.
spec fn suits(claims: [Span], main: MainList, line: Size) -> Bool {
  main.start + line <= main.end <= claims.size
    and (every at in main.start..main.start + line { claims[at].high >= one_percent })
    and (every at in main.start + line..main.end { claims[at].low <= one_percent })
}

// Two claims that clash wherever the line falls. The later one is over one percent, so it has to be
// in order, and yet it's more than the earlier one.
fn clashing_pair(claims: [Span], main: MainList) -> Conflict? {
  require main.end <= claims.size
  claim if result is some(found) {
    found is :out_of_order(_, _) and found.is_true(claims, main, none)
  } else {
    has_no_clash(claims, main)
  }

  for later in main.start..main.end {
    if claims[later].low <= one_percent { continue }
    for earlier in main.start..later {
      if claims[earlier].high < claims[later].low { return :out_of_order(earlier, later) }
    }
  }

  none
}

fn conflict_at(claims: [Span], main: MainList, line: Size) -> Conflict? {
  require main.start + line <= main.end <= claims.size <= max_ingredients
  claim if result is some(found) { found.is_true(claims, main, line) }
  claim if result is none and has_no_clash(claims, main) { has_room(claims, main, line) }

  for at, span in claims {
    if main.is_above(at, line) and span.high < one_percent { return :too_small_for_above(at) }
    if main.is_below(at, line) and span.low > one_percent { return :too_big_for_below(at) }
  }

  (least, most) = (total(floors(claims, main, line)), total(ceilings(claims, main, line)))
  if least > whole { return :over_total(least) }
  if most < whole { return :under_total(most) }
  none
}

// With no marker, the claims get the benefit of the doubt. The highest line that they allow gives
// the smallest total, and the lowest line gives the largest.
fn conflict_anywhere(claims: [Span], main: MainList) -> Conflict? {
  proved require main.end <= claims.size and has_no_clash(claims, main)
  claim if result is some(found) { found.is_true(claims, main, none) }
  claim if result is none {
    any line in 0..=main.size() { has_room(claims, main, line) }
  }

  ordered = claims[main.start..main.end]
  highest = (ordered.find_last_where(span => span.low > one_percent) else -1) + 1
  lowest = ordered.find_where(span => span.high < one_percent) else ordered.size
  prove highest <= lowest and suits(claims, main, highest) and suits(claims, main, lowest)
  prove every amounts: List<Int> {
    every line in 0..=main.size() {
      if follows_label(amounts, claims, main, line) {
        floors(claims, main, highest).sum() <= amounts.sum() <= ceilings(claims, main, lowest).sum()
      }
    }
  } by {
    above_floors(amounts, claims, main, line, highest)
    below_ceilings(amounts, claims, main, line, lowest)
  }

  if conflict_at(claims, main, highest) is some(:over_total(least)) { return :over_total(least) }
  if conflict_at(claims, main, lowest) is some(:under_total(most)) { return :under_total(most) }
  proof some_line_has_room(claims, main, highest, lowest)
  none
}

pub fn find(claims: [Span], main: MainList, marker: Size?) -> Conflict? {
  require (marker else 0) <= main.size() and main.end <= claims.size <= max_ingredients
  claim if result is some(found) { found.is_true(claims, main, marker) }
  claim if result is none {
    any line in 0..=main.size() {
      (marker is none or marker == line) and has_room(claims, main, line)
    }
  }

  if clashing_pair(claims, main) is some(pair) { return pair }
  if marker is some(line) {
    conflict_at(claims, main, line)
  } else {
    conflict_anywhere(claims, main)
  }
}

// The positions of the claims that a person should look at.
pub fn Conflict.suspects(self, claims: [Span]) -> List<Size> {
  positions = List.filled_by(claims.size, at => Size(at))
  match self {
    :out_of_order(earlier, later) => [earlier, later]
    :too_big_for_below(at) | :too_small_for_above(at) => [at]
    :over_total(_) => positions.filter(at => claims[at].low > amount.smallest)
    :under_total(_) => positions.filter(at => claims[at].high < whole)
  }
}

proof fn above_floors(amounts: [Int], claims: [Span], main: MainList, line: Size, higher: Size) {
  require follows_label(amounts, claims, main, line), higher <= line
  claim floors(claims, main, higher).sum() <= amounts.sum()
}

proof fn below_ceilings(amounts: [Int], claims: [Span], main: MainList, line: Size, lower: Size) {
  require follows_label(amounts, claims, main, line), line <= lower, suits(claims, main, lower)
  claim amounts.sum() <= ceilings(claims, main, lower).sum()
}

// Moving the line down a row skips no total, since that row can be at just one percent on either
// side of it. So between a line that isn't overfull and one that isn't short, there's one that
// fits.
proof fn some_line_has_room(claims: [Span], main: MainList, highest: Size, lowest: Size) {
  require has_no_clash(claims, main),
    highest <= lowest,
    suits(claims, main, highest),
    suits(claims, main, lowest)
  require floors(claims, main, highest).sum() <= whole <= ceilings(claims, main, lowest).sum()
  decreases lowest - highest
  claim any line in 0..=main.size() { has_room(claims, main, line) }

  if ceilings(claims, main, highest).sum() < whole {
    smaller_total(floors(claims, main, highest + 1), ceilings(claims, main, highest))
    some_line_has_room(claims, main, highest + 1, lowest)
  }
}
