import ./amount { Amount, any_amount, exactly }
import ./possible { Possible }

fn at_percent(count: Int) -> Span { exactly(count * one_percent) }

fn found_in(claims: [Span], marker: Size?) -> Conflict? {
  find(claims, MainList.of_all(claims.size), marker)
}

test "a later claim can't be over one percent and over an earlier claim" {
  claims = [any_amount, at_percent(2), any_amount, at_percent(3)]
  expect found_in(claims, none) == some(:out_of_order(1, 3))
  expect Conflict.out_of_order(1, 3).suspects(claims) == [1, 3]
}

test "small claims in any order are no conflict" {
  expect found_in([any_amount, exactly(one_percent / 10), exactly(one_percent / 2)], 1) is none
}

test "a claim can be on the wrong side of the marker" {
  expect found_in([any_amount, at_percent(2)], 1) == some(:too_big_for_below(1))
  expect found_in([any_amount, exactly(one_percent / 2)], 2) == some(:too_small_for_above(1))
}

test "a total counts the ingredients that have no claim" {
  third_is_large = [any_amount, any_amount, at_percent(40)]
  expect found_in(third_is_large, none) == some(:over_total(120 * one_percent))
  expect Conflict.over_total(0).suspects(third_is_large) == [2]
  expect found_in([at_percent(30), any_amount, any_amount], none)
    == some(:under_total(90 * one_percent))
}

table Figure | amount: Amount {
  tiny       | 1
  half       | one_percent / 2
  one        | one_percent
  two        | 2 * one_percent
  third      | 33 * one_percent
  most       | 98 * one_percent
  pure       | whole
}

type Marker = Int where 0 <= it <= 6

test "there's a reason exactly when no formula fits" (
  given: List<(Figure, Figure)?>,
  marker: Marker?,
) {
  claims = given[..min(given.size, 6)].map(pair => {
    (a, b) = pair else return any_amount
    Span { low: min(a.amount, b.amount), high: max(a.amount, b.amount) }
  })

  line = marker.map(place => Size(min(place, claims.size)))
  expect (found_in(claims, line) is none)
    == (Possible.of(claims, MainList.of_all(claims.size), line) is not none)
}
