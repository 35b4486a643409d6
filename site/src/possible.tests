import ./amount { any_amount, any_or_none, exactly, one_percent, whole }

fn ranges(claims: [Span], marker: Size?) -> List<Span>? {
  (try Possible.of(claims, MainList.of_all(claims.size), marker)).ranges()
}

fn described(claims: [Span], marker: Size?) -> List<Text> {
  (ranges(claims, marker) else []).map(span => span.describe())
}

test "with no marker, the nth ingredient is at most one nth of the product" {
  claims = List.filled(4, any_amount)
  expect described(claims, none) == ["25% – 100%", "trace – 50%", "trace – 33.4%", "trace – 25%"]
}

test "with no marker, a small claim doesn't cap later ingredients, which may be in any order" {
  claims = [any_amount, exactly(one_percent / 10), any_amount]
  expect described(claims, none) == ["98.9% – 99.9%", "0.1%", "trace – 1%"]
}

test "an empty label has no ranges" { expect ranges([], none) is none }

// Claims of these sizes often fit together, and often land on or beside the line.
table Claim | span: Span {
  unclaimed | any_amount
  tiny      | exactly(one_percent / 5)
  one       | exactly(one_percent)
  modest    | Span { low: one_percent / 2, high: 4 * one_percent }
  large     | Span { low: 30 * one_percent, high: whole }
}

type Place = Int where 0 <= it <= 7
type Tenths = Int where 0 <= it <= 10

fn seven_claims(given: [(Place, Claim)]) -> List<Span> {
  var claims = List.filled(7, any_amount)
  for (place, size) in given[..min(given.size, 3)] { claims[place % 7] = size.span }
  claims
}

test "placing the marker never widens a range" (given: List<(Place, Claim)>, marker: Place) {
  claims = seven_claims(given)
  tight = ranges(claims, marker) else return
  loose = ranges(claims, none) else panic("the marker made room")
  for at in 0..7 {
    expect loose[at].has(tight[at].low) and loose[at].has(tight[at].high)
  }
}

test "a range has no gaps, with no marker" (given: List<(Place, Claim)>, tenths: Tenths) {
  possible = Possible.of(seven_claims(given), MainList.of_all(7), none) else return
  for at, span in possible.ranges() {
    amount = span.low + (span.high - span.low) * tenths / 10
    expect possible.example(at, amount) is not none
  }
}

test "a range has no gaps on a label in parts" (given: List<(Place, Claim)>, tenths: Tenths) {
  claims = seven_claims(given) + [any_or_none]
  possible = Possible.of(claims, MainList { start: 2, end: 6 }, none) else return
  for at, span in possible.ranges() {
    amount = span.low + (span.high - span.low) * tenths / 10
    expect possible.example(at, amount) is not none
  }
}

fn outweighing(claims: [Span], marker: Size?, at: Size) -> List<Size> {
  possible = Possible.of(claims, MainList.of_all(claims.size), marker) else panic("the claims fit")
  possible.outweighing(at)
}

test "a place only shows more weight if it's sure to be above the line" {
  claims = List.filled(5, any_amount)
  expect outweighing(claims, 5, 3) == [0, 1, 2] and outweighing(claims, 2, 3) == [0, 1]
  expect outweighing(claims, none, 3) == [0] and outweighing(claims, none, 0) == []
}

test "a later row is named if it can't be lighter" {
  (tiny, one) = (exactly(one_percent / 5), exactly(one_percent))
  expect outweighing([any_amount, tiny, any_amount, one, tiny], 1, 1) == [0, 3, 4]
  expect outweighing([any_amount, exactly(whole / 2 - 1)], none, 0) == []
  expect outweighing([any_amount, exactly(whole / 2)], none, 0) == [1]
}

test "a row may be named for its place with one line, and for its amount with another" {
  // The second is either above the line, or else exactly 1% with the third below the line too.
  at_least_one = Span { low: one_percent, high: whole }
  expect outweighing([any_amount, at_least_one, any_amount], none, 2) == [0, 1]

  just_under = Span { low: one_percent - 1, high: whole }
  expect outweighing([any_amount, just_under, any_amount], none, 2) == [0]
}

// A slow model. One row can be lighter than another just if, for some line, the label still fits
// once the other is claimed to be at its most, and this one to be less than that.
fn can_be_lighter(other: Size, at: Size, claims: [Span], main: MainList, line: Size) -> Bool {
  most = (Possible.of(claims, main, line) else return false).range(at).high
  if most <= claims[other].low { return false }
  var parted = claims.list()
  parted[at] = exactly(most)
  parted[other] = Span { low: claims[other].low, high: min(claims[other].high, most - 1) }
  Possible.of(parted, main, line) is not none
}

test "a row is named just if no claim could make it lighter" (
  given: List<(Place, Claim)>,
  has_parts: Bool,
  place: Place?,
) {
  claims = seven_claims(given) + if has_parts { [any_or_none] } else { [any_amount] }
  main = if has_parts { MainList { start: 2, end: 6 } } else { MainList.of_all(8) }
  marker = place.map(line => Size(min(line, main.size())))
  possible = Possible.of(claims, main, marker) else return
  for at in 0..8 {
    named = possible.outweighing(at)
    for other in 0..8 {
      is_heavier = other != at
        and not possible.lines().any(line => can_be_lighter(other, at, claims, main, line))
      expect named.has(other) == is_heavier
    }
  }
}
