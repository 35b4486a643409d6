import ./amount { any_amount, any_or_none, exactly, one_percent, whole }

fn ranges(claims: [Span], marker: Size?) -> List<Span>? {
  (try Possible.of(claims, MainList.of_all(claims.size), marker)).ranges()
}

fn described(claims: [Span], marker: Size?) -> List<Text> {
  (ranges(claims, marker) else []).map(span => span.describe())
}

test "with no marker, the nth ingredient is at most one nth of the product" {
  claims = List.filled(4, any_amount)
  expect described(claims, none) == ["25% – 100%", "trace – 50%", "trace – 33.4%", "trace – 25%"]
}

test "with no marker, a small claim doesn't cap later ingredients, which may be in any order" {
  claims = [any_amount, exactly(one_percent / 10), any_amount]
  expect described(claims, none) == ["98.9% – 99.9%", "0.1%", "trace – 1%"]
}

test "an empty label has no ranges" { expect ranges([], none) is none }

// Claims of these sizes often fit together, and often land on or beside the line.
table Claim | span: Span {
  unclaimed | any_amount
  tiny      | exactly(one_percent / 5)
  one       | exactly(one_percent)
  modest    | Span { low: one_percent / 2, high: 4 * one_percent }
  large     | Span { low: 30 * one_percent, high: whole }
}

type Place = Int where 0 <= it <= 7
type Tenths = Int where 0 <= it <= 10

fn seven_claims(given: [(Place, Claim)]) -> List<Span> {
  var claims = List.filled(7, any_amount)
  for (place, size) in given[..min(given.size, 3)] { claims[place % 7] = size.span }
  claims
}

test "placing the marker never widens a range" (given: List<(Place, Claim)>, marker: Place) {
  claims = seven_claims(given)
  tight = ranges(claims, marker) else return
  loose = ranges(claims, none) else panic("the marker made room")
  for at in 0..7 {
    expect loose[at].has(tight[at].low) and loose[at].has(tight[at].high)
  }
}

test "a range has no gaps, with no marker" (given: List<(Place, Claim)>, tenths: Tenths) {
  possible = Possible.of(seven_claims(given), MainList.of_all(7), none) else return
  for at, span in possible.ranges() {
    amount = span.low + (span.high - span.low) * tenths / 10
    expect possible.example(at, amount) is not none
  }
}

test "nor does one on a label in parts" (given: List<(Place, Claim)>, tenths: Tenths) {
  claims = seven_claims(given) + [any_or_none]
  possible = Possible.of(claims, MainList { start: 2, end: 6 }, none) else return
  for at, span in possible.ranges() {
    amount = span.low + (span.high - span.low) * tenths / 10
    expect possible.example(at, amount) is not none
  }
}
