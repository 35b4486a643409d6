import ./amount { Amount, any_amount, any_or_none, exactly, one_percent, whole }

fn verdict_on(claims: [Span], marker: Size?) -> Verdict {
  Verdict.of(claims, MainList.of_all(claims.size), marker)
}

test "claims are not flagged if only some places for the line fit" {
  cap = Span { low: 1, high: one_percent }
  claims = [exactly(97 * one_percent)] + List.filled(5, cap)
  verdict = verdict_on(claims, none)
  expect verdict.conflict is none and verdict.possible?.lines() == some([1, 2, 3])
}

test "a total that's out by one part in a billion is flagged" {
  for excess in [-1, 0, 1] {
    claims = [exactly(60 * one_percent + excess)] + List.filled(40, exactly(one_percent))
    expected: Conflict? = match excess {
      -1 => :under_total(whole - 1)
      1 => :over_total(whole + 1)
      else => none
    }

    for marker in [none, some(Size(1)), some(Size(41))] {
      expect verdict_on(claims, marker).conflict == expected
    }
  }
}

test "the longest list can't all be above the line" {
  verdict = verdict_on(List.filled(150, any_amount), 101)
  expect verdict.conflict == some(:over_total(101 * one_percent + 49)) and verdict.ranges == []
}

test "actives are in no order and on no side of the line, but count toward the total" {
  actives = [3, 10, 5].map(figure => exactly(figure * one_percent))
  (claims, main) = (actives + List.filled(4, any_amount), MainList { start: 3, end: 7 })
  expect Verdict.of(claims, main, none).ranges.map(span => span.describe())
    == ["3%", "10%", "5%", "20.5% – 82%", "trace – 41%", "trace – 27.4%", "trace – 20.5%"]
  expect Verdict.of(claims, main, 2).ranges.map(span => span.describe())
    == ["3%", "10%", "5%", "40% – 81%", "1% – 41%", "trace – 1%", "trace – 1%"]
}

test "a flag names a row of the main list by its place on the whole label" {
  claims = [1, 2, 3, 4].map(figure => exactly(figure * one_percent))
  expect Verdict.of(claims, MainList { start: 1, end: 3 }, none).conflict
    == some(:out_of_order(1, 2))
  expect Verdict.of(claims, MainList { start: 2, end: 3 }, 0).conflict
    == some(:too_big_for_below(2))
  expect Verdict.of(claims, MainList { start: 2, end: 2 }, none).conflict
    == some(:under_total(10 * one_percent))
}

test "a color may be absent, or make up whatever the main list leaves" {
  listed = [exactly(50 * one_percent), exactly(10 * one_percent)]
  main = MainList { start: 0, end: 2 }
  expect Verdict.of(listed + [any_or_none], main, none).ranges[2] == exactly(40 * one_percent)
  expect Verdict.of([exactly(whole), any_or_none], MainList { start: 0, end: 1 }, none).ranges
    == [exactly(whole), exactly(0)]
}

// A slow model, from the rules as they're worded. Its amounts are whole steps of half a percent.
const step = one_percent / 2

table Claim | span: Span? {
  unclaimed | none
  small     | exactly(step)
  modest    | Span { low: step, high: 8 * step }
  half      | exactly(100 * step)
  large     | Span { low: 60 * step, high: whole }
}

type Count = Int where 0 <= it <= 3

fn plainly_fits(formula: [Int], claims: [Span], main: MainList, marker: Size?) -> Bool {
  if formula.sum() != whole { return false }
  for at, share in formula {
    if share < claims[at].low or share > claims[at].high { return false }
  }

  listed = formula[main.start..main.end]
  for line in 0..=listed.size {
    (above, below) = (listed[..line], listed[line..])
    if (marker else line) == line
        and above.reversed() == above.sorted()
        and above.all(share => share >= one_percent)
        and below.all(share => share <= one_percent) {
      return true
    }
  }

  false
}

test "the ranges and what outweighs a row hold for every formula, and one reaches each end" (
  given: (Claim, Claim, Claim),
  cuts: (Count, Count),
  place: Count?,
) {
  main = MainList { start: min(cuts.0, cuts.1), end: max(cuts.0, cuts.1) }
  marker = place.map(line => Size(min(line, main.size())))
  claims = List.filled_by(3, at => {
    [given.0, given.1, given.2][at].span else if at < main.end { any_amount } else { any_or_none }
  })

  verdict = Verdict.of(claims, main, marker)
  heavier = List.filled_by(3, at => verdict.possible?.outweighing(at) else [])
  for first in 0..=200 {
    for second in 0..=200 - first {
      formula = [first * step, second * step, whole - (first + second) * step]
      if not plainly_fits(formula, claims, main, marker) { continue }
      expect verdict.conflict is none
      for at, span in verdict.ranges {
        expect span.has(formula[at]) and heavier[at].all(other => formula[other] >= formula[at])
      }
    }
  }

  expect verdict.ranges.size == if verdict.conflict is none { 3 } else { 0 }
  for at, span in verdict.ranges {
    for end in [span.low, span.high] {
      formula = verdict.possible?.example(at, end) else panic("an end is reached")
      expect formula[at] == end and plainly_fits(formula, claims, main, marker)
    }
  }
}
