import ./amount { Amount, any_amount, exactly, one_percent, whole }

fn verdict_on(claims: [Span], marker: Size?) -> Verdict {
  Verdict.of(claims, MainList.of_all(claims.size), marker)
}

test "claims are not flagged if only some places for the line fit" {
  cap = Span { low: 1, high: one_percent }
  claims = [exactly(97 * one_percent)] + List.filled(5, cap)
  verdict = verdict_on(claims, none)
  expect verdict.conflict is none and verdict.possible?.lines() == some([1, 2, 3])
}

test "a total that's out by one part in a billion is flagged" {
  for excess in [-1, 0, 1] {
    claims = [exactly(60 * one_percent + excess)] + List.filled(40, exactly(one_percent))
    expected: Conflict? = match excess {
      -1 => :under_total(whole - 1)
      1 => :over_total(whole + 1)
      else => none
    }

    for marker in [none, some(Size(1)), some(Size(41))] {
      expect verdict_on(claims, marker).conflict == expected
    }
  }
}

test "the longest list can't all be above the line" {
  verdict = verdict_on(List.filled(150, any_amount), 101)
  expect verdict.conflict == some(:over_total(101 * one_percent + 49)) and verdict.ranges == []
}

test "actives are in no order and on no side of the line, but count toward the total" {
  actives = [3, 10, 5].map(figure => exactly(figure * one_percent))
  (claims, main) = (actives + List.filled(4, any_amount), MainList { start: 3, end: 7 })
  expect Verdict.of(claims, main, none).ranges.map(span => span.describe())
    == ["3%", "10%", "5%", "20.5% – 82%", "trace – 41%", "trace – 27.4%", "trace – 20.5%"]
  expect Verdict.of(claims, main, 2).ranges.map(span => span.describe())
    == ["3%", "10%", "5%", "40% – 81%", "1% – 41%", "trace – 1%", "trace – 1%"]
}

test "a flag names a row of the main list by its place on the whole label" {
  claims = [1, 2, 3, 4].map(figure => exactly(figure * one_percent))
  expect Verdict.of(claims, MainList { start: 1, end: 3 }, none).conflict
    == some(:out_of_order(1, 2))
  expect Verdict.of(claims, MainList { start: 2, end: 3 }, 0).conflict
    == some(:too_big_for_below(2))
  expect Verdict.of(claims, MainList { start: 2, end: 2 }, none).conflict
    == some(:under_total(10 * one_percent))
}
