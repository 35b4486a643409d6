import ./amount { Amount, any_amount, exactly, one_percent, whole }

test "claims are not flagged if only some places for the line fit" {
  cap = Span { low: 1, high: one_percent }
  claims = [exactly(97 * one_percent)] + List.filled(5, cap)
  verdict = Verdict.of(claims, none)
  expect verdict.conflict is none and verdict.possible?.lines() == some([1, 2, 3])
}

test "a total that's out by one part in a billion is flagged" {
  for excess in [-1, 0, 1] {
    claims = [exactly(60 * one_percent + excess)] + List.filled(40, exactly(one_percent))
    expected: Conflict? = match excess {
      -1 => :under_total(whole - 1)
      1 => :over_total(whole + 1)
      else => none
    }

    for marker in [none, some(Size(1)), some(Size(41))] {
      expect Verdict.of(claims, marker).conflict == expected
    }
  }
}

test "the longest list can't all be above the line" {
  verdict = Verdict.of(List.filled(150, any_amount), 101)
  expect verdict.conflict == some(:over_total(101 * one_percent + 49)) and verdict.ranges == []
}
