import ./amount { any_amount, exactly }

test "only the main list is ahead of an ingredient, and nothing is ahead of an active or a color" {
  five = 5 * one_percent
  claims = [exactly(five)] + List.filled(5, any_amount)
  main = MainList { start: 2, end: 5 }
  expect [0, 1, 2, 3, 4, 5].map(at => find(claims, main, none, at, five))
    == [:own_claim, :what_is_left, :what_is_left, :those_ahead(1), :those_ahead(2), :what_is_left]
  expect [1, 4, 5].map(at => find(claims, main, 1, at, one_percent))
    == [:what_is_left, :below_line, :what_is_left]

  with_claim = claims[..3] + claims[..3]
  expect find(with_claim, main, none, 4, five) == :earlier_claim(3)
}
