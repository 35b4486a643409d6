import ./amount { any_amount, exactly, percent }

fn unclaimed(count: Int) -> List<Span> { List.filled(count, any_amount) }

fn ranges(claims: [Span], line: Size) -> List<Text> {
  room = Room.of(claims, MainList.of_all(claims.size), line) else return []
  List.filled_by(claims.size, at => room.range(at).describe())
}

test "a lone ingredient is the whole product" { expect ranges(unclaimed(1), 1) == ["100%"] }

test "above the line, each ingredient is limited by those ahead of it" {
  // The second is least when it ties with the third at 1%, and most when it ties with the first.
  expect ranges(unclaimed(3), 3) == ["33.3% – 98%", "1% – 49.5%", "1% – 33.4%"]
}

test "below the line, a claim says nothing about the neighbors" {
  claims = [any_amount, any_amount, exactly(one_percent / 10), any_amount]
  expect ranges(claims, 1) == ["97.9% – 99.9%", "trace – 1%", "0.1%", "trace – 1%"]
}

test "above the line, a claim is a floor for those before it and a ceiling for those after" {
  claims = [any_amount, any_amount, exactly(5 * one_percent), any_amount]
  expect ranges(claims, 4) == ["45% – 89%", "5% – 47%", "5%", "1% – 5%"]
}

test "nothing fits a total that's too large or too small, or claims that are out of order" {
  expect ranges([any_amount, exactly(51 * one_percent)], 2) == []
  expect ranges([exactly(40 * one_percent), any_amount], 2) == []
  expect ranges([exactly(whole), any_amount], 1) == []
  expect ranges([any_amount, exactly(2 * one_percent), exactly(3 * one_percent)], 3) == []
}

test "an example formula gives what's spare to the earliest ingredients" {
  room = Room.of(unclaimed(4), MainList.of_all(4), 4) else panic("four ingredients fit")
  expect room.formula_with(2, 10 * one_percent).map(percent) == ["79%", "10%", "10%", "1%"]
}
