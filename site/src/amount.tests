import ./advertised

expect percent(whole) == "100%"
expect percent(2_500_000) == "0.25%"
expect percent(1_205_000_000) == "120.5%"
expect percent(smallest) == "0.0000001%"

test "a range is rounded outward" {
  third = whole / 3
  expect Span { low: third, high: 2 * third }.describe() == "33.3% – 66.7%"
  expect Span { low: 19_999_999, high: 20_000_001 }.describe() == "1.99% – 2.01%"
  expect Span { low: smallest, high: one_percent }.describe() == "trace – 1%"
}

test "a single amount isn't rounded" { expect exactly(123_450_000).describe() == "12.345%" }

expect [124_999_999, 333_333_333, 5].map(approximately) == ["12.5%", "33.3%", "a trace"]

test "none is written as 0%, and never as a trace" {
  expect any_or_none.describe() == "0% – 100%"
  expect exactly(0).describe() == "0%" and approximately(0) == "0%"
}

test "the figures that are written never rule out an amount in the range" (a: Amount, b: Amount) {
  span = Span { low: min(a, b), high: max(a, b) }
  written = advertised.read(
    span.describe().replace("trace", "0"),
    part: if span.low == 0 { :colors } else { :main },
  )
  expect written.has(span.low) and written.has(span.high)
  expect written.high - written.low < span.high - span.low + one_percent / 5
}
