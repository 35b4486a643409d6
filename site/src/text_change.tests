const text = "Aqua, Wax, Argan Oil, Glycerin, Parfum"

test "a correction is the same product, and a replacement isn't" {
  expect TextChange.of(text, "Aqua, Wax, (Argan Oil, Glycerin, Parfum") == :correction
  expect TextChange.of(text, "Aqua, Wax, Glycerin, Parfum") == :correction
  expect TextChange.of(text, "Aqua, Soap, Salt, Argan Oil, Parfum") == :other_product
  expect TextChange.of(text, "") == :other_product
}

test "a paste over it all is another product, unless it's the same text" {
  expect TextChange.of(text, "{text}.", is_pasted_over_all: true) == :other_product
  expect TextChange.of(text, text, is_pasted_over_all: true) == :nothing
}
