fn taken_apart(written: Str) -> (Text, Text) {
  found = take_printed(written, Glossary([]))
  (found.name, found.amount)
}

test "no text makes the reader panic" (text: Text) {
  _ = taken_apart(text)
  _ = advertised.read(text) catch _ { return }
}

test "an amount that's printed on the label is taken off the name" {
  expect taken_apart("Niacinamide (5%)") == ("Niacinamide", "5%")
  expect taken_apart("Aqua (Water)(1,000 ppm)") == ("Aqua (Water)", "1,000 ppm")
  expect taken_apart("Polysorbate 20 1%") == ("Polysorbate 20", "1%")
  expect taken_apart("Polysorbate 20 1 %") == ("Polysorbate 20", "1 %")
  expect taken_apart("Retinol < 1%") == ("Retinol", "< 1%")
}

test "a printed limit isn't taken for an exact amount" {
  expect taken_apart("Retinol up to 1%") == ("Retinol", "up to 1%")
  expect taken_apart("Argan Oil MIN 300 ppm") == ("Argan Oil", "MIN 300 ppm")
  expect taken_apart("Vitamin 5%") == ("Vitamin", "5%")
  expect taken_apart("Mint (5%)") == ("Mint", "5%")
  expect taken_apart("Dew (Hydra Max) (5%)") == ("Dew (Hydra Max)", "5%")
}

test "other numbers stay in the name" {
  for name in [
    "Polysorbate 20",
    "Argan Oil (100% organic)",
    "Red (7)",
    "5%",
    "(5%)",
    "(5%) w/w",
    "Red 7 w/w",
    "Dew (Aloe 5% (w/w))",
    "Dew (Aloe <5%)",
    "Dew (CI 77891 - 5%)",
    "Dew 1~2%",
  ] {
    expect taken_apart(name) == (name, "")
  }
}
