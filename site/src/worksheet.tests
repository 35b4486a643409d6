import ./amount { any_amount, exactly, one_percent }
import ./glossary { Glossary }

fn listed(text: Str) -> Label { label.read(text, Glossary([])) else panic("it's short") }

test "the marker stays between its neighbors as the list is corrected" {
  var sheet = Worksheet {}
  sheet.place_marker(listed("Aqua, Wax, Oil, Scent"), 2)
  expect sheet.line(listed("Aqua, Wax, Oil, Scent")) == 2
  expect sheet.line(listed("Aqua, Gum, Wax, Oil, Scent")) == 3
  expect sheet.line(listed("Aqua, Beeswax, Oil, Scent")) == 2
  expect sheet.line(listed("Oil, Scent")) is none
  expect sheet.line(listed("Aqua, Scent")) is none
}

test "a typed claim overrules a printed one, even if it's blank" {
  oil = listed("Oil (5%)").ingredients[0]
  var sheet = Worksheet {}
  expect sheet.claim_for(oil) == exactly(5 * one_percent)
  sheet.set_claim(oil, "")
  expect sheet.claim_for(oil) == any_amount and sheet.problem_with(oil) is none
  sheet.set_claim(oil, "lots")
  expect sheet.claim_for(oil) == any_amount and sheet.problem_with(oil) == some(:unreadable)
}

test "a claim stays with its ingredient, however that's retyped or moved" {
  var sheet = Worksheet {}
  sheet.set_claim(listed("Aqua, PEG-40, PEG-4, PEG-40").ingredients[1], "5")
  edited = listed("PEG-4, peg 40 (2%), Aqua, PEG-40 (1%), PEG-40-1")
  expect edited.ingredients.map(row => sheet.claim_text(row)) == ["", "5", "", "1%", ""]
}

test "a correction is the same product, and a replacement isn't" {
  text = "Aqua, Wax, Argan Oil, Glycerin, Parfum"
  expect not is_other_product(text, "Aqua, Wax, (Argan Oil, Glycerin, Parfum")
  expect not is_other_product(text, "Aqua, Wax, Glycerin, Parfum")
  expect is_other_product(text, "Aqua, Soap, Salt, Argan Oil, Parfum")
  expect is_other_product(text, "")
}
