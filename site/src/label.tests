import ./starter_glossary

fn listed(text: Str) -> List<Ingredient> {
  read(text, Glossary(starter_glossary.entries))?.ingredients else panic("the list is short")
}

test "a comma that the glossary has in a name doesn't split it" {
  found = listed("Aqua, Alcohol, Denat. (5%), Alcohol, Glycerin")
  expect found.map(it => it.name) == ["Aqua", "Alcohol, Denat.", "Alcohol", "Glycerin"]
  expect found[1].printed == "5%"
}

test "two names that would spell a third are left apart" { expect listed("Mineral, Oil").size == 2 }

test "a repeated name gets its own id, and a caution" {
  text = "Aqua, Mica, MICA"
  expect listed(text).map(it => it.id) == ["aqua-1", "mica-1", "mica-2"]
  expect cautions(text, listed(text))
    == ["MICA is listed more than once, and each counts as its own ingredient."]
}

test "lists that aren't in plain descending order get a caution" {
  for text in ["Talc [+/- Mica]", "Talc, May\nContain: Mica", "Talc (", "Inactive ingredients: A"] {
    expect cautions(text, listed(text)).size == 1
  }

  expect cautions("Talc, Mica", listed("Talc, Mica")).is_empty()
}

test "the clue and the headliner come only from the glossary" {
  found = listed("Aqua, Dragon Oil, Argan Oil, Phenoxyethanol, BHT")
  expect first_clue(found) == 3 and headliner(found) == 2
  expect first_clue(found[..3]) is none
}

test "a list can have 150 ingredients, and no more" {
  expect listed("a, ".repeat(150)).size == 150
  expect read("a, ".repeat(151), Glossary([])) is none
}
