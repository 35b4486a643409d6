import ./starter_glossary

fn label_of(text: Str) -> Label {
  read(text, Glossary(starter_glossary.entries)) else panic("the list is short")
}

fn listed(text: Str) -> List<Ingredient> { label_of(text).ingredients }

fn cautions_for(text: Str) -> List<Text> { label_of(text).cautions(text) }

test "a comma that the glossary has in a name doesn't split it" {
  found = listed("Aqua, Alcohol, Denat. (5%), Alcohol, Glycerin")
  expect found.map(it => it.name) == ["Aqua", "Alcohol, Denat.", "Alcohol", "Glycerin"]
  expect found[1].printed == "5%"
}

test "two names that would spell a third are left apart" { expect listed("Mineral, Oil").size == 2 }

test "a repeated name gets its own id, and a caution" {
  text = "Aqua, Mica, MICA"
  expect listed(text).map(it => it.id) == ["aqua-1", "mica-1", "mica-2"]
  expect cautions_for(text)
    == ["MICA is listed more than once, and each counts as its own ingredient."]
}

test "lists that aren't in plain descending order get a caution" {
  for text in ["Talc [+/- Mica]", "Talc, May\nContain: Mica", "Talc (", "Inactive ingredients: A"] {
    expect cautions_for(text).size == 1
  }

  expect cautions_for("Talc, Mica").is_empty()
}

test "a row that may be several ingredients gets a caution" {
  for text in ["Aqua\nTalc\nMica, Silica", "Aqua\nTalc\nUrea\nMica, Silica"] {
    expect cautions_for(text)
      == ["This list has both commas and other breaks. Check that each row is one ingredient."]
  }

  expect cautions_for("Aqua, Mica. Talc, Silica")
    == ["“Mica. Talc” counts as one ingredient. If it's more, put commas between them."]
  for text in ["Aqua, Cetyl\nAlcohol,\nMica", "Red No. 4, St. John's Wort, Dew (Rose. Iris)"] {
    expect cautions_for(text).is_empty()
  }
}

test "the clue and the headliner come only from the glossary" {
  found = listed("Aqua, Dragon Oil, Argan Oil, Phenoxyethanol, BHT")
  expect first_clue(found) == 3 and headliner(found) == 2
  expect first_clue(found[..3]) is none
}

test "a list can have 150 ingredients, and no more" {
  expect listed("a, ".repeat(150)).size == 150
  expect read("a, ".repeat(151), Glossary([])) is none
}
