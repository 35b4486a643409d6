import ./label_helpers { rows_of }

test "the clue and the headliner come only from the glossary" {
  found = rows_of("Aqua, Dragon Oil, Argan Oil, Phenoxyethanol, BHT")
  expect first_clue(found) == 3 and headliner(found) == 2
  expect first_clue(found[..3]) is none
}
