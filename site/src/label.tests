import ./glossary { Entry }
import ./label_helpers { names_by_part, no_entries, rows_of }

test "a comma that the glossary has in a name doesn't split it" {
  found = rows_of("Aqua, Alcohol, Denat. (5%), Alcohol, Glycerin")
  expect found.map(it => it.name) == ["Aqua", "Alcohol, Denat.", "Alcohol", "Glycerin"]
  expect found[1].printed == "5%"
}

test "a comma that the glossary has in a name doesn't split it when brackets follow" {
  expect rows_of("Aqua, Alcohol, Denat. (SD 40), Talc").map(it => it.short_name())
    == ["Water", "Alcohol, Denat. (SD 40)", "Talc"]
}

test "a name with a comma is kept whole, and found in any form that one without a comma is" {
  glossary = Glossary([Entry { name: "Wax, White", job: :other, synonyms: ["White Wax"] }])
  known = ["@", "@*", "@ 5%", "@ (5%)", "@ (Pure)", "@ [1, 2] (5%)", "(Pure) @"]
  unknown = ["@ (Bee)", "@ [A, B] (5%)", "(Bee) @", "@ (Bee) 1 500 ppm"]
  for (forms, found) in [(known[..], "Wax, White"), (unknown[..], "")] {
    for form in forms {
      for name in ["White Wax", "Wax, White"] {
        rows = rows_of("Aqua, {form.replace("@", name)}, Talc", glossary: glossary)
        expect rows.map(row => row.entry?.name else "") == ["", found, ""]
      }
    }
  }
}

test "two names that would spell a third are left apart" {
  expect rows_of("Mineral, Oil").size == 2
}

test "an amount that a comma has cut off goes to the known name before it" {
  expect rows_of("Aqua, Niacinamide, 5%, Talc").map(row => row.printed) == ["", "5%", ""]
}

test "a name with a comma isn't joined across two parts" {
  expect names_by_part("Talc, Alcohol, May contain Denat., Mica")
    == ["", "Talc|Alcohol", "Denat|Mica"]
}

test "a list can have 150 ingredients, and no more" {
  expect rows_of("a, ".repeat(150)).size == 150
  expect read("a, ".repeat(151), no_entries).is_too_long
}

test "the limit of 150 counts all the parts" {
  fifty = "a, ".repeat(50)
  for extra in [["", "", ""], ["a", "", ""], ["", "a", ""], ["", "", "a"]] {
    text = "Active ingredients: {fifty}{extra[0]} Other ingredients: {fifty}{extra[1]} ± {fifty}{extra[2]}"
    expect read(text, no_entries).is_too_long == extra.has("a")
  }
}
