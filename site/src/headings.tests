fn main_and_colors(text: Str) -> (Text, Text) {
  closing = cut_colors(text)
  (tidy(closing.main), tidy(closing.colors))
}

test "the colors follow a heading or a run of them, whose brackets go with it" {
  for form in [
    "May contain @",
    "may contain: @.",
    "± @",
    "(+/-) @",
    "[May contain]: @",
    "May Contain/Peut Contenir (+/-): @",
    "May contain: [+/-] @",
    "+/- (May contain; Peut contenir) :\n@",
    "[+/- @]",
    "[ May contain/Peut contenir (±): @ ].",
    "May contain: [@].",
    "May contain [+/- @];",
    "[+/-] [@]",
  ] {
    colors = "A, B [C, D], E (F, G)"
    expect main_and_colors("Talc, Mica {form.replace("@", colors)}") == ("Talc, Mica", colors)
  }
}

test "no other brackets are opened" {
  for colors in ["(A, B)", "\{A, B}", "[A, B], C", "[A, B], [C, D]", "A [B, C]", "[A, (B, C]"] {
    expect main_and_colors("Talc. May contain: {colors}") == ("Talc", colors)
  }

  expect main_and_colors("Talc [+/- [A, B]]") == ("Talc", "[A, B]")
}

test "a heading that's bracketed with names starts nothing" {
  for text in [
    "Parfum (may contain A, B)",
    "Talc [+/- A, B], Mica",
    "Talc [A, +/- B]",
    "Talc (Dew [+/- A, B])",
    "Talc [[+/- A, B]]",
    "Talc [+/- A, B",
    "Talc (A, may contain) B",
  ] {
    expect main_and_colors(text) == (text, "")
  }

  expect main_and_colors("Dew (may contain A). May contain: B") == ("Dew (may contain A)", "B")
}

test "only the first heading for the colors starts them" {
  expect main_and_colors("Talc. May contain: A. May contain: B") == ("Talc", "A. May contain: B")
  expect main_and_colors("Talc +/- A [+/- B, C]") == ("Talc", "A [+/- B, C]")
}

test "the actives' heading only counts if the main list's comes after it" {
  expect cut_actives("Milk. [Active ingredient] A. Other ingredients: B") == Opening {
    before: "Milk. ",
    actives_heading: "[Active ingredient] ",
    actives: "A. ",
    main_heading: "Other ingredients: ",
    rest: "B",
  }

  for text in [
    "Active ingredients: A, B",
    "Inactive ingredients: A. Other ingredients: B",
    "Inactive ingredients: A. Active ingredients: B",
    "Active ingredients: A (other ingredients: B)",
    "Dew (active ingredient: A). Other ingredients: B",
  ] {
    expect cut_actives(text) is none
  }
}
