fn main_and_colors(text: Str) -> (Text, Text) {
  closing = cut_colors(text)
  (tidy(closing.main), tidy(closing.colors))
}

test "the colors follow a heading or a run of them, whose brackets go with it" {
  for form in [
    "May contain @",
    "may contain: @.",
    "± @",
    "(+/-) @",
    "[May contain]: @",
    "May Contain/Peut Contenir (+/-): @",
    "May contain: [+/-] @",
    "+/- (May contain; Peut contenir) :\n@",
    "[+/- @]",
    "[ May contain/Peut contenir (±): @ ].",
    "May contain: [@].",
    "May contain [+/- @];",
    "[+/-] [@]",
  ] {
    colors = "A, B [C, D], E (F, G)"
    expect main_and_colors("Talc, Mica {form.replace("@", colors)}") == ("Talc, Mica", colors)
  }
}

test "no other brackets are opened" {
  for colors in ["(A, B)", "\{A, B}", "[A, B], C", "[A, B], [C, D]", "A [B, C]", "[A, (B, C]"] {
    expect main_and_colors("Talc. May contain: {colors}") == ("Talc", colors)
  }

  expect main_and_colors("Talc [+/- [A, B]]") == ("Talc", "[A, B]")
}

test "a heading that's bracketed with names starts nothing" {
  for text in [
    "Parfum (may contain A, B)",
    "Talc [+/- A, B], Mica",
    "Talc [A, +/- B]",
    "Talc (Dew [+/- A, B])",
    "Talc [[+/- A, B]]",
    "Talc [+/- A, B",
    "Talc (A, may contain) B",
  ] {
    expect main_and_colors(text) == (text, "")
  }

  expect main_and_colors("Dew (may contain A). May contain: B") == ("Dew (may contain A)", "B")
}

test "only the first heading for the colors starts them" {
  expect main_and_colors("Talc. May contain: A. May contain: B") == ("Talc", "A. May contain: B")
  expect main_and_colors("Talc +/- A [+/- B, C]") == ("Talc", "A [+/- B, C]")
}

test "the actives' heading only counts if the main list's comes after it" {
  expect cut_actives("Milk. [Active ingredient] A. Other ingredients: B") == Opening {
    preamble: "Milk. ",
    actives_heading: "[Active ingredient] ",
    actives: "A. ",
    main_heading: "Other ingredients: ",
    rest: "B",
  }

  for text in [
    "Active ingredients: A, B",
    "Inactive ingredients: A. Other ingredients: B",
    "Inactive ingredients: A. Active ingredients: B",
    "Active ingredients: A (other ingredients: B)",
    "Dew (active ingredient: A). Other ingredients: B",
  ] {
    expect cut_actives(text) is none
  }
}

test "the actives' heading may come in a run, and so may the main list's" {
  form = each("@ / #: ", "#/@ ", "@ (#): ", "[@] [#] ", "@:\n#:\n", "@ - #; @ ", "@#: ")
  for active in ["Active ingredient", "ACTIVE INGREDIENTS", "Active ingredient(s)"] {
    for other in ["ส่วนประกอบอื่น", "ส่วนประกอบอื่นๆ", "ส่วนประกอบอื่น (ๆ)"] {
      actives_heading = form.replace("@", active).replace("#", "ส่วนประกอบสำคัญ")
      main_heading = form.replace("@", "Inactive ingredients").replace("#", other)
      expect cut_actives("{actives_heading}A. {main_heading}B")
        == Opening { actives_heading, actives: "A. ", main_heading, rest: "B" }
    }
  }
}

test "a run ends at a name, at another part's heading, or at brackets that hold a name" {
  (text, actives, rest) = each(
    ("สารสำคัญ / S / Active ingredients A ส่วนประกอบอื่น B", "/ S / Active ingredients A ", "B"),
    ("สารสำคัญ: Other ingredients: May contain: B", "", "May contain: B"),
    ("สารสำคัญ A ส่วนประกอบอื่น (Other ingredients: B)", "A ", "(Other ingredients: B)"),
  )

  opening = cut_actives(text) else panic("the headings are paired")
  expect (opening.actives, opening.rest) == (actives, rest)
}
