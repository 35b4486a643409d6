import ./drawn_lists { Item, Layout, written_out }
import ./label_helpers { label_of, names_by_part }

fn main_and_colors(text: Str) -> (Text, Text) {
  closing = cut_colors(text)
  (tidy(closing.main), tidy(closing.colors))
}

test "the colors follow a heading or a run of them, whose brackets go with it" {
  for form in [
    "May contain @",
    "may contain: @.",
    "± @",
    "(+/-) @",
    "[May contain]: @",
    "May Contain/Peut Contenir (+/-): @",
    "May contain: [+/-] @",
    "+/- (May contain; Peut contenir) :\n@",
    "[+/- @]",
    "[ May contain/Peut contenir (±): @ ].",
    "May contain: [@].",
    "May contain [+/- @];",
    "[+/-] [@]",
  ] {
    colors = "A, B [C, D], E (F, G)"
    expect main_and_colors("Talc, Mica {form.replace("@", colors)}") == ("Talc, Mica", colors)
  }
}

test "no other brackets are opened" {
  for colors in ["(A, B)", "\{A, B}", "[A, B], C", "[A, B], [C, D]", "A [B, C]", "[A, (B, C]"] {
    expect main_and_colors("Talc. May contain: {colors}") == ("Talc", colors)
  }

  expect main_and_colors("Talc [+/- [A, B]]") == ("Talc", "[A, B]")
}

test "a heading that's bracketed with names starts nothing" {
  for text in [
    "Parfum (may contain A, B)",
    "Talc [+/- A, B], Mica",
    "Talc [A, +/- B]",
    "Talc (Dew [+/- A, B])",
    "Talc [[+/- A, B]]",
    "Talc [+/- A, B",
    "Talc (A, may contain) B",
  ] {
    expect main_and_colors(text) == (text, "")
  }

  expect main_and_colors("Dew (may contain A). May contain: B") == ("Dew (may contain A)", "B")
}

test "only the first heading for the colors starts them" {
  expect main_and_colors("Talc. May contain: A. May contain: B") == ("Talc", "A. May contain: B")
  expect main_and_colors("Talc +/- A [+/- B, C]") == ("Talc", "A [+/- B, C]")
}

test "the actives' heading only counts if the main list's comes after it" {
  expect cut_actives("Milk. [Active ingredient] A. Other ingredients: B") == Opening {
    preamble: "Milk. ",
    actives_heading: "[Active ingredient] ",
    actives: "A. ",
    main_heading: "Other ingredients: ",
    rest: "B",
  }

  for text in [
    "Active ingredients: A, B",
    "Inactive ingredients: A. Other ingredients: B",
    "Inactive ingredients: A. Active ingredients: B",
    "Active ingredients: A (other ingredients: B)",
    "Dew (active ingredient: A). Other ingredients: B",
  ] {
    expect cut_actives(text) is none
  }
}

test "the actives' heading may come in a run, and so may the main list's" {
  form = each("@ / #: ", "#/@ ", "@ (#): ", "[@] [#] ", "@:\n#:\n", "@ - #; @ ", "@#: ")
  for active in ["Active ingredient", "ACTIVE INGREDIENTS", "Active ingredient(s)"] {
    for other in ["ส่วนประกอบอื่น", "ส่วนประกอบอื่นๆ", "ส่วนประกอบอื่น (ๆ)"] {
      actives_heading = form.replace("@", active).replace("#", "ส่วนประกอบสำคัญ")
      main_heading = form.replace("@", "Inactive ingredients").replace("#", other)
      expect cut_actives("{actives_heading}A. {main_heading}B")
        == Opening { actives_heading, actives: "A. ", main_heading, rest: "B" }
    }
  }
}

test "a run ends at a name, at another part's heading, or at brackets that hold a name" {
  (text, actives, rest) = each(
    ("สารสำคัญ / S / Active ingredients A ส่วนประกอบอื่น B", "/ S / Active ingredients A ", "B"),
    ("สารสำคัญ: Other ingredients: May contain: B", "", "May contain: B"),
    ("สารสำคัญ A ส่วนประกอบอื่น (Other ingredients: B)", "A ", "(Other ingredients: B)"),
  )

  opening = cut_actives(text) else panic("the headings are paired")
  expect (opening.actives, opening.rest) == (actives, rest)
}

test "a name that runs on from a Thai heading keeps its first letter" {
  expect names_by_part("Active ingredients/สารสำคัญSulfur ส่วนประกอบอื่นSilica, Talc")
    == ["Sulfur", "Silica|Talc", ""]
}

type Few = List<Item> where it.size <= 4
data Written { items: Few, layout: Layout }

table Pair | actives: Str                    | main: Str {
  colons   | "Active Ingredients:"           | "INACTIVE INGREDIENTS :"
  bare     | "active ingredient"             | "Other ingredient"
  thai     | "สารสำคัญ"                       | "ส่วนประกอบอื่น ๆ:"
  wide     | "【ส่วนประกอบสำคัญ】"             | "ส่วนประกอบอื่น："
  runs     | "Active ingredients (สารสำคัญ):" | "ส่วนประกอบอื่นๆ / Other ingredients"
}

// The @ is where the colors go.
table Ending | form: Str {
  words      | "May contain: @"
  run        | "Peut Contenir/May Contain (±) : @"
  inside     | "[+/-: @]"
  before     | "MAY CONTAIN [@]"
}

test "each ingredient is read once and in its own part, however each part is laid out" (
  parts: (Written, Written, Written),
  pair: Pair?,
  ending: Ending?,
  has_note: Bool,
) {
  [actives, main, colors] = [parts.0, parts.1, parts.2].map(
    part => written_out(part.items, part.layout, :nowhere)
  ) else panic("there are three")
  var expected = List<(Part, Item)>()
  if pair is not none {
    expected.append(parts.0.items.map(item => (Part.actives, item)))
  }

  expected.append(parts.1.items.map(item => (Part.main, item)))
  if ending is not none {
    expected.append(parts.2.items.map(item => (Part.colors, item)))
  }

  for gap in [". ", ", ", "\n", " "] {
    var text = if pair is some(heads) {
      "Sun Milk{gap}{heads.actives} {actives}{gap}{heads.main} "
    } else {
      "Ingredients: "
    }

    text.add(main)
    if ending is some(last) { text.add("{gap}{last.form.replace("@", colors)}") }
    if has_note { text.add(". *Organic") }

    label = label_of(text)
    expect label.ingredients.map(row => (row.part, row.name, row.printed))
      == expected.map(((part, item)) => (part, Text(item.name.text), Text(item.printed.amount)))
    expect label.left_out().join("|")
      == [if pair is none { "" } else { "Sun Milk" }, if has_note { "Organic" } else { "" }]
        .filter(words => words != "")
        .join("|")
    expect label.strays.is_empty()
  }
}
