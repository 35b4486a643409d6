import ./drawn_lists { Item, Items, Layout, NoteBreak, Stars, expect_to_read, written_out }
import ./glossary { Entry }
import ./label_helpers { cautions_for, label_of, names_by_part, no_entries, rows_of }
import ./plain

test "a comma that the glossary has in a name doesn't split it" {
  found = rows_of("Aqua, Alcohol, Denat. (5%), Alcohol, Glycerin")
  expect found.map(it => it.name) == ["Aqua", "Alcohol, Denat.", "Alcohol", "Glycerin"]
  expect found[1].printed == "5%"
}

test "a comma that the glossary has in a name doesn't split it when brackets follow" {
  expect rows_of("Aqua, Alcohol, Denat. (SD 40), Talc").map(it => it.short_name())
    == ["Water", "Alcohol, Denat. (SD 40)", "Talc"]
}

test "a name with a comma is kept whole, and found in any form that one without a comma is" {
  glossary = Glossary([Entry { name: "Wax, White", job: :other, synonyms: ["White Wax"] }])
  known = ["@", "@*", "@ 5%", "@ (5%)", "@ (Pure)", "@ [1, 2] (5%)", "(Pure) @"]
  unknown = ["@ (Bee)", "@ [A, B] (5%)", "(Bee) @", "@ (Bee) 1 500 ppm"]
  for (forms, found) in [(known[..], "Wax, White"), (unknown[..], "")] {
    for form in forms {
      for name in ["White Wax", "Wax, White"] {
        rows = rows_of("Aqua, {form.replace("@", name)}, Talc", glossary: glossary)
        expect rows.map(row => row.entry?.name else "") == ["", found, ""]
      }
    }
  }
}

test "two names that would spell a third are left apart" {
  expect rows_of("Mineral, Oil").size == 2
}

test "an amount that a comma has cut off goes to the known name before it" {
  expect rows_of("Aqua, Niacinamide, 5%, Talc").map(row => row.printed) == ["", "5%", ""]
}

test "a list can have 150 ingredients, and no more" {
  expect rows_of("a, ".repeat(150)).size == 150
  expect read("a, ".repeat(151), no_entries).is_too_long
}

test "a list is read back row for row, however it's laid out" (
  items: Items,
  layout: Layout,
  stars: Stars,
  has_heading: Bool,
) {
  list = "{if has_heading { "Ingredients: " } else { "" }}{written_out(items, layout, stars)}"
  expect_to_read("{list}.", items, [])

  // A note that only says what the stars usually mean is known wherever it is.
  for gap in NoteBreak.all {
    for note in ["Organic, fair trade", "Ingredients from organic farming", "ออร์แกนิก"] {
      expect_to_read("{list}{gap.text}*{note}", items, [note])
    }
  }

  // Any other needs a star after a name, and a line or a sentence of its own.
  if stars == :behind and items.any(item => item.is_starred) {
    for gap in NoteBreak.all.filter(gap => gap != :space) {
      expect_to_read("{list}{gap.text}*Cold pressed, in Fez", items, ["Cold pressed, in Fez"])
    }
  }
}

type Few = List<Item> where it.size <= 4
data Written { items: Few, layout: Layout }

table Pair | actives: Str                    | main: Str {
  colons   | "Active Ingredients:"           | "INACTIVE INGREDIENTS :"
  bare     | "active ingredient"             | "Other ingredient"
  thai     | "สารสำคัญ"                       | "ส่วนประกอบอื่น ๆ:"
  wide     | "【ส่วนประกอบสำคัญ】"             | "ส่วนประกอบอื่น："
  runs     | "Active ingredients (สารสำคัญ):" | "ส่วนประกอบอื่นๆ / Other ingredients"
}

// The @ is where the colors go.
table Ending | form: Str {
  words      | "May contain: @"
  run        | "Peut Contenir/May Contain (±) : @"
  inside     | "[+/-: @]"
  before     | "MAY CONTAIN [@]"
}

test "each ingredient is read once and in its own part, however each part is laid out" (
  parts: (Written, Written, Written),
  pair: Pair?,
  ending: Ending?,
  has_note: Bool,
) {
  [actives, main, colors] = [parts.0, parts.1, parts.2].map(
    part => written_out(part.items, part.layout, :nowhere)
  ) else panic("there are three")
  var expected = List<(Part, Item)>()
  if pair is not none {
    expected.append(parts.0.items.map(item => (Part.actives, item)))
  }

  expected.append(parts.1.items.map(item => (Part.main, item)))
  if ending is not none {
    expected.append(parts.2.items.map(item => (Part.colors, item)))
  }

  for gap in [". ", ", ", "\n", " "] {
    var text = if pair is some(heads) {
      "Sun Milk{gap}{heads.actives} {actives}{gap}{heads.main} "
    } else {
      "Ingredients: "
    }

    text.add(main)
    if ending is some(last) { text.add("{gap}{last.form.replace("@", colors)}") }
    if has_note { text.add(". *Organic") }

    label = label_of(text)
    expect label.ingredients.map(row => (row.part, row.name, row.printed))
      == expected.map(((part, item)) => (part, Text(item.name.text), Text(item.printed.amount)))
    expect label.left_out().join("|")
      == [if pair is none { "" } else { "Sun Milk" }, if has_note { "Organic" } else { "" }]
        .filter(words => words != "")
        .join("|")
    expect label.strays.is_empty()
  }
}

test "ส่วนประกอบสำคัญ over a whole list is quoted as not counted, and gets no other warning" {
  (start, quoted) = each(
    ("@: ", "@"),
    ("@ ", "@"),
    ("@\n", "@"),
    ("@", "@"),
    ("【@】", "[@]"),
    ("• @: ", "@:"),
    ("Silk Mask\n@ : ", "Silk Mask @"),
    ("@ / Ingredients: ", "@ / Ingredients"),
    ("Ingredients: @: ", "Ingredients @:"),
  )

  heading = "ส่วนประกอบสำคัญ"
  for (list, rows) in [
    ("Silica, B", ["", "Silica|B", ""]),
    ("A, B +/- C", ["", "A|B", "C"]),
    ("A. May contain: C", ["", "A", "C"]),
  ] {
    text = start.replace("@", heading) + list
    expect names_by_part(text) == rows.map(names => Text(names))
    expect label_of(text).left_out() == [quoted.replace("@", heading)]
    expect cautions_for(text).is_empty()
  }
}

test "a name that runs on from a Thai heading keeps its first letter" {
  expect names_by_part("Active ingredients/สารสำคัญSulfur ส่วนประกอบอื่นSilica, Talc")
    == ["Sulfur", "Silica|Talc", ""]
}

test "the colors' colon isn't taken for the list's own" {
  expect names_by_part("Ingredients Talc. May contain: Mica") == ["", "Ingredients Talc", "Mica"]
}

test "a name with a comma isn't joined across two parts" {
  expect names_by_part("Talc, Alcohol, May contain Denat., Mica")
    == ["", "Talc|Alcohol", "Denat|Mica"]
}

test "the limit of 150 counts all the parts" {
  fifty = "a, ".repeat(50)
  for extra in [["", "", ""], ["a", "", ""], ["", "a", ""], ["", "", "a"]] {
    text = "Active ingredients: {fifty}{extra[0]} Other ingredients: {fifty}{extra[1]} ± {fifty}{extra[2]}"
    expect read(text, no_entries).is_too_long == extra.has("a")
  }
}

table Scrap  | text: Str {
  actives    | "Active ingredients"
  thai       | "ส่วนประกอบสำคัญ"
  main       | "ส่วนประกอบอื่นๆ"
  colors     | "may contain"
  sign       | "±"
  heading    | "Ingredients"
  name       | "Q"
  colon      | ":"
  comma      | ","
  line       | "\n"
  note       | "*. *"
  opener     | "("
  closer     | ")"
  square     | "["
  square_end | "]"
}

test "no jumble of headings and brackets loses a name" (scraps: List<Scrap>) {
  text = scraps.map(scrap => scrap.text).join(" ")
  label = read(text, no_entries)
  if label.is_too_long { return }
  shown = label.ingredients.map(row => row.name) + label.left_out()
  expect shown.join("").count("Q") == text.count("Q")
}

test "a bullet or a bare heading before the actives isn't quoted" {
  for start in ["• ", "- ", "Ingredients:\n"] {
    label = label_of("{start}Active ingredient: Zinc Oxide • Other ingredients: Aqua")
    expect label.left_out().is_empty() and label.main == MainList { start: 1, end: 2 }
  }
}

table Blurb | text: Str {
  words     | "For dry hair"
  figure    | "250 ml"
  mention   | "ingredients"
  comma     | ","
  semicolon | ";"
  bar       | "|"
  stop      | "."
  colon     | "now:"
  line      | "\nsoft"
  brackets  | "(new,\nIngredients: rich)"
}

table Title | text: Str {
  english   | "Ingredients:"
  shouted   | "  INGREDIENTS :\n"
  thai      | "ส่วนผสม："
  bar       | "Ingredients | ส่วนประกอบ:"
  commas    | "• Ingrédients, Ingredients, 成分:"
  brackets  | "Ingredients (INCI):"
}

test "whatever comes before the line that says Ingredients is quoted, and changes no row" (
  blurb: List<Blurb>,
  title: Title,
  items: Items,
  layout: Layout,
) {
  before = "Silk {blurb.map(scrap => scrap.text).join(" ")}\n"
  list = "{title.text} {written_out(items, layout, :nowhere)}"
  expect_to_read(list, items, [])
  heading = plain.tidy(plain.in_plain_form(before + title.text).cut_last(':').0)
  expect_to_read(before + list, items, [heading])
}

test "a line that says Ingredients starts nothing in brackets, a footnote or a part's heading" {
  (text, rows) = each(
    ("A, B (from\nIngredients: C, D), E", ["", "A|B (from Ingredients: C, D)|E", ""]),
    ("A, B\n(Ingredients: C), E", ["", "A|B (Ingredients: C)|E", ""]),
    ("A, B*. *Certified organic\ningredients: 20%", ["", "A|B", ""]),
    ("A, B*\n*Ingredients: grown in Fez", ["", "A|B", ""]),
    ("A, B, C\n†Ingredients: wild", ["", "A|B|C †Ingredients: wild", ""]),
    ("A, B, C. Other\n  ingredients: D", ["", "A|B|C. Other ingredients: D", ""]),
    ("Milk, 50 ml. Active\ningredient: A. Inactive\ningredients: B, C", ["A", "B|C", ""]),
    ("สารสำคัญ A* ส่วนประกอบอื่น B, C,\nINCI: D\n*Grown in Fez", ["A", "B|C|INCI: D", ""]),
    ("Red, 4 g\nIngredients: A, B. May\ncontain: C", ["", "A|B", "C"]),
  )

  expect names_by_part(text) == rows.map(names => Text(names))
}

test "the text before a list doesn't make a starred name its footnote" {
  expect names_by_part("Soft*, shiny\nIngredients: A. B. *C. D")[1] == "A|B|C|D"
}
