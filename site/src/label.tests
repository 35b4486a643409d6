import ./drawn_lists { Item, Items, Layout, NoteBreak, Stars, expect_to_read, written_out }
import ./glossary { Entry }
import ./highlights { first_clue, headliner }
import ./label_helpers { cautions_for, label_of, names_by_part, no_entries, rows_of }
import ./plain

test "a comma that the glossary has in a name doesn't split it" {
  found = rows_of("Aqua, Alcohol, Denat. (5%), Alcohol, Glycerin")
  expect found.map(it => it.name) == ["Aqua", "Alcohol, Denat.", "Alcohol", "Glycerin"]
  expect found[1].printed == "5%"
}

test "a comma that the glossary has in a name doesn't split it when brackets follow" {
  expect rows_of("Aqua, Alcohol, Denat. (SD 40), Talc").map(it => it.short_name())
    == ["Water", "Alcohol, Denat. (SD 40)", "Talc"]
}

test "a name with a comma is kept whole, and found in any form that one without a comma is" {
  glossary = Glossary([Entry { name: "Wax, White", job: :other, synonyms: ["White Wax"] }])
  known = ["@", "@*", "@ 5%", "@ (5%)", "@ (Pure)", "@ [1, 2] (5%)", "(Pure) @"]
  unknown = ["@ (Bee)", "@ [A, B] (5%)", "(Bee) @", "@ (Bee) 1 500 ppm"]
  for (forms, found) in [(known[..], "Wax, White"), (unknown[..], "")] {
    for form in forms {
      for name in ["White Wax", "Wax, White"] {
        rows = rows_of("Aqua, {form.replace("@", name)}, Talc", glossary: glossary)
        expect rows.map(row => row.entry?.name else "") == ["", found, ""]
      }
    }
  }
}

test "two names that would spell a third are left apart" {
  expect rows_of("Mineral, Oil").size == 2
}

test "an amount that a comma has cut off goes to the known name before it" {
  expect rows_of("Aqua, Niacinamide, 5%, Talc").map(row => row.printed) == ["", "5%", ""]
}

test "a repeated name gets its own id, and a caution" {
  text = "Aqua, Mica, MICA"
  expect rows_of(text).map(it => it.id) == ["aqua-1", "mica-1", "mica-2"]
  expect cautions_for(text)
    == ["MICA is listed more than once, and each counts as its own ingredient."]
}

test "lists that aren't in plain descending order get a caution" {
  for text in [
    "Aqua, Talc (+/- Mica)",
    "Aqua, Talc (May\nContain: Mica)",
    "Talc (",
    "Inactive ingredients: A",
  ] {
    expect cautions_for(text).size == 1
  }

  // By itself this is a list of one unknown row, which has a caution of its own.
  expect cautions_for("Talc (+/- Mica)")
    == cautions_for("Aqua, Talc (+/- Mica)") + cautions_for("Moon Dust")
  expect cautions_for("Talc, Mica").is_empty()
}

test "a row that may be several ingredients gets a caution" {
  for text in ["Aqua\nTalc\nMica, Silica", "Aqua\nTalc\nUrea\nMica, Silica"] {
    expect cautions_for(text)
      == ["This list has both commas and other breaks. Check that each row is one ingredient."]
  }

  expect cautions_for("Aqua, Mica. Talc, Silica")
    == ["“Mica. Talc” counts as one ingredient. If it's more, put commas between them."]
  for text in ["Aqua, Cetyl\nAlcohol,\nMica", "Red No. 4, St. John's Wort, Dew (Rose. Iris)"] {
    expect cautions_for(text).is_empty()
  }
}

test "a list that's miscounted, or has its actives out of place, isn't passed in silence" {
  texts = [
    "น้ำ กลีเซอรีน น้ำมันอาร์แกน",
    "1. Aqua\n2. Glycerin\n3. Argan Oil",
    "Aqua, Moon Dust, 5%, Argan Oil",
    "Aqua, Glycerin, Active ingredient: Zinc Oxide 20%",
  ]

  for text in texts { expect cautions_for(text).size == 1 }
  for text in ["Argan Oil", "Moon Dust, CI 77491"] { expect cautions_for(text).is_empty() }
}

test "the clue and the headliner come only from the glossary" {
  found = rows_of("Aqua, Dragon Oil, Argan Oil, Phenoxyethanol, BHT")
  expect first_clue(found) == 3 and headliner(found) == 2
  expect first_clue(found[..3]) is none
}

test "a list can have 150 ingredients, and no more" {
  expect rows_of("a, ".repeat(150)).size == 150
  expect read("a, ".repeat(151), no_entries).is_too_long
}

test "a list is read back row for row, however it's laid out" (
  items: Items,
  layout: Layout,
  stars: Stars,
  has_heading: Bool,
) {
  list = "{if has_heading { "Ingredients: " } else { "" }}{written_out(items, layout, stars)}"
  expect_to_read("{list}.", items, [])

  // A note that only says what the stars usually mean is known wherever it is.
  for gap in NoteBreak.all {
    for note in ["Organic, fair trade", "Ingredients from organic farming", "ออร์แกนิก"] {
      expect_to_read("{list}{gap.text}*{note}", items, [note])
    }
  }

  // Any other needs a star after a name, and a line or a sentence of its own.
  if stars == :behind and items.any(item => item.is_starred) {
    for gap in NoteBreak.all.filter(gap => gap != :space) {
      expect_to_read("{list}{gap.text}*Cold pressed, in Fez", items, ["Cold pressed, in Fez"])
    }
  }
}

test "a list in a layout that isn't known has the right count, or a caution" (items: Items) {
  names = items.map(item => Text(item.name.text))
  var texts = [" ", "\t", " / ", " - ", " + "].map(separator => names.join(separator))

  // Names for one thing with slashes between them are one ingredient, as in "Aqua / Water".
  is_all_argan = items.all(item => item.name is :two_words | :thai)
  if is_all_argan or names.all(name => name == names[0]) {
    texts.retain(text => text != names.join(" / "))
  }

  for layout in Layout.all {
    for mark in [". ", ") ", " "] {
      numbered = List.filled_by(names.size, at => "{at + 1}{mark}{names[at]}")
      texts.push(numbered.join(layout.separator))
    }
  }

  for text in texts {
    expect rows_of(text).size == names.size or not cautions_for(text).is_empty()
  }
}

test "an alphabetical main list gets a caution only with actives, and six names or more" {
  actives = "Active ingredients: Zinc Oxide, Avobenzone. Other ingredients:"
  five = "Aqua, BHT, Mica, Silica, Talc"
  expect cautions_for("{actives} {five}, Urea. May contain: Blue 1").size == 1
  for text in [
    "{actives} {five}. May contain: Yellow 5",
    "{actives} {five}, Glycerin",
    "{five}, Urea. May contain: Yellow 5",
    "Active ingredients: Other ingredients: {five}, Urea",
  ] {
    expect cautions_for(text).is_empty()
  }
}

type Few = List<Item> where it.size <= 4
data Written { items: Few, layout: Layout }

table Pair | actives: Str                    | main: Str {
  colons   | "Active Ingredients:"           | "INACTIVE INGREDIENTS :"
  bare     | "active ingredient"             | "Other ingredient"
  thai     | "สารสำคัญ"                       | "ส่วนประกอบอื่น ๆ:"
  wide     | "【ส่วนประกอบสำคัญ】"             | "ส่วนประกอบอื่น："
  runs     | "Active ingredients (สารสำคัญ):" | "ส่วนประกอบอื่นๆ / Other ingredients"
}

// The @ is where the colors go.
table Ending | form: Str {
  words      | "May contain: @"
  run        | "Peut Contenir/May Contain (±) : @"
  inside     | "[+/-: @]"
  before     | "MAY CONTAIN [@]"
}

test "each ingredient is read once and in its own part, however each part is laid out" (
  parts: (Written, Written, Written),
  pair: Pair?,
  ending: Ending?,
  has_note: Bool,
) {
  [actives, main, colors] = [parts.0, parts.1, parts.2].map(
    part => written_out(part.items, part.layout, :nowhere)
  ) else panic("there are three")
  var expected = List<(Part, Item)>()
  if pair is not none {
    expected.append(parts.0.items.map(item => (Part.actives, item)))
  }

  expected.append(parts.1.items.map(item => (Part.main, item)))
  if ending is not none {
    expected.append(parts.2.items.map(item => (Part.colors, item)))
  }

  for gap in [". ", ", ", "\n", " "] {
    var text = if pair is some(heads) {
      "Sun Milk{gap}{heads.actives} {actives}{gap}{heads.main} "
    } else {
      "Ingredients: "
    }

    text.add(main)
    if ending is some(last) { text.add("{gap}{last.form.replace("@", colors)}") }
    if has_note { text.add(". *Organic") }

    label = label_of(text)
    expect label.ingredients.map(row => (row.part, row.name, row.printed))
      == expected.map(((part, item)) => (part, Text(item.name.text), Text(item.printed.amount)))
    expect label.left_out().join("|")
      == [if pair is none { "" } else { "Sun Milk" }, if has_note { "Organic" } else { "" }]
        .filter(words => words != "")
        .join("|")
    expect label.strays.is_empty()
  }
}

test "a heading that starts nothing gets a warning that quotes it" {
  (text, rows, stray) = each(
    ("A, B. Other ingredients: C", ["", "A|B. Other ingredients: C", ""], "Other ingredients"),
    ("Active ingredients: A, B +/- C", ["", "A|B", "C"], "Active ingredients"),
    ("สารสำคัญ: A, B", ["", "สารสำคัญ: A|B", ""], "สารสำคัญ"),
    ("ส่วนประกอบสำคัญ / Active ingredients: A, B", ["", "A|B", ""], "Active ingredients"),
    ("A, ส่วนประกอบสำคัญ: B", ["", "A|ส่วนประกอบสำคัญ: B", ""], "ส่วนประกอบสำคัญ"),
    ("ส่วนประกอบสำคัญ: A, ส่วนประกอบสำคัญ B", ["", "A|ส่วนประกอบสำคัญ B", ""], "ส่วนประกอบสำคัญ"),
    ("ส่วนประกอบสำคัญ: A*, B. *ส่วนประกอบสำคัญ", ["", "A|B", ""], "ส่วนประกอบสำคัญ"),
    ("(ส่วนประกอบสำคัญ A) สารสำคัญ B ส่วนประกอบอื่น C", ["B", "C", ""], "ส่วนประกอบสำคัญ"),
    ("A. May contain: B, Peut contenir C", ["", "A", "B|Peut contenir C"], "Peut contenir"),
    (
      "สารสำคัญ A, Active ingredient B ส่วนประกอบอื่น C",
      ["A|Active ingredient B", "C", ""],
      "Active ingredient",
    ),
    (
      "สารสำคัญ A ส่วนประกอบอื่น B, Other ingredient C",
      ["A", "B|Other ingredient C", ""],
      "Other ingredient",
    ),
    ("สารสำคัญ A, ± B ส่วนประกอบอื่น C", ["A|± B", "C", ""], "±"),
    ("May contain: A. สารสำคัญ B ส่วนประกอบอื่น C", ["B", "C", ""], "May contain"),
    ("May contain nuts\nIngredients: A, B", ["", "A|B", ""], "May contain"),
    ("A, B*. *Wild. May contain: C", ["", "A|B", ""], "May contain"),
    ("A [+/- B, C], D", ["", "A [+/- B, C]|D", ""], "+/-"),
    ("A, May contains: B", ["", "A|May contains: B", ""], "May contain"),
  )

  expect names_by_part(text) == rows.map(names => Text(names))
  warnings = cautions_for(text).filter(caution => caution.contains("starts no part"))
  expect warnings.map(warning => Text(warning.cut_text(" starts").0)) == ["“{stray}”"]
}

test "ส่วนประกอบสำคัญ over a whole list is quoted as not counted, and gets no other warning" {
  (start, quoted) = each(
    ("@: ", "@"),
    ("@ ", "@"),
    ("@\n", "@"),
    ("@", "@"),
    ("【@】", "[@]"),
    ("• @: ", "@:"),
    ("Silk Mask\n@ : ", "Silk Mask @"),
    ("@ / Ingredients: ", "@ / Ingredients"),
    ("Ingredients: @: ", "Ingredients @:"),
  )

  heading = "ส่วนประกอบสำคัญ"
  for (list, rows) in [
    ("Silica, B", ["", "Silica|B", ""]),
    ("A, B +/- C", ["", "A|B", "C"]),
    ("A. May contain: C", ["", "A", "C"]),
  ] {
    text = start.replace("@", heading) + list
    expect names_by_part(text) == rows.map(names => Text(names))
    expect label_of(text).left_out() == [quoted.replace("@", heading)]
    expect cautions_for(text).is_empty()
  }
}

test "a name that runs on from a Thai heading keeps its first letter" {
  expect names_by_part("Active ingredients/สารสำคัญSulfur ส่วนประกอบอื่นSilica, Talc")
    == ["Sulfur", "Silica|Talc", ""]
}

test "the colors' colon isn't taken for the list's own" {
  expect names_by_part("Ingredients Talc. May contain: Mica") == ["", "Ingredients Talc", "Mica"]
}

test "a name with a comma isn't joined across two parts" {
  expect names_by_part("Talc, Alcohol, May contain Denat., Mica")
    == ["", "Talc|Alcohol", "Denat|Mica"]
}

test "a name is only a repeat within one part" {
  text = "Active ingredient: Mica. Other ingredients: Aqua, Mica. May contain: Mica"
  expect cautions_for(text).is_empty() and cautions_for("{text}, Mica").size == 1
}

test "a main list that's one long row gets a caution, and one unknown color doesn't" {
  expect cautions_for("สารสำคัญ Zinc Oxide ส่วนประกอบอื่น น้ำ กลีเซอรีน").size == 1
  expect cautions_for("Talc, Mica. May contain: Moon Red").is_empty()
}

test "the limit of 150 counts all the parts" {
  fifty = "a, ".repeat(50)
  for extra in [["", "", ""], ["a", "", ""], ["", "a", ""], ["", "", "a"]] {
    text = "Active ingredients: {fifty}{extra[0]} Other ingredients: {fifty}{extra[1]} ± {fifty}{extra[2]}"
    expect read(text, no_entries).is_too_long == extra.has("a")
  }
}

table Scrap  | text: Str {
  actives    | "Active ingredients"
  thai       | "ส่วนประกอบสำคัญ"
  main       | "ส่วนประกอบอื่นๆ"
  colors     | "may contain"
  sign       | "±"
  heading    | "Ingredients"
  name       | "Q"
  colon      | ":"
  comma      | ","
  line       | "\n"
  note       | "*. *"
  opener     | "("
  closer     | ")"
  square     | "["
  square_end | "]"
}

test "no jumble of headings and brackets loses a name" (scraps: List<Scrap>) {
  text = scraps.map(scrap => scrap.text).join(" ")
  label = read(text, no_entries)
  if label.is_too_long { return }
  shown = label.ingredients.map(row => row.name) + label.left_out()
  expect shown.join("").count("Q") == text.count("Q")
}

test "a bullet or a bare heading before the actives isn't quoted" {
  for start in ["• ", "- ", "Ingredients:\n"] {
    label = label_of("{start}Active ingredient: Zinc Oxide • Other ingredients: Aqua")
    expect label.left_out().is_empty() and label.main == MainList { start: 1, end: 2 }
  }
}

table Blurb | text: Str {
  words     | "For dry hair"
  figure    | "250 ml"
  mention   | "ingredients"
  comma     | ","
  semicolon | ";"
  bar       | "|"
  stop      | "."
  colon     | "now:"
  line      | "\nsoft"
  brackets  | "(new,\nIngredients: rich)"
}

table Title | text: Str {
  english   | "Ingredients:"
  shouted   | "  INGREDIENTS :\n"
  thai      | "ส่วนผสม："
  bar       | "Ingredients | ส่วนประกอบ:"
  commas    | "• Ingrédients, Ingredients, 成分:"
  brackets  | "Ingredients (INCI):"
}

test "whatever comes before the line that says Ingredients is quoted, and changes no row" (
  blurb: List<Blurb>,
  title: Title,
  items: Items,
  layout: Layout,
) {
  before = "Silk {blurb.map(scrap => scrap.text).join(" ")}\n"
  list = "{title.text} {written_out(items, layout, :nowhere)}"
  expect_to_read(list, items, [])
  heading = plain.tidy(plain.in_plain_form(before + title.text).cut_last(':').0)
  expect_to_read(before + list, items, [heading])
}

table Aside | text: Str {
  free      | "Free from: Talc, SLS"
  thai      | "ส่วนประกอบ：น้ำ, กลีเซอรีน"
  tight     | "Use:daily"
  figure    | "Lot 7: A1, B2"
  part      | "Other ingredients: Mica"
}

test "a list with a heading inside it is never passed in silence, or warned of twice" (
  aside: Aside,
  layout: Layout,
  gap: NoteBreak,
) {
  list = ["Aqua", "Glycerin", "Argan Oil", "Parfum"].join(layout.separator)
  text = "Ingredients: {list}{gap.text}{aside.text}"
  row = rows_of(text).first_where(row => row.name.has(':')) else panic("it's in some row")
  quoted = if aside == :part { "Other ingredients" } else { row.name }
  expect cautions_for(text).count(caution => caution.starts_with("“{quoted}”")) == 1
}

test "a line that says Ingredients starts nothing in brackets, a footnote or a part's heading" {
  (text, rows) = each(
    ("A, B (from\nIngredients: C, D), E", ["", "A|B (from Ingredients: C, D)|E", ""]),
    ("A, B\n(Ingredients: C), E", ["", "A|B (Ingredients: C)|E", ""]),
    ("A, B*. *Certified organic\ningredients: 20%", ["", "A|B", ""]),
    ("A, B*\n*Ingredients: grown in Fez", ["", "A|B", ""]),
    ("A, B, C\n†Ingredients: wild", ["", "A|B|C †Ingredients: wild", ""]),
    ("A, B, C. Other\n  ingredients: D", ["", "A|B|C. Other ingredients: D", ""]),
    ("Milk, 50 ml. Active\ningredient: A. Inactive\ningredients: B, C", ["A", "B|C", ""]),
    ("สารสำคัญ A* ส่วนประกอบอื่น B, C,\nINCI: D\n*Grown in Fez", ["A", "B|C|INCI: D", ""]),
    ("Red, 4 g\nIngredients: A, B. May\ncontain: C", ["", "A|B", "C"]),
  )

  expect names_by_part(text) == rows.map(names => Text(names))
}

test "the text before a list doesn't make a starred name its footnote" {
  expect names_by_part("Soft*, shiny\nIngredients: A. B. *C. D")[1] == "A|B|C|D"
}

test "each unknown row with text on both sides of a colon gets one warning" {
  expect cautions_for("Aqua, Use: daily, Talc, Lot 7: 12, Mica").size == 2
  for row in [
    "Dew (Use: daily)", "Dew 10:1", "Dew ๑๐:๑", "Dew: 5%", "Dew:", ": Dew", "Argan: Oil",
  ] {
    expect cautions_for("Aqua, {row}, Mica").is_empty()
  }

  for text in ["Use: daily", "Aqua, Use: daily (, Mica", "Aqua, 7: 12", "Aqua, Use: A, Use: A"] {
    expect cautions_for(text).size == 1
  }
}
