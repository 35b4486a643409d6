import ./drawn_lists { Items, Layout, expect_to_read, written_out }
import ./label
import ./label_helpers { cautions_for, label_of, main_pieces, names_by_part, no_entries }
import ./parts { MainList }

// These are about a label as a whole.

test "headings, wrapped lines, stars and footnotes are tidied away" {
  pasted =
    "Silk Mask\nINGREDIENTS: Aqua, Cetearyl\r\nAlcohol, PEG-\n40,, Argan Oil*. *Organic, fair"
  expect main_pieces(pasted) == ["Aqua", "Cetearyl Alcohol", "PEG-40", "Argan Oil"]
  expect main_pieces("ส่วนประกอบ: น้ำ, กลีเซอรีน") == ["น้ำ", "กลีเซอรีน"]
  expect main_pieces("Ingredients\n- Aqua\n- Glycerin\n") == ["Aqua", "Glycerin"]
}

test "any text can be split" (text: Text) {
  expect main_pieces(text).all(name => not name.is_empty())
}

expect main_pieces(" , ,\n").is_empty()

table Scrap  | text: Str {
  actives    | "Active ingredients"
  thai       | "ส่วนประกอบสำคัญ"
  main       | "ส่วนประกอบอื่นๆ"
  colors     | "may contain"
  sign       | "±"
  heading    | "Ingredients"
  name       | "Q"
  colon      | ":"
  comma      | ","
  line       | "\n"
  note       | "*. *"
  opener     | "("
  closer     | ")"
  square     | "["
  square_end | "]"
}

test "no jumble of headings and brackets loses a name" (scraps: List<Scrap>) {
  text = scraps.map(scrap => scrap.text).join(" ")
  found = label.read(text, no_entries)
  if found.is_too_long { return }
  shown = found.ingredients.map(row => row.name) + found.left_out()
  expect shown.join("").count("Q") == text.count("Q")
}

// The rest are about where its list starts.

test "what looks like a heading in the middle of a list drops nothing" {
  expect main_pieces("Blend (ingredients: A, B), Mica") == ["Blend (ingredients: A, B)", "Mica"]
  expect main_pieces("Aqua; Other ingredients: Mica") == ["Aqua", "Other ingredients: Mica"]
}

test "an ingredient with a colon isn't taken for a heading" {
  expect main_pieces("Zinci Oxidum: 5%, Mica") == ["Zinci Oxidum: 5%", "Mica"]
  expect main_pieces("Ingredients\nAqua: 90%\nMica") == ["Aqua: 90%", "Mica"]
  expect main_pieces("AQUA. TALC. OTHER INGREDIENTS: MICA. SILICA")
    == ["AQUA", "TALC", "OTHER INGREDIENTS: MICA", "SILICA"]
}

test "a heading may be in any language, and follow the product's name" {
  for heading in ["INCI", "全成分", "Ingredientes", "Mask. 50 g. Ingredients"] {
    expect take_apart("{heading}: Aqua, Mica")
      == Pieces { preamble: heading, main: ["Aqua", "Mica"] }
  }

  heading = "ส่วนประกอบสำคัญ"
  expect take_apart("{heading}: Aqua, Mica") == Pieces { preamble: heading, main: ["Aqua", "Mica"] }
}

expect main_pieces("ส่วนประกอบ\nIngredients: Aqua, Mica") == ["Aqua", "Mica"]

expect main_pieces("(Ingredients\nAqua, Mica), Talc") == ["(Ingredients Aqua, Mica)", "Talc"]

test "the colors' colon isn't taken for the list's own" {
  expect names_by_part("Ingredients Talc. May contain: Mica") == ["", "Ingredients Talc", "Mica"]
}

test "ส่วนประกอบสำคัญ over a whole list is quoted as not counted, and gets no other warning" {
  (start, quoted) = each(
    ("@: ", "@"),
    ("@ ", "@"),
    ("@\n", "@"),
    ("@", "@"),
    ("【@】", "[@]"),
    ("• @: ", "@:"),
    ("Silk Mask\n@ : ", "Silk Mask @"),
    ("@ / Ingredients: ", "@ / Ingredients"),
    ("Ingredients: @: ", "Ingredients @:"),
  )

  heading = "ส่วนประกอบสำคัญ"
  for (list, rows) in [
    ("Silica, B", ["", "Silica|B", ""]),
    ("A, B +/- C", ["", "A|B", "C"]),
    ("A. May contain: C", ["", "A", "C"]),
  ] {
    text = start.replace("@", heading) + list
    expect names_by_part(text) == rows.map(names => Text(names))
    expect label_of(text).left_out() == [quoted.replace("@", heading)]
    expect cautions_for(text).is_empty()
  }
}

test "a bullet or a bare heading before the actives isn't quoted" {
  for start in ["• ", "- ", "Ingredients:\n"] {
    found = label_of("{start}Active ingredient: Zinc Oxide • Other ingredients: Aqua")
    expect found.left_out().is_empty() and found.main == MainList { start: 1, end: 2 }
  }
}

table Blurb | text: Str {
  words     | "For dry hair"
  figure    | "250 ml"
  mention   | "ingredients"
  comma     | ","
  semicolon | ";"
  bar       | "|"
  stop      | "."
  colon     | "now:"
  line      | "\nsoft"
  brackets  | "(new,\nIngredients: rich)"
}

table Title | text: Str {
  english   | "Ingredients:"
  shouted   | "  INGREDIENTS :\n"
  thai      | "ส่วนผสม："
  bar       | "Ingredients | ส่วนประกอบ:"
  commas    | "• Ingrédients, Ingredients, 成分:"
  brackets  | "Ingredients (INCI):"
}

test "whatever comes before the line that says Ingredients is quoted, and changes no row" (
  blurb: List<Blurb>,
  title: Title,
  items: Items,
  layout: Layout,
) {
  before = "Silk {blurb.map(scrap => scrap.text).join(" ")}\n"
  list = "{title.text} {written_out(items, layout, :nowhere)}"
  expect_to_read(list, items, [])
  heading = plain.tidy(plain.in_plain_form(before + title.text).cut_last(':').0)
  expect_to_read(before + list, items, [heading])
}

test "a line that says Ingredients starts nothing in brackets, a footnote or a part's heading" {
  (text, rows) = each(
    ("A, B (from\nIngredients: C, D), E", ["", "A|B (from Ingredients: C, D)|E", ""]),
    ("A, B\n(Ingredients: C), E", ["", "A|B (Ingredients: C)|E", ""]),
    ("A, B*. *Certified organic\ningredients: 20%", ["", "A|B", ""]),
    ("A, B*\n*Ingredients: grown in Fez", ["", "A|B", ""]),
    ("A, B, C\n†Ingredients: wild", ["", "A|B|C †Ingredients: wild", ""]),
    ("A, B, C. Other\n  ingredients: D", ["", "A|B|C. Other ingredients: D", ""]),
    ("Milk, 50 ml. Active\ningredient: A. Inactive\ningredients: B, C", ["A", "B|C", ""]),
    ("สารสำคัญ A* ส่วนประกอบอื่น B, C,\nINCI: D\n*Grown in Fez", ["A", "B|C|INCI: D", ""]),
    ("Red, 4 g\nIngredients: A, B. May\ncontain: C", ["", "A|B", "C"]),
  )

  expect names_by_part(text) == rows.map(names => Text(names))
}
