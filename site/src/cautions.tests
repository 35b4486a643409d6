import ./drawn_lists { Items, Layout, NoteBreak }
import ./label_helpers { cautions_for, names_by_part, rows_of }

test "lists that aren't in plain descending order get a caution" {
  for text in [
    "Aqua, Talc (+/- Mica)",
    "Aqua, Talc (May\nContain: Mica)",
    "Talc (",
    "Inactive ingredients: A",
  ] {
    expect cautions_for(text).size == 1
  }

  // By itself this is a list of one unknown row, which has a caution of its own.
  expect cautions_for("Talc (+/- Mica)")
    == cautions_for("Aqua, Talc (+/- Mica)") + cautions_for("Moon Dust")
  expect cautions_for("Talc, Mica").is_empty()
}

test "a list that's miscounted, or has its actives out of place, isn't passed in silence" {
  texts = [
    "น้ำ กลีเซอรีน น้ำมันอาร์แกน",
    "1. Aqua\n2. Glycerin\n3. Argan Oil",
    "Aqua, Moon Dust, 5%, Argan Oil",
    "Aqua, Glycerin, Active ingredient: Zinc Oxide 20%",
  ]

  for text in texts { expect cautions_for(text).size == 1 }
  for text in ["Argan Oil", "Moon Dust, CI 77491"] { expect cautions_for(text).is_empty() }
}

test "a heading that starts nothing gets a warning that quotes it" {
  (text, rows, stray) = each(
    ("A, B. Other ingredients: C", ["", "A|B. Other ingredients: C", ""], "Other ingredients"),
    ("Active ingredients: A, B +/- C", ["", "A|B", "C"], "Active ingredients"),
    ("สารสำคัญ: A, B", ["", "สารสำคัญ: A|B", ""], "สารสำคัญ"),
    ("ส่วนประกอบสำคัญ / Active ingredients: A, B", ["", "A|B", ""], "Active ingredients"),
    ("A, ส่วนประกอบสำคัญ: B", ["", "A|ส่วนประกอบสำคัญ: B", ""], "ส่วนประกอบสำคัญ"),
    ("ส่วนประกอบสำคัญ: A, ส่วนประกอบสำคัญ B", ["", "A|ส่วนประกอบสำคัญ B", ""], "ส่วนประกอบสำคัญ"),
    ("ส่วนประกอบสำคัญ: A*, B. *ส่วนประกอบสำคัญ", ["", "A|B", ""], "ส่วนประกอบสำคัญ"),
    ("(ส่วนประกอบสำคัญ A) สารสำคัญ B ส่วนประกอบอื่น C", ["B", "C", ""], "ส่วนประกอบสำคัญ"),
    ("A. May contain: B, Peut contenir C", ["", "A", "B|Peut contenir C"], "Peut contenir"),
    (
      "สารสำคัญ A, Active ingredient B ส่วนประกอบอื่น C",
      ["A|Active ingredient B", "C", ""],
      "Active ingredient",
    ),
    (
      "สารสำคัญ A ส่วนประกอบอื่น B, Other ingredient C",
      ["A", "B|Other ingredient C", ""],
      "Other ingredient",
    ),
    ("สารสำคัญ A, ± B ส่วนประกอบอื่น C", ["A|± B", "C", ""], "±"),
    ("May contain: A. สารสำคัญ B ส่วนประกอบอื่น C", ["B", "C", ""], "May contain"),
    ("May contain nuts\nIngredients: A, B", ["", "A|B", ""], "May contain"),
    ("A, B*. *Wild. May contain: C", ["", "A|B", ""], "May contain"),
    ("A [+/- B, C], D", ["", "A [+/- B, C]|D", ""], "+/-"),
    ("A, May contains: B", ["", "A|May contains: B", ""], "May contain"),
  )

  expect names_by_part(text) == rows.map(names => Text(names))
  warnings = cautions_for(text).filter(caution => caution.contains("starts no part"))
  expect warnings.map(warning => Text(warning.cut_text(" starts").0)) == ["“{stray}”"]
}

test "an alphabetical main list gets a caution only with actives, and six names or more" {
  actives = "Active ingredients: Zinc Oxide, Avobenzone. Other ingredients:"
  five = "Aqua, BHT, Mica, Silica, Talc"
  expect cautions_for("{actives} {five}, Urea. May contain: Blue 1").size == 1
  for text in [
    "{actives} {five}. May contain: Yellow 5",
    "{actives} {five}, Glycerin",
    "{five}, Urea. May contain: Yellow 5",
    "Active ingredients: Other ingredients: {five}, Urea",
  ] {
    expect cautions_for(text).is_empty()
  }
}

test "a row that may be several ingredients gets a caution" {
  for text in ["Aqua\nTalc\nMica, Silica", "Aqua\nTalc\nUrea\nMica, Silica"] {
    expect cautions_for(text)
      == ["This list has both commas and other breaks. Check that each row is one ingredient."]
  }

  expect cautions_for("Aqua, Mica. Talc, Silica")
    == ["“Mica. Talc” counts as one ingredient. If it's more, put commas between them."]
  for text in ["Aqua, Cetyl\nAlcohol,\nMica", "Red No. 4, St. John's Wort, Dew (Rose. Iris)"] {
    expect cautions_for(text).is_empty()
  }
}

test "a main list that's one long row gets a caution, and one unknown color doesn't" {
  expect cautions_for("สารสำคัญ Zinc Oxide ส่วนประกอบอื่น น้ำ กลีเซอรีน").size == 1
  expect cautions_for("Talc, Mica. May contain: Moon Red").is_empty()
}

test "a list in a layout that isn't known has the right count, or a caution" (items: Items) {
  names = items.map(item => Text(item.name.text))
  var texts = [" ", "\t", " / ", " - ", " + "].map(separator => names.join(separator))

  // Names for one thing with slashes between them are one ingredient, as in "Aqua / Water".
  is_all_argan = items.all(item => item.name is :two_words | :thai)
  if is_all_argan or names.all(name => name == names[0]) {
    texts.retain(text => text != names.join(" / "))
  }

  for layout in Layout.all {
    for mark in [". ", ") ", " "] {
      numbered = List.filled_by(names.size, at => "{at + 1}{mark}{names[at]}")
      texts.push(numbered.join(layout.separator))
    }
  }

  for text in texts {
    expect rows_of(text).size == names.size or not cautions_for(text).is_empty()
  }
}

test "a repeated name gets its own id, and a caution" {
  text = "Aqua, Mica, MICA"
  expect rows_of(text).map(it => it.id) == ["aqua-1", "mica-1", "mica-2"]
  expect cautions_for(text)
    == ["MICA is listed more than once, and each counts as its own ingredient."]
}

test "a name is only a repeat within one part" {
  text = "Active ingredient: Mica. Other ingredients: Aqua, Mica. May contain: Mica"
  expect cautions_for(text).is_empty() and cautions_for("{text}, Mica").size == 1
}

test "each unknown row with text on both sides of a colon gets one warning" {
  expect cautions_for("Aqua, Use: daily, Talc, Lot 7: 12, Mica").size == 2
  for row in [
    "Dew (Use: daily)", "Dew 10:1", "Dew ๑๐:๑", "Dew: 5%", "Dew:", ": Dew", "Argan: Oil",
  ] {
    expect cautions_for("Aqua, {row}, Mica").is_empty()
  }

  for text in ["Use: daily", "Aqua, Use: daily (, Mica", "Aqua, 7: 12", "Aqua, Use: A, Use: A"] {
    expect cautions_for(text).size == 1
  }
}

table Aside | text: Str {
  free      | "Free from: Talc, SLS"
  thai      | "ส่วนประกอบ：น้ำ, กลีเซอรีน"
  tight     | "Use:daily"
  figure    | "Lot 7: A1, B2"
  part      | "Other ingredients: Mica"
}

test "a list with a heading inside it is never passed in silence, or warned of twice" (
  aside: Aside,
  layout: Layout,
  gap: NoteBreak,
) {
  list = ["Aqua", "Glycerin", "Argan Oil", "Parfum"].join(layout.separator)
  text = "Ingredients: {list}{gap.text}{aside.text}"
  row = rows_of(text).first_where(row => row.name.has(':')) else panic("it's in some row")
  quoted = if aside == :part { "Other ingredients" } else { row.name }
  expect cautions_for(text).count(caution => caution.starts_with("“{quoted}”")) == 1
}
