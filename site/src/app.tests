import test_tabs { css, open_tab }
import ./page_helpers {
  advertise, answer_in, jobs_in, line_in, names_in, open_with, paste_list, ranges_in, ranks_in,
  titles_in, warnings_in, warns_of, weight_in,
}

with test_tabs

test "a pasted list is taken apart, with a job and a range for each ingredient" {
  tab = open_with(
    "Ingredients: Aqua, 1,2-Hexanediol, Moon Dust (Pearl, Gold), Argania Spinosa Oil."
  )
  expect names_in(tab)
    == ["Aqua", "1,2-Hexanediol", "Moon Dust (Pearl, Gold)", "Argania Spinosa Oil"]
  expect jobs_in(tab) == ["Solvent", "Solvent", "Unknown", "Plant oil"]
  expect ranges_in(tab) == ["25% – 100%", "trace – 50%", "trace – 33.4%", "trace – 25%"]
  expect tab.texts(css(".chart h2")) == ["4 ingredients, 1 unknown"]

  notes = tab.texts(css(".ingredient .note"))
  expect notes[2].starts_with("Not in the glossary, so no job is given.")
  expect notes[3] == "Argan oil. Softens hair and adds shine."
}

// README.md walks through this one.
test "the line and then a claim tighten the answer for argan oil" {
  tab = open_with("Aqua, Cetearyl Alcohol, Glycerin, Argan Oil, Phenoxyethanol, Parfum")
  expect ranges_in(tab)[3] == "trace – 25%"
  tab.click("Suggest")
  expect line_in(tab) == "After Argan Oil" and ranges_in(tab)[3] == "1% – 25%"
  advertise(tab, "Glycerin", "3")
  expect ranges_in(tab)[0] == "46% – 93%" and ranges_in(tab)[3] == "1% – 3%"
  expect answer_in(tab) == ["Argan oil", "at most 3%", "and at least 1%"]
  expect tab.value("Pack size in grams") == "250"
  expect weight_in(tab) == "g pack, that's at most 7.5 g"
}

test "a name in two halves doesn't get the job of one half" {
  tab = open_with(
    "Aqua, Alcohol (Benzyl), Urea (Imidazolidinyl), (Phenyl) Dimethicone, Water (Rose)"
  )
  expect jobs_in(tab) == ["Solvent", "Unknown", "Unknown", "Unknown", "Unknown"]
  expect ranges_in(tab)[1] == "trace – 50%"
}

test "brackets that only repeat a name, or say how it's made, leave it known" {
  tab = open_with(
    "Aqua (Water)/Eau, Glycerin (Vegetable), Cocos Nucifera (Coconut) Oil, "
      + "Argania Spinosa Kernel Oil (Argan), Titanium Dioxide (nano), "
      + "Iron Oxides (CI 77491, CI 77492), Alcohol, Denat. (SD 40)"
  )
  expect jobs_in(tab)
    == ["Solvent", "Humectant", "Plant oil", "Plant oil", "Colorant", "Colorant", "Unknown"]
}

test "a bar is drawn from the least to the most, in line with the axis" {
  tab = open_with("Aqua, Glycerin, Mica, Talc")
  bar = tab.bounding_box(css(".ingredient:nth-child(1) .possible"))
  (from, to) = (
    tab.bounding_box(css(".ticks span", text: "25%")),
    tab.bounding_box(css(".ticks span", text: "100%")),
  )
  expect (bar.x + 2.0 - (from.x + from.width / 2.0)).abs() < 1.0
  expect (bar.x + bar.width - 2.0 - (to.x + to.width / 2.0)).abs() < 1.0
}

test "the list survives a reload, and another tab has its own" {
  tab = open_with("Aqua, Talc")
  tab.reload()
  expect names_in(tab) == ["Aqua", "Talc"]
  expect names_in(open_tab("/")).size == 13
}

test "a list that was typed in can be had back after a click on a sample" {
  tab = open_tab("/")
  tab.click("Clear")
  tab.type("Ingredient list", "Aqua, Rice Oil, Talc")
  tab.click("10% serum")
  tab.click("Undo")
  expect names_in(tab) == ["Aqua", "Rice Oil", "Talc"]
}

test "an empty list, a huge one and an open bracket each get a sentence" {
  tab = open_tab("/")
  tab.click("Clear")
  expect tab.is_focused("Ingredient list") and tab.has_text(css(".empty"), "Paste a list above")
  paste_list(tab, "Talc, ".repeat(151))
  expect warns_of(tab, "more than 150 ingredients")
  tab.type("Ingredient list", "Aqua, Parfum (Citral, Talc")
  expect warns_of(tab, "A bracket is never closed")
}

test "a starred name is listed, and whatever is left out is quoted" {
  tab = open_with("AQUA. GLYCERIN. *ARGAN OIL. PARFUM. LINALOOL.")
  expect names_in(tab) == ["AQUA", "GLYCERIN", "ARGAN OIL", "PARFUM", "LINALOOL"]
  expect ranges_in(tab)[4] == "trace – 20%" and warnings_in(tab).is_empty()

  paste_list(tab, "Ingredients / ส่วนประกอบ: Aqua, Mica")
  expect names_in(tab) == ["Aqua", "Mica"] and warnings_in(tab).is_empty()

  paste_list(tab, "Talc\nActive ingredient: Zinc Oxide, Mica*. *Argan Oil")
  expect names_in(tab) == ["Zinc Oxide", "Mica"]
  [heading, footnote, unpaired] = warnings_in(tab) else panic("there are three warnings")
  expect heading.starts_with("“Talc Active ingredient” looks like")
  expect footnote.starts_with("“Argan Oil” looks like")
  expect unpaired.starts_with("“Active ingredient” starts no part")
}

test "the only unknown name in the samples is the one that's meant to be" {
  tab = open_tab("/")
  expect jobs_in(tab).count(job => job == "Unknown") == 1
  for sample in [
    "Butterfly pea shampoo",
    "10% serum",
    "Sunscreen",
    "Lipstick",
    "Too good to be true",
  ] {
    tab.click(sample)
    expect not jobs_in(tab).has("Unknown")
  }
}

test "the sunscreen and the lipstick come in parts, with no warning or flag" {
  tab = open_tab("/")
  tab.click("Sunscreen")
  expect titles_in(tab) == ["Active ingredients", "Main list"] and names_in(tab).size == 12
  expect warnings_in(tab).is_empty() and tab.count(css(".flag")) == 0
  tab.click("Lipstick")
  expect titles_in(tab) == ["Main list", "May contain"] and names_in(tab).size == 12
  expect warnings_in(tab).is_empty() and tab.count(css(".flag")) == 0
  expect tab.is_visible("Some labels come in parts")
}

test "the longest list is decoded" {
  ranges = ranges_in(open_with("Talc, ".repeat(150)))
  expect ranges.size == 150 and ranges[49] == "trace – 2%" and ranges[149] == "trace – 1%"
}

test "the longest list in parts is decoded" {
  (few, many) = ("Zinc 1%, ".repeat(20), "Talc, ".repeat(110))
  ranges = ranges_in(open_with("Active ingredients: {few} Other ingredients: {many} ± {few}"))
  expect ranges.size == 150 and ranges[49] == "trace – 2%" and ranges[149] == "1%"
}

test "jobs can be shown in Thai, which is remembered" {
  tab = open_with("น้ำ, น้ำมันอาร์แกน, Mystery")
  tab.click("Jobs in Thai")
  tab.reload()
  expect jobs_in(tab) == ["ตัวทำละลาย", "น้ำมันจากพืช", "ไม่ทราบ"]
}

test "random use never breaks the page" {
  set_time_limit(120s)
  open_tab("/").run_random_steps(60)
}

test "text before the line that says Ingredients is quoted, and isn't counted" {
  tab = open_with(
    "For dry, damaged hair\nIngredients: Aqua, Cetearyl Alcohol, Glycerin, Argan Oil, Parfum"
  )
  expect names_in(tab).size == 5 and ranges_in(tab)[3] == "trace – 25%"
  [left_out] = warnings_in(tab) else panic("there's one notice")
  expect left_out.starts_with("“For dry, damaged hair Ingredients” looks like a heading")

  paste_list(tab, "Argan Conditioner, 250 ml\nIngredients: Aqua, Glycerin, Argan Oil 30%")
  expect tab.count(css(".flag")) == 0 and ranges_in(tab)[0] == "35% – 40%"

  paste_list(tab, "Ingredients | ส่วนประกอบ: Aqua, Glycerin, Argan Oil")
  expect names_in(tab) == ["Aqua", "Glycerin", "Argan Oil"] and warnings_in(tab).is_empty()

  paste_list(
    tab,
    "Active ingredients: Zinc Oxide 10%, Avobenzone 3%. Inactive\ningredients: Water, Glycerin",
  )
  expect ranks_in(tab) == ["•", "•", "1", "2"] and ranges_in(tab)[2] == "43.5% – 87%"
}

test "a row that may hold a heading gets a warning" {
  list = "Aqua, Glycerin, Argan Oil, Parfum"
  for (text, count, row) in [
    ("{list}\nFree from: Talc, Mineral Oil, SLS", 6, "Parfum Free from: Talc"),
    ("Ingredients: {list}\nส่วนประกอบ: น้ำ, กลีเซอรีน, น้ำมันอาร์แกน, น้ำหอม", 7, "Parfum ส่วนประกอบ: น้ำ"),
  ] {
    tab = open_with(text)
    expect names_in(tab).size == count and names_in(tab)[3] == row
    expect warnings_in(tab) == ["“{row}” may hold a heading, so the ranges may be wrong."]
  }

  for last in ["CI 15850:1", "Argan Oil: 5%"] {
    expect warnings_in(open_with("Aqua, Glycerin, {last}")).is_empty()
  }
}

fn not_counted(words: Str) -> Text {
  "“{words}” looks like a heading or a footnote, so it isn't counted. "
    + "If it has an ingredient, move that into the list."
}

test "a label with many faults gets a notice for each, in order" {
  tab = open_with(
    "Silk Mask, 50 g\nIngredients: Aqua, Mica. Talc, 12, Aqua, Use: daily, Argan Oil*, "
      + "Parfum (may contain Citral). *Organic"
  )
  expect names_in(tab).size == 7
  expect warnings_in(tab) == [
    not_counted("Silk Mask, 50 g Ingredients"),
    not_counted("Organic"),
    "“may contain” starts no part of the label here, so the ranges may be wrong. "
      + "Colors have to come last, under one heading that isn't in a name's brackets.",
    "“Mica. Talc” counts as one ingredient. If it's more, put commas between them.",
    "“12” counts as an ingredient. If it isn't one, the ranges are wrong.",
    "Aqua is listed more than once, and each counts as its own ingredient.",
    "“Use: daily” may hold a heading, so the ranges may be wrong.",
  ]
}

test "key ingredients above the list and a footnote under it are both left out" {
  tab = open_with(
    "Argan Conditioner\nKey ingredients: Argan Oil, Keratin\n"
      + "Ingredients: Aqua, Glycerin, Argan Oil*, Parfum\n*Organic"
  )
  expect names_in(tab) == ["Aqua", "Glycerin", "Argan Oil", "Parfum"]
  expect ranges_in(tab)[2] == "trace – 33.4%"
  expect warnings_in(tab) == [
    not_counted("Argan Conditioner Key ingredients: Argan Oil, Keratin Ingredients"),
    not_counted("Organic"),
  ]
}

test "a list that's too long is still warned of an open bracket" {
  expect warnings_in(open_with("{"Talc, ".repeat(150)}Parfum (Citral")) == [
    "That's more than 150 ingredients. Paste just one product's list.",
    "A bracket is never closed, so everything after it counts as one ingredient.",
  ]
}
