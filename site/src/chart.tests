import test_tabs { css, wait }
import ./page_helpers {
  jobs_in, move_line_down, names_in, open_with, ranges_in, ranks_in, titles_in, warnings_in,
  warns_of,
}

with test_tabs

test "a sunscreen's actives are drawn apart, and its main list counts from 1" {
  main = "Water, Glycerin, Argan Oil, Phenoxyethanol."
  tab = open_with(
    each(
      "Active Ingredients: Avobenzone 3%, Zinc Oxide 10%, Octocrylene 5%. Inactive Ingredients: {main}",
      "Active Ingredients\nAvobenzone 3%\nZinc Oxide 10%\nOctocrylene 5%\nInactive Ingredients\n{main}",
      "ส่วนประกอบสำคัญ: Avobenzone 3%, Zinc Oxide 10%, Octocrylene 5%. ส่วนประกอบอื่นๆ: {main}",
    )
  )
  expect titles_in(tab) == ["Active ingredients", "Main list"]
  expect names_in(tab).join(", ") == "Avobenzone, Zinc Oxide, Octocrylene, {main.trim_suffix(".")}"
  expect ranks_in(tab) == ["•", "•", "•", "1", "2", "3", "4"]
  expect ranges_in(tab)
    == ["3%", "10%", "5%", "20.5% – 82%", "trace – 41%", "trace – 27.4%", "trace – 20.5%"]
  expect warnings_in(tab).is_empty() and tab.count(css(".flag")) == 0

  move_line_down(tab, 2)
  expect ranges_in(tab) == ["3%", "10%", "5%", "40% – 81%", "1% – 41%", "trace – 1%", "trace – 1%"]
}

test "each color may be absent, and its heading gives it no job" {
  tab = open_with(
    "Talc, Mica, Argan Oil, Phenoxyethanol. May Contain/Peut Contenir (+/-): CI 77891, Mica, Moon Red."
  )
  expect titles_in(tab) == ["Main list", "May contain"] and warnings_in(tab).is_empty()
  expect ranks_in(tab) == ["1", "2", "3", "4", "•", "•", "•"]
  expect ranges_in(tab)[..4] == ["trace – 100%", "trace – 50%", "trace – 33.4%", "trace – 25%"]
  expect ranges_in(tab)[4..] == ["0% – 100%", "0% – 100%", "0% – 100%"]
  expect jobs_in(tab)[4..] == ["Colorant", "Colorant", "Unknown"]
}

test "square brackets around the colors belong to their heading" {
  colors = "CI 77891, Iron Oxides (CI 77491, CI 77492)"
  tab = open_with(
    "Squalane, Argan Oil, Tocopherol{each(" [+/- {colors}]", ". May contain: [{colors}].")}"
  )
  expect jobs_in(tab) == ["Emollient", "Plant oil", "Antioxidant", "Colorant", "Colorant"]
  expect ranks_in(tab) == ["1", "2", "3", "•", "•"] and warnings_in(tab).is_empty()
}

test "a heading in a name's brackets gets a warning, and a sign in a name doesn't" {
  tab = open_with("Aqua, Parfum (may contain Limonene, Linalool)")
  expect ranks_in(tab) == ["1", "2"] and titles_in(tab).is_empty()
  expect warns_of(tab, "“may contain” starts no part")

  other = open_with("Aqua, (±)-Menthol, Parfum")
  expect ranks_in(other) == ["1", "2", "3"] and other.count(css(".part")) == 0
  expect warnings_in(other).is_empty()
}

test "actives with no main list after them are the main list" {
  tab = open_with("Active ingredients: Aqua, Glycerin, Parfum")
  expect ranks_in(tab) == ["1", "2", "3"] and titles_in(tab).is_empty()
  expect ranges_in(tab)[1] == "trace – 50%"
  [left_out, unpaired] = warnings_in(tab) else panic("there are two notices")
  expect left_out.starts_with("“Active ingredients” looks like a heading")
  expect unpaired.starts_with("“Active ingredients” starts no part")
}

test "ส่วนประกอบสำคัญ over a whole list is only quoted" {
  tab = open_with("ส่วนประกอบสำคัญ: Aqua, Glycerin, Parfum")
  expect ranks_in(tab) == ["1", "2", "3"] and titles_in(tab).is_empty()
  expect ranges_in(tab)[1] == "trace – 50%"
  [left_out] = warnings_in(tab) else panic("there's one notice")
  expect left_out.starts_with("“ส่วนประกอบสำคัญ” looks like a heading")
}

test "with no main list there's no line" {
  tab = open_with("May contain: CI 77891, Mica 30%")
  expect titles_in(tab) == ["May contain"] and ranges_in(tab) == ["70%", "30%"]
  expect tab.count(css(".marker")) == 0 and not tab.is_visible("Put the 1% line just above it")
}

test "the pale bars know the parts, but not the claims or the line" {
  tab = open_with("Active ingredient: Zinc 20%. Other ingredients: Aqua, Wax. May contain: Mica 5%")
  move_line_down(tab, 1)
  wait(1s)

  // The scale goes by square roots, and bars overhang by 4.
  track = tab.bounding_box(css("#row-0 .track")).width
  bars = tab.bounding_boxes(css(".track .by-order"))
  expect bars.map(bar => ((bar.width - 4.0) * 100.0 / track).round()) == [100.0, 100.0, 71.0, 100.0]
}

test "a sunscreen's alphabetical main list gets a warning, and still has its ranges" {
  actives = "Active ingredient: Zinc Oxide 20%. Inactive ingredients:"
  sorted = "Allantoin, Dimethicone, Glycerin, Phenoxyethanol, Silica"
  tab = open_with("{actives} {sorted}, Water")
  expect warns_of(tab, "alphabetical order") and ranges_in(tab)[1] == "13.3% – 80%"
  expect warnings_in(open_with("{actives} Water, {sorted}")).is_empty()
}

test "reordering the actives or the colors changes no ingredient's range" {
  var shown = List<List<(Text, Text)>>()
  for (actives, colors) in [
    ("Urea 2%, Zinc 10-20%, Retinol <0.1%", "Mica, Red 5%, Blue <1%"),
    ("Retinol <0.1%, Zinc 10-20%, Urea 2%", "Blue <1%, Mica, Red 5%"),
  ] {
    tab = open_with(
      "Active ingredients: {actives}. Other ingredients: Aqua, Wax 8%, Oil [+/- {colors}]"
    )
    move_line_down(tab, 2)
    (names, ranges) = (names_in(tab), ranges_in(tab))
    shown.push(List.filled_by(names.size, at => (names[at], ranges[at])).sorted())
  }

  expect shown[0] == shown[1] and shown[0].has(("Mica", "0% – 67%"))
}

test "a sunscreen's headings may be in two languages" {
  tab = open_with(
    "Active ingredients / สารสำคัญ: Zinc Oxide 10%, Avobenzone 3%. "
      + "Other ingredients / ส่วนประกอบอื่นๆ: Aqua, Glycerin"
  )
  expect titles_in(tab) == ["Active ingredients", "Main list"] and warnings_in(tab).is_empty()
  expect names_in(tab) == ["Zinc Oxide", "Avobenzone", "Aqua", "Glycerin"]
  expect ranks_in(tab) == ["•", "•", "1", "2"] and not jobs_in(tab).has("Unknown")
  expect ranges_in(tab)[2] == "43.5% – 87%"
}
