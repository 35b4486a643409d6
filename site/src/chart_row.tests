import test_tabs { css, wait }
import ./page_helpers {
  advertise, advertise_at, choose_at, claim_at, edit_list, jobs_in, move_line_down, names_in,
  open_with, paste_list, ranges_in, warnings_in,
}

with test_tabs

test "an advertised amount tightens the ranges on both sides of it" {
  tab = open_with("Aqua, Wax, Oil, Scent")
  advertise(tab, "Oil", "10")
  expect ranges_in(tab) == ["40% – 80%", "10% – 45%", "10%", "trace – 10%"]
  advertise(tab, "Aqua", "at least 70")
  expect ranges_in(tab) == ["70% – 80%", "10% – 20%", "10%", "trace – 10%"]
}

test "below the line, a later ingredient may outweigh an earlier one" {
  tab = open_with("Aqua, Oil, Scent, Dye")
  move_line_down(tab, 1)
  advertise(tab, "Oil", "0.1")
  expect ranges_in(tab) == ["97.9% – 99.9%", "0.1%", "trace – 1%", "trace – 1%"]
  advertise(tab, "Dye", "0.9")
  expect ranges_in(tab) == ["98% – 99%", "0.1%", "trace – 1%", "0.9%"]
}

test "a claim that can't be read says so, and isn't counted" {
  tab = open_with("Aqua, Oil")
  advertise(tab, "Oil", "5 drops")
  expect tab.has_text(css(".problem"), "Not counted. Write a figure")
  expect ranges_in(tab) == ["50% – 100%", "trace – 50%"]
  advertise(tab, "Oil", "120")
  expect tab.has_text(css(".problem"), "more than 100%")
}

test "a printed amount fills its field, and can be blanked" {
  tab = open_with("Aqua, Niacinamide (10%)")
  expect tab.value("Advertised amount of Niacinamide") == "10%" and ranges_in(tab) == ["90%", "10%"]
  advertise(tab, "Niacinamide", "")
  expect ranges_in(tab) == ["50% – 100%", "trace – 50%"]
}

test "a limit is counted the right way round, printed or typed" {
  limits: List<(Text, List<Text>)> = [
    ("not over 5%", ["90% – 100%", "trace – 5%", "trace – 5%"]),
    ("not under 5%", ["33.3% – 95%", "5% – 50%", "trace – 33.4%"]),
    ("ไม่ต่ำกว่า 5%", ["33.3% – 95%", "5% – 50%", "trace – 33.4%"]),
    ("ต่ำกว่า 1%", ["98% – 100%", "trace – 1%", "trace – 1%"]),
    ("ไม่\u{200b}ต่ำกว่า 5％（w/w）", ["33.3% – 95%", "5% – 50%", "trace – 33.4%"]),
    ("5%+", ["33.3% – 95%", "5% – 50%", "trace – 33.4%"]),
  ]

  for (limit, ranges) in limits {
    printed = open_with("Aqua, Argan Oil {limit}, Parfum")
    expect ranges_in(printed) == ranges and jobs_in(printed)[1] == "Plant oil"
    typed = open_with("Aqua, Argan Oil, Parfum")
    advertise(typed, "Argan Oil", limit)
    expect ranges_in(typed) == ranges
  }
}

test "an amount after an unknown name is counted, with a note until she types" {
  tab = open_with("Aqua, Argan Oil moins de 1%, Parfum")
  expect jobs_in(tab)[1] == "Unknown" and ranges_in(tab)[1] == "1%"
  expect tab.has_text(css("#note-1"), "Check this amount against the label")
  advertise(tab, "Argan Oil moins de", "<1")
  expect ranges_in(tab)[1] == "trace – 1%" and tab.count(css(".doubt")) == 0

  for list in ["Aqua, Moon Complex (5%), Parfum", "Aqua, Argan Oil 5%, Parfum"] {
    expect open_with(list).count(css(".doubt")) == 0
  }
}

// The @ is where the name goes.
table Printing | form: Str          | is_bare: Bool {
  nothing      | "@"                | false
  plain        | "@ 1%"             | true
  limit        | "@ - under 1 %"    | true
  range        | "@* 100 - 200 ppm" | true
  too_much     | "@ 120%"           | true
  bracketed    | "@ (1%)"           | false
  tight        | "@(max 1%)"        | false
}

test "a row asks for a check just when words that aren't known may belong to its amount" {
  printing = each(Printing.all)
  known = ["Argan Oil", "Glycerin (Vegetable)", "น้ำหอม"]
  unknown = ["Talc moins de", "Mica not", "Urea (max)", "เกลือไม่เกิน", "Moon Dust"]
  names = known[..] + unknown
  tab = open_with(names.map(name => printing.form.replace("@", name)).join(", "))
  for at, name in names {
    note = css("#row-{at} .doubt")
    expect tab.count(note) == if printing.is_bare and unknown.has(name) { 1 } else { 0 }

    // Whatever she types settles it, even a blank or what was there.
    advertise_at(tab, at, if at % 2 == 0 { "" } else { claim_at(tab, at) })
    expect tab.count(note) == 0
  }
}

test "the note on an amount goes once its name is known" {
  tab = open_with("Aqua, Glycerinn 5%")
  expect tab.count(css(".doubt")) == 1
  tab.click("Add it to the glossary: Glycerinn")
  tab.click("It's a misspelling of Glycerin")
  expect tab.count(css(".doubt")) == 0 and ranges_in(tab)[1] == "5%"
}

test "a share by weight is counted as any percentage is" {
  tab = open_with("Aqua, Niacinamide 2% w/w, Salicylic Acid (0.5 %w/w), Retinol 0.1%(W/W), Parfum")
  expect jobs_in(tab) == ["Solvent", "Active", "Active", "Active", "Fragrance"]
  expect ranges_in(tab) == ["96.4% – 97.4%", "2%", "0.5%", "0.1%", "trace – 1%"]
}

test "too large a share by weight is flagged, printed or typed" {
  expect open_with("Aqua, Glycerin 60% w/w, Parfum").count(css(".flag")) == 1
  tab = open_with("Aqua, Glycerin, Parfum")
  advertise(tab, "Glycerin", "60% w/w")
  expect tab.count(css(".flag")) == 1
}

test "a share by volume isn't counted, and its row says why" {
  tab = open_with("Aqua, Niacinamide 2% w/v, Parfum")
  expect jobs_in(tab)[1] == "Active" and ranges_in(tab)[1] == "trace – 50%"
  expect tab.has_text(css("#note-1"), "Not counted. It isn't by weight")
  expect tab.has_text(css("#note-1"), "Evens skin tone")
  expect open_with("Aqua, Dew 2% v/v").is_visible("Add it to the glossary: Dew")
}

test "a claim follows its ingredient through a correction, but not into another product" {
  tab = open_with("Aqua, Cetyl Alcohol, Glycerin")
  advertise(tab, "Glycerin", "5")
  edit_list(tab, "Aqua, Talc, Cetyl Alcohol, Glycerin")
  expect ranges_in(tab)[3] == "5%"
  edit_list(tab, "Alcohol, Glycerin, Salt")
  expect tab.value("Advertised amount of Glycerin") == ""
}

test "deleting the first of two rows with one name doesn't give the second its claim" {
  tab = open_with("Aqua, Glycerin, Cetyl Alcohol, Argan Oil, Glycerin")
  advertise_at(tab, 1, "10")
  edit_list(tab, "Aqua, Cetyl Alcohol, Argan Oil, Glycerin")
  expect tab.value("Advertised amount of Glycerin") == "" and ranges_in(tab)[2] == "trace – 33.4%"
}

test "the pale bar keeps what the order alone allows, behind the tightened one" {
  tab = open_with("Aqua, Wax, Oil, Scent")
  move_line_down(tab, 2)
  wait(1s)

  // A quarter is halfway along the scale, and one percent a tenth of the way. Bars overhang by 4.
  track = tab.bounding_box(css("#row-3 .track")).width
  expect (tab.bounding_box(css("#row-3 .by-order")).width - 4.0 - track / 2.0).abs() < 1.0
  expect (tab.bounding_box(css("#row-3 .possible")).width - 4.0 - track / 10.0).abs() < 1.0
}

test "a color's claim may be 0, and stays with it when its name leaves the main list" {
  colors = "May Contain/Peut Contenir (+/-): CI 77891, Mica, Moon Red."
  tab = open_with("Talc, Mica, Argan Oil, Phenoxyethanol. {colors}")
  advertise(tab, "CI 77891", "<10")
  advertise_at(tab, 5, "0")
  advertise(tab, "Moon Red", "2-5")
  expect ranges_in(tab)[4..] == ["0% – 10%", "0%", "2% – 5%"] and tab.count(css(".problem")) == 0
  expect ranges_in(tab)[..2] == ["21.2% – 98%", "trace – 49%"]

  choose_at(tab, 5)
  edit_list(tab, "Talc, Argan Oil, Phenoxyethanol. {colors}")
  tab.reload()
  expect tab.value("Advertised amount of Mica") == "0" and ranges_in(tab)[4] == "0%"
  expect tab.count(css("#row-4.chosen")) == 1

  advertise(tab, "Talc", "0")
  expect tab.has_text(css("#row-0 .problem"), "there has to be more than none")
  expect ranges_in(tab)[0] == "28.3% – 98%"
}

test "a printed limit keeps its size across a full stop or a line break" {
  limit = each("max. 20%", "up to\n20%", "ไม่เกิน\n20%")
  tab = open_with(
    "Active ingredient: Zinc Oxide {limit}. Inactive ingredients: Water, Glycerin, Argan Oil"
  )
  expect ranges_in(tab)[..2] == ["trace – 20%", "26.6% – 100%"]

  paste_list(tab, "Aqua. Glycerin. Salicylic Acid max. 2%. Argan Oil. Parfum.")
  expect ranges_in(tab)[2..4] == ["trace – 2%", "trace – 2%"]

  paste_list(tab, "Aqua. Glycerin. Argan Oil min. 40%. Parfum.")
  expect tab.count(css(".flag")) == 1
}

test "a limit counts if its sign touches the name, is wide, or comes before parentheses" {
  (limit, range) = each(
    ("< 1%", "trace – 1%"),
    ("<1%", "trace – 1%"),
    (" ＜ 1%", "trace – 1%"),
    (" ≦ 1%", "trace – 1%"),
    (" < (5%)", "trace – 5%"),
    (" max (5%)", "trace – 5%"),
    ("≥ 5%", "5% – 33.4%"),
    ("< 40%", "trace – 33.4%"),
  )

  tab = open_with("Aqua, Glycerin, Argan Oil{limit}, Parfum")
  expect ranges_in(tab)[2] == range and tab.has_text(css("#note-2"), "Softens hair")
  expect tab.count(css(".flag, .doubt, .problem")) == 0
}

test "an amount that's only about right has a note until she types" {
  tab = open_with("Aqua, Retinol ~ 1%, Parfum")
  expect ranges_in(tab)[1] == "1%" and tab.has_text(css("#note-1"), "Check this amount")
  advertise_at(tab, 1, "≦ 1")
  expect ranges_in(tab)[1] == "trace – 1%" and tab.count(css(".doubt")) == 0
}

test "a line that's only an amount goes to the name before it, and one with a name doesn't" {
  tab = open_with("Aqua\nGlycerin\n5% Argan Oil\nNiacinamide\n2%\nParfum")
  expect names_in(tab) == ["Aqua", "Glycerin", "5% Argan Oil", "Niacinamide", "Parfum"]
  expect warnings_in(tab).is_empty() and claim_at(tab, 1) == "" and jobs_in(tab)[2] == "Unknown"
  expect ranges_in(tab)[1..4] == ["2% – 48%", "2% – 32.7%", "2%"]
}

test "a limit with a colon and a rough amount in parentheses aren't counted, and their rows say so" {
  tab = open_with("Aqua, Glycerin, Argan Oil max: 5%, Retinol (~1%), Parfum")
  expect ranges_in(tab)[2..4] == ["trace – 33.4%", "trace – 25%"]
  expect claim_at(tab, 2) == "max: 5%" and tab.has_text(css("#note-2"), "Not counted")
  expect claim_at(tab, 3) == "" and tab.has_text(css("#note-3"), "Check this amount")
}
