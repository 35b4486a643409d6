import test_tabs { BrowserTab, css, open_tab, wait }
import ./page_helpers {
  advertise, advertise_at, answer_in, choose_at, edit_list, heavier_in, line_in, move_line_down,
  open_with, paste_list, weight_in,
}

with test_tabs

fn reason_in(tab: BrowserTab) -> Text { tab.texts(css(".reason")).join("") }

test "the conditioner's argan oil falls from an eighth to one percent once the line is placed" {
  tab = open_tab("/")
  expect answer_in(tab) == ["Argan oil", "at most 12.5%", "and at least a trace"]
  expect reason_in(tab).starts_with("Each of the 7 ingredients before it")
  expect weight_in(tab) == "g pack, that's at most 31.3 g"

  tab.click("Suggest")
  expect answer_in(tab) == ["Argan oil", "at most 1%", "and at least a trace"]
  expect reason_in(tab).starts_with("It's below your 1% line")
  expect weight_in(tab) == "g pack, that's at most 2.5 g"
}

test "the weight follows the pack's size, and goes if that's blank" {
  tab = open_with("Aqua, Argan Oil (0.2%)")
  expect answer_in(tab) == ["Argan oil", "exactly 0.2%"]
  tab.type("Pack size in grams", "400")
  expect weight_in(tab) == "g pack, that's at most 800 mg"
  tab.type("Pack size in grams", "")
  expect weight_in(tab) == "g pack"
}

test "any ingredient can be asked about, and the line put above it" {
  tab = open_with("Aqua, Wax, Argan Oil")
  tab.click("Wax")
  move_line_down(tab, 3)
  expect answer_in(tab) == ["Wax", "at most 49.5%", "and at least 1%"]
  tab.click("Put the 1% line just above it")
  expect line_in(tab) == "After Aqua" and not tab.is_visible("Put the 1% line just above it")
}

test "the reason is whichever limit is reached first" {
  tab = open_with("Aqua, Wax (4%), Argan Oil, Scent")
  expect reason_in(tab).starts_with("It comes after Wax")
  tab.click("Wax")
  expect reason_in(tab).starts_with("That's what's advertised")
  tab.click("Aqua")
  expect reason_in(tab).starts_with("That's all that's left")
  advertise(tab, "Wax", "0.5")
  tab.click("Scent")
  expect reason_in(tab).starts_with("There's no room for it to be over 1%")
}

test "there's no answer while the claims conflict" {
  tab = open_with("Aqua, Argan Oil (60%)")
  expect answer_in(tab) == ["Argan oil"] and reason_in(tab).starts_with("There's no answer")
  expect tab.texts(css(".spotlight .by-order b")) == ["trace – 50%"]
}

test "on a phone the answer stays in view over the chart" {
  tab = open_tab("/")
  tab.resize(360, 740)
  expect tab.texts(css(".peek span, .peek b")) == ["Argan oil", "trace – 12.5%"]
  peek = tab.bounding_box(css(".peek"))
  expect peek.y + peek.height <= 740.0 and not tab.overflows_horizontally(css("html"))
}

test "an active or a color can be asked about, and its place is never the reason" {
  tab = open_with(
    "Active ingredients: Urea 4%, Zinc. Other ingredients: Aqua 60%, Wax, Oil. May contain: Mica"
  )
  for (name, least) in [("Zinc", "a trace"), ("Mica", "0%")] {
    tab.click(name)
    expect answer_in(tab) == [name, "at most 36%", "and at least {least}"]
    expect reason_in(tab).starts_with("That's all that's left")
    expect weight_in(tab) == "g pack, that's at most 90 g"
    expect not tab.is_visible("Put the 1% line just above it")
  }

  advertise(tab, "Mica", "0")
  expect answer_in(tab) == ["Mica", "exactly 0%"] and weight_in(tab).ends_with("at most 0 mg")
  advertise(tab, "Mica", "50")
  expect tab.texts(css(".spotlight .by-order")) == ["With no claims, it's 0% – 100%."]
}

test "only the main list's ingredients are counted ahead of one of them, or above the line" {
  tab = open_with("Active ingredients: Urea 4%, Zinc. Other ingredients: Aqua, Wax, Oil")
  tab.click("Aqua")
  expect not tab.is_visible("Put the 1% line just above it")
  tab.click("Wax")
  expect reason_in(tab).starts_with("The first ingredient in the main list has")
  tab.click("Oil")
  expect reason_in(tab).starts_with("Each of the 2 ingredients before it in the main list")
  tab.click("Put the 1% line just above it")
  expect line_in(tab) == "After Wax" and not tab.is_visible("Put the 1% line just above it")
}

// Picks a row, and checks the names under the title, or that there's neither a list nor a title.
fn expect_heavier(tab: BrowserTab, picked: Str, names: [Text]) {
  tab.click(picked)
  expect heavier_in(tab) == names
  expect tab.is_visible("There's at least as much of") == not names.is_empty()
  expect tab.count(css(".heavier ul")) == min(names.size, 1)
}

test "there's at least as much of each row ahead, above the line" {
  tab = open_with("Aqua, Cetearyl Alcohol, Parfum, Argan Oil, Citric Acid")

  // The line could be just under Aqua, and then the rest are in no order.
  expect_heavier(tab, "Argan Oil", ["Aqua"])
  move_line_down(tab, 4)
  expect_heavier(tab, "Argan Oil", ["Aqua", "Cetearyl Alcohol", "Parfum"])
  expect_heavier(tab, "Cetearyl Alcohol", ["Aqua"])
  expect_heavier(tab, "Aqua", [])
}

test "a later row is named if it ties, but not if it only might" {
  tab = open_with("Aqua, Glycerin 5%, Argan Oil 5%, Coconut Oil 5%, Parfum")
  expect_heavier(tab, "Argan Oil", ["Aqua", "Glycerin", "Coconut Oil"])
  advertise(tab, "Coconut Oil", "2-5")
  expect_heavier(tab, "Argan Oil", ["Aqua", "Glycerin"])
}

test "an active is compared by its amount alone" {
  tab = open_with(
    "Active ingredient: Zinc Oxide 20%. Inactive ingredients: Water, Glycerin, Argan Oil 2%"
  )
  expect_heavier(tab, "Argan Oil", ["Zinc Oxide", "Water", "Glycerin"])
  expect_heavier(tab, "Zinc Oxide", ["Water"])
}

test "names are as on their rows, known or not, and their commas don't divide them" {
  tab = open_with("Aqua, 1,2-Hexanediol, Moon Complex (Water, Pearl), Argan Oil (3%)")
  expect_heavier(tab, "Argan Oil", ["Aqua", "1,2-Hexanediol", "Moon Complex (Water, Pearl)"])
}

test "nothing is named while there's a flag" {
  tab = open_with("Aqua, Glycerin, Argan Oil 40%")
  expect tab.count(css(".flag")) == 1
  expect_heavier(tab, "Argan Oil", [])
  advertise(tab, "Argan Oil", "30")
  expect_heavier(tab, "Argan Oil", ["Aqua", "Glycerin"])
}

test "each row with one name counts on its own, and a color only counts by its amount" {
  tab = open_with("Talc, Mica, Talc, Argan Oil 2%. May contain: Mica, Red")
  expect_heavier(tab, "Argan Oil", ["Talc", "Mica", "Talc"])
  advertise_at(tab, 4, "2")
  expect_heavier(tab, "Argan Oil", ["Talc", "Mica", "Talc", "Mica"])
  choose_at(tab, 4)
  expect heavier_in(tab) == ["Talc", "Mica", "Talc", "Argan Oil"]

  expect_heavier(tab, "Red", [])
  advertise(tab, "Red", "0")
  expect_heavier(tab, "Red", ["Talc", "Mica", "Talc", "Argan Oil", "Mica"])
}

test "the names follow an edit that leaves every range as it was, and one that shortens the list" {
  tab = open_with("Aqua, Glycerin, Wax, Argan Oil 2%")
  edit_list(tab, "Aqua, Glycerin, Talc, Argan Oil 2%")
  expect heavier_in(tab) == ["Aqua", "Glycerin", "Talc"]
  paste_list(tab, "Talc, Argan Oil 2%")
  expect heavier_in(tab) == ["Talc"]
}

test "the longest list of names moves neither the answer nor the bottle, and can be read to its end" {
  set_time_limit(120s)
  (width, height) = each((1366, 768), (360, 640))
  tab = open_with("Aqua, Argan Oil 0.1%, {"Talc 0.5%, ".repeat(147)}{"Long".repeat(30)} 0.5%")
  tab.resize(width, height)
  if width < 1000 { tab.click(css(".peek")) }
  wait(2s)
  expect heavier_in(tab).size == 149 and not tab.overflows_horizontally(css("html"))

  [answer, bottle, list] = [".answer", ".bottle", ".heavier ul"].map(
    it => tab.bounding_box(css(it))
  ) else panic("there are three")
  expect 0.0 <= answer.y and bottle.y + bottle.height <= min(F64(height), list.y)
  expect list.height < bottle.height and not tab.overflows_horizontally(css(".heavier ul"))

  tab.press_in(css(".heavier ul"), "end")
  wait(2s)
  (box, last) =
    (tab.bounding_box(css(".heavier ul")), tab.bounding_box(css(".heavier li:last-child")))
  expect (last.y + last.height - (box.y + box.height)).abs() < 1.0
}
