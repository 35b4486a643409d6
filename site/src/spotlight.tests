import test_tabs { BrowserTab, css, open_tab }
import ./page_helpers { advertise, line_in, move_line_down, open_with }

with test_tabs

fn answer_in(tab: BrowserTab) -> List<Text> { tab.texts(css(".spotlight h2, .answer p")) }

fn reason_in(tab: BrowserTab) -> Text { tab.texts(css(".reason")).join("") }

fn weight_in(tab: BrowserTab) -> Text { tab.texts(css(".weight")).join("") }

test "the conditioner's argan oil falls from an eighth to one percent once the line is placed" {
  tab = open_tab("/")
  expect answer_in(tab) == ["Argan oil", "at most 12.5%", "and at least a trace"]
  expect reason_in(tab).starts_with("Each of the 7 ingredients before it")
  expect weight_in(tab) == "g pack, that's at most 31.3 g"

  tab.click("Suggest")
  expect answer_in(tab) == ["Argan oil", "at most 1%", "and at least a trace"]
  expect reason_in(tab).starts_with("It's below your 1% line")
  expect weight_in(tab) == "g pack, that's at most 2.5 g"
}

test "the weight follows the pack's size, and goes if that's blank" {
  tab = open_with("Aqua, Argan Oil (0.2%)")
  expect answer_in(tab) == ["Argan oil", "exactly 0.2%"]
  tab.type("Pack size in grams", "400")
  expect weight_in(tab) == "g pack, that's at most 800 mg"
  tab.type("Pack size in grams", "")
  expect weight_in(tab) == "g pack"
}

test "any ingredient can be asked about, and the line put above it" {
  tab = open_with("Aqua, Wax, Argan Oil")
  tab.click("Wax")
  move_line_down(tab, 3)
  expect answer_in(tab) == ["Wax", "at most 49.5%", "and at least 1%"]
  tab.click("Put the 1% line just above it")
  expect line_in(tab) == "After Aqua" and not tab.is_visible("Put the 1% line just above it")
}

test "the reason is whichever limit is reached first" {
  tab = open_with("Aqua, Wax (4%), Argan Oil, Scent")
  expect reason_in(tab).starts_with("It comes after Wax")
  tab.click("Wax")
  expect reason_in(tab).starts_with("That's what's advertised")
  tab.click("Aqua")
  expect reason_in(tab).starts_with("That's all that's left")
  advertise(tab, "Wax", "0.5")
  tab.click("Scent")
  expect reason_in(tab).starts_with("There's no room for it to be over 1%")
}

test "there's no answer while the claims conflict" {
  tab = open_with("Aqua, Argan Oil (60%)")
  expect answer_in(tab) == ["Argan oil"] and reason_in(tab).starts_with("There's no answer")
  expect tab.texts(css(".spotlight .by-order b")) == ["trace – 50%"]
}

test "on a phone the answer stays in view over the chart" {
  tab = open_tab("/")
  tab.resize(360, 740)
  expect tab.texts(css(".peek span, .peek b")) == ["Argan oil", "trace – 12.5%"]
  peek = tab.bounding_box(css(".peek"))
  expect peek.y + peek.height <= 740.0 and not tab.overflows_horizontally(css("html"))
}

test "an active or a color can be asked about, and its place is never the reason" {
  tab = open_with(
    "Active ingredients: Urea 4%, Zinc. Other ingredients: Aqua 60%, Wax, Oil. May contain: Mica"
  )
  for (name, least) in [("Zinc", "a trace"), ("Mica", "0%")] {
    tab.click(name)
    expect answer_in(tab) == [name, "at most 36%", "and at least {least}"]
    expect reason_in(tab).starts_with("That's all that's left")
    expect weight_in(tab) == "g pack, that's at most 90 g"
    expect not tab.is_visible("Put the 1% line just above it")
  }

  advertise(tab, "Mica", "0")
  expect answer_in(tab) == ["Mica", "exactly 0%"] and weight_in(tab).ends_with("at most 0 mg")
  advertise(tab, "Mica", "50")
  expect tab.texts(css(".spotlight .by-order")) == ["With no claims, it's 0% – 100%."]
}

test "only the main list's ingredients are counted ahead of one of them, or above the line" {
  tab = open_with("Active ingredients: Urea 4%, Zinc. Other ingredients: Aqua, Wax, Oil")
  tab.click("Aqua")
  expect not tab.is_visible("Put the 1% line just above it")
  tab.click("Wax")
  expect reason_in(tab).starts_with("The first ingredient in the main list has")
  tab.click("Oil")
  expect reason_in(tab).starts_with("Each of the 2 ingredients before it in the main list")
  tab.click("Put the 1% line just above it")
  expect line_in(tab) == "After Wax" and not tab.is_visible("Put the 1% line just above it")
}
