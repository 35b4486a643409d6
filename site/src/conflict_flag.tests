import test_tabs { BrowserTab, css, open_tab }
import ./page_helpers { advertise, line_in, move_line_down, open_with, ranges_in }

with test_tabs

const list = "Aqua, Wax, Oil, Scent"

fn flag_in(tab: BrowserTab) -> List<Text> { tab.texts(css(".flag strong, .flag span")) }

fn suspects_in(tab: BrowserTab) -> List<Text> { tab.texts(css(".suspect .name")) }

test "claims that overfill the product are flagged, and no range is drawn until they're mended" {
  tab = open_with(list)
  advertise(tab, "Oil", "40")
  expect flag_in(tab) == [
    "This can't add up to 100%",
    "A claim over 1% is also a minimum for each ingredient before it. With everything at its least, the total is still 120%.",
  ]
  expect suspects_in(tab) == ["Oil"] and ranges_in(tab) == ["?", "?", "?", "?"]
  expect tab.count(css(".track .possible")) == 0 and not tab.is_visible("Move the line to fit")

  advertise(tab, "Oil", "30")
  expect flag_in(tab).is_empty() and tab.count(css(".track .possible")) == 4
}

test "a claim of 100% leaves no room for the rest of the list" {
  tab = open_with("Argan Oil, Tocopherol")
  advertise(tab, "Argan Oil", "100")
  expect flag_in(tab)[1].ends_with("the total is still just over 100%.")
}

test "claims that can't fill the product are flagged" {
  tab = open_with(list)
  advertise(tab, "Aqua", "20")
  expect flag_in(tab)[1].ends_with("the total is only 80%.") and suspects_in(tab) == ["Aqua"]
}

test "claims that are out of order name both ingredients" {
  tab = open_with(list)
  advertise(tab, "Wax", "2")
  advertise(tab, "Scent", "3")
  expect flag_in(tab)[1].starts_with("Scent comes after Wax")
    and suspects_in(tab) == ["Wax", "Scent"]
}

test "a claim on the wrong side of the line offers the nearest place that fits" {
  tab = open_with(list)
  move_line_down(tab, 1)
  advertise(tab, "Oil", "5")
  expect flag_in(tab)[1] == "Oil is advertised at over 1%, but it's below the line."
  tab.click("Move the line to fit")
  expect line_in(tab) == "After Oil" and flag_in(tab).is_empty()

  advertise(tab, "Oil", "0.5")
  expect flag_in(tab)[1] == "Oil is advertised at under 1%, but it's above the line."
  tab.click("Move the line to fit")
  expect line_in(tab) == "After Wax" and flag_in(tab).is_empty()
}

test "the sample that's too good to be true is flagged by its printed claim" {
  tab = open_tab("/")
  tab.click("Too good to be true")
  expect flag_in(tab)[1].ends_with("the total is still 120%.")
}

test "actives count toward the total, and their place isn't blamed" {
  tab = open_with("Active ingredient: Zinc Oxide 60%. Other ingredients: Aqua, Glycerin 25%")
  expect flag_in(tab)[1].starts_with("Within the main list, a claim over 1%")
  expect flag_in(tab)[1].ends_with("the total is still 110%.")
  advertise(tab, "Zinc Oxide", "50")
  expect flag_in(tab).is_empty() and ranges_in(tab) == ["50%", "25%", "25%"]

  other = open_with("Active ingredients: Urea 40%, Zinc 50%. Other ingredients: Aqua 20%, Wax")
  expect flag_in(other)[1] == "With everything at its least, the total is still 110%."
}

test "a color can make up a total that would be short" {
  expect flag_in(open_with("Aqua 50%, Glycerin 10%"))[1].ends_with("the total is only 60%.")
  tab = open_with("Aqua 50%, Glycerin 10%. May contain: Mica")
  expect flag_in(tab).is_empty() and ranges_in(tab) == ["50%", "10%", "40%"]
}

test "a line that doesn't fit is moved within the main list" {
  tab = open_with(
    "Active ingredient: Retinol 0.1%. Other ingredients: Aqua, Wax, Oil 5%, Scent +/- Mica 9%"
  )
  move_line_down(tab, 1)
  expect flag_in(tab)[1] == "Oil is advertised at over 1%, but it's below the line."
  expect suspects_in(tab) == ["Oil"]
  tab.click("Move the line to fit")
  expect line_in(tab) == "After Oil" and flag_in(tab).is_empty()
}
