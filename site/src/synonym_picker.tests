import test_tabs { css, role }
import ./page_helpers { jobs_in, open_with }

with test_tabs

test "a misspelling stays unknown until someone confirms it" {
  tab = open_with("Aqua, Glycerinn")
  expect jobs_in(tab) == ["Solvent", "Unknown"]
  tab.click("Add it to the glossary: Glycerinn")
  tab.click("It's a misspelling of Glycerin")
  expect jobs_in(tab) == ["Solvent", "Humectant"] and tab.count(css("dialog")) == 0
}

test "a name can be given to any entry" {
  tab = open_with("Aqua, Liquid Gold")
  tab.click("Add it to the glossary: Liquid Gold")
  expect not tab.screen().contains("misspelling")
  tab.type("Existing entry", "argania")
  tab.click(role(:option, "Argan oil"))
  expect jobs_in(tab) == ["Solvent", "Plant oil"]
}
