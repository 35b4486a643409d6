import test_tabs { css, role }
import ./page_helpers { jobs_in, open_with, paste_list }

with test_tabs

test "a misspelling stays unknown until someone confirms it" {
  tab = open_with("Aqua, Glycerinn")
  expect jobs_in(tab) == ["Solvent", "Unknown"]
  tab.click("Add it to the glossary: Glycerinn")
  tab.click("It's a misspelling of Glycerin")
  expect jobs_in(tab) == ["Solvent", "Humectant"] and tab.count(css("dialog")) == 0
}

test "one click confirms that a name's brackets don't matter, for that name alone" {
  tab = open_with("Aqua, Alcohol, Denat. (SD 40)")
  tab.click("Add it to the glossary: Alcohol, Denat. (SD 40)")
  expect tab.texts(css(".picker .link")) == ["It's the same as Ethanol"]
  expect jobs_in(tab) == ["Solvent", "Unknown"]
  tab.click("It's the same as Ethanol")
  expect jobs_in(tab) == ["Solvent", "Solvent"] and tab.count(css("dialog")) == 0
  tab.reload()
  expect jobs_in(tab) == ["Solvent", "Solvent"]
  paste_list(tab, "Alcohol, Denat. (SD 40), Alcohol (Benzyl)")
  expect jobs_in(tab) == ["Solvent", "Unknown"]
}

test "each entry that a name with brackets may be is offered once" {
  tab = open_with("(Cetearl) Alcohol, Glycerin (B)")
  tab.click("Add it to the glossary: (Cetearl) Alcohol")
  expect tab.texts(css(".picker .link"))
    == ["It's the same as Ethanol", "It's a misspelling of Cetearyl alcohol"]
  tab.click("Cancel")
  tab.click("Add it to the glossary: Glycerin (B)")
  expect tab.texts(css(".picker .link")) == ["It's the same as Glycerin"]
}

test "a name can be given to any entry" {
  tab = open_with("Aqua, Liquid Gold")
  tab.click("Add it to the glossary: Liquid Gold")
  expect not tab.screen().contains("misspelling") and not tab.screen().contains("its brackets")
  tab.type("Existing entry", "argania")
  tab.click(role(:option, "Argan oil"))
  expect jobs_in(tab) == ["Solvent", "Plant oil"]
}
