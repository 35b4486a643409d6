import test_tabs { BrowserTab, css, open_tab, role }
import ./page_helpers { jobs_in, line_in, names_in, open_with, paste_list }

with test_tabs

fn look_up(tab: BrowserTab, name: Str) {
  tab.click(role(:tab, "Glossary"))
  tab.type("Search the glossary", name)
}

fn add_entry(tab: BrowserTab, name: Str, job: Str) {
  tab.click(role(:tab, "Glossary"))
  tab.click("Add an entry")
  tab.type(role(:field, "Name"), name)
  tab.type(css("dialog select"), job)
  tab.click("Save")
}

test "an unknown name gets a job only once someone has chosen one" {
  tab = open_with("Aqua, Moringa Oil")
  tab.click("Add it to the glossary: Moringa Oil")
  tab.click("Save")
  expect tab.has_text(css("dialog .alert"), "Choose its job")
  tab.click("Cancel")
  expect jobs_in(tab) == ["Solvent", "Unknown"]

  tab.click("Add it to the glossary: Moringa Oil")
  tab.type(css("dialog select"), "Plant oil")
  tab.type("What it does", "Softens hair.")
  tab.click("Save")
  tab.reload()
  expect jobs_in(tab) == ["Solvent", "Plant oil"] and tab.texts(css(".note"))[1] == "Softens hair."
}

test "an entry is found by a synonym, and a new synonym may have a comma" {
  tab = open_with("Aqua, Glycerin, Vegetable")
  look_up(tab, "glycerol")
  expect tab.texts(css("tbody b")) == ["Glycerin"]
  tab.click("Edit Glycerin")
  tab.type(css("dialog textarea"), "Glycerol; Glycerin, Vegetable")
  tab.click("Save")
  tab.click("Decoder")
  expect names_in(tab) == ["Aqua", "Glycerin, Vegetable"] and jobs_in(tab)[1] == "Humectant"
}

test "editing an entry doesn't split a synonym that has a semicolon" {
  tab = open_with("Aqua, Liquid Gold (Argan; Moringa), Moringa")
  tab.click("Add it to the glossary: Liquid Gold (Argan; Moringa)")
  tab.type("Existing entry", "argania")
  tab.click(role(:option, "Argan oil"))
  look_up(tab, "argan")
  tab.click("Edit Argan oil")
  tab.click("Save")
  tab.click("Decoder")
  expect jobs_in(tab) == ["Solvent", "Plant oil", "Unknown"]
}

test "a name that's taken or blank is refused, and the form is kept" {
  tab = open_tab("/")
  add_entry(tab, "AQUA", "Active")
  expect tab.texts(css("dialog .alert")) == ["“AQUA” is already a name for Water."]
  tab.type(role(:field, "Name"), " ")
  tab.click("Save")
  expect tab.has_text(css("dialog .alert"), "at least one letter")
}

test "removing an entry makes its name unknown, until Undo" {
  tab = open_with("Aqua, Talc")
  look_up(tab, "talc")
  tab.click("Remove Talc")
  tab.click("Decoder")
  expect jobs_in(tab) == ["Solvent", "Unknown"]
  tab.click("Undo")
  expect jobs_in(tab) == ["Solvent", "Powder"]
}

test "Undo doesn't bring back a name that has been given to another entry" {
  tab = open_with("Aqua, Talc")
  look_up(tab, "talc")
  tab.click("Remove Talc")
  add_entry(tab, "Talc", "Other")
  tab.click("Undo")
  tab.click("Decoder")
  expect jobs_in(tab)[1] == "Other" and tab.is_visible("“Talc” is already a name for Talc.")
}

test "two tabs that edit at the same time keep both entries, and Reset asks first" {
  (first, second) = (open_with("Aqua, Dew"), open_tab("/"))
  first.click("Add it to the glossary: Dew")
  add_entry(second, "Mist", "Active")
  first.type(css("dialog select"), "Solvent")
  first.click("Save")
  second.click("Decoder")
  paste_list(second, "Dew, Mist")
  expect jobs_in(second) == ["Solvent", "Active"]

  first.click(role(:tab, "Glossary"))
  first.click("Reset")
  first.click("Cancel")
  expect jobs_in(second) == ["Solvent", "Active"]
  first.click("Reset")
  first.click("Reset the glossary")
  expect jobs_in(second) == ["Unknown", "Unknown"] and first.is_disabled("Reset")
}

test "a form that was left open doesn't erase what another tab added to its entry" {
  (first, second) = (open_tab("/"), open_with("Aqua, Glycerinn"))
  look_up(first, "glycerol")
  first.click("Edit Glycerin")
  second.click("Add it to the glossary: Glycerinn")
  second.click("It's a misspelling of Glycerin")
  first.type("What it does", "Holds water.")
  first.click("Save")
  expect jobs_in(second) == ["Solvent", "Humectant"]
  expect first.has_text(css("dialog .alert"), "has been changed in another tab")
  expect first.value("What it does") == "Holds water."
}

test "the glossary fits a phone, with its buttons apart" {
  tab = open_tab("/")
  tab.resize(360, 740)
  look_up(tab, "talc")
  expect not tab.bounding_box("Edit Talc").overlaps(tab.bounding_box("Remove Talc"))
  expect not tab.overflows_horizontally(css("html"))
}

test "an entry that's marked as rarely over 1% becomes a clue, and keeps its other fields" {
  tab = open_with("Aqua, Glycerol, Talc")
  look_up(tab, "glycerol")
  tab.click("Edit Glycerin")
  tab.click("It's rarely used above 1%")
  tab.click("Save")
  tab.click("Decoder")
  expect tab.texts(css(".note"))[1] == "Glycerin. Draws water into skin and hair. Rarely over 1%."
  tab.click("Suggest")
  expect line_in(tab) == "After Aqua"
}
