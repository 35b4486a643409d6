import json
import test_tabs { BrowserTab, open_tab, wait }
import ./page_helpers {
  advertise, answer_in, backspace_over, line_in, move_line_down, names_in, open_with, paste_list,
  paste_over, ranges_in, type_after, warns_of, weight_in,
}
import ./worksheet { Worksheet }

with test_tabs

type Work = own_list | claim_on_sample | blanked_claim | marker_on_sample
type Replacing = clear | same_sample | other_sample | paste

fn enter(tab: BrowserTab, work: Work) {
  tab.click("10% serum")
  match work {
    :own_list => paste_list(tab, "Aqua, Niacinamide, Rice Oil")
    :claim_on_sample => advertise(tab, "Niacinamide", "4")
    :blanked_claim => advertise(tab, "Niacinamide", "")
    :marker_on_sample => move_line_down(tab, 2)
  }
}

fn entered_in(tab: BrowserTab) -> (Text, Text, Text) {
  (tab.value("Ingredient list"), tab.value("Advertised amount of Niacinamide"), line_in(tab))
}

test "whatever replaces a person's work can be undone" {
  set_time_limit(120s)
  for work in Work.all {
    for replacing in Replacing.all {
      tab = open_tab("/")
      enter(tab, work)
      before = entered_in(tab)
      match replacing {
        :clear => tab.click("Clear")
        :same_sample => tab.click("10% serum")
        :other_sample => tab.click("Argan conditioner")
        :paste => paste_list(tab, "Talc, Mica")
      }

      tab.click("Undo")
      expect entered_in(tab) == before
      tab.close()
    }
  }
}

test "Undo can be undone, if there's been more work since" {
  tab = open_tab("/")
  enter(tab, :claim_on_sample)
  paste_list(tab, "Water, Niacinamide")
  advertise(tab, "Niacinamide", "7")
  tab.click("Undo")
  wait(1s)
  tab.click("Undo")
  expect entered_in(tab) == ("Water, Niacinamide", "7", "Not placed")
}

test "there's nothing to undo in going from one sample to another" {
  tab = open_tab("/")
  tab.click("10% serum")
  tab.click("Clear")
  tab.click("Argan conditioner")
  expect not tab.is_visible("Undo")
}

const conditioner = "Aqua, Glycerin, Cetearyl Alcohol, Argan Oil, Parfum, Citric Acid"
const sister = "Aqua, Glycerin, Dimethicone, Argan Oil, Parfum, Citric Acid"

fn argan_in(tab: BrowserTab) -> (Text, Text, Text) {
  (tab.value("Ingredient list"), tab.value("Advertised amount of Argan Oil"), line_in(tab))
}

test "a sister product gets no claim or line if it's pasted over the whole list" {
  tab = open_with(conditioner)
  advertise(tab, "Argan Oil", "5")
  move_line_down(tab, 4)
  paste_list(tab, sister)
  expect argan_in(tab) == (sister, "", "Not placed") and ranges_in(tab)[3] == "trace – 25%"
  tab.click("Undo")
  expect argan_in(tab) == (conditioner, "5", "After Argan Oil")

  paste_over(tab, "Cetearyl Alcohol", "Dimethicone")
  expect argan_in(tab) == (sister, "5", "After Argan Oil")
}

table Slip | text: Str {
  nothing  | ""
  space    | " "
  line     | "\n"
  letter   | "e"
  thai     | "น้ำ"
  row      | ", Talc,"
}

data Change { at: u8, added: Slip, drops_a_letter: Bool }
type Changes = List<Change> where it.size <= 3

// However little differs, and in whichever script.
test "nothing that was entered outlasts a different text that's pasted over it all" (
  changes: Changes,
  is_thai: Bool,
) {
  set_time_limit(120s)
  first = if is_thai { "น้ำ, Argan Oil, น้ำหอม" } else { "Aqua, Argan Oil, Parfum" }
  var letters = first.char_list().map(letter => "{letter}")
  for change in changes {
    at = Int(change.at) % letters.size
    letters[at] = if change.drops_a_letter {
      change.added.text
    } else {
      letters[at] + change.added.text
    }
  }

  second = letters.join("")
  tab = open_with(first)
  advertise(tab, "Argan Oil", "5")
  move_line_down(tab, 2)
  paste_list(tab, second)
  if second != first {
    expect json.decode<Worksheet>(tab.stored(:tab, "worksheet") else "")
      == Worksheet { text: second }
    tab.click("Undo")
  }

  expect argan_in(tab) == (first, "5", "After Argan Oil")
}

test "a paste is over the whole list if it leaves only blank space" {
  (kept, claimed) = each(("\n", ""), (".", "5"))
  tab = open_with(conditioner + kept)
  advertise(tab, "Argan Oil", "5")
  paste_over(tab, conditioner, sister)
  expect argan_in(tab) == (sister + kept, claimed, "Not placed")
}

test "what's typed after a paste over the whole list is an ordinary edit" {
  tab = open_with(conditioner)
  advertise(tab, "Argan Oil", "5")
  type_after(tab, "Citric Acid", "s")
  expect argan_in(tab) == ("{conditioner}s", "5", "Not placed")
}

test "another product keeps the pack's size, but not the claim or the ingredient that was picked" {
  tab = open_with("Aqua, Glycerin, Argan Oil, Parfum")
  tab.type("Pack size in grams", "400")
  advertise(tab, "Argan Oil", "5")
  tab.click("Glycerin")
  expect answer_in(tab)[0] == "Glycerin"
  paste_list(tab, "Aqua, Talc, Glycerin, Argan Oil, Parfum")
  expect answer_in(tab) == ["Argan oil", "at most 25%", "and at least a trace"]
  expect tab.value("Pack size in grams") == "400"
  expect weight_in(tab) == "g pack, that's at most 100 g"
}

test "a claim and the line outlast a list that's too long for a moment" {
  set_time_limit(120s)
  longest = "Aqua, Argan Oil, {"Talc, ".repeat(147)}Mica"
  tab = open_with(longest)
  advertise(tab, "Argan Oil", "5")
  move_line_down(tab, 2)
  type_after(tab, "Mica", ", Urea")
  expect warns_of(tab, "more than 150 ingredients") and names_in(tab).is_empty()
  backspace_over(tab, ", Urea")
  expect argan_in(tab) == (longest, "5", "After Argan Oil")
  expect names_in(tab).size == 150 and ranges_in(tab)[0] == "5% – 95%"
}
