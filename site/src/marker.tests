import test_tabs { BrowserTab, css, open_blank_tab, open_tab, wait }
import ./page_helpers {
  backspace_over, edit_list, heavier_in, line_in, move_line_down, open_with, paste_list, ranges_in,
  ranks_in, type_after,
}

with test_tabs

const list = "Aqua, Cetyl Alcohol, Phenoxyethanol, Argan Oil"
const by_order: List<Text> = ["25% – 100%", "trace – 50%", "trace – 33.4%", "trace – 25%"]

// The last two take up to 2% between them, and the first two share the rest.
const after_two: List<Text> = ["49% – 99%", "1% – 50%", "trace – 1%", "trace – 1%"]

fn hold_over_row(tab: BrowserTab, row: Int) {
  tab.point_at("1% line", 40.0, 20.0)
  tab.pointer_down()
  tab.point_at(css("#row-{row}"), 40.0, 45.0)
}

test "the ranges follow a drag, and the marker stays where it's dropped" {
  tab = open_with(list)
  tab.resize(1280, 900)
  hold_over_row(tab, 1)
  expect ranges_in(tab) == after_two
  tab.pointer_up()
  tab.reload()
  expect line_in(tab) == "After Cetyl Alcohol" and ranges_in(tab) == after_two
  expect ranks_in(tab) == ["1", "2", "•", "•"]

  marker = tab.bounding_box("1% line")
  expect tab.bounding_box(css("#row-1")).y < marker.y < tab.bounding_box(css("#row-2")).y
}

test "Escape calls a drag off" {
  tab = open_with(list)
  tab.resize(1280, 900)
  hold_over_row(tab, 1)
  tab.press("escape")
  tab.pointer_up()
  expect line_in(tab) == "Not placed" and ranges_in(tab) == by_order
}

test "what outweighs the picked ingredient follows a drag, and goes back if that's called off" {
  tab = open_with(list)
  tab.resize(1280, 900)
  hold_over_row(tab, 1)
  expect heavier_in(tab) == ["Aqua", "Cetyl Alcohol"]
  tab.press("escape")
  expect heavier_in(tab) == ["Aqua"]
}

test "a finger can drag the marker, and a touch that's interrupted leaves it where it was" {
  tab = open_blank_tab()
  tab.add_touch_screen()
  tab.resize(390, 1000)
  tab.visit("/")
  paste_list(tab, list)
  tab.finger_down("1% line", 40.0, 20.0)
  tab.finger_move(css("#row-0"), 40.0, 70.0)
  tab.finger_up()
  expect line_in(tab) == "After Aqua"

  tab.finger_down("1% line", 40.0, 20.0)
  tab.finger_move(css("#row-2"), 40.0, 70.0)
  expect line_in(tab) == "After Phenoxyethanol"
  tab.cancel_touch()
  expect line_in(tab) == "After Aqua"
}

test "holding the marker at the window's edge scrolls down a long list" {
  tab = open_tab("/")
  tab.resize(1280, 600)
  tab.point_at("1% line", 40.0, 20.0)
  tab.pointer_down()
  tab.point_at("1% line", 40.0, 590.0 - tab.bounding_box("1% line").y)
  wait(4s)
  tab.pointer_up()
  expect line_in(tab) == "After Linalool"
}

test "the keys move the marker, and stop at both ends" {
  tab = open_with(list)
  move_line_down(tab, 2)
  expect ranges_in(tab) == after_two
  move_line_down(tab, 3)
  expect line_in(tab) == "After Argan Oil"
  tab.press("home")
  tab.press("up")
  expect line_in(tab) == "Not placed" and ranges_in(tab) == by_order
}

test "the suggestion is above the first ingredient that's rarely over 1%, and can be removed" {
  tab = open_with(list)
  tab.click("Suggest")
  expect ranges_in(tab) == after_two and tab.is_focused("1% line")
  tab.click("Remove the 1% line")
  expect ranges_in(tab) == by_order
  paste_list(tab, "Aqua, Mystery")
  expect not tab.is_visible("Suggest")
}

test "a correction keeps the marker, and another product clears it until Undo" {
  tab = open_with(list)
  move_line_down(tab, 2)
  edit_list(tab, "Aqua, Talc, Cetyl Alcohol, Phenoxyethanol, Argan Oil")
  expect line_in(tab) == "After Cetyl Alcohol"
  edit_list(tab, "Alcohol, Cetyl Alcohol, Salt")
  expect line_in(tab) == "Not placed"
  tab.click("Undo")
  expect line_in(tab) == "After Cetyl Alcohol" and ranges_in(tab).size == 5
}

test "a drag is forgotten if the chart goes away during it" {
  tab = open_with(list)
  tab.resize(1280, 900)
  hold_over_row(tab, 1)
  tab.press_in("Decoder", "right")
  expect not tab.is_visible("1% line")
  tab.pointer_up()
  tab.click("Decoder")
  expect line_in(tab) == "Not placed"
}

const parted = "Active ingredient: Retinol 0.1%. Inactive ingredients: Aqua, Glycerin, "
  + "Phenoxyethanol, Argan Oil. May contain: Mica"

test "Suggest and the keys keep to the main list" {
  tab = open_with(parted)
  tab.click("Suggest")
  expect line_in(tab) == "After Glycerin"
  expect ranges_in(tab)
    == ["0.1%", "1% – 98.9%", "1% – 50%", "trace – 1%", "trace – 1%", "0% – 97.9%"]
  tab.press("end")
  tab.press("down")
  expect line_in(tab) == "After Argan Oil" and ranges_in(tab)[5] == "0% – 95.9%"

  edit_list(tab, "Active ingredient: Retinol. Other ingredients: Aqua, Talc. May contain: Blue 1")
  expect line_in(tab) == "Not placed" and not tab.is_visible("Suggest")
}

test "a drag stops at each end of the main list" {
  tab = open_with(parted)
  tab.resize(1280, 1200)
  for (row, line) in [(2, "After Glycerin"), (0, "Not placed"), (5, "After Argan Oil")] {
    hold_over_row(tab, row)
    tab.pointer_up()
    expect line_in(tab) == line
  }

  expect ranges_in(tab)[5] == "0% – 95.9%"
  marker = tab.bounding_box("1% line")
  expect tab.bounding_box(css("#row-4")).y < marker.y < tab.bounding_boxes(css(".part"))[2].y
}

test "a name that's added under the line stays there when the one over it is corrected" {
  set_time_limit(120s)
  tab = open_with("Aqua, Cetearyl Alcohol, Dimethicon, Phenoxyethanol, Parfum, Citric Acid")
  move_line_down(tab, 3)
  type_after(tab, "Dimethicon,", " Argan Oil,")
  type_after(tab, "Dimethicon", "e")
  expect line_in(tab) == "After Dimethicone"
  expect ranges_in(tab)[2..4] == ["1% – 33.4%", "trace – 1%"]
}

fn line_and_oil_in(tab: BrowserTab) -> (Text, Text) { (line_in(tab), ranges_in(tab)[5]) }

test "the line outlasts a correction on each side of it, retyping and a slip" {
  set_time_limit(120s)
  tab = open_with("Aqua, Cetearyl Alcohol, Glycerin, Dimethicon, Phenoxyethanl, Argan Oil, Parfum")
  move_line_down(tab, 4)
  type_after(tab, "Dimethicon", "e")
  type_after(tab, "Phenoxyethan", "o")
  expect line_and_oil_in(tab) == ("After Dimethicone", "trace – 1%")

  backspace_over(tab, "Dimethicone")
  type_after(tab, "Glycerin, ", "Dimethicone")
  expect line_and_oil_in(tab) == ("After Dimethicone", "trace – 1%")

  type_after(tab, "Glycerin", "(")
  tab.press("backspace")
  expect line_and_oil_in(tab) == ("After Dimethicone", "trace – 1%")
}

// An earlier version of the page saved this, just after Dimethicone was deleted from over the line.
const saved_sheet = `{"text":"Aqua, Glycerin, Argan Oil, Parfum","typed_claims":{},`
  + `"marker":{"above":"glycerin-1","below":"arganoil-1","slots":{"tenants":[`
  + `{"name":"dimethicone","slot":{"over":"glycerin","under":"arganoil"}},`
  + `{"name":"glycerin","slot":{"over":"aqua","under":"arganoil"}}],`
  + `"open":[{"over":"glycerin","under":"arganoil"},{"over":"aqua","under":"arganoil"}]}},`
  + `"homes":{}}`

test "deleting the name over the line saves what it always has" {
  set_time_limit(120s)
  tab = open_with("Aqua, Glycerin, Dimethicone, Argan Oil, Parfum")
  move_line_down(tab, 3)
  backspace_over(tab, " Dimethicone,")
  expect tab.stored(:tab, "worksheet") == saved_sheet
}

test "a saved sheet remembers that the name over the line has just been deleted" {
  set_time_limit(120s)
  tab = open_blank_tab()
  tab.store(:tab, "worksheet", saved_sheet)
  tab.visit("/")
  expect line_in(tab) == "After Glycerin"
  type_after(tab, "Glycerin,", " Squalane,")
  expect line_in(tab) == "After Squalane" and ranges_in(tab)[2..4] == ["1% – 33.4%", "trace – 1%"]
}
