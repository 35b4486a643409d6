import test_tabs { BrowserTab, css, wait }
import ./page_helpers { move_line_down, open_with }

with test_tabs

fn families_in(tab: BrowserTab) -> List<Text> { tab.texts(css(".families li")) }

// The argan oil can be from 1% to 33%, since the last ingredient takes 1%.
fn open_example() -> BrowserTab {
  tab = open_with("Aqua, Mystery, Argan Oil, Olive Oil (1%)")
  move_line_down(tab, 4)
  tab
}

test "the bottle starts with the most, and the slider tries less" {
  tab = open_example()
  expect families_in(tab) == ["Oils and actives 34%", "Solvents 33%", "Unknown 33%"]
  tab.type("Amount to try", "25")
  expect tab.texts(css(".trying")) == ["Try it with 9%"]
  expect families_in(tab) == ["Solvents 81%", "Oils and actives 10%", "Unknown 9%"]

  tab.click("Aqua")
  expect tab.texts(css(".trying")) == ["Try it with 97%"]
}

test "the layers are to scale, and the chart's dots show the same formula" {
  tab = open_example()
  tab.resize(1280, 900)
  tab.type("Amount to try", "25")
  wait(1s)
  glass = tab.bounding_box(css(".glass"))
  layers = tab.bounding_boxes(css(".layer"))
  expect layers.map(layer => (layer.height * 100.0 / glass.height).round()) == [81.0, 9.0, 9.0, 1.0]
  expect tab.bounding_box(css(".layer.chosen")) == layers[2]

  pointer = tab.bounding_box(css(".pointer"))
  expect (pointer.y + pointer.height / 2.0 - layers[2].y - layers[2].height / 2.0).abs() < 1.0

  // The scale goes by square roots.
  track = tab.bounding_box(css("#row-0 .track"))
  dots = tab.bounding_boxes(css(".dot")).map(dot => dot.x + dot.width / 2.0 - track.x)
  expect dots.map(x => (x * 100.0 / track.width).round()) == [90.0, 30.0, 30.0, 10.0]
}

test "the bottle leaves out a color that's absent" {
  tab = open_with("Aqua, Argan Oil 10%. May contain: Mica, Moon Red")
  tab.click("Mica")
  expect families_in(tab) == ["Scent and color 80%", "Solvents 10%", "Oils and actives 10%"]
  expect tab.count(css(".layer")) == 3 and tab.count(css(".layer.chosen, .pointer")) == 2

  tab.type("Amount to try", "0")
  expect tab.texts(css(".trying")) == ["Try it with 0%"]
  expect families_in(tab) == ["Solvents 90%", "Oils and actives 10%"]
  expect tab.count(css(".layer")) == 2 and tab.count(css(".layer.chosen, .pointer")) == 0
}

test "colors don't fill the bottle if the main list can" {
  tab = open_with("Aqua, Argan Oil 0.5%. May contain: Mica")
  expect families_in(tab) == ["Solvents 99.5%", "Oils and actives 0.5%"]
}
