import test_tabs { BrowserTab, css, open_tab }

// Replaces the list in one go, as Select All and Paste do.
pub fn paste_list(tab: BrowserTab, list: Str) {
  tab.press_in("Ingredient list", "ctrl+a")
  tab.paste("Ingredient list", list)
}

// Edits the list in one go, by pasting over all of it but its first letter.
pub fn edit_list(tab: BrowserTab, edited: Str) {
  expect tab.value("Ingredient list").starts_with(edited[..1])
  for key in ["ctrl+end", "ctrl+shift+home", "shift+right"] { tab.press_in("Ingredient list", key) }
  tab.paste("Ingredient list", edited[1..])
}

pub fn open_with(list: Str) -> BrowserTab {
  tab = open_tab("/")
  paste_list(tab, list)
  tab
}

pub fn move_line_down(tab: BrowserTab, rows: Int) {
  for _ in 0..rows { tab.press_in("1% line", "down") }
}

pub fn advertise(tab: BrowserTab, name: Str, typed: Str) {
  tab.type("Advertised amount of {name}", typed)
}

pub fn line_in(tab: BrowserTab) -> Text { tab.attribute("1% line", "aria-valuetext") else "" }

pub fn names_in(tab: BrowserTab) -> List<Text> { tab.texts(css(".ingredient .name")) }

pub fn jobs_in(tab: BrowserTab) -> List<Text> { tab.texts(css(".ingredient .job")) }

pub fn ranges_in(tab: BrowserTab) -> List<Text> { tab.texts(css(".ingredient .figures")) }

pub fn ranks_in(tab: BrowserTab) -> List<Text> { tab.texts(css(".ingredient .rank")) }

pub fn titles_in(tab: BrowserTab) -> List<Text> { tab.texts(css(".part h3")) }

pub fn warnings_in(tab: BrowserTab) -> List<Text> { tab.texts(css(".alert")) }

pub fn heavier_in(tab: BrowserTab) -> List<Text> { tab.texts(css(".heavier li")) }

// For a name that's in two parts.
pub fn advertise_at(tab: BrowserTab, row: Int, typed: Str) {
  tab.type(css("#row-{row} input"), typed)
}
