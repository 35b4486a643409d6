// What the page's tests do to it, and read from it.
import test_tabs { BrowserTab, css, open_tab }

pub fn open_with(list: Str) -> BrowserTab {
  tab = open_tab("/")
  paste_list(tab, list)
  tab
}

// Replaces the list in one go, as Select All and Paste do.
pub fn paste_list(tab: BrowserTab, list: Str) {
  tab.press_in("Ingredient list", "ctrl+a")
  tab.paste("Ingredient list", list)
}

// Selects these bytes of the list with the keys. If there are none, that just moves the caret.
pub fn select(tab: BrowserTab, start: Int, end: Int) {
  list = tab.value("Ingredient list")
  tab.press_in("Ingredient list", "ctrl+end")
  for _ in list[end..].chars { tab.press("left") }
  if start == end { return }
  tab.press("ctrl+shift+home")
  for _ in list[..start].chars { tab.press("shift+right") }
}

// Edits the list in one go, by pasting over all of it but its first letter.
pub fn edit_list(tab: BrowserTab, edited: Str) {
  list = tab.value("Ingredient list")
  expect list.starts_with(edited[..1])
  select(tab, 1, list.size)
  tab.paste("Ingredient list", edited[1..])
}

// Where these words end, at the first place that the list has them.
fn end_of(tab: BrowserTab, words: Str) -> Int {
  start = tab.value("Ingredient list").bytes.find_bytes(words) else panic("the words are there")
  start + words.size
}

pub fn paste_over(tab: BrowserTab, words: Str, pasted: Str) {
  end = end_of(tab, words)
  select(tab, end - words.size, end)
  tab.paste("Ingredient list", pasted)
}

pub fn type_after(tab: BrowserTab, words: Str, typed: Str) {
  end = end_of(tab, words)
  select(tab, end, end)
  for character in typed.chars {
    tab.press(if character == ' ' { "space" } else { "{character}" })
  }
}

pub fn backspace_over(tab: BrowserTab, words: Str) {
  end = end_of(tab, words)
  select(tab, end, end)
  for _ in words.chars { tab.press("backspace") }
}

pub fn move_line_down(tab: BrowserTab, rows: Int) {
  for _ in 0..rows { tab.press_in("1% line", "down") }
}

pub fn advertise(tab: BrowserTab, name: Str, typed: Str) {
  tab.type("Advertised amount of {name}", typed)
}

// This and the next two find a row by its place, from 0, since its name may be listed twice.
pub fn advertise_at(tab: BrowserTab, row: Int, typed: Str) {
  tab.type(css("#row-{row} input"), typed)
}

pub fn claim_at(tab: BrowserTab, row: Int) -> Text { tab.value(css("#row-{row} input")) }

pub fn choose_at(tab: BrowserTab, row: Int) { tab.click(css("#row-{row} .name")) }

pub fn line_in(tab: BrowserTab) -> Text { tab.attribute("1% line", "aria-valuetext") else "" }

pub fn names_in(tab: BrowserTab) -> List<Text> { tab.texts(css(".ingredient .name")) }

pub fn jobs_in(tab: BrowserTab) -> List<Text> { tab.texts(css(".ingredient .job")) }

pub fn ranges_in(tab: BrowserTab) -> List<Text> { tab.texts(css(".ingredient .figures")) }

pub fn ranks_in(tab: BrowserTab) -> List<Text> { tab.texts(css(".ingredient .rank")) }

pub fn titles_in(tab: BrowserTab) -> List<Text> { tab.texts(css(".part h3")) }

pub fn warnings_in(tab: BrowserTab) -> List<Text> { tab.texts(css(".alert")) }

pub fn warns_of(tab: BrowserTab, words: Str) -> Bool {
  warnings_in(tab).any(warning => warning.contains(words))
}

pub fn heavier_in(tab: BrowserTab) -> List<Text> { tab.texts(css(".heavier li")) }

pub fn answer_in(tab: BrowserTab) -> List<Text> { tab.texts(css(".spotlight h2, .answer p")) }

pub fn weight_in(tab: BrowserTab) -> Text { tab.texts(css(".weight")).join("") }
