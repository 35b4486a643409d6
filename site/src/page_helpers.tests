import test_tabs { BrowserTab, css, open_tab }

// Replaces the list in one go, as Select All and Paste do.
pub fn paste_list(tab: BrowserTab, list: Str) {
  tab.press_in("Ingredient list", "ctrl+a")
  tab.paste("Ingredient list", list)
}

pub fn open_with(list: Str) -> BrowserTab {
  tab = open_tab("/")
  paste_list(tab, list)
  tab
}

pub fn names_in(tab: BrowserTab) -> List<Text> { tab.texts(css(".ingredient .name")) }

pub fn jobs_in(tab: BrowserTab) -> List<Text> { tab.texts(css(".ingredient .job")) }

pub fn ranges_in(tab: BrowserTab) -> List<Text> { tab.texts(css(".ingredient .figures")) }
