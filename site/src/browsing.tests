// Helpers that open the page and act on it, as a student would.
import test_tabs { BrowserTab, css, open_blank_tab, open_tab }

// Opens the experiment in `query`, such as "observed=6&top=20", and finishes and slices its belt.
pub fn open_sliced(query: Str = "") -> BrowserTab {
  tab = open_tab(if query.is_empty() { "/" } else { "/?{query}" })
  tab.press("s")
  tab
}

pub fn open_lesson(title: Str) -> BrowserTab {
  tab = open_tab("/")
  tab.click(lesson_card(title))
  tab
}

pub fn open_touch_tab(address: Str, width: Int) -> BrowserTab {
  tab = open_blank_tab()
  tab.add_touch_screen()
  tab.resize(width, 800)
  tab.visit(address)
  tab
}

pub fn enter(tab: BrowserTab, field: Str, text: Str) {
  tab.type(field, text)
  tab.press("enter")
}

pub fn lesson_card(title: Str) -> Text { css(".lessons strong", text: title) }

// The result and the expected limit have buttons of the same names.
pub fn in_result(label: Str) -> Text { css("#result button", text: label) }
pub fn in_forecast(label: Str) -> Text { css("#forecast button", text: label) }
