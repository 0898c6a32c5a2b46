// A press that follows typing, with no Enter between. The pointer stays where it went down, as a
// student's does, so these need the page's layout.
import test_tabs { BrowserTab, css, open_tab, wait }
import ./reading { in_forecast, in_result, open_touch_tab }

with test_tabs

fn click_in_place(tab: BrowserTab, target: Str) {
  box = tab.bounding_box(target)
  tab.point_at(target, box.width / 2.0, box.height / 2.0)
  tab.pointer_down()
  tab.pointer_up()
}

fn tap_in_place(tab: BrowserTab, target: Str) {
  tab.scroll_by(css("h1"), 0.0, tab.bounding_box(target).y - 400.0)
  wait(1s)
  box = tab.bounding_box(target)
  tab.finger_down(target, box.width / 2.0, box.height / 2.0)
  tab.finger_up()
}

fn open_laptop_tab(address: Str) -> BrowserTab {
  tab = open_tab(address)
  tab.resize(1366, 768)
  tab
}

test "one click takes a typed or emptied exposure, and refines" {
  (address, typed, rates) =
    each(("/", "2", "0 ≤ rate ≤ 2.80 events per tonne-year"), ("/?exposure=2", "", ""))
  tab = open_laptop_tab(address)
  tab.press("s")
  tab.type("Exposure", typed)
  click_in_place(tab, in_result("Refine to 0.01"))
  expect tab.texts(css("#limits")) == ["0.00 ≤ μ ≤ 5.59"]
  expect tab.texts(css("#rates")).join("") == rates
}

test "one click takes a typed exposure, and extends the expected limit's grid" {
  tab = open_laptop_tab("/")
  tab.press("s")
  tab.type("Exposure", "2")
  click_in_place(tab, in_forecast("Extend the grid"))
  expect tab.texts(css("#forecast dl > :last-child :is(.figure, .rate)"))
    == ["4.28", "2.14 events per tonne-year"]
}

test "one click takes a count that brings up the warning, and refines" {
  tab = open_laptop_tab("/?background=6")
  tab.press("s")
  tab.type("Events observed", "0")
  click_in_place(tab, in_result("Refine to 0.01"))
  expect tab.texts(css("#limits")) == ["0.00 ≤ μ ≤ 0.70"] and tab.is_visible(css("#warning"))
}

test "one tap takes a typed exposure, and extends the grid" {
  tab = open_touch_tab("/?observed=10", 390)
  tab.press("s")
  tab.type("Exposure", "2")
  tap_in_place(tab, in_result("Extend the grid"))
  expect tab.texts(css("#limits, #rates"))
    == ["2.75 to 13.50 on this grid", "1.37 to 6.75 events per tonne-year on this grid"]
}
