// A press that follows typing, with no Enter between. The pointer stays where it went down, as a
// student's does, so these need the page's layout.
import test_tabs { BrowserTab, css, wait }
import ./browsing { enter, in_forecast, in_result, lesson_card, open_sliced, open_touch_tab }

with test_tabs

fn click_in_place(tab: BrowserTab, target: Str) {
  box = tab.bounding_box(target)
  tab.point_at(target, box.width / 2.0, box.height / 2.0)
  tab.pointer_down()
  tab.pointer_up()
}

fn tap_in_place(tab: BrowserTab, target: Str) {
  tab.scroll_by(css("h1"), 0.0, tab.bounding_box(target).y - 400.0)
  wait(1s)
  box = tab.bounding_box(target)
  tab.finger_down(target, box.width / 2.0, box.height / 2.0)
  tab.finger_up()
}

fn open_sliced_on_laptop(query: Str = "") -> BrowserTab {
  tab = open_sliced(query)
  tab.resize(1366, 768)
  tab
}

test "one click takes a typed or emptied exposure, and refines" {
  (query, typed, rates) =
    each(("", "2", "0 ≤ rate ≤ 2.80 events per tonne-year"), ("exposure=2", "", ""))
  tab = open_sliced_on_laptop(query)
  tab.type("Exposure", typed)
  click_in_place(tab, in_result("Refine to 0.01"))
  expect tab.texts(css("#limits")) == ["0.00 ≤ μ ≤ 5.59"]
  expect tab.texts(css("#rates")).join("") == rates
}

test "one click takes a typed exposure, and extends the expected limit's grid" {
  tab = open_sliced_on_laptop()
  tab.type("Exposure", "2")
  click_in_place(tab, in_forecast("Extend the grid"))
  expect tab.texts(css("#forecast dl > :last-child :is(.figure, .rate)"))
    == ["4.28", "2.14 events per tonne-year"]
}

test "one click takes a count that brings up the warning, and refines" {
  tab = open_sliced_on_laptop("background=6")
  tab.type("Events observed", "0")
  click_in_place(tab, in_result("Refine to 0.01"))
  expect tab.texts(css("#limits")) == ["0.00 ≤ μ ≤ 0.70"] and tab.is_visible(css("#warning"))
}

test "one click refuses a background that makes no sense, and still refines" {
  tab = open_sliced_on_laptop()
  tab.type("Expected background", "lots")
  click_in_place(tab, in_result("Refine to 0.01"))
  expect tab.screen().contains("Enter a number from 0 to 20 for the background.")
  expect tab.value("Expected background") == "3"
  expect tab.texts(css("#limits")) == ["0.00 ≤ μ ≤ 5.59"]
}

test "one tap takes a typed exposure, and extends the grid" {
  tab = open_touch_tab("/?observed=10", 390)
  tab.press("s")
  tab.type("Exposure", "2")
  tap_in_place(tab, in_result("Extend the grid"))
  expect tab.texts(css("#limits, #rates"))
    == ["2.75 to 13.50 on this grid", "1.37 to 6.75 events per tonne-year on this grid"]
}

fn outcome(tab: BrowserTab) -> List<Text> {
  wait(400ms)
  [tab.address()] + tab.texts(css("#row-title, #held, #stacked, #result, .summary, tbody"))
}

// Each entry changes the height of the result or the expected limit, and leaves their buttons be.
test "a press after typing does what it would after Enter, for each field and each kind of button" {
  set_time_limit(120s)
  (field, typed) = each(
    ("Expected background", "12"),
    ("Events observed", "0"),
    ("Exposure", "2"),
    ("Signals up to", "9"),
  )
  tab = open_sliced_on_laptop()
  for button in [
    in_result("Refine to 0.01"),
    in_forecast("Extend the grid"),
    "95%",
    "Previous count",
    css("th:first-child button"),
    lesson_card("A gap in the slice"),
  ] {
    var outcomes = List<List<Text>>()
    for has_enter in [true, false] {
      tab.visit("/?background=6")
      tab.press("s")
      if has_enter { enter(tab, field, typed) } else { tab.type(field, typed) }
      click_in_place(tab, button)
      outcomes.push(outcome(tab))
    }

    expect outcomes[1] == outcomes[0]
  }
}

test "a button does what it said, even if the entry takes it away or puts another in its place" {
  set_time_limit(120s)
  is_touch = each(false, true)
  tab = if is_touch { open_touch_tab("/", 390) } else { open_sliced_on_laptop() }
  for (query, field, typed, button, limits, rows) in [
    ("", "Events observed", "10", in_result("Refine to 0.01"), "2.64 to at least 12.00", 1201),
    ("top=4", "Signals up to", "20", in_result("Extend the grid"), "0.00 to 5.50 on this grid", 85),
    (
      "",
      "Expected background",
      "0",
      in_forecast("Extend the grid"),
      "1.50 to 8.50 on this grid",
      53,
    ),
    ("top=20", "Signals up to", "8", in_forecast("Refine to 0.01"), "0.00 ≤ μ ≤ 5.59", 801),
    ("", "Signals up to", "2", in_forecast("Finish the belt"), "0.00 to at least 2.00", 9),
  ] {
    tab.visit("/?{query}")
    if button != in_forecast("Finish the belt") { tab.press("s") }
    tab.type(field, typed)
    if is_touch { tap_in_place(tab, button) } else { click_in_place(tab, button) }
    expect tab.texts(css("#stacked, #limits")) == ["{rows} of {rows} rows", limits]
  }
}
