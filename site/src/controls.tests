import test_tabs { BrowserTab, css, open_tab, wait }
import ./browsing { enter }
import ./reading { opening_belt }

with test_tabs

// The open row's signal, and how many counts are in it.
fn place(tab: BrowserTab) -> (Text, Int) {
  title = tab.texts(css("#row-title"))[0]
  (title.replace("Fill the row for μ = ", ""), tab.count(css(".meter span")))
}

test "the keys step, except in a field or on a slider" {
  tab = open_tab("/")
  tab.press("right")
  expect place(tab) == ("5.00", 6)
  tab.press("shift+up")
  tab.press("left")
  expect place(tab) == ("5.00", 9)
  tab.press("shift+down")
  expect place(tab) == ("4.75", 10)
  tab.press("s")
  expect tab.is_visible(css("#limits"))

  tab.press_in("Expected background", "left")
  tab.press_in("Slide the observation", "left")
  expect place(tab) == ("4.75", 10)
}

test "with the focus on the belt, the plain arrows move one row" {
  tab = open_tab("/")
  tab.press_in(css("#belt"), "down")
  expect place(tab) == ("4.75", 10)
  tab.press("up")
  tab.press("shift+up")
  expect place(tab) == ("5.25", 10)
}

test "playing builds the belt and slices it, and can be played again" {
  tab = open_tab("/")
  tab.click("Play")
  wait(600ms)
  expect place(tab) == ("5.00", 7)
  wait(12s)
  expect tab.texts(css("#limits")) == ["0.00 to 5.50 on this grid"]
  tab.click("Replay")
  expect place(tab) == ("0.00", 1) and not tab.is_visible(css("#limits"))
}

test "a pause or a step stops the playback" {
  (button, admitted) = each(("Pause", 6), ("Previous count", 5))
  tab = open_tab("/")
  tab.press("p")
  tab.click(button)
  wait(5s)
  expect place(tab) == ("5.00", admitted) and tab.is_visible("Play")
}

test "the grid can shrink under the playback" {
  tab = open_tab("/")
  tab.click("Play")
  wait(each(1s, 7s))
  enter(tab, "Signals up to", "2")
  wait(5s)
  expect tab.texts(css("#limits")) == ["0.00 to at least 2.00"]
}

test "the playback goes on when an exposure is entered" {
  tab = open_tab("/")
  tab.click("Play")
  wait(1s)
  enter(tab, "Exposure", "2")
  expect tab.is_visible("Pause")
  wait(12s)
  expect tab.texts(css("#limits, #rates"))
    == ["0.00 to 5.50 on this grid", "0 to 2.75 events per tonne-year on this grid"]
}

test "dragging on the belt opens rows until the button is let go, even outside it" {
  tab = open_tab("/")
  row_height = tab.bounding_box(css("#belt")).height / opening_belt.rows
  tab.point_at(css("#belt"), 50.0, 46.5 * row_height)
  tab.pointer_down()
  tab.pointer_up()
  expect place(tab) == ("0.50", 7)

  tab.pointer_down()
  tab.point_at(css("#belt"), 50.0, 27.5 * row_height)
  expect place(tab) == ("5.25", 10)
  tab.point_at(css("#belt"), 50.0, -40.0)
  tab.pointer_up()
  tab.point_at(css("#belt"), 50.0, 100.0)
  expect place(tab) == ("12.00", 13)
}

test "a finger that scrolls over the belt leaves it alone" {
  tab = open_tab("/")
  tab.finger_down(css("#belt"), 50.0, 100.0)
  tab.finger_move(css("#belt"), 50.0, 20.0)
  tab.cancel_touch()
  expect place(tab) == ("5.00", 5)
}

test "a button is disabled only when its step would do nothing" {
  tab = open_tab("/?top=1&step=whole")
  tab.click("Start over")
  for (button, disabled) in [
    ("Next count", "Previous row"),
    ("Finish row", "Previous row"),
    ("Next count", ""),
    ("Finish row", "Next count, Next row"),
    ("Previous row", "Previous row"),
  ] {
    tab.click(button)
    expect tab.texts(css(".controls :disabled")).join(", ") == disabled
  }

  // Back at the first count, there's still a belt for Start over to clear.
  for _ in 0..6 { tab.click("Previous count") }
  expect tab.texts(css(".controls :disabled")) == ["Previous count", "Previous row"]
}

test "picking a row on the belt stops the playback" {
  tab = open_tab("/")
  tab.press("p")
  tab.point_at(css("#belt"), 50.0, 46.5 * tab.bounding_box(css("#belt")).height / opening_belt.rows)
  tab.pointer_down()
  tab.pointer_up()
  wait(2s)
  expect place(tab) == ("0.50", 7) and tab.is_visible("Play")
}
