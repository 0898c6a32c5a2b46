import test_tabs { css, open_tab }
import ./belt { Belt }
import ./browsing { enter, open_sliced, open_touch_tab }
import ./conclusion
import ./finding { Finding }

with test_tabs

test "a finished row follows the background and the confidence level" {
  tab = open_tab("/")
  tab.click("Finish row")
  enter(tab, "Expected background", "0.5")
  expect tab.texts(css("#held")) == ["The row holds 91.96%"]
  expect tab.value("Slide the background") == "0.5"

  tab.type("Slide the background", "3")
  tab.click("68.27%")
  expect tab.texts(css("#held")) == ["The row holds 69.68%"]
  tab.click("95%")
  expect tab.texts(css("#held")) == ["The row holds 96.89%"]
  expect tab.is_visible("needs 95%")
}

test "a new grid keeps the open row, or the nearest one below it" {
  tab = open_tab("/")
  tab.type("In steps of", "0.50")
  expect tab.texts(css("#row-title, #stacked")) == ["Fill the row for μ = 5.00", "10 of 25 rows"]
  enter(tab, "Signals up to", "2")
  expect tab.texts(css("#row-title, #stacked")) == ["Fill the row for μ = 2.00", "5 of 5 rows"]
}

test "an entry that makes no sense is explained, and changes nothing" {
  (field, text, advice) = each(
    ("Expected background", "-1", "Enter a number from 0 to 20"),
    ("Expected background", "20.5", "Enter a number from 0 to 20"),
    ("Expected background", "lots", "Enter a number from 0 to 20"),
    ("Expected background", "NaN", "Enter a number from 0 to 20"),
    ("Expected background", "", "Enter a number from 0 to 20"),
    ("Events observed", "2.5", "Enter a whole number from 0 to 30"),
    ("Events observed", "31", "Enter a whole number from 0 to 30"),
    ("Signals up to", "0", "Enter a whole number from 1 to 50"),
  )
  tab = open_tab("/")
  before = tab.value(field)
  tab.type(field, text)
  tab.press("tab")
  expect tab.screen().contains(advice)
  expect tab.value(field) == before
  expect tab.texts(css("#held, #stacked")) == ["The row holds 62.46%", "20 of 49 rows"]
}

test "an exposure that makes no sense is explained, and leaves the exposure as it was" {
  (tab, before) = (open_tab("/"), each("5", ""))
  enter(tab, "Exposure", before)
  expect not tab.screen().contains("Enter a number")
  enter(tab, "Exposure", each("0", "-1", "1000.001", "0.0005", "1.2345", "lots"))
  expect tab.screen().contains("from 0.001 to 1000 for the exposure, with at most three decimal")
  expect tab.value("Exposure") == before
}

test "an exposure keeps the student's place" {
  tab = open_tab("/")
  expect tab.value("Exposure") == ""
  tab.click("Next count")
  shown = css("#row-title, .meter b, #held, #narration, #stacked, #result")
  place = tab.texts(shown)
  for text in ["2", "1000", ""] {
    enter(tab, "Exposure", text)
    expect tab.value("Exposure") == text and tab.texts(shown) == place
  }
}

test "the longest exposure can be read in its field, on a phone too" {
  tab = open_tab("/?exposure=888.888")
  tab.resize(each(320, 1366), 768)
  expect not tab.overflows_horizontally(css("html, .setup, #exposure, #exposure-unit"))
}

// test/held_keys.mjs checks that the page keeps up.
test "while a key is held on the slider, each result belongs to the background that's shown" {
  tab = open_sliced("background=0&top=10")
  tab.focus("Slide the background")
  tab.key_down("right")
  for tenths in 2..=60 {
    tab.key_repeat("right")
    background = F64(tenths) / 10.0
    belt = Belt(background, :cl90, Grid { top: 10, step: :quarter })
    expect tab.value("Expected background") == "{background}"
    expect tab.value("Slide the background") == "{background}"
    expect tab.texts(css("#limits")) == [conclusion.limits(Finding(belt, 4))]
  }
}

test "a key that's held past the slider's end leaves it there, and one press takes it back" {
  set_time_limit(120s)
  tab = open_sliced("background=19.8&top=50&step=hundredth")
  tab.focus("Slide the background")
  tab.key_down("right")
  for _ in 0..3 { tab.key_repeat("right") }
  tab.key_up("right")
  expect tab.value("Expected background") == "20"
  expect tab.texts(css("#limits")) == ["0.00 ≤ μ ≤ 0.98"]
  tab.press("left")
  expect tab.value("Expected background") == "19.9"
}

test "on a phone, a background can be read in full, whether it's typed or from the address" {
  set_time_limit(120s)
  tab = open_touch_tab("/", each(320, 390, 430))
  for background in ["0.005", "12.25", "19.875"] {
    enter(tab, "Expected background", background)
    expect not tab.overflows_horizontally(css("#background"))
    tab.visit("/?background={background}")
    expect tab.value("Expected background") == background
    expect not tab.overflows_horizontally(css("#background"))
  }
}

// The digits are all as wide as each other.
test "every field has room for its longest entry, at any width, with a finger or a mouse" {
  set_time_limit(120s)
  address = "/?background=18.888&observed=28&exposure=888.888&top=48&step=half"
  tab = if each(true, false) { open_touch_tab(address, 320) } else { open_tab(address) }
  for width in [320, 360, 390, 430, 640, 641, 960, 1366] {
    tab.resize(width, 800)
    expect not tab.overflows_horizontally(css("html, .setup, .setup :is(input, select)"))
    expect tab.bounding_boxes(css("input[type=range]")).all(slider => slider.width >= 60.0)
  }
}
