import test_tabs { BrowserTab, css, open_tab, wait }
import ./reading { in_result }

with test_tabs

fn open_lesson(title: Str) -> BrowserTab {
  tab = open_tab("/")
  tab.click(css(".lessons strong", text: title))
  tab
}

test "each lesson shows what its card says" {
  (title, row, limits) = each(
    ("An empty detector", "accepts 1 to 6.", "0.00 ≤ μ ≤ 2.43"),
    ("Fewer than expected", "accepts 0 to 6.", "0.00 to 0.95 on this grid"),
    ("A limit lifts off zero", "accepts 0 to 2.", "0.25 to 6.25 on this grid"),
    ("The grid runs out", "accepts 9 to 21.", "2.75 to at least 12.00"),
    ("A gap in the slice", "accepts 1 to 6.", "0.00 to 1.15 on this grid"),
  )
  tab = open_lesson(title)
  expect tab.has_text(css("#narration"), row)
  expect tab.texts(css("#limits")) == [limits]
}

test "the empty detector's card tells its result from the number that papers quote" {
  tab = open_lesson("An empty detector")
  expect tab.has_text(css(".lessons"), "2.43, the last row that accepts zero")
  expect tab.has_text(css(".lessons"), "2.44, the first that doesn’t")
  expect tab.texts(css("#row-title")) == ["Fill the row for μ = 2.44"]
  expect tab.has_text(css("#narration"), "accepts 1 to")
  tab.click("Previous row")
  expect tab.texts(css("#row-title")) == ["Fill the row for μ = 2.43"]
  expect tab.has_text(css("#narration"), "accepts 0 to")
}

test "the limit that lifted off zero comes down again in both ways" {
  tab = open_lesson("A limit lifts off zero")
  if each(true, false) { tab.click("95%") } else { tab.type("Slide the observation", "2") }
  expect tab.texts(css("#verdict")) == ["Provisional upper limit"]
}

test "the limit that the notes compare with the paper's holds on the finest grid" {
  tab = open_lesson("Fewer than expected")
  tab.click(in_result("Refine to 0.01"))
  expect tab.texts(css("#limits")) == ["0.00 ≤ μ ≤ 0.95"]
}

test "opening a lesson brings its belt into view" {
  tab = open_lesson("A gap in the slice")
  wait(1s)
  expect tab.bounding_box(css("#belt")).y >= 0.0
}
