import test_tabs { css, open_tab, wait }
import ./browsing { in_result, lesson_card, open_lesson }

with test_tabs

test "each lesson shows what its card says" {
  (title, row, limits) = each(
    ("An empty detector", "accepts 1 to 6.", "0.00 ≤ μ ≤ 2.43"),
    ("Fewer than expected", "accepts 0 to 6.", "0.00 to 0.95 on this grid"),
    ("A limit lifts off zero", "accepts 0 to 2.", "0.11 ≤ μ ≤ 6.42"),
    ("The grid runs out", "accepts 9 to 21.", "2.75 to at least 12.00"),
    ("A gap in the slice", "accepts 1 to 6.", "0.00 to 1.15 on this grid"),
    ("A lucky limit", "accepts 0 to 8.", "0.00 ≤ μ ≤ 0.85"),
  )
  tab = open_lesson(title)
  expect tab.has_text(css("#narration"), row)
  expect tab.texts(css("#limits")) == [limits]
}

test "the empty detector's card tells its result from the number that papers quote" {
  tab = open_lesson("An empty detector")
  expect tab.has_text(css(".lessons"), "2.43, the last row that accepts zero")
  expect tab.has_text(css(".lessons"), "2.44, the first that doesn’t")
  expect tab.texts(css("#row-title")) == ["Fill the row for μ = 2.44"]
  expect tab.has_text(css("#narration"), "accepts 1 to")
  tab.click("Previous row")
  expect tab.texts(css("#row-title")) == ["Fill the row for μ = 2.43"]
  expect tab.has_text(css("#narration"), "accepts 0 to")
}

test "the limit that lifted off zero comes down again in both ways" {
  tab = open_lesson("A limit lifts off zero")
  expect tab.texts(css("#verdict")) == ["Two-sided, 90% CL"]
  level = each("95%", "90%")
  if level == "95%" { tab.click("95%") } else { tab.type("Slide the observation", "2") }
  expect tab.texts(css("#verdict")) == ["Upper limit, {level} CL"]
}

test "the limit that the notes compare with the paper's holds on the finest grid" {
  tab = open_lesson("Fewer than expected")
  tab.click(in_result("Refine to 0.01"))
  expect tab.texts(css("#limits")) == ["0.00 ≤ μ ≤ 0.95"]
}

test "opening a lesson brings its belt into view" {
  tab = open_lesson("A gap in the slice")
  wait(1s)
  expect tab.bounding_box(css("#belt")).y >= 0.0
}

test "the lucky limit is far tighter than its detector's sensitivity" {
  tab = open_lesson("A lucky limit")
  expect tab.texts(css("#forecast .figure, #forecast .badge, #placing")) == [
    "4.59",
    "2.32 to 7.46",
    "1.33 to 9.99",
    "4.80",
    "Expected, 90% CL",
    "Your count is below the 95% band. A tight limit here is luck, not a better detector.",
  ]
  expect tab.value("Signals up to") == "17" and not tab.is_visible(css("#warning"))
  expect tab.has_text(css(".lessons"), "a limit of 0.85, which beats a quiet one’s 2.43")
  expect tab.has_text(css(".lessons"), "its sensitivity is 4.80, and the quiet one’s is 2.43")
}

// The panels above it change height as the lesson opens.
test "the lucky limit brings the expected limit into view, clear of the steps" {
  tab = open_tab("/?background=20&observed=0&confidence=cl99")
  (width, height) = each((320, 640), (1366, 768))
  tab.resize(width, height)
  if each(true, false) { tab.press("s") }
  tab.click(lesson_card("A lucky limit"))
  wait(1s)
  (steps, panel) = (tab.bounding_box(css(".controls")), tab.bounding_box(css("#forecast")))
  expect steps.y + steps.height <= panel.y <= 100.0
  placing = tab.bounding_box(css("#placing"))
  expect placing.y + placing.height <= F64(height)
}

test "a lesson takes the exposure away, even one that's still being typed" {
  tab = open_tab("/?exposure=2.5")
  if each(true, false) { tab.type("Exposure", "7") }
  tab.click(lesson_card("The grid runs out"))
  wait(1s)
  expect tab.value("Exposure") == "" and not tab.address().contains("exposure")
}
