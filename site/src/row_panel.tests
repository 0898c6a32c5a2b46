import test_tabs { BoundingBox, css, open_tab, wait }
import ./reading { measure }

with test_tabs

test "the last counts of a row enter by ratio, and are talked through" {
  tab = open_tab("/")
  expect tab.texts(css("#row-title")) == ["Fill the row for μ = 5.00"]
  expect tab.texts(css("#held")) == ["The row holds 62.46%"]

  // Five is more probable than eleven, but has a lower ratio.
  tab.click("Next count")
  expect tab.texts(css("#narration strong")) == ["n = 11 enters, with rank 6."]
  expect tab.has_text(
    css("#narration"),
    "of 7.21%, and its best signal, 8.00, gives 11.93%. So R = 0.605.",
  )

  for _ in 0..3 { tab.click("Next count") }
  expect tab.texts(css("#held")) == ["The row holds 89.38%"]
  expect tab.has_text(css("#narration"), "The row is still short of 90%.")

  tab.click("Next count")
  expect tab.texts(css("#held")) == ["The row holds 92.34%"]
  expect tab.texts(css("#narration strong")) == ["n = 13 fills the row, which accepts 4 to 13."]
  expect tab.texts(css(".meter span")) == ["8", "9", "7", "10", "6", "11", "5", "12", "4", "13"]

  tab.click("Next count")
  expect tab.texts(css("#held")) == ["The row holds 0.00%"]
  expect tab.texts(css("#narration strong")) == ["Suppose that the signal is 5.25."]
}

test "the tie in the first row is explained" {
  tab = open_tab("/")
  tab.click("Start over")
  tab.click("Next count")
  expect tab.texts(css("#narration strong")) == ["n = 0 enters, with rank 1."]
  expect tab.has_text(css("#narration"), "So R = 1. Ties go to the lower count.")
}

test "the meter is to scale" {
  tab = open_tab("/")
  expect tab.attribute(css(".meter span", text: "6"), "style")?.contains("width: 12.214%") == true
  expect tab.attribute(css(".meter .{each("over", "under")}"), "style")?.contains("left: 90%")
    == true
}

// In the first, the target falls on the label of 13.
test "the meter's target mark stands clear of every count's label, and of the words above it" {
  tab = open_tab(each("/", "/?confidence=cl68", "/?background=0&confidence=cl99&top=1"))
  tab.resize(each(320, 1366), 768)
  tab.click("Finish row")
  wait(1s)
  for mark in tab.bounding_boxes(css(".meter i")) {
    margin = BoundingBox { ..mark, y: mark.y - 2.0, height: mark.height + 4.0 }
    expect not tab.bounding_boxes(css(".meter b")).any(label => label.overlaps(margin))
    expect not tab.bounding_boxes(css(".meter-title > *")).any(words => words.overlaps(mark))
  }
}

test "the words and the outlines follow the student's background and confidence level" {
  tab = open_tab("/?background=0.5&confidence=cl95")

  // The newest count is 8, and the outline at zero takes the axis up to 80%.
  expect measure(tab, "#probabilities .newest .trial", "height", 80.0).is_near(8.487, 0.001)
  expect measure(tab, "#probabilities :nth-child(1 of .marks) .best", "height", 80.0)
    .is_near(60.653, 0.001)
  expect tab.has_text(css("#narration"), "The row is still short of 95%.")
  for _ in 0..5 { tab.click("Previous count") }
  expect tab.has_text(css("#narration"), "with a background of 0.5?")
}

test "a rare count that enters isn't said to have no chance" {
  tab = open_tab("/?background=10")
  tab.click("Start over")
  tab.click("Finish row")
  for _ in 0..14 { tab.click("Next count") }
  expect tab.texts(css("#narration strong")) == ["n = 0 enters, with rank 13."]

  // These are e^−10.25 and e^−10.
  expect tab.has_text(
    css("#narration"),
    "of 0.00353%, and its best signal, 0.00, gives 0.00453%. So R = 0.779.",
  )
}
