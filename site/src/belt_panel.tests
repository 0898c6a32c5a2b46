import test_tabs { css, open_tab }
import ./browsing { enter, in_result, open_sliced }
import ./reading { BeltSize, belt_cells, conclusion_of, warning_of }
import ./setup { Confidence, Step }

with test_tabs

test "slicing finishes the belt and gives an upper limit, which a finer grid sharpens" {
  tab = open_tab("/")
  expect conclusion_of(tab).is_empty()
  tab.click("Finish and slice")
  expect tab.texts(css("#stacked")) == ["49 of 49 rows"]
  expect conclusion_of(tab) == ["0.00 to 5.50 on this grid", "Provisional upper limit"]
  tab.click(in_result("Refine to 0.01"))
  expect conclusion_of(tab) == ["0.00 ≤ μ ≤ 5.59", "Upper limit, 90% CL"]
  tab.click("Start over")
  expect conclusion_of(tab).is_empty() and tab.count(css("#belt .slice")) == 0
}

test "an interval at the grid's edge is incomplete until the grid is extended" {
  tab = open_tab("/")
  enter(tab, "Events observed", "10")
  tab.click("Finish and slice")
  expect conclusion_of(tab) == ["2.75 to at least 12.00", "Incomplete, 90% CL"]
  expect tab.texts(css("#belt .limit")) == ["2.75", "12.00 ↑ incomplete"]
  tab.click(in_result("Extend the grid"))
  expect conclusion_of(tab) == ["2.75 to 13.50 on this grid", "Provisional two-sided"]
  expect tab.value("Signals up to") == "15"
}

test "a count that misses the belt is incomplete until the grid is extended" {
  tab = open_tab("/")
  enter(tab, "Events observed", "10")
  enter(tab, "Signals up to", "2")
  tab.click("Slice the belt")
  expect conclusion_of(tab) == ["No interval yet", "Incomplete, 90% CL"]
  tab.click(in_result("Extend the grid"))
  expect conclusion_of(tab) == ["2.75 to 13.50 on this grid", "Provisional two-sided"]
}

test "a gap is drawn, spanned and explained, and a grid that ends in it is incomplete" {
  tab = open_tab("/")
  enter(tab, "Expected background", "2,5")
  enter(tab, "Events observed", "0")
  enter(tab, "Signals up to", "1")
  tab.type("In steps of", "0.05")
  tab.click("Slice the belt")
  expect conclusion_of(tab) == ["0.00 to at least 0.80", "Incomplete, 90% CL"]
  expect tab.has_text(css("#result"), "The grid ends in a gap")

  tab.click(in_result("Extend the grid"))
  expect conclusion_of(tab) == ["0.00 to 1.15 on this grid", "Provisional upper limit"]
  expect tab.has_text(css("#result"), "It spans a gap of 5 rows")
  expect belt_cells(tab, ".sliced", size: BeltSize { columns: 11.0, rows: 61.0 })
    == [(0, 0, 16), (0, 22, 23)]
}

test "the badge, the chart, the explanation and the offer all agree with each verdict" {
  (query, chart, explanation, is_complete) = each(
    ("observed=4", "5.50", "The row for no signal accepts 4 events", true),
    ("observed=6", "8.25", "The row for no signal doesn’t accept 6 events", true),
    ("observed=4&step=hundredth", "5.59", "The row for no signal accepts 4 events", true),
    ("observed=6&step=hundredth", "8.46", "The row for no signal doesn’t accept 6 events", true),
    ("observed=10", "12.00 ↑ incomplete", "The top row still accepts 10 events", false),
    ("observed=4&top=2", "2.00 ↑ incomplete", "The top row still accepts 4 events", false),
    ("background=2.5&observed=0&top=1&step=twentieth", "0.80 ↑ incomplete", "ends in a gap", false),
    ("observed=10&top=2", "", "None of these rows accepts 10 events", false),
  )
  tab = open_sliced(query)
  expect (tab.texts(css("#belt .limit")).last() else "") == chart
  expect tab.has_text(css(".explanation"), explanation)
  expect tab.has_text(css("#verdict"), "Incomplete") == not is_complete
  expect tab.is_visible(css("#verdict.warning")) == not is_complete
  expect tab.is_visible(in_result("Extend the grid")) == not is_complete
  is_final = is_complete and query.contains("step=hundredth")
  expect tab.has_text(css("#result"), "≤") == is_final
  expect tab.has_text(css("#result"), "Signals between the rows weren’t tested") == is_final
  expect tab.has_text(css("#result"), "refine before quoting") == (is_complete and not is_final)
  expect not tab.has_text(css("#result"), "It spans a gap")
}

test "one event, and a gap of one row, are written in the singular" {
  tab = open_tab("/?observed=1")
  expect tab.has_text(css("#result"), "You saw 1 event.")
  tab.click("Finish and slice")
  expect tab.has_text(
    css("#result"),
    "The row for no signal accepts 1 event, so the interval reaches zero.",
  )
  expect open_sliced("background=5.5&observed=0&step=twentieth")
    .has_text(css("#result"), "It spans a gap of 1 row without this count.")
}

test "a count far below the background isn't said to be explained by it" {
  tab = open_sliced("background=20&observed=0")
  expect tab.has_text(css(".explanation"), "The row for no signal accepts 0 events")
}

test "a coarse grid's interval isn't offered as a limit until it's refined" {
  tab = open_sliced("observed=0&step=whole")

  // No events have a chance of 4.97% here, so there's no warning.
  expect conclusion_of(tab) == ["0.00 to 0.00 on this grid", "Provisional upper limit"]
  tab.type("In steps of", "0.05")
  expect conclusion_of(tab) == ["0.00 to 0.95 on this grid", "Provisional upper limit"]
  tab.click(in_result("Refine to 0.01"))
  expect conclusion_of(tab) == ["0.00 ≤ μ ≤ 0.95", "Upper limit, 90% CL"]
}

test "refining makes a two-sided interval final" {
  tab = open_sliced("background=1&observed=3")
  expect conclusion_of(tab) == ["0.25 to 6.25 on this grid", "Provisional two-sided"]
  tab.click(in_result("Refine to 0.01"))
  expect conclusion_of(tab) == ["0.11 ≤ μ ≤ 6.42", "Two-sided, 90% CL"]
}

test "refining can show that a provisional interval's grid ends in a gap" {
  tab = open_sliced("background=2.5&observed=0&top=1")
  expect conclusion_of(tab) == ["0.00 to 0.75 on this grid", "Provisional upper limit"]
  tab.click(in_result("Refine to 0.01"))
  expect conclusion_of(tab) == ["0.00 to at least 0.84", "Incomplete, 90% CL"]
}

test "a result is fit to quote just when it's complete and in steps of 0.01" {
  (step, confidence) = (Step.all[each(0..6)], each(Confidence.cl68, :cl99))
  tab = open_sliced("background=0.5&top=14&step={step.name}&confidence={confidence.name}")

  // At either level, these give an upper limit, a two-sided interval, one cut off, and a miss.
  for (observed, is_complete) in [(0, true), (5, true), (14, false), (30, false)] {
    tab.type("Slide the observation", "{observed}")
    (is_final, is_provisional) =
      (is_complete and step == :hundredth, is_complete and step != :hundredth)
    expect tab.has_text(css("#result"), "≤") == is_final
    expect tab.has_text(css("#result"), " CL") == not is_provisional
    expect tab.has_text(css("#limits"), "on this grid") == is_provisional
    expect tab.has_text(css("#verdict"), "Provisional") == is_provisional
    expect tab.has_text(css("#verdict"), "Incomplete, {confidence.label} CL") == not is_complete
    expect tab.is_visible(css("#verdict.provisional")) == is_provisional
    expect tab.has_text(css("#result"), "holds only for the signals tested") == is_provisional
    expect tab.has_text(css("#result"), "refine before quoting") == is_provisional
    expect tab.is_visible(in_result("Refine to 0.01")) == is_provisional
  }
}

test "a count far below the background is warned of, once the belt is sliced" {
  tab = open_tab("/?background=20&observed=0&step=hundredth")
  expect conclusion_of(tab).is_empty()
  tab.press("s")
  expect conclusion_of(tab)
    == ["0.00 ≤ μ ≤ 0.83", "Upper limit, 90% CL", warning_of("0.000000206%")]
}

test "the warning follows the count, and goes by the chance of that many or fewer" {
  tab = open_sliced("background=10&observed=2")
  expect conclusion_of(tab)
    == ["0.00 to 0.75 on this grid", "Provisional upper limit", warning_of("0.276%")]

  // Exactly three has a chance of 0.756%, and three or fewer has 1.03%.
  enter(tab, "Events observed", "3")
  expect conclusion_of(tab) == ["0.00 to 0.75 on this grid", "Provisional upper limit"]
}

test "the warning follows the background" {
  tab = open_sliced("background=4.6&observed=0")
  expect conclusion_of(tab) == ["0.00 to 0.50 on this grid", "Provisional upper limit"]
  enter(tab, "Expected background", "4.61")
  expect conclusion_of(tab)
    == ["0.00 to 0.50 on this grid", "Provisional upper limit", warning_of("0.995%")]
}
