import test_tabs { BrowserTab, css, open_tab }
import ./browsing { enter, in_forecast, in_result, open_sliced }

with test_tabs

const opening: List<Text> = [
  "4.25", "1.75 to 6.75", "0.75 to 9.50", "at least 4.28", "Incomplete, 90% CL",
]

const refined: List<Text> = ["4.42", "1.87 to 6.98", "0.95 to 9.53", "4.40", "Expected, 90% CL"]

const inside = "Your count is inside the 68% band."
const luck = "A tight limit here is luck, not a better detector."

// The median, the two bands, the sensitivity and the badge.
fn figures_of(tab: BrowserTab) -> List<Text> {
  tab.texts(css("#forecast .figure, #forecast .badge"))
}

fn result_of(tab: BrowserTab) -> List<Text> { tab.texts(css("#limits, #verdict")) }

fn placing_of(tab: BrowserTab) -> Text? { tab.texts(css("#placing")).first() }

test "the figures wait for a finished belt, need no slice, and go when it's started over" {
  tab = open_tab("/")
  tab.click("Finish row")
  for _ in 20..48 {
    expect figures_of(tab).is_empty()
    tab.click("Next row")
  }

  expect figures_of(tab) == opening and result_of(tab).is_empty() and placing_of(tab) is none
  expect tab.texts(css("#forecast dt")) == ["Median", "68% band", "95% band", "Sensitivity"]
  expect tab.texts(css("#forecast .note")) == [
    "The upper end for a count of 3.",
    "For counts from 1 to 5.",
    "For counts from 0 to 7.",
    "The average by chance, through a count of 11. This is the figure for comparing detectors.",
  ]

  tab.click("Slice the belt")
  expect figures_of(tab) == opening and placing_of(tab) == inside
  expect result_of(tab) == ["0.00 to 5.50 on this grid", "Provisional upper limit"]
  tab.click("Start over")
  expect figures_of(tab).is_empty() and placing_of(tab) is none
  tab.click(in_forecast("Finish the belt"))
  expect figures_of(tab) == opening
}

test "the panel's buttons complete the figures, and then make them final" {
  tab = open_sliced()
  tab.click(in_forecast("Extend the grid"))
  expect figures_of(tab) == ["4.25", "1.75 to 6.75", "0.75 to 9.50", "4.28", "Provisional"]
  expect tab.value("In steps of") == "quarter"
  tab.click(in_forecast("Refine to 0.01"))
  expect figures_of(tab) == refined and tab.count(css("#forecast button")) == 0
  expect result_of(tab) == ["0.00 ≤ μ ≤ 5.59", "Upper limit, 90% CL"]
}

test "both buttons keep the student's place, partway through a row of an unsliced belt" {
  tab = open_tab("/?top=5&step=whole")
  for _ in 0..4 { tab.press("shift+up") }
  tab.click("Previous row")
  for _ in 0..2 { tab.click("Previous count") }
  place = tab.texts(css("#row-title, #held, #narration"))
  for label in ["Extend the grid", "Refine to 0.01"] {
    tab.click(in_forecast(label))
    expect tab.texts(css("#row-title, #held, #narration")) == place and result_of(tab).is_empty()
  }

  expect figures_of(tab) == refined
}

test "each Extend the grid goes by its own counts" {
  tab = open_sliced("top=2")
  tab.click(in_result("Extend the grid"))
  expect tab.value("Signals up to") == "7" and figures_of(tab).last() == "Incomplete, 90% CL"
  enter(tab, "Events observed", "30")
  tab.click(in_forecast("Extend the grid"))
  expect tab.value("Signals up to") == "16" and figures_of(tab).last() == "Provisional"
  expect result_of(tab) == ["No interval yet", "Incomplete, 90% CL"]
}

test "the figures follow the confidence level, and neither the count nor the open row" {
  tab = open_sliced("top=20&step=hundredth")
  for observed in [0, 7, 30] {
    tab.type("Slide the observation", "{observed}")
    tab.click("Previous row")
    tab.click("Previous count")
    expect figures_of(tab) == refined
  }

  tab.click("95%")
  expect figures_of(tab) == ["5.25", "2.62 to 8.25", "1.62 to 10.81", "5.35", "Expected, 95% CL"]
}

test "with no background, every figure is the limit for no events" {
  expect figures_of(open_sliced("background=0&top=6&step=hundredth"))
    == ["2.43", "2.43 to 2.43", "2.43 to 2.43", "2.43", "Expected, 90% CL"]
}

test "the student's count is placed among the bands' counts, ends included" {
  tab = open_sliced("top=20&step=hundredth")
  for (observed, sentence) in [
    (0, "Your count is below the 68% band. {luck}"),
    (1, "{inside}"),
    (5, "{inside}"),
    (6, "Your count is above the 68% band."),
    (7, "Your count is above the 68% band."),
    (8, "Your count is above the 95% band."),
    (12, "Your count is above the 95% band."),
  ] {
    tab.type("Slide the observation", "{observed}")
    expect placing_of(tab) == sentence and figures_of(tab) == refined
  }
}

test "with no background, a single event is above both bands" {
  tab = open_sliced("background=0&observed=0&top=6&step=hundredth")
  expect placing_of(tab) == inside
  tab.type("Slide the observation", "1")
  expect placing_of(tab) == "Your count is above the 95% band."
}

test "a count is placed by itself, even where a short grid gives it a band's upper end" {
  expect placing_of(open_sliced("top=1&observed=8")) == "Your count is above the 95% band."
}

test "a short grid shows through in just the figures that it cuts off" {
  (query, figures) = each(
    ("top=8", ["4.25", "1.75 to 6.75", "0.75 to at least 8.00", "at least 4.19"]),
    ("top=1", ["at least 1.00", "at least 1.00", "0.75 to at least 1.00", "at least 0.98"]),
    (
      "background=2.5&top=1&step=twentieth",
      ["at least 1.00", "at least 1.00", "at least 0.80", "at least 0.98"],
    ),
  )
  tab = open_sliced(query)
  expect figures_of(tab).join("; ") == "{figures.join("; ")}; Incomplete, 90% CL"
  expect tab.is_visible(css("#forecast .badge.warning"))
  tab.click(in_forecast("Extend the grid"))
  expect not tab.has_text(css("#forecast"), "at least")
  expect tab.is_visible(css("#forecast .badge.provisional"))
}

test "the largest background has its figures, on the tallest and finest grid" {
  set_time_limit(120s)
  tab = open_sliced("background=20&observed=0&confidence=cl99&top=50&step=hundredth")
  expect figures_of(tab) == ["14.32", "9.30 to 19.33", "5.96 to 25.36", "14.43", "Expected, 99% CL"]
  expect tab.has_text(css("#forecast"), "through a count of 39.")
  expect result_of(tab)[0] == "0.00 ≤ μ ≤ 2.80" and tab.is_visible(css("#warning"))
  expect placing_of(tab) == "Your count is below the 95% band. {luck}"
  expect not tab.has_text(css("#forecast"), "≤")
}
