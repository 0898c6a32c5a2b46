// The expected figures in the page tests were worked out separately, in 40-digit arithmetic.
import test_tabs { css, open_tab }
import ./browsing { enter, in_forecast, in_result }
import ./reading { belt_cells, conclusion_of }

with test_tabs

test "a row enters the belt count by count, and is stacked when it's full" {
  tab = open_tab("/")
  tab.click("Start over")
  expect tab.texts(css("#stacked")) == ["0 of 49 rows"]
  expect tab.is_disabled("Start over") and tab.is_disabled("Previous count")
  expect tab.is_disabled("Previous row")

  tab.click("Finish row")
  for _ in 0..2 { tab.click("Next row") }
  expect belt_cells(tab, ".open-row").map(cell => cell.0) == [4, 3, 2, 5, 1, 0, 6]
  for _ in 0..2 { tab.click("Next row") }
  for _ in 0..3 { tab.click("Next count") }
  expect tab.texts(css("#stacked")) == ["5 of 49 rows"]
  expect belt_cells(tab, ".open-row") == [(4, 5, 5), (5, 5, 5)]
  expect belt_cells(tab, ".stacked")
    == [(0, 0, 3), (1, 0, 4), (2, 0, 4), (3, 0, 4), (4, 0, 4), (5, 0, 4), (6, 1, 4), (7, 4, 4)]

  tab.click("Previous count")
  expect belt_cells(tab, ".open-row") == [(4, 5, 5)]
  tab.click("Previous row")
  expect belt_cells(tab, ".open-row").map(cell => cell.0) == [4, 5, 3, 2, 6, 1, 7]
}

test "the example in README.md runs as it's shown" {
  tab = open_tab("/")
  enter(tab, "Expected background", "1.5")
  enter(tab, "Events observed", "2")
  enter(tab, "Exposure", "2.5")
  tab.click("Finish and slice")
  expect conclusion_of(tab) == ["0.00 to 4.25 on this grid", "Provisional upper limit"]

  tab.click(in_result("Refine to 0.01"))
  result: List<Text> = [
    "0.00 ≤ μ ≤ 4.41",
    "0 ≤ rate ≤ 1.77 events per tonne-year",
    "Upper limit, 90% CL",
  ]
  expect tab.texts(css("#limits, #rates, #verdict, #warning")) == result

  sensitivity = css("#forecast dl > :last-child .figure, #forecast .badge")
  expect tab.texts(sensitivity) == ["at least 3.61", "Incomplete, 90% CL"]
  tab.click(in_forecast("Extend the grid"))
  expect tab.texts(sensitivity) == ["3.61", "Expected, 90% CL"]
  expect tab.texts(css("#limits, #rates, #verdict, #warning")) == result
}

test "the largest experiment works on the finest grid" {
  set_time_limit(120s)
  tab = open_tab("/")
  tab.type("Slide the background", "20")
  tab.type("Slide the observation", "30")
  tab.click("99%")
  enter(tab, "Signals up to", "50")
  tab.click("Finish and slice")
  expect tab.texts(css("#stacked")) == ["201 of 201 rows"]
  tab.click(in_result("Refine to 0.01"))
  expect tab.texts(css("#stacked")) == ["5001 of 5001 rows"]
  expect tab.texts(css("#limits")) == ["0.00 ≤ μ ≤ 26.83"]
  tab.click("Next row")
  expect tab.texts(css("#row-title")) == ["Fill the row for μ = 5.01"]
}

test "no run of clicks, keys and entries breaks the page" {
  set_time_limit(120s)
  tab = open_tab(
    each("/", "/?background=0&observed=0&top=1&step=whole", "/?background=20&observed=30")
  )
  tab.run_random_steps(80)
}
