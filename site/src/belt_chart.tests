import test_tabs { BrowserTab, css, open_tab }
import ./browsing { open_sliced }
import ./reading {
  belt_cells, conclusion_of, crowded_limits, least_count_gap, measure, opening_belt, overprinted,
}

with test_tabs

// How many rows above the foot of the opening belt's chart a `y` is.
fn rows_up(tab: BrowserTab, selector: Str, name: Str) -> F64 {
  opening_belt.rows - measure(tab, "#belt {selector}", name, opening_belt.rows)
}

test "the belt's labels are at the middles of their rows and columns" {
  tab = open_tab("/")
  expect tab.texts(css("#belt .value-tick")) == ["0", "2", "4", "6", "8", "10", "12"]
  expect tab.attribute(css("#belt .value-tick text", text: "4"), "y") == "66.327%"
  expect tab.attribute(css("#belt .count-tick", text: "10"), "x") == "45.652%"
}

test "the slice follows the observation, in words and on the chart" {
  tab = open_tab("/")
  tab.click("Finish and slice")
  tab.type("Slide the observation", "6")
  expect conclusion_of(tab) == ["0.25 to 8.25 on this grid", "Provisional two-sided"]
  expect belt_cells(tab, ".sliced") == [(6, 1, 33)]
  expect tab.texts(css("#belt .limit")) == ["0.25", "8.25"]
  expect rows_up(tab, ".span", "y1").is_near(33.5, 0.001)
  expect rows_up(tab, ".span", "y2").is_near(1.5, 0.001)
  expect measure(tab, "#belt line.observed", "x1", opening_belt.columns).is_near(6.5, 0.001)
}

test "a finished belt is drawn above the open row too, with a shadow as tall as the interval" {
  tab = open_sliced("observed=6")
  expect belt_cells(tab, ".stacked").filter(cell => cell.0 == 6) == [(6, 1, 33)]
  expect rows_up(tab, ".shadow", "y").is_near(33.5, 0.001)
  expect measure(tab, "#belt .shadow", "height", opening_belt.rows).is_near(32.0, 0.001)
}

test "an observation beyond the belt is still on the chart" {
  tab = open_tab("/?observed=30")

  // The counts now go from 0 to 31.
  expect measure(tab, "#belt line.observed", "x1", 32.0).is_near(30.5, 0.001)
}

test "at any width, the observation's label is inside its panel, and the counts stand apart" {
  set_time_limit(120s)
  tab = open_tab(each("/", "/?background=0&top=1", "/?background=20&confidence=cl68&top=50"))
  tab.resize(each(320, 430, 480, 560), 768)
  panel = tab.bounding_box(css(".panel:has(#belt)"))

  // From 10 up, each count makes the chart wider, until the belt is wider still.
  for observed in [0, 10, 11, 14, 22, 23, 29, 30] {
    tab.type("Slide the observation", "{observed}")
    label = tab.bounding_box(css("#belt text.observed"))
    expect panel.x + 4.0 <= label.x and label.x + label.width <= panel.x + panel.width - 4.0
    expect tab.texts(css("#belt .count-tick")).size >= 4
    expect least_count_gap(tab, "#belt") >= 6.0
  }
}

test "both limits of a short interval can be read on the chart" {
  tab = open_sliced("observed=21")
  expect tab.texts(css("#belt .limit")).join(" to ") == "11.00 to 12.00 ↑ incomplete"
  expect overprinted(tab, "#belt .limit") == []
}

test "the label of an interval that ends in a gap stands clear of the sliced column" {
  tab = open_sliced("background=2.5&observed=0&top=1&step=twentieth")
  expect tab.texts(css("#belt .limit")) == ["0.80 ↑ incomplete"]
  expect crowded_limits(tab) == []
}

test "the belt's labels are clear of one another, the slice and its line, wherever it's sliced" {
  set_time_limit(120s)
  tab = open_sliced(
    each(
      "",
      "background=0&confidence=cl68&top=50",
      "background=0&top=1",
      "background=0&confidence=cl68&top=1&step=whole",
      "background=0.75&confidence=cl68&top=2&step=twentieth",
      "background=0&confidence=cl68&top=3",
      "background=10&confidence=cl99&top=1",
    )
  )
  tab.resize(each(320, 1366), 768)
  for observed in 0..=30 {
    tab.type("Slide the observation", "{observed}")
    expect overprinted(tab, "#belt text") == []
    expect crowded_limits(tab) == []
    if tab.count(css("#belt .limit")) == 0 { continue }
    chart = tab.bounding_box(css("#belt"))
    for label in tab.bounding_boxes(css("#belt .limit")) {
      expect chart.x <= label.x and label.x + label.width <= chart.x + chart.width
    }
  }
}
