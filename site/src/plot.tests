import test_tabs { css, open_tab }
import ./browsing { open_sliced }
import ./reading { crowded_limits, least_count_gap, overprinted, struck_ranks }

with test_tabs

test "the belt's labels are clear of one another, the slice and its line, wherever it's sliced" {
  set_time_limit(120s)
  tab = open_sliced(
    each(
      "",
      "background=0&confidence=cl68&top=50",
      "background=0&top=1",
      "background=0&confidence=cl68&top=1&step=whole",
      "background=0.75&confidence=cl68&top=2&step=twentieth",
      "background=0&confidence=cl68&top=3",
      "background=10&confidence=cl99&top=1",
    )
  )
  tab.resize(each(320, 1366), 768)
  for observed in 0..=30 {
    tab.type("Slide the observation", "{observed}")
    expect overprinted(tab, "#belt text") == []
    expect crowded_limits(tab) == []
    if tab.count(css("#belt .limit")) == 0 { continue }
    chart = tab.bounding_box(css("#belt"))
    for label in tab.bounding_boxes(css("#belt .limit")) {
      expect chart.x <= label.x and label.x + label.width <= chart.x + chart.width
    }
  }
}

test "no label of a row's charts covers another, however wide the row" {
  set_time_limit(120s)
  tab = open_tab("/?background=0&confidence=cl99&top=50&step=whole")
  tab.resize(each(320, 660, 970, 1366), 768)
  tab.click("Start over")
  for _ in 0..=50 {
    tab.press("shift+up")
    expect overprinted(tab, "#probabilities text, #ratios text") == []
  }
}

test "the dashed line strikes through no rank, at any step of a narrow or a wide row" {
  set_time_limit(120s)
  tab = open_tab(
    each("/", "/?background=0&top=1&step=twentieth", "/?background=10&confidence=cl99")
  )
  (width, height) = each((320, 640), (1366, 1000))
  tab.resize(width, height)

  // That's far enough to finish the open row, and go right through the next.
  for _ in 0..36 {
    tab.click("Next count")
    if tab.is_visible(css("#ratios .newest")) { expect struck_ranks(tab) == [] }
  }
}

test "on a small phone, the counts under the row's charts stand as clear as the belt's" {
  tab = open_tab("/")
  tab.resize(320, 768)
  for chart in ["#probabilities", "#ratios"] {
    expect least_count_gap(tab, chart) >= least_count_gap(tab, "#belt")
    expect tab.texts(css("{chart} .count-tick")).join(" ") == "0 3 6 9 12 15"
  }
}

// A chart is at its narrowest at 320 pixels, just past where it thins its counts, and just as it's
// put beside another.
test "the counts under every chart stand apart, for any row and at any width" {
  set_time_limit(120s)
  tab = open_tab("/?background={each(0, 20)}&confidence=cl99&top=50&step=whole")
  tab.resize(each(320, 417, 961), 768)
  tab.click("Start over")
  for _ in 0..=50 {
    tab.press("shift+up")
    for chart in ["#probabilities", "#ratios"] { expect least_count_gap(tab, chart) >= 6.0 }
  }

  for background in [1, 2, 3, 5, 8, 9, 20] {
    tab.type("Slide the background", "{background}")
    for chart in ["#belt", "#upper-ends", "#chances"] { expect least_count_gap(tab, chart) >= 6.0 }
  }
}
