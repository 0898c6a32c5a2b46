import test_tabs { css, open_tab }
import ./reading { least_count_gap }

with test_tabs

test "only a narrow belt leaves out every other count" {
  (width, labels) =
    each((320, "0 4 8 12 16 20 24 28"), (1366, "0 2 4 6 8 10 12 14 16 18 20 22 24 26 28 30"))
  tab = open_tab("/?observed=30")
  tab.resize(width, 768)
  expect tab.texts(css("#belt .count-tick")).join(" ") == labels
}

test "on a small phone, the counts under the row's charts stand as clear as the belt's" {
  tab = open_tab("/")
  tab.resize(320, 768)
  for chart in ["#probabilities", "#ratios"] {
    expect least_count_gap(tab, chart) >= least_count_gap(tab, "#belt")
    expect tab.texts(css("{chart} .count-tick")).join(" ") == "0 3 6 9 12 15"
  }
}

// A chart is at its narrowest at 320 pixels, just past where it thins its counts, and just as it's
// put beside another.
test "the counts under every chart stand apart, for any row and at any width" {
  set_time_limit(120s)
  tab = open_tab("/?background={each(0, 20)}&confidence=cl99&top=50&step=whole")
  tab.resize(each(320, 417, 961), 768)
  tab.click("Start over")
  for _ in 0..=50 {
    tab.press("shift+up")
    for chart in ["#probabilities", "#ratios"] { expect least_count_gap(tab, chart) >= 6.0 }
  }

  for background in [1, 2, 3, 5, 8, 9, 20] {
    tab.type("Slide the background", "{background}")
    for chart in ["#belt", "#upper-ends", "#chances"] { expect least_count_gap(tab, chart) >= 6.0 }
  }
}
