import test_tabs { css, open_tab }
import ./browsing { open_sliced }
import ./reading { least_count_gap }

with test_tabs

test "each chart of chances is labeled in round percentages, up to its tallest bar" {
  (background, row_labels, bars) =
    each(("0.5", "0% 20% 40% 60% 80%", 6), ("0", "0% 20% 40% 60% 80% 100%", 1))
  tab = open_sliced("background={background}")
  expect tab.texts(css("#probabilities .value-tick")).join(" ") == row_labels
  expect tab.texts(css("#chances .value-tick")) == ["0%", "50%", "100%"]
  expect tab.count(css("#chances rect")) == bars
}

test "on a small phone, the counts under the row's charts stand as clear as the belt's" {
  tab = open_tab("/")
  tab.resize(320, 768)
  for chart in ["#probabilities", "#ratios"] {
    expect least_count_gap(tab, chart) >= least_count_gap(tab, "#belt")
    expect tab.texts(css("{chart} .count-tick")).join(" ") == "0 3 6 9 12 15"
  }
}

// A chart is at its narrowest at 320 pixels, just past where it thins its counts, and just as it's
// put beside another.
test "the counts under every chart stand apart, for any row and at any width" {
  set_time_limit(120s)
  tab = open_tab("/?background={each(0, 20)}&confidence=cl99&top=50&step=whole")
  tab.resize(each(320, 417, 961), 768)
  tab.click("Start over")
  for _ in 0..=50 {
    tab.press("shift+up")
    for chart in ["#probabilities", "#ratios"] { expect least_count_gap(tab, chart) >= 6.0 }
  }

  for background in [1, 2, 3, 5, 8, 9, 20] {
    tab.type("Slide the background", "{background}")
    for chart in ["#belt", "#upper-ends", "#chances"] { expect least_count_gap(tab, chart) >= 6.0 }
  }
}
