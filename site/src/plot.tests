import test_tabs { css }
import ./browsing { open_sliced }

with test_tabs

test "each chart of chances is labeled in round percentages, up to its tallest bar" {
  (background, row_labels, bars) =
    each(("0.5", "0% 20% 40% 60% 80%", 6), ("0", "0% 20% 40% 60% 80% 100%", 1))
  tab = open_sliced("background={background}")
  expect tab.texts(css("#probabilities .value-tick")).join(" ") == row_labels
  expect tab.texts(css("#chances .value-tick")) == ["0%", "50%", "100%"]
  expect tab.count(css("#chances rect")) == bars
}
