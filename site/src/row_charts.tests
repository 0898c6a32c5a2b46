import test_tabs { css, open_tab }
import ./reading { measure, overprinted, struck_ranks }

with test_tabs

test "the charts draw each count's probabilities, ratio and rank" {
  tab = open_tab("/")
  expect tab.texts(css("#probabilities .value-tick")).last() == "25%"

  // The newest count is 6, on an axis from 0 to 15.
  expect measure(tab, "#probabilities .newest .trial", "height", 25.0).is_near(12.214, 0.001)
  expect measure(tab, "#probabilities .newest .best", "height", 25.0).is_near(16.062, 0.001)
  expect measure(tab, "#probabilities .newest .trial", "x", 16.0).floor() == 6.0
  expect measure(tab, "#ratios .newest circle", "cx", 16.0).is_near(6.5, 0.001)
  expect measure(tab, "#ratios .newest circle", "cy", 1.0).is_near(1.0 - 0.7604, 0.0001)
  expect measure(tab, "#ratios .waterline", "y1", 1.0).is_near(1.0 - 0.7604, 0.0001)
  expect tab.texts(css("#ratios .rank")).join(" ") == "12 9 7 5 3 1 2 4 6 8 10 11 13"
  expect tab.texts(css("#ratios .admitted .rank")).join(" ") == "5 3 1 2 4"
}

test "no label of a row's charts covers another, however wide the row" {
  set_time_limit(120s)
  tab = open_tab("/?background=0&confidence=cl99&top=50&step=whole")
  tab.resize(each(320, 660, 970, 1366), 768)
  tab.click("Start over")
  for _ in 0..=50 {
    tab.press("shift+up")
    expect overprinted(tab, "#probabilities text, #ratios text") == []
  }
}

test "on a phone, the dashed line doesn't strike through the ranks that just missed the row" {
  tab = open_tab("/")
  tab.resize(390, 800)
  tab.click("Finish row")
  expect struck_ranks(tab) == []
}

test "the dashed line strikes through no rank, at any step of a narrow or a wide row" {
  set_time_limit(120s)
  tab = open_tab(
    each("/", "/?background=0&top=1&step=twentieth", "/?background=10&confidence=cl99")
  )
  (width, height) = each((320, 640), (1366, 1000))
  tab.resize(width, height)

  // That's far enough to finish the open row, and go right through the next.
  for _ in 0..36 {
    tab.click("Next count")
    if tab.is_visible(css("#ratios .newest")) { expect struck_ranks(tab) == [] }
  }
}
