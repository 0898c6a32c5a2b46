import test_tabs { open_tab }
import ./reading { overprinted }

with test_tabs

test "no label of the belt covers another, wherever it's sliced" {
  set_time_limit(120s)
  tab = open_tab(each("/", "/?background=0&confidence=cl68&top=50", "/?background=0&top=1"))
  tab.resize(each(320, 1366), 768)
  tab.press("s")
  for observed in 0..=30 {
    tab.type("Slide the observation", "{observed}")
    expect overprinted(tab, "#belt text") == []
  }
}

test "no label of a row's charts covers another, however wide the row" {
  set_time_limit(120s)
  tab = open_tab("/?background=0&confidence=cl99&top=50&step=whole")
  tab.resize(each(320, 660, 970, 1366), 768)
  tab.click("Start over")
  for _ in 0..=50 {
    tab.press("shift+up")
    expect overprinted(tab, "#probabilities text, #ratios text") == []
  }
}
