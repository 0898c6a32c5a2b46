// What fits a laptop's window, and what fits a phone. Each chart's labels are tested beside it.
import test_tabs { BrowserTab, css, open_tab, wait }
import ./browsing { in_forecast, open_sliced }
import ./reading { conclusion_of, encloses, overprinted, warning_of }

with test_tabs

// The last is the tallest result, which is provisional and has a gap and a warning.
test "on a laptop, the result and its rate are on the first screen, clear of the steps" {
  query = each("top=20&step=hundredth", "observed=10", "background=5.5&observed=0&step=twentieth")
  tab = open_sliced("{query}&exposure=1.5")
  tab.resize(1366, 768)
  (result, steps) = (tab.bounding_box(css("#result")), tab.bounding_box(css(".controls")))
  expect tab.bounding_box(css("h1")).y >= 0.0
  expect result.y + result.height <= steps.y and steps.y + steps.height <= 768.0
  expect encloses(result, tab.bounding_box(css("#rates")))
}

// Those of the interval, its rate and the warning that are below the window or under the steps.
fn out_of_view(tab: BrowserTab, window_height: Int) -> List<Str> {
  steps = tab.bounding_box(css(".controls"))
  expect tab.bounding_box(css("h1")).y >= 0.0 and steps.y + steps.height <= F64(window_height)
  ["#limits", "#rates", "#warning"].filter(part => {
    box = tab.bounding_box(css(part))
    box.y + box.height > steps.y
  })
}

test "in a short window, the interval, its rate and the whole warning are clear of the steps" {
  (query, limits, rates, chance) = each(
    (
      "background=10&observed=2&step=hundredth&exposure=2",
      "0.00 ≤ μ ≤ 1.14",
      "0 ≤ rate ≤ 0.570 events per tonne-year",
      "0.276%",
    ),
    (
      "background=5.5&observed=0&step=twentieth&exposure=1.5",
      "0.00 to 0.85 on this grid",
      "0 to 0.567 events per tonne-year on this grid",
      "0.408%",
    ),
  )
  (width, height) = each((1366, 657), (1280, 720))
  tab = open_tab("/?{query}")
  tab.resize(width, height)
  tab.click("Finish and slice")
  expect tab.texts(css("#limits, #rates, #warning")) == [limits, rates, warning_of(chance)]
  expect out_of_view(tab, height) == []
}

// These are final, provisional and incomplete, with long and short explanations and figures.
test "any result with a warning is clear of the steps, in a laptop's windows from the shortest up" {
  set_time_limit(120s)
  query = each(
    "background=20&observed=0&step=hundredth&top=3&exposure=1000",
    "background=20&observed=9&step=twentieth&confidence=cl68&exposure=0.001",
    "background=10&observed=2&confidence=cl99&top=1&exposure=1000",
    "background=5.5&observed=0&step=twentieth&top=1&exposure=1000",
    "background=10&observed=2&step=hundredth&top=2&exposure=2",
  )
  tab = open_sliced(query)
  for width in [1280, 1366, 1920] {
    for height in [657, 690, 720, 768, 769, 800, 950] {
      tab.resize(width, height)
      expect out_of_view(tab, height) == []
      expect overprinted(tab, "#belt text") == []
    }
  }
}

test "the page fits a phone" {
  tab = open_sliced()
  tab.resize(360, 740)
  expect tab.is_visible(css("#limits")) and not tab.overflows_horizontally(css("html"))
}

test "an incomplete result has the warning too, and a phone shows all of it" {
  tab = open_sliced("background=10&observed=2&confidence=cl99&top=1")
  tab.resize(each(320, 390), 640)
  expect conclusion_of(tab) == ["0.00 to at least 1.00", "Incomplete, 99% CL", warning_of("0.276%")]
  expect not tab.overflows_horizontally(css("html, #result, #result > *"))
  for part in tab.bounding_boxes(css("#result > *")) {
    expect encloses(tab.bounding_box(css("#result")), part)
  }

  // The steps float over the page, so the result has to scroll clear of them.
  tab.scroll_by(css("h1"), 0.0, tab.bounding_box(css("#result")).y - 100.0)
  wait(1s)
  result = tab.bounding_box(css("#result"))
  expect 0.0 <= result.y and result.y + result.height <= tab.bounding_box(css(".controls")).y
}

test "each rate is under its figure and inside its panel, on a phone too" {
  query = each("background=0&observed=0&top=6&step=hundredth", "observed=6", "observed=10")
  tab = open_sliced("{query}&exposure=1000")
  tab.resize(each(320, 1366), 768)
  expect not tab.overflows_horizontally(css("html, #result, #rates, #forecast dl, .rate"))
  for (panel, figure, line) in [
    ("#result", "#limits", "#rates"),
    ("#forecast", "#forecast dl > :last-child .figure", "#forecast .rate"),
  ] {
    (over, under) = (tab.bounding_box(css(figure)), tab.bounding_box(css(line)))
    expect encloses(tab.bounding_box(css(panel)), under)
    expect 0.0 <= (under.y - over.y - over.height).round() <= 8.0
  }
}

test "on a phone, finishing the belt from the panel doesn't push the figures off the screen" {
  tab = open_tab("/")
  tab.resize(320, 700)
  tab.scroll_by(css("h1"), 0.0, tab.bounding_box(css("#forecast")).y - 380.0)
  wait(1s)
  tab.click(in_forecast("Finish the belt"))
  wait(1s)
  figures = tab.bounding_box(css("#forecast dl"))
  expect 0.0 <= figures.y and figures.y + figures.height <= 700.0
}
