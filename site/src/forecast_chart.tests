import test_tabs { BrowserTab, css, open_tab }
import ./browsing { open_sliced }
import ./reading { encloses, measure, overprinted, whole }

with test_tabs

// What a `y` or a `height` comes to in hundredths of an event, on an axis whose last tick is `top`.
fn hundredths(tab: BrowserTab, selector: Str, name: Str, top: F64) -> Int {
  span = top * 112.0
  length = measure(tab, "#upper-ends {selector}", name, span)
  whole(if name == "height" { length } else { span - length })
}

fn ends_of(tab: BrowserTab, top: F64) -> List<Int> {
  List.filled_by(tab.count(css("#upper-ends .mark")), at => {
    hundredths(tab, ":nth-child({at + 1} of .mark)", "y", top)
  })
}

fn shading_of(tab: BrowserTab, band: Band, top: F64) -> (Int, Int) {
  high = hundredths(tab, "rect.{band.name}", "y", top)
  (high - hundredths(tab, "rect.{band.name}", "height", top), high)
}

test "the chart has each averaged count's upper end and chance, the median and the bands" {
  tab = open_sliced()
  expect ends_of(tab, 12.0) == [75, 175, 300, 425, 550, 675, 825, 950, 1075, 1200, 1200, 1200]
  expect hundredths(tab, ".median", "y1", 12.0) == 425
  expect shading_of(tab, :inner, 12.0) == (175, 675) and shading_of(tab, :outer, 12.0) == (75, 950)
  expect hundredths(tab, ":nth-child(4 of .value-tick) text", "y", 12.0) == 600
  expect tab.texts(css("#upper-ends .value-tick"))[3] == "6"

  // The last three are incomplete.
  expect tab.count(css("#upper-ends :nth-child(-n+9 of .mark) circle")) == 9
  expect tab.count(css("#upper-ends :nth-child(n+10 of .mark) path")) == 3

  expect tab.count(css("#chances rect")) == 12
  expect tab.texts(css("#chances .value-tick")).last() == "30%"
  expect measure(tab, "#chances rect:nth-of-type(5)", "height", 30.0).is_near(16.803, 0.001)
  expect measure(tab, "#chances rect:nth-of-type(5)", "x", 12.0).floor() == 4.0
  expect measure(tab, "#upper-ends :nth-child(5 of .mark)", "x", 12.0).is_near(4.5, 0.001)
  expect tab.texts(css("#forecast .legend li"))
    == ["upper end", "incomplete end", "median", "68% band", "95% band"]
}

test "a band whose upper end is incomplete is shaded to the top of the chart" {
  tab = open_sliced("top=8")
  expect shading_of(tab, :inner, 8.0) == (175, 675) and shading_of(tab, :outer, 8.0) == (75, 896)
}

test "a band with no width is still drawn" {
  tab = open_sliced("background=0&top=6&step=hundredth")
  expect Band.all.map(band => hundredths(tab, "line.{band.name}", "y1", 3.0)) == [243, 243]
}

test "the count is marked only while the belt is sliced, or said to be off the chart" {
  tab = open_tab("/?top=20&step=whole")
  for _ in 0..13 { tab.press("shift+up") }
  expect tab.is_visible(css("#upper-ends")) and tab.count(css("#forecast .observed")) == 0
  tab.press("s")
  tab.type("Slide the observation", "11")
  expect tab.texts(css("#forecast text.observed")) == ["observed 11"]
  expect measure(tab, "#upper-ends line.observed", "x1", 12.0).is_near(11.5, 0.001)
  expect measure(tab, "#chances line.observed", "x1", 12.0).is_near(11.5, 0.001)
  tab.type("Slide the observation", "12")
  expect tab.texts(css("#forecast text.observed")) == ["observed 12 is off the chart →"]
  expect tab.count(css("#forecast line.observed")) == 0
}

fn expect_room_for_labels(tab: BrowserTab) {
  labels = "#forecast :is(text, li, .axis-title, dt, dd, .badge, button)"
  expect overprinted(tab, labels) == []
  panel = tab.bounding_box(css("#forecast"))
  expect tab.bounding_boxes(css("{labels}, #forecast .mark > *")).all(box => encloses(panel, box))
}

test "no label covers another or leaves the panel, wherever the count is" {
  set_time_limit(120s)
  tab = open_sliced(
    each(
      "",
      "background=0&top=1",
      "background=9&top=16&step=whole",
      "background=13&confidence=cl99&top=17&step=whole",
      "background=20&top=1",
    )
  )
  tab.resize(each(320, 970), 768)
  for observed in [0, 1, 9, 11, 12, 18, 22, 23, 28, 30] {
    tab.type("Slide the observation", "{observed}")
    expect_room_for_labels(tab)
  }
}

test "the largest chart fits a phone" {
  set_time_limit(120s)
  tab = open_sliced("background=20&observed=0&confidence=cl99&top=50&step=hundredth")
  expect tab.count(css("#upper-ends .mark")) == 40
  for width in [320, 390] {
    tab.resize(width, 700)
    expect_room_for_labels(tab)
    expect not tab.overflows_horizontally(css("html, #forecast"))
  }
}
