// The rates that the page shows for an exposure. Their arithmetic is tested in rate.tests.
import test_tabs { BrowserTab, css, open_tab, wait }
import ./browsing { enter, in_forecast, in_result, lesson_card, open_lesson, open_sliced }
import ./rate { unit }
import ./reading { BeltSize, belt_cells, opening_belt }

with test_tabs

// The result and its rate, and then the sensitivity and its rate.
fn shown(tab: BrowserTab) -> List<Text> {
  tab.texts(css("#limits, #rates, #forecast dl > :last-child .figure, #forecast .rate"))
}

test "an exposure adds both rates, and emptying its field takes them away" {
  tab = open_lesson("An empty detector")
  expect tab.value("Exposure") == "" and shown(tab) == ["0.00 ≤ μ ≤ 2.43", "2.43"]
  for (exposure, quotient) in [
    ("3", "0.810"), ("0.9", "2.70"), ("0.001", "2430"), ("1000", "0.00243"),
  ] {
    enter(tab, "Exposure", exposure)
    expect shown(tab) == [
      "0.00 ≤ μ ≤ 2.43",
      "0 ≤ rate ≤ {quotient} events per tonne-year",
      "2.43",
      "{quotient} events per tonne-year",
    ]
  }

  enter(tab, "Exposure", "")
  expect shown(tab) == ["0.00 ≤ μ ≤ 2.43", "2.43"]
}

test "an interval's rate is rounded outward, and the sensitivity's down" {
  tab = open_sliced("observed=20&top=35&step=hundredth&exposure=1")
  expect shown(tab) == ["10.56 ≤ μ ≤ 25.52", "10.5 ≤ rate ≤ 25.6 {unit}", "4.40", "4.40 {unit}"]
  enter(tab, "Events observed", "4")
  enter(tab, "Signals up to", "20")
  enter(tab, "Exposure", "4.2")
  expect shown(tab) == ["0.00 ≤ μ ≤ 5.59", "0 ≤ rate ≤ 1.34 {unit}", "4.40", "1.04 {unit}"]
}

test "a provisional rate is rounded outward, and an incomplete one down" {
  tab = open_sliced("exposure=4.5")
  expect shown(tab)[..2] == ["0.00 to 5.50 on this grid", "0 to 1.23 {unit} on this grid"]
  enter(tab, "Events observed", "10")
  expect shown(tab)[..2] == ["2.75 to at least 12.00", "0.611 to at least 2.66 {unit}"]
  enter(tab, "Exposure", "2")
  expect shown(tab)[..2] == ["2.75 to at least 12.00", "1.37 to at least 6.00 {unit}"]
}

test "a limit and an equal sensitivity have one rate only if the division is exact" {
  tab = open_lesson("An empty detector")
  for (exposure, limit, sensitivity) in [
    ("3", "0.810", "0.810"),
    ("0.9", "2.70", "2.70"),
    ("2.431", "1.00", "0.999"),
    ("0.007", "348", "347"),
  ] {
    enter(tab, "Exposure", exposure)
    expect shown(tab)
      == ["0.00 ≤ μ ≤ 2.43", "0 ≤ rate ≤ {limit} {unit}", "2.43", "{sensitivity} {unit}"]
  }
}

test "only the result's rate follows the count, and both go with Start over" {
  tab = open_sliced("top=20&step=hundredth")
  enter(tab, "Exposure", "1.5")
  expect shown(tab) == ["0.00 ≤ μ ≤ 5.59", "0 ≤ rate ≤ 3.73 {unit}", "4.40", "2.93 {unit}"]
  enter(tab, "Events observed", "1")
  expect shown(tab) == ["0.00 ≤ μ ≤ 1.87", "0 ≤ rate ≤ 1.25 {unit}", "4.40", "2.93 {unit}"]
  tab.click("Start over")
  expect shown(tab).is_empty() and tab.value("Exposure") == "1.5"
}

test "the rates outlast a reload, and don't carry over to the next lesson" {
  tab = open_lesson("A limit lifts off zero")
  enter(tab, "Exposure", "2,5")
  lifted: List<Text> = ["0.11 ≤ μ ≤ 6.42", "0.0440 ≤ rate ≤ 2.57 {unit}", "3.26", "1.30 {unit}"]
  expect shown(tab) == lifted
  wait(1s)
  expect tab.address().ends_with("&exposure=2.5")
  tab.reload()
  expect tab.value("Exposure") == "2.5" and shown(tab).is_empty()
  tab.press("s")
  expect shown(tab) == lifted

  tab.click(lesson_card("A lucky limit"))
  expect tab.value("Exposure") == "" and shown(tab) == ["0.00 ≤ μ ≤ 0.85", "4.80"]
  enter(tab, "Exposure", "5")
  expect shown(tab) == ["0.00 ≤ μ ≤ 0.85", "0 ≤ rate ≤ 0.170 {unit}", "4.80", "0.960 {unit}"]
  expect tab.has_text(css("#placing"), "Your count is below the 95% band.")
}

test "a rate is provisional or incomplete just as its figure is" {
  tab = open_sliced("observed=10&top=2&exposure=2")
  expect shown(tab) == ["No interval yet", "at least 1.90", "at least 0.950 {unit}"]
  enter(tab, "Signals up to", "12")
  expect shown(tab) == [
    "2.75 to at least 12.00",
    "1.37 to at least 6.00 {unit}",
    "at least 4.28",
    "at least 2.14 {unit}",
  ]
  tab.click(in_forecast("Extend the grid"))
  expect shown(tab)
    == ["2.75 to 13.50 on this grid", "1.37 to 6.75 {unit} on this grid", "4.28", "2.14 {unit}"]
  tab.click(in_result("Refine to 0.01"))
  expect shown(tab) == ["2.64 ≤ μ ≤ 13.50", "1.32 ≤ rate ≤ 6.75 {unit}", "4.40", "2.20 {unit}"]
}

test "the sensitivity's rate waits for a finished belt, and the result's for a slice" {
  tab = open_tab("/?exposure=2")
  expect shown(tab).is_empty()
  enter(tab, "Signals up to", "1")
  expect shown(tab) == ["at least 0.98", "at least 0.490 {unit}"]
}

test "an exposure changes nothing that's in events" {
  tab = open_sliced("background=10&observed=2")
  parts = css("svg text, td, #held, #stacked, #result > :not(#rates), #forecast dd:not(.rate)")
  size = BeltSize { ..opening_belt, columns: 32.0 }
  in_events = (tab.texts(parts), belt_cells(tab, ".stacked", size: size))
  enter(tab, "Exposure", "0.25")
  expect tab.count(css("#rates, .rate")) == 2
  expect (tab.texts(parts), belt_cells(tab, ".stacked", size: size)) == in_events
}

test "a result goes from incomplete to final by its own buttons, while the expected limit doesn't" {
  tab = open_sliced("background=0.5&observed=3&confidence=cl68&top=4&step=tenth&exposure=0.3")
  result = css("#limits, #rates, #verdict")
  expected = css("#forecast dl > :last-child .figure, #forecast .badge")
  incomplete = "Incomplete, 68.27% CL"
  expect tab.texts(result) == ["0.90 to at least 4.00", "3.00 to at least 13.3 {unit}", incomplete]
  expect tab.texts(expected) == ["at least 1.49", incomplete]

  tab.click(in_result("Extend the grid"))
  expect tab.value("Signals up to") == "6"
  expect tab.texts(result)
    == ["0.90 to 4.80 on this grid", "3.00 to 16.0 {unit} on this grid", "Provisional two-sided"]
  expect tab.texts(expected) == ["at least 1.50", incomplete]

  tab.click(in_result("Refine to 0.01"))
  expect tab.texts(result)
    == ["0.81 ≤ μ ≤ 4.80", "2.70 ≤ rate ≤ 16.0 {unit}", "Two-sided, 68.27% CL"]
  expect tab.texts(expected) == ["at least 1.52", incomplete]
}
