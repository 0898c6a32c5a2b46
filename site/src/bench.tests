// No proof covers the handlers, which could hand the rules another experiment than the student's.
import test_tabs { BrowserTab, css, wait }
import ./browsing { enter, open_sliced }
import ./conclusion
import ./forecast_wording
import ./generated { LowTop, Tenths }
import ./setup { Step }

with test_tabs

type CoarseStep = Int where 0 <= it <= 2
type KeyIndex = Int where 0 <= it <= 3

type Change =
  | background(Tenths)
  | observed(Observed)
  | exposure(Exposure?)
  | confidence(Confidence)
  | top(LowTop)
  | step(CoarseStep)
  | press(KeyIndex)
  | reload

type Changes = List<Change> where it.size <= 8

fn apply(change: Change, tab: BrowserTab, edit asked: Experiment) {
  match change {
    :background(tenths) => {
      asked.background = F64(tenths) / 10.0
      enter(tab, "Expected background", "{asked.background}")
    }
    :observed(count) => {
      asked.observed = count
      enter(tab, "Events observed", "{count}")
    }
    :exposure(given) => {
      asked.exposure = given
      enter(tab, "Exposure", given.map(years => years.text()) else "")
    }
    :confidence(confidence) => {
      asked.confidence = confidence
      tab.click(confidence.label)
    }
    :top(top) => {
      asked.grid.top = top
      enter(tab, "Signals up to", "{top}")
    }
    :step(index) => {
      asked.grid.step = Step.all[index]
      tab.type("In steps of", "{asked.grid.step.size}")
    }
    :press(index) => tab.press_in(css("#belt"), ["left", "right", "up", "down"][index])
    :reload => {
      wait(1s)
      tab.reload()
      tab.press("s")
    }
  }
}

fn expect_conclusion(tab: BrowserTab, asked: Experiment) {
  fresh = Belt(asked.background, asked.confidence, asked.grid)
  found = Finding(fresh, asked.observed)
  expect tab.texts(css("#stacked, #limits, #verdict")) == [
    "{fresh.rows.size} of {fresh.rows.size} rows",
    conclusion.limits(found),
    conclusion.badge(found),
  ]
  expect tab.texts(css("#warning")).first() == conclusion.warning(asked.background, asked.observed)

  foreseen = Forecast(fresh)
  expect tab.texts(css("#forecast .figure, #forecast .badge")) == [
    forecast_wording.figure(foreseen.median.upper_end),
    forecast_wording.band(foreseen.bounds(:inner)),
    forecast_wording.band(foreseen.bounds(:outer)),
    forecast_wording.figure(foreseen.sensitivity),
    forecast_wording.badge(foreseen.standing, asked.confidence),
  ]
  expect tab.texts(css("#rates")).first() == conclusion.rates(found, asked.exposure)
  expect tab.texts(css("#forecast .rate")).first()
    == asked.exposure.map(given => forecast_wording.figure_as_rate(foreseen.sensitivity, given))
}

fn follow(changes: [Change]) {
  tab = open_sliced("background=1.5&observed=7&confidence=cl95&top=14&step=half&exposure=0.7")
  var asked = Experiment {
    background: 1.5,
    observed: 7,
    confidence: :cl95,
    grid: Grid { top: 14, step: :half },
    exposure: 0.7,
  }

  expect_conclusion(tab, asked)
  for change in changes {
    apply(change, tab, edit asked)
    expect_conclusion(tab, asked)
  }
}

test "each field changes its own part of the experiment, and no other" {
  follow([
    :exposure(2.5), :background(5), :observed(3), :confidence(:cl99), :top(13), :step(0), :reload,
  ])
}

test "after any changes, the limits are those of the experiment asked for" (changes: Changes) {
  set_time_limit(5m)
  follow(changes)
}
