// A slow, plain Feldman–Cousins construction, to check what the proofs take on trust. It shares no
// arithmetic with the page: it takes no logarithms, ranks the same counts in every row, and looks
// far above any grid. Keep it that way.
import ./belt { Belt }
import ./conclusion
import ./finding { Finding }
import ./forecast { Forecast }
import ./forecast_wording
import ./generated { Thousandths }
import ./rate
import ./reading
import ./row { Signal }
import ./setup { Background, Confidence, Exposure, Grid, Step, Top }

const counts = 200
const highest_signal = 60
const compared_exposure: Exposure = 0.7

type Hundredths = Int where 1 <= it <= 5000

fn chances(mean: F64) -> List<F64> {
  var terms: List<F64> = [(-mean).exp()]
  for count in 1..counts { terms.push(terms[count - 1] * mean / F64(count)) }
  terms
}

// The probability that the student asked for, by the label on the button.
fn requested(confidence: Confidence) -> F64 {
  percent = confidence.label.replace("%", "").to_float() else panic("the label isn't a percentage")
  percent / 100.0
}

// `chance` and `ratio` are by count, and `accepted` is in order of entry.
data PlainRow { chance: List<F64>, ratio: List<F64>, accepted: List<Int> }

fn plain_rows(background: F64, confidence: Confidence, step: Step) -> List<PlainRow> {
  best = List.filled_by(counts, count => chances(max(F64(count), background))[count])
  var rows = List<PlainRow>()
  for hundredths in 0..=highest_signal * 100 by step.size.units {
    chance = chances(F64(hundredths) / 100.0 + background)
    ratio = List.filled_by(counts, count => chance[count] / best[count])
    var accepted = List<Int>(), held = 0.0
    for count in List.filled_by(counts, at => at).sorted_by(at => -ratio[at]) {
      if held >= requested(confidence) { break }
      accepted.push(count)
      held += chance[count]
    }

    rows.push(PlainRow { chance, ratio, accepted })
  }

  rows
}

fn plain_limits(rows: [PlainRow], grid: Grid, observed: Int) -> Text {
  accepting = List.filled_by(rows.size, at => at).filter(at => rows[at].accepted.has(observed))
  signals = accepting.map(at => grid.step.size * at)
  tested = signals.filter(signal => signal.units <= grid.top * 100)
  if tested.is_empty() { return "No interval yet" }
  (lower, upper) = (tested[0], tested[tested.size - 1])
  is_complete = signals.all(signal => signal.units < grid.top * 100)
  if not is_complete { return "{lower} to at least {upper}" }
  if grid.step.size > 0.01 { "{lower} to {upper} on this grid" } else { "{lower} ≤ μ ≤ {upper}" }
}

// Long division, a digit at a time, as a student would do it.
fn plain_rate(hundredths: Int, thousandths: Int, goes_up: Bool) -> Text {
  if hundredths == 0 { return "0" }
  var rest = hundredths * 10, divisor = thousandths, whole_digits = 1
  while rest >= divisor * 10 {
    divisor *= 10
    whole_digits += 1
  }

  while rest < divisor {
    rest *= 10
    whole_digits -= 1
  }

  var figures = 0
  for _ in 0..3 {
    figures = figures * 10 + rest / divisor
    rest = rest % divisor * 10
  }

  if goes_up and rest > 0 { figures += 1 }
  if figures == 1000 { whole_digits += 1 }
  digits = if figures == 1000 { "100" } else { "{figures}" }
  if whole_digits <= 0 { return "0.{"0".repeat(-whole_digits)}{digits}" }
  if whole_digits >= 3 { return digits + "0".repeat(whole_digits - 3) }
  "{digits[..whole_digits]}.{digits[whole_digits..]}"
}

// Each figure of a written result, divided by the exposure. Only a complete interval's upper end is
// rounded up.
fn plain_rates(in_events: Str, exposure: Exposure) -> Text {
  is_complete_interval = in_events.contains("≤") or in_events.ends_with("on this grid")
  var words = List<Text>()
  for at, word in in_events.replace("μ", "rate").replace(" on this grid", "").words().list() {
    if word.to_float() is some(events) {
      goes_up = is_complete_interval and at > 0
      words.push(plain_rate(reading.whole(events * 100.0), exposure.units, goes_up))
    } else {
      words.push(word)
    }
  }

  caveat = if in_events.ends_with("on this grid") { " on this grid" } else { "" }
  "{words.join(" ")} events per tonne-year{caveat}"
}

// A count's upper end in hundredths, and whether its interval is complete.
fn plain_upper_end(rows: [PlainRow], grid: Grid, count: Int) -> (Int, Bool) {
  accepting = List.filled_by(rows.size, at => at).filter(at => rows[at].accepted.has(count))
  signals = accepting.map(at => grid.step.size.units * at)
  upper = signals.last_where(signal => signal <= grid.top * 100) else return (grid.top * 100, false)
  (upper, signals.all(signal => signal < grid.top * 100))
}

fn plain_count(percent: F64, background: F64) -> Int {
  List
      .filled_by(counts, at => at)
      .first_where(at => plain_at_most(at, background) * 100.0 >= percent)
    else panic("no count is high enough")
}

fn plain_figure(end: (Int, Bool)) -> Text {
  (if end.1 { "" } else { "at least " }) + "{Signal.units(end.0)}"
}

fn plain_band(low: (Int, Bool), high: (Int, Bool)) -> Text {
  if low.1 { "{plain_figure(low)} to {plain_figure(high)}" } else { plain_figure(low) }
}

// The median, the two bands and the sensitivity.
fn plain_forecast(rows: [PlainRow], grid: Grid, background: F64) -> List<Text> {
  ends = List.filled_by(plain_count(99.99, background) + 1, at => plain_upper_end(rows, grid, at))
  weights = chances(background)[..ends.size]

  // Averaging the excess over the first end keeps the average of equal ends exact.
  var excess = 0.0
  for count, end in ends { excess += weights[count] * F64(end.0 - ends[0].0) }
  average = ends[0].0 + reading.whole((excess / weights.sum()).floor())
  [
    plain_figure(ends[plain_count(50.0, background)]),
    plain_band(ends[plain_count(16.0, background)], ends[plain_count(84.0, background)]),
    plain_band(ends[plain_count(2.5, background)], ends[plain_count(97.5, background)]),
    plain_figure((average, ends.all(end => end.1))),
  ]
}

fn plain_badge(figures: [Text], confidence: Confidence, step: Step) -> Text {
  if figures.any(figure => figure.contains("at least")) {
    return "Incomplete, {confidence.label} CL"
  }

  if step.size > 0.01 { "Provisional" } else { "Expected, {confidence.label} CL" }
}

fn compare_forecast(belt: Belt, plain: [PlainRow]) {
  (expected, figures) = (Forecast(belt), plain_forecast(plain, belt.grid, belt.background))
  expect figures == [
    forecast_wording.figure(expected.median.upper_end),
    forecast_wording.band(expected.bounds(:inner)),
    forecast_wording.band(expected.bounds(:outer)),
    forecast_wording.figure(expected.sensitivity),
  ]
  expect forecast_wording.badge(expected.standing, belt.confidence)
    == plain_badge(figures, belt.confidence, belt.grid.step)
  expect forecast_wording.figure_as_rate(expected.sensitivity, compared_exposure)
    == plain_rates(figures[3], compared_exposure)
}

fn compare(background: Background, confidence: Confidence, grid: Grid) {
  belt = Belt(background, confidence, grid)
  plain = plain_rows(background, confidence, grid.step)
  for at, row in belt.rows {
    expect row.accepted().map(candidate => candidate.count) == plain[at].accepted
    for candidate in row.ranked {
      expect (F64(candidate.probability) / 1e12 - plain[at].chance[candidate.count]).abs() < 2e-12
      expect (candidate.ratio - plain[at].ratio[candidate.count]).abs() < 1e-12
    }
  }

  for observed in 0..=setup.max_observed {
    found = Finding(belt, observed)
    limits = plain_limits(plain, grid, observed)
    expect conclusion.limits(found) == limits
    expect conclusion.rates(found, compared_exposure)
      == if limits == "No interval yet" {
        none
      } else {
        some(plain_rates(limits, compared_exposure))
      }
  }

  compare_forecast(belt, plain)
}

fn plain_at_most(observed: Int, background: F64) -> F64 {
  chances(background)[..observed + 1].sum()
}

fn compare_warnings(background: Background) {
  for observed in 0..=setup.max_observed {
    (warning, chance) =
      (conclusion.warning(background, observed), plain_at_most(observed, background))
    expect (warning is not none) == (chance < 0.01)
    said = warning else continue
    figure =
      said.words().list().first_where(word => word.ends_with("%")) else panic("it has no figure")
    expect 0.99 * chance <= reading.figure(figure) / 100.0 <= chance
  }
}

test "every row, interval and expected limit agrees with the plain model" (
  background: Thousandths,
  confidence: Confidence,
  top: Top,
) {
  compare(F64(background) / 1000.0, confidence, Grid { top, step: :half })
}

test "extreme backgrounds agree with the plain model, on the shortest and tallest grids" {
  background = each(0.0, 5e-324, 1e-9, 19.999, 20.0)
  compare(background, Confidence.all[each(0..4)], Grid { top: each(1, 50), step: :whole })
}

test "a grid that ends in a gap agrees with the plain model, at each step" {
  compare(2.5, :cl90, Grid { top: 1, step: Step.all[each(0..6)] })
}

test "a grid with a final expected limit agrees with the plain model" {
  compare(1.3, :cl95, Grid { top: 15, step: :hundredth })
}

test "every warning and its figure agree with the plain model" (background: Thousandths) {
  compare_warnings(F64(background) / 1000.0)
}

test "the warnings on extreme backgrounds agree with the plain model" {
  compare_warnings(each(0.0, 5e-324, 1e-9, 19.999, 20.0))
}

// Ten events are too many to be warned of on any background.
test "each count's warning begins just where its chance falls under 1%" {
  observed = each(0..10)
  var quiet = 0.0, warned = setup.max_background
  while warned - quiet > 1e-12 {
    middle = (quiet + warned) / 2.0
    if plain_at_most(observed, middle) < 0.01 { warned = middle } else { quiet = middle }
  }

  expect conclusion.warning(quiet - 1e-12, observed) is none
  expect conclusion.warning(warned + 1e-12, observed)?.contains("only 0.999% of") == true
}

fn compare_rate(hundredths: Int, exposure: Exposure) {
  signal = Signal.units(hundredths)
  expect rate.written(signal, exposure, :down) == plain_rate(hundredths, exposure.units, false)
  expect rate.written(signal, exposure, :up) == plain_rate(hundredths, exposure.units, true)
}

test "a rate agrees with long division" (hundredths: Hundredths, exposure: Exposure) {
  compare_rate(hundredths, exposure)
}

test "every signal's rate agrees with long division, for exposures of each size" {
  exposure: Exposure = each(0.001, 0.007, 0.02, 0.3, 2, 16, 999.999, 1000)
  for hundredths in 1..=5000 { compare_rate(hundredths, exposure) }
}
