import ./generated { Thousandths }
import ./setup { Confidence, Grid, Step, Top }

fn counts_of(bounds: Bounds) -> (Int, Int) { (bounds.low.count, bounds.high.count) }

fn figures_of(expected: Forecast) -> List<Figure> {
  (inner, outer) = (expected.inner, expected.outer)
  ends = [expected.median, inner.low, inner.high, outer.low, outer.high]
  ends.map(outcome => outcome.upper_end) + [expected.sensitivity]
}

test "on a background of 3, the bands' counts are 1 to 5 and 0 to 7, and the average ends at 11" {
  expected = Forecast(Belt(3.0, :cl90, Grid { top: 12, step: :quarter }))
  expect expected.median.count == 3 and expected.outcomes.size == 12
  expect Band.all.map(band => counts_of(expected.bounds(band))) == [(1, 5), (0, 7)]
  expect expected.sensitivity == (Figure { signal: 4.28, is_complete: false })
}

test "the largest background averages counts beyond any that can be observed" {
  expected = Forecast(Belt(20.0, :cl99, Grid { top: 50, step: :whole }))
  expect expected.outcomes.last()?.count == 39 and expected.sensitivity.is_complete
}

test "a count that no row contains takes the grid's top, and one in a gap keeps its last row" {
  outcomes = Forecast(Belt(2.5, :cl90, Grid { top: 1, step: :twentieth })).outcomes
  expect outcomes[0].upper_end == (Figure { signal: 0.8, is_complete: false })
  expect outcomes[10].upper_end == (Figure { signal: 1.0, is_complete: false })
}

// This goes by the upper ends as the belt has them, and leaves out the counts past the average.
fn check_bands(background: Background, confidence: Confidence, grid: Grid) {
  expected = Forecast(Belt(background, confidence, grid))
  for band in Band.all {
    (low, high) = (expected.bounds(band).low.upper_end, expected.bounds(band).high.upper_end)
    within =
      expected.outcomes.filter(outcome => low.signal <= outcome.upper_end.signal <= high.signal)
    expect within.sum(outcome => outcome.chance) >= band.percent * one_percent
  }

  // That rests on a higher count never having a lower upper end, or a more complete one.
  for count in 1..expected.outcomes.size {
    (lower, higher) = (expected.outcomes[count - 1].upper_end, expected.outcomes[count].upper_end)
    expect lower.signal <= higher.signal and (lower.is_complete or not higher.is_complete)
  }
}

test "background alone gives an upper end within each band as often as its name says" (
  background: Thousandths,
  confidence: Confidence,
  top: Top,
) {
  check_bands(F64(background) / 1000.0, confidence, Grid { top, step: each(Step.whole, :quarter) })
}

test "each band holds what its name says, on extreme backgrounds and on grids that end in a gap" {
  grid = Grid { top: each(1, 2), step: Step.all[each(0..6)] }
  check_bands(each(0.0, 5e-324, 2.5, 20.0), Confidence.all[each(0..4)], grid)
}

fn check_extension(background: Background, confidence: Confidence, short: Grid, tall: Grid) {
  before = figures_of(Forecast(Belt(background, confidence, short)))
  for at, after in figures_of(Forecast(Belt(background, confidence, tall))) {
    expect after.signal >= before[at].signal
    if before[at].is_complete { expect after == before[at] }
  }
}

test "extending the grid lowers no figure, and changes no complete one" (
  background: Thousandths,
  confidence: Confidence,
  one: Top,
  other: Top,
) {
  short = Grid { top: min(one, other), step: :half }
  check_extension(F64(background) / 1000.0, confidence, short, Grid {
    ..short,
    top: max(one, other),
  })
}

test "extending from a gap, an event at a time, lowers no figure and changes no complete one" {
  short = Grid { top: each(1..17), step: :twentieth }
  check_extension(2.5, :cl90, short, Grid { ..short, top: short.top + 1 })
}

fn check_room(background: Background, confidence: Confidence, grid: Grid) {
  roomy = grid_with_room(Belt(background, confidence, grid))
  expect roomy.step == grid.step
  expect figures_of(Forecast(Belt(background, confidence, roomy))).all(figure => figure.is_complete)
}

test "one extension completes every figure" (
  background: Thousandths,
  confidence: Confidence,
  top: Top,
) {
  check_room(F64(background) / 1000.0, confidence, Grid { top, step: each(Step.whole, :quarter) })
}

test "one extension of the shortest grid completes every figure, on extreme backgrounds" {
  check_room(each(0.0, 20.0), each(Confidence.cl68, :cl99), Grid {
    top: 1,
    step: Step.all[each(0..6)],
  })
}
