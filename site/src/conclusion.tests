import ./forecast { Forecast }
import ./forecast_wording
import ./generated { LowTop, Tenths }
import ./setup { Confidence, Grid, Step }

// Each thing that an explanation can say is said just when the rows bear it out.
fn check_explanations(background: setup.Background, confidence: Confidence, grid: Grid) {
  belt = Belt(background, confidence, grid)
  tallest = Belt(background, confidence, Grid { ..grid, top: setup.max_top })
  for observed in 0..=setup.max_observed {
    accepts = tallest.rows.map(row => row.contains(observed))
    (at_zero, at_top) = (accepts[0], accepts[grid.last_row()])
    (on_grid, above) = (accepts[..belt.rows.size].has(true), accepts[belt.rows.size..].has(true))
    is_whole = on_grid and not at_top and not above

    said = explain(Finding(belt, observed))
    expect said.contains("The row for no signal accepts {observed} ") == (is_whole and at_zero)
    expect said.contains("no signal doesn’t accept {observed} ") == (is_whole and not at_zero)
    expect said.contains("The top row still accepts {observed} ") == at_top
    expect said.contains("ends in a gap") == (on_grid and not at_top and above)
    expect said.contains("None of these rows accepts {observed} ") == not on_grid
    expect said.contains("takes a stronger signal") == (not on_grid and above)
  }
}

test "an explanation says what the rows do" (tenths: Tenths, confidence: Confidence, top: LowTop) {
  check_explanations(F64(tenths) / 10.0, confidence, Grid { top, step: each(Step.whole, :half) })
}

test "an explanation says what the rows do, on a grid that ends in a gap" {
  check_explanations(2.5, :cl90, Grid { top: 1, step: :twentieth })
}

// No rate has more places than this, so it's read exactly.
type WrittenRate = Decimal(7)

// Each number in a written rate, times the exposure. That's in ten-billionths of an event.
fn events_in(text: Str, exposure: Exposure) -> List<Int> {
  numbers = text.words().list().filter_map(word => WrittenRate.read(word))
  numbers.map(number => number.units * exposure.units)
}

fn exactly(signal: Signal) -> Int { signal.units * 100_000_000 }

test "no written rate rules out an accepted signal, or overstates what it's at least" (
  tenths: Tenths,
  confidence: Confidence,
  top: setup.Top,
  exposure: Exposure,
) {
  belt = Belt(F64(tenths) / 10.0, confidence, Grid { top, step: :quarter })
  for observed in 0..=setup.max_observed {
    said = rates(Finding(belt, observed), exposure) else continue
    [lower, upper] = events_in(said, exposure) else panic("an interval has two ends")
    accepted = belt.rows.filter(row => row.contains(observed)).map(row => exactly(row.signal))
    expect accepted.all(signal => lower <= signal)
    if said.contains("at least") {
      expect accepted.any(signal => upper <= signal)
    } else {
      expect accepted.all(signal => signal <= upper)
    }
  }

  sensitivity = Forecast(belt).sensitivity
  expect events_in(forecast_wording.figure_as_rate(sensitivity, exposure), exposure)[0]
    <= exactly(sensitivity.signal)
}
