import ./setup { Confidence, Grid, Step }

type Tenths = Int where 0 <= it <= 200
type LowTop = Int where 1 <= it <= 12

// Each thing that an explanation can say is said just when the rows bear it out.
fn check_explanations(background: setup.Background, confidence: Confidence, grid: Grid) {
  belt = Belt(background, confidence, grid)
  tallest = Belt(background, confidence, Grid { ..grid, top: setup.max_top })
  for observed in 0..=setup.max_observed {
    accepts = tallest.rows.map(row => row.contains(observed))
    (at_zero, at_top) = (accepts[0], accepts[grid.last_row()])
    (on_grid, above) = (accepts[..belt.rows.size].has(true), accepts[belt.rows.size..].has(true))
    is_whole = on_grid and not at_top and not above

    said = explain(interval.judge(belt, observed), observed)
    expect said.contains("The row for no signal accepts {observed} ") == (is_whole and at_zero)
    expect said.contains("no signal doesn’t accept {observed} ") == (is_whole and not at_zero)
    expect said.contains("The top row still accepts {observed} ") == at_top
    expect said.contains("ends in a gap") == (on_grid and not at_top and above)
    expect said.contains("None of these rows accepts {observed} ") == not on_grid
    expect said.contains("takes a stronger signal") == (not on_grid and above)
  }
}

test "an explanation says what the rows do" (tenths: Tenths, confidence: Confidence, top: LowTop) {
  check_explanations(F64(tenths) / 10.0, confidence, Grid { top, step: each(Step.whole, :half) })
}

test "so does that of a grid that ends in a gap" {
  check_explanations(2.5, :cl90, Grid { top: 1, step: :twentieth })
}
