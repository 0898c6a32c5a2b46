import ./setup { Grid }

test "coverage is what the row holds, and more in a gap that an interval spans" {
  belt = Belt(2.5, :cl90, Grid { top: 2, step: :twentieth })
  expect coverage(belt, 4) == belt.rows[4].held_after(belt.rows[4].size)

  // The row for 1.00 leaves out zero, whose chance is e^−3.5.
  expect coverage(belt, 20) - belt.rows[20].held_after(belt.rows[20].size) == 30_197_383_422
}

test "simulated counts have the Poisson mean and variance, and are covered from 4 to 13" {
  outcomes = trials(Belt(3.0, :cl90, Grid { top: 12, step: :whole }), 5, 10_000, 1)
  expect (outcomes.sum(trial => trial.count) - 80_000).abs() < 1000
  expect (outcomes.sum(trial => (trial.count - 8).pow(2)) - 80_000).abs() < 4000
  expect outcomes.all(trial => trial.is_covered == (4 <= trial.count <= 13))
}

test "a count is drawn for exactly as many points as its probability" {
  row = Row(0.5, 3.0, 900_000_000_000)
  first = row.held_after(1)
  expect [0, first - 1, first].map(point => count_at(row, point)) == [4, 4, 3]
}
