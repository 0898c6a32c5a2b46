const ninety_percent = 900_000_000_000

fn counts(row: Row) -> List<Int> { row.accepted().map(candidate => candidate.count) }

test "the paper's example accepts 0 to 6" {
  row = Row(0.5, 3.0, ninety_percent)
  expect counts(row) == [4, 3, 2, 5, 1, 0, 6]
  expect row.contains(0) and row.contains(6) and not row.contains(7)
  expect row.held_after(6) / 100_000_000 == 8576
  expect row.held_after(7) / 100_000_000 == 9347
}

test "a row stops when it holds exactly its target" {
  exact = Row(0.5, 3.0, ninety_percent).held_after(2)
  expect counts(Row(0.5, 3.0, exact)) == [4, 3]
  expect counts(Row(0.5, 3.0, exact + 1)) == [4, 3, 2]
}

test "with nothing expected, only zero is accepted" {
  expect counts(Row(0.0, 0.0, ninety_percent)) == [0]
}

test "a row has no holes, and no unranked count beats a contender" (signal: u16, background: u16) {
  expected = F64(background % 20_001) / 1000.0
  row = Row(Signal.units(signal % 5001), expected, each(682_700_000_000, 990_000_000_000))
  accepted = counts(row).sorted()
  expect accepted[row.size - 1] - accepted[0] + 1 == row.size

  for count in row.ranked.size..row.ranked.size + 50 {
    ratio = poisson.likelihood_ratio(count, events(row.signal), expected)
    expect ratio < row.ranked[row.size - 1].ratio
    expect row.contenders().all(candidate => candidate.ratio >= ratio)
  }
}
