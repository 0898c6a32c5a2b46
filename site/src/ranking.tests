fn first_counts(signal: F64, background: F64, how_many: Size) -> List<Int> {
  rank(signal, background)[..how_many].map(candidate => candidate.count)
}

test "the order matches Table I of the paper, and isn't that of probability" {
  expect first_counts(0.5, 3.0, 8) == [4, 3, 2, 5, 1, 0, 6, 7]
}

test "counts that tie go lowest first" {
  expect first_counts(0.0, 3.0, 6) == [0, 1, 2, 3, 4, 5]
  expect first_counts(0.0, 0.0, 3) == [0, 1, 2]
}

test "the counts that are ranked have all but a millionth of the probability" {
  for tenths in 0..=1000 {
    total = rank(F64(tenths) / 10.0, 0.0).sum(candidate => candidate.probability)
    expect 999_999_000_000 <= total <= poisson.certain
  }
}
