fn span(row: Row) -> (Int, Int) {
  counts = row.accepted().map(candidate => candidate.count).sorted()
  (counts[0], counts[counts.size - 1])
}

test "a belt has a row for each signal, up to and including the top" {
  belt = Belt(3.0, :cl90, Grid { top: 2, step: :half })
  expect belt.rows.map(row => "{row.signal}") == ["0.00", "0.50", "1.00", "1.50", "2.00"]
  expect belt.rows.map(span) == [(0, 5), (0, 6), (1, 7), (1, 7), (2, 9)]
  expect belt.highest_count() == 9
  expect belt.runs(7, 5) == [Run { first: 2, last: 4 }]
  expect belt.runs(7, 3) == [Run { first: 2, last: 2 }]
  expect belt.runs(7, 2).is_empty()
}

test "a count can leave the belt and come back" {
  belt = Belt(2.5, :cl90, Grid { top: 2, step: :twentieth })
  expect belt.runs(0, 41) == [Run { first: 0, last: 16 }, Run { first: 22, last: 23 }]
}

test "every row holds the probability on its label" {
  (confidence, percent) =
    each((Confidence.cl68, 68.27), (:cl90, 90.0), (:cl95, 95.0), (:cl99, 99.0))
  background = each(0.0, 0.003, 1.0, 6.5, 20.0)
  for row in Belt(background, confidence, Grid { top: 50, step: :half }).rows {
    // This works the probabilities out afresh, each from the one before it.
    mean = background + F64(row.signal.units) / 100.0
    var term = (-mean).exp(), held = 0.0
    for count in 0..150 {
      if row.contains(count) { held += term }
      term *= mean / F64(count + 1)
    }

    expect held * 100.0 >= percent
    expect held.is_near(F64(row.held_after(row.size)) / 1e12, 1e-9)
  }
}
