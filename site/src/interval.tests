import ./finding { Finding }
import ./setup { Confidence, Grid }

test "intervals match the paper's tables to within a step" {
  // The limits are in hundredths, as the rows are.
  (confidence, background, observed, lower, upper) = each(
    (Confidence.cl90, 0.0, 0, 0, 244),
    (:cl90, 0.0, 1, 11, 436),
    (:cl90, 0.0, 3, 110, 742),
    (:cl90, 1.0, 2, 0, 491),
    (:cl90, 3.0, 4, 0, 560),
    (:cl90, 3.0, 6, 15, 847),
    (:cl68, 0.0, 0, 0, 129),
    (:cl95, 0.0, 0, 0, 309),
    (:cl99, 0.0, 0, 0, 474),
  )
  belt = Belt(background, confidence, Grid { top: upper / 100 + 1, step: :hundredth })
  found = slice(belt, observed) else panic("there's no interval")
  expect (found.first - lower).abs() <= 1 and (found.last - upper).abs() <= 1
  expect judge(belt, observed) == if lower == 0 { Verdict.upper_limit } else { :two_sided }
  expect Finding(belt, observed).standing == :final
}

test "an interval spans a gap" {
  belt = Belt(2.5, :cl90, Grid { top: 2, step: :twentieth })
  expect not belt.rows[20].contains(0)
  expect slice(belt, 0)
    == Interval { first: 0, last: 23, lower: 0, upper: 1.15, touches_edge: false }
}

test "a grid that ends in a gap isn't trusted" {
  belt = Belt(2.5, :cl90, Grid { top: 1, step: :twentieth })
  expect slice(belt, 0)
    == Interval { first: 0, last: 16, lower: 0, upper: 0.8, touches_edge: false }
  expect judge(belt, 0) == :resumes
  expect highest_signal_above(belt, 0) == 1.15
}

test "an interval that touches the top is incomplete, even if no higher row has its count" {
  belt = Belt(3.0, :cl90, Grid { top: 3, step: :quarter })
  expect highest_signal_above(belt, 2) is none
  expect judge(belt, 2) == :cut_off
}

test "a count beyond the belt has no interval" {
  belt = Belt(3.0, :cl90, Grid { top: 3, step: :quarter })
  expect slice(belt, 25) is none and judge(belt, 25) == :missed
}

test "the tallest grid completes every interval, even with the widest step" {
  background = each(0.0, 0.3, 1.0, 2.5, 9.99, 20.0)
  belt = Belt(background, Confidence.all[each(0..4)], Grid { top: setup.max_top, step: :whole })
  for observed in 0..=setup.max_observed { expect judge(belt, observed).is_complete }
}

test "a taller grid never changes a complete interval" (
  hundredths: u16,
  confidence: Confidence,
  top: u8,
) {
  background = F64(hundredths % 2001) / 100.0
  short = Belt(background, confidence, Grid { top: 1 + top % 4, step: :tenth })
  tall = Belt(background, confidence, Grid { top: 8, step: :tenth })
  for observed in 0..=12 {
    if judge(short, observed).is_complete { expect slice(short, observed) == slice(tall, observed) }
  }
}

// The claims about `judge` take `is_out_of_reach` on trust. The expected limit judges counts to 39.
test "no row contains a count once it's out of reach" (thousandths: u16, confidence: Confidence) {
  background = each(0.0, setup.max_background, F64(thousandths % 20_001) / 1000.0)
  belt = Belt(background, confidence, Grid { top: setup.max_top, step: :quarter })
  for count in 0..=39 {
    first =
      belt.rows.find_where(row => is_out_of_reach(belt, count, events(row.signal))) else continue
    expect not belt.rows[first..].any(row => row.contains(count))
  }
}

test "the widest interval of all fits the tallest grid, at the finest step" {
  belt = Belt(0.0, :cl99, Grid { top: setup.max_top, step: :hundredth })
  expect judge(belt, setup.max_observed) == :two_sided
  expect Finding(belt, setup.max_observed).standing == :final
}

test "extending the grid once is enough" (
  tenths: u8,
  observed: setup.Observed,
  confidence: Confidence,
) {
  background = F64(tenths % 201) / 10.0
  short = Belt(background, confidence, Grid { top: 1, step: :half })
  expect judge(Belt(background, confidence, grid_with_room(short, observed)), observed).is_complete
}
