// Table I of Feldman and Cousins (1998) has a signal of 0.5 on a background of 3.
test "the figures match Table I of the paper" {
  (count, chance, best, best_chance, ratio) = each(
    (0, 0.030, 0.0, 0.050, 0.607),
    (1, 0.106, 0.0, 0.149, 0.708),
    (3, 0.216, 0.0, 0.224, 0.963),
    (4, 0.189, 1.0, 0.195, 0.966),
    (7, 0.039, 4.0, 0.149, 0.259),
    (10, 0.002, 7.0, 0.125, 0.018),
  )
  expect (F64(probability(count, 3.5)) / 1e12).round_to(3) == chance
  expect best_signal(count, 3.0) == best
  expect (F64(best_probability(count, 3.0)) / 1e12).round_to(3) == best_chance
  expect likelihood_ratio(count, 0.5, 3.0).round_to(3) == ratio
}

test "a probability is rounded down" {
  // e⁻² is 0.135 335 283 236 61.
  expect probability(0, 2.0) == 135_335_283_236
}

test "with no signal and no background, nothing is ever seen" {
  expect probability(0, 0.0) == certain and probability(1, 0.0) == 0
  expect likelihood_ratio(0, 0.0, 0.0) == 1.0 and likelihood_ratio(1, 0.0, 0.0) == 0.0
}

test "no signal is exactly the best one for each count up to the background" {
  expect likelihood_ratio(each(0..=7), 0.0, 7.3) == 1.0
}
