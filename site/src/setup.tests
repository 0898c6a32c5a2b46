test "each confidence level's target is exactly what its label says" {
  confidence = Confidence.all[each(0..Confidence.all.size)]
  expect "{F64(confidence.target) / 1e10}%" == confidence.label
}

test "a field takes each end of its range, and nothing past it" {
  expect ["-0.001", "0", "20", "20.001"].map(read_background) == [none, 0.0, 20.0, none]
  expect ["-1", "0", "30", "31"].map(read_observed) == [none, 0, 30, none]
  expect ["0", "1", "50", "51"].map(read_top) == [none, 1, 50, none]
}
