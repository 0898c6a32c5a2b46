test "each confidence level's target is exactly what its label says" {
  confidence = Confidence.all[each(0..Confidence.all.size)]
  expect "{F64(confidence.target) / 1e10}%" == confidence.label
}

test "a field takes each end of its range, and nothing past it" {
  expect ["-0.001", "0", "20", "20.001"].map(read_background) == [none, 0.0, 20.0, none]
  expect ["-1", "0", "30", "31"].map(read_observed) == [none, 0, 30, none]
  expect ["0", "1", "50", "51"].map(read_top) == [none, 1, 50, none]
}

test "an exposure has at most three places, after a point or a comma" {
  for (text, thousandths) in [
    ("0.001", 1),
    ("1000", 1_000_000),
    ("1000,000", 1_000_000),
    ("2,5", 2500),
    (".5", 500),
    ("1,000", 1000),
  ] {
    expect read_exposure(text)?.units == thousandths
  }

  for text in ["0", "-1", "1000.001", "0.0005", "2.5000", "1e2", "1E2", "1,000.5", ".", "NaN", ""] {
    expect read_exposure(text) is none
  }
}

test "every exposure is read back as it's written" (exposure: Exposure) {
  expect read_exposure(exposure_text(exposure)) == exposure
}
