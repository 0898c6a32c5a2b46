fn down_and_up(signal: Signal, exposure: Exposure) -> (Text, Text) {
  (written(signal, exposure, :down), written(signal, exposure, :up))
}

test "a rate has three figures in plain decimals, and an exact one isn't moved" {
  rounding = each(Rounding.down, :up)
  expect written(0.01, 1000, rounding) == "0.0000100"
  expect written(2.43, 1000, rounding) == "0.00243"
  expect written(0.11, 2.5, rounding) == "0.0440"
  expect written(2.43, 3, rounding) == "0.810"
  expect written(2.43, 0.9, rounding) == "2.70"
  expect written(12, 1, rounding) == "12.0"
  expect written(12, 0.1, rounding) == "120"
  expect written(2.43, 0.001, rounding) == "2430"
  expect written(50, 0.001, rounding) == "50000"
  expect written(0, 0.001, rounding) == "0"
}

test "a rate that isn't exact is rounded the way that's asked for, whichever is nearer" {
  expect down_and_up(5.59, 1.5) == ("3.72", "3.73")
  expect down_and_up(4.40, 1.5) == ("2.93", "2.94")
  expect down_and_up(2.01, 2) == ("1.00", "1.01")
  expect down_and_up(2.03, 2) == ("1.01", "1.02")
  expect down_and_up(26.83, 0.001) == ("26800", "26900")
  expect down_and_up(50, 999.999) == ("0.0500", "0.0501")
}

test "a rate that rounds up to a power of ten still has three figures" {
  expect down_and_up(9.99, 1) == ("9.99", "9.99")
  expect down_and_up(19.99, 2) == ("9.99", "10.0")
  expect down_and_up(19.99, 20) == ("0.999", "1.00")
  expect down_and_up(19.99, 0.2) == ("99.9", "100")
  expect down_and_up(19.99, 0.02) == ("999", "1000")
}
