type Hundredths = Int where 1 <= it <= 5000

// Long division, a digit at a time, as a student would do it. It shares nothing with the page.
fn plain_rate(hundredths: Int, thousandths: Int) -> Text {
  var rest = hundredths * 10, divisor = thousandths, whole_digits = 1
  while rest >= divisor * 10 {
    divisor *= 10
    whole_digits += 1
  }

  while rest < divisor {
    rest *= 10
    whole_digits -= 1
  }

  var figures = 0
  for _ in 0..3 {
    figures = figures * 10 + rest / divisor
    rest = rest % divisor * 10
  }

  if rest / divisor >= 5 { figures += 1 }
  if figures == 1000 { whole_digits += 1 }
  digits = if figures == 1000 { "100" } else { "{figures}" }
  if whole_digits <= 0 { return "0.{"0".repeat(-whole_digits)}{digits}" }
  if whole_digits >= 3 { return digits + "0".repeat(whole_digits - 3) }
  "{digits[..whole_digits]}.{digits[whole_digits..]}"
}

test "a rate has three figures in plain decimals, from the lowest to the highest" {
  expect written(0.01, 1000) == "0.0000100"
  expect written(2.43, 1000) == "0.00243"
  expect written(0.11, 2.5) == "0.0440"
  expect written(2.43, 3) == "0.810"
  expect written(2.43, 0.9) == "2.70"
  expect written(12, 1) == "12.0"
  expect written(12, 0.1) == "120"
  expect written(2.43, 0.001) == "2430"
  expect written(26.83, 0.001) == "26800"
  expect written(50, 0.001) == "50000"
  expect written(0, 0.001) == "0"
}

test "a rate is rounded to the nearest, and an exact half goes up" {
  expect written(5.59, 1.5) == "3.73"
  expect written(4.40, 1.5) == "2.93"

  // As floats, these two are just under their halves.
  expect written(2.01, 2) == "1.01"
  expect written(2.03, 2) == "1.02"
}

test "a rate that rounds up to a power of ten still has three figures" {
  expect written(9.99, 1) == "9.99"
  expect written(19.99, 2) == "10.0"
  expect written(19.99, 20) == "1.00"
  expect written(19.99, 0.2) == "100"
  expect written(19.99, 0.02) == "1000"
}

test "a rate agrees with long division" (hundredths: Hundredths, exposure: Exposure) {
  expect written(Signal.units(hundredths), exposure) == plain_rate(hundredths, exposure.units)
}

test "so does that of every signal, for exposures of each size" {
  exposure: Exposure = each(0.001, 0.007, 0.02, 0.3, 2, 16, 999.999, 1000)
  for hundredths in 1..=5000 {
    expect written(Signal.units(hundredths), exposure) == plain_rate(hundredths, exposure.units)
  }
}
