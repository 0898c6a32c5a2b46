import ./belt { Belt }
import ./reading
import ./setup { Background, Grid }

// What's said of the first count to enter the row for a whole-number signal.
fn first_words(background: Background, signal: Size) -> Narration {
  var work = Construction(Belt(background, :cl90, Grid { top: 2, step: :whole }))
  while work.at < signal or work.admitted == 0 { work.next_count() }
  narrate(work)
}

test "a row of one count isn't written as a range" {
  expect first_words(0.0, 0).headline == "n = 0 fills the row, which accepts only 0."
}

test "a tie is mentioned only when there is one" {
  expect first_words(1.0, 0).detail.contains("Ties go to the lower count.")
  expect not first_words(0.5, 0).detail.contains("Ties")
}

test "above the first row, a ratio of 1 is put down to the best signal" {
  expect first_words(3.0, 1).detail.contains("19.53%, and its best signal, 1.00, gives 19.53%.")
}

test "a percentage is never too high, and is short by under a hundredth of itself" (
  parts: poisson.Probability,
) {
  probability = parts / each(1, 1000, 1_000_000, 1_000_000_000)
  written = (reading.figure(percentage(probability)) * 1e10).round()
  expect 0.99 * F64(probability) <= written <= F64(probability)
}
