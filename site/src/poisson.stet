// The statistics of a counting experiment. They're in floating point, so the proofs take them on
// trust, and they're only tested.

// Probabilities are whole numbers of parts in a trillion, so that they add up exactly.
pub const certain = 1_000_000_000_000
pub const one_percent = certain / 100

pub type Probability = Int where 0 <= it <= certain
pub type Ratio = F64 where 0.0 <= it <= 1.0

// The probability of seeing `count` events when `mean` are expected. It's rounded down, so that
// rounding doesn't help a row to reach its target.
pub fn probability(count: Int, mean: F64) -> Probability { rounded_down(chance(count, mean)) }

// The probability of `count` events or fewer. Only the sum is rounded, so that rounding can't take
// it below a round figure such as 1%.
pub fn probability_at_most(count: Int, mean: F64) -> Probability {
  var sum = 0.0
  for fewer in 0..=count { sum += chance(fewer, mean) }
  rounded_down(sum)
}

// The signal that makes `count` likeliest. A signal can't be negative, however low the count is.
pub fn best_signal(count: Int, background: F64) -> F64 { best_mean(count, background) - background }

pub fn best_probability(count: Int, background: F64) -> Probability {
  probability(count, best_mean(count, background))
}

// How well `signal` explains `count`, compared with the signal that explains it best.
pub fn likelihood_ratio(count: Int, signal: F64, background: F64) -> Ratio {
  trial = log_likelihood(count, signal + background)
  best = log_likelihood(count, best_mean(count, background))

  // When the trial signal is the best one, rounding can put it a hair ahead of itself.
  Ratio.of(min(trial - best, 0.0).exp()) else panic("a likelihood ratio isn't a number")
}

// Whether a row that holds `target` is sure to leave out `count`, at this signal and any higher.
//
// By Chernoff's bound on each tail, the counts whose ratio is at most R have at most 2R of the
// probability. If a row can spare that much, it's full before it comes to any of them. A count's
// ratio only falls once the signal is past its best one, so the same goes for every higher row.
pub fn is_out_of_reach(count: Int, signal: F64, background: F64, target: Probability) -> Bool {
  spare = 1.0 - F64(target) / F64(certain)
  signal > best_signal(count, background)
    and 2.0 * likelihood_ratio(count, signal, background) < spare
}

fn chance(count: Int, mean: F64) -> F64 {
  (log_likelihood(count, mean) - (F64(count) + 1.0).ln_gamma()).exp()
}

fn rounded_down(fraction: F64) -> Probability {
  (fraction * F64(certain)).floor().to_int(0, certain) else panic("a probability isn't from 0 to 1")
}

fn best_mean(count: Int, background: F64) -> F64 { max(F64(count), background) }

// This leaves out the factorial, which cancels in a ratio. Zero events are a case of their own,
// since 0 × ln 0 isn't a number.
fn log_likelihood(count: Int, mean: F64) -> F64 {
  if count == 0 { -mean } else { F64(count) * mean.ln() - mean }
}
