// Puts the counts that an experiment might see in Feldman and Cousins's order.
import ./poisson { Probability, Ratio }

pub data Candidate { key count: Int, probability: Probability, ratio: Ratio }

// The higher ratio goes first. Ratios tie when the signal is zero, and then the lower count does.
pub fn Candidate.outranks(self, other: Candidate) -> Bool {
  @ratio > other.ratio or (@ratio == other.ratio and @count < other.count)
}

pub spec fn is_in_rank_order(candidates: [Candidate]) -> Bool {
  every later in 0..candidates.size {
    every earlier in 0..later { candidates[earlier].outranks(candidates[later]) }
  }
}

// Returns each count from zero to far out in the tail, best first.
pub fn rank(signal: F64, background: F64) -> List<Candidate> {
  claim is_in_rank_order(result)
  claim every count in 0..result.size { result.any(candidate => candidate.count == count) }

  mean = signal + background
  var candidates = List.filled_by(counts_to_rank(mean), count => Candidate {
    count,
    probability: poisson.probability(count, mean),
    ratio: poisson.likelihood_ratio(count, signal, background),
  })

  candidates.sort_with((a, b) => a.outranks(b))
  candidates
}

// Counts go on forever, so the ranking stops where less than a millionth of the probability is
// left.
fn counts_to_rank(mean: F64) -> Size {
  (mean + 5.0 * mean.sqrt() + 8.0).ceil().to_int(0, 10_000) else panic("the mean is out of range")
}
