// Puts the counts that an experiment might see in Feldman and Cousins's order.
import ./poisson { Probability, Ratio }

pub data Candidate { key count: Int, probability: Probability, ratio: Ratio }

// The higher ratio goes first. Ratios tie when the signal is zero, and then the lower count does.
pub fn Candidate.outranks(self, other: Candidate) -> Bool {
  @ratio > other.ratio or (@ratio == other.ratio and @count < other.count)
}

pub spec fn is_in_rank_order(candidates: [Candidate]) -> Bool {
  every later in 0..candidates.size {
    every earlier in 0..later { candidates[earlier].outranks(candidates[later]) }
  }
}

// Whether a count's probability and ratio are the ones that this signal and background give it.
pub spec fn has_figures_for(candidate: Candidate, signal: F64, background: F64) -> Bool {
  candidate.probability == poisson.probability(candidate.count, signal + background)
    and candidate.ratio == poisson.likelihood_ratio(candidate.count, signal, background)
}

// Whether these are the counts from zero up, in any order, with none skipped or repeated.
pub spec fn has_each_count_once(candidates: [Candidate]) -> Bool {
  (every count in 0..candidates.size { candidates.any(candidate => candidate.count == count) })
    and every later in 0..candidates.size {
      every earlier in 0..later { candidates[earlier].count != candidates[later].count }
    }
}

// Returns each count from zero to far out in the tail, best first.
pub fn rank(signal: F64, background: F64) -> List<Candidate> {
  claim is_in_rank_order(result)
  claim has_each_count_once(result)
  claim result.size == counts_to_rank(signal + background)
  claim every candidate in result { has_figures_for(candidate, signal, background) }

  mean = signal + background
  var candidates = List.filled_by(counts_to_rank(mean), count => Candidate {
    count,
    probability: poisson.probability(count, mean),
    ratio: poisson.likelihood_ratio(count, signal, background),
  })

  candidates.sort_with((a, b) => a.outranks(b))
  candidates
}

// Counts go on forever, so the ranking stops where less than a millionth of the probability is
// left.
pub fn counts_to_rank(mean: F64) -> Size {
  (mean + 5.0 * mean.sqrt() + 8.0).ceil().to_int(0, 10_000) else panic("the mean is out of range")
}
