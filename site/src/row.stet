// One row of the belt: the counts that a trial signal accepts.
import ./poisson { Probability }
import ./ranking { Candidate, has_each_count_once, has_figures_for, is_in_rank_order }

// A number of events. It's a decimal so that every step of a grid is exact.
pub type Signal = Decimal(2)

// The probability that a row is asked to hold.
pub type Target = Probability where it > 0

pub fn events(signal: Signal) -> F64 {
  // The claims about a row's figures go through this, so it's pinned down by one of its own.
  claim if 0 <= signal <= 10_000 { (result * 100.0 - F64(signal.units)).abs() <= 1e-6 }

  F64(signal.units) / 100.0
}

// A finished row, which has admitted the first `size` of its ranked counts.
pub type Row {
  pub readonly signal: Signal,
  pub readonly background: F64,
  pub readonly target: Target,
  pub readonly ranked: List<Candidate>,
  pub readonly size: Size,
}
  claim 1 <= @size <= @ranked.size
  claim is_in_rank_order(@ranked)
  claim has_each_count_once(@ranked)
  claim @ranked.size == ranking.counts_to_rank(events(@signal) + @background)
  // Its probabilities and ratios are those of its own signal and background.
  claim every candidate in @ranked { has_figures_for(candidate, events(@signal), @background) }
  // It holds at least the target, and wouldn't without its last count.
  claim total(@ranked[..@size]) >= @target
  claim total(@ranked[..@size - 1]) < @target

pub spec fn total(candidates: [Candidate]) -> Int {
  candidates.sum(candidate => candidate.probability)
}

pub fn Row.new(signal: Signal, background: F64, target: Target) -> Row {
  claim result.signal == signal and result.target == target
  claim identical(result.background, background)

  ranked = ranking.rank(events(signal), background)
  size = counts_needed(ranked, target) else panic("the ranked counts fall short of the target")
  Row { signal, background, target, ranked, size }
}

fn counts_needed(ranked: [Candidate], target: Target) -> Size? {
  claim if result is some(size) {
    1 <= size <= ranked.size and total(ranked[..size - 1]) < target <= total(ranked[..size])
  } else {
    total(ranked) < target
  }

  var held = 0
  for place, candidate in ranked {
    // The counts so far fall short, so the first to reach the target is the last that's needed.
    invariant held == total(ranked[..place]) and held < target

    held += candidate.probability
    if held >= target { return place + 1 }
  }

  none
}

// The counts that are in once the row is finished, in the order that they entered.
pub fn Row.accepted(self) -> [Candidate] { @ranked[..@size] }

// Those, and then the three that came nearest to getting in.
pub fn Row.contenders(self) -> [Candidate] { @ranked[..min(@size + 3, @ranked.size)] }

pub fn Row.contains(self, count: Int) -> Bool {
  claim result == (any place in 0..@size { @ranked[place].count == count })

  @accepted().any(candidate => candidate.count == count)
}

// The probability that the row holds when `admitted` counts have entered.
pub fn Row.held_after(self, admitted: Size) -> Int {
  claim result == total(@ranked[..admitted])

  @ranked[..admitted].sum(candidate => candidate.probability)
}

// However far a row has got, no count is left waiting that's better explained than one that's in.
pub proof fn nobody_jumps_the_queue(row: Row, admitted: Size) {
  require admitted <= row.size
  claim every inside in row.ranked[..admitted] {
    every waiting in row.ranked[admitted..] { inside.ratio >= waiting.ratio }
  }
}

pub proof fn ties_enter_lowest_first(row: Row, earlier: Size, later: Size) {
  require earlier < later < row.ranked.size
  require row.ranked[earlier].ratio == row.ranked[later].ratio
  claim row.ranked[earlier].count < row.ranked[later].count
}
