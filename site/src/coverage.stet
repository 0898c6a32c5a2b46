// What the belt promises: how often a repeated experiment's interval contains the true signal.
import random
import ./belt { Belt }
import ./interval { Interval }
import ./row { Row, total }

// Whether an experiment that sees `count` gets an interval that contains the signal of row `truth`.
pub fn covers(belt: Belt, truth: Size, count: Int) -> Bool {
  require truth < belt.rows.size
  claim if belt.rows[truth].contains(count) { result }

  // The truth is caught just when the count is accepted both at or below it, and at or above it.
  claim result
    == (belt.rows[..truth + 1].any(row => row.contains(count))
      and belt.rows[truth..].any(row => row.contains(count)))

  interval.slice(belt, count) is some(found) and found.has(truth)
}

// The probability of that, if the signal of row `truth` is the true one.
pub fn coverage(belt: Belt, truth: Size) -> Int {
  require truth < belt.rows.size

  // Whichever tested signal is true, intervals contain it at least as often as they say.
  claim result >= belt.confidence.target

  // That's because it's at least what the true row holds. It's more where an interval spans a gap.
  claim result >= total(belt.rows[truth].ranked[..belt.rows[truth].size])

  // It doesn't get there by counting an experiment whose interval misses.
  claim result == belt.rows[truth].ranked.sum(candidate => if covers(belt, truth, candidate.count) {
    candidate.probability
  } else {
    0
  })

  row = belt.rows[truth]
  var covered = 0
  for place, candidate in row.ranked {
    invariant covered >= total(row.ranked[..min(place, row.size)])

    if covers(belt, truth, candidate.count) { covered += candidate.probability }
  }

  covered
}

pub data Trial { count: Int, found: Interval?, is_covered: Bool, is_complete: Bool }

// Simulates experiments whose true signal is that of row `truth`.
pub fn trials(belt: Belt, truth: Size, how_many: Size, seed: Int) -> List<Trial> {
  require truth < belt.rows.size
  claim result.size == how_many
  claim every trial in result { trial.found == interval.slice(belt, trial.count) }
  claim every trial in result {
    trial.is_covered == (trial.found is some(span) and span.first <= truth <= span.last)
  }

  claim every trial in result {
    trial.is_complete == interval.judge(belt, trial.count).is_complete
  }

  row = belt.rows[truth]
  var dice = random.new(seed), outcomes = List<Trial>()

  // Judging a count can take hundreds of rows above the grid, so each is judged only once.
  for _ in 0..how_many {
    count = count_at(row, dice.below(row.held_after(row.ranked.size)))
    outcome = outcomes.first_where(earlier => earlier.count == count) else Trial {
      count,
      found: interval.slice(belt, count),
      is_covered: covers(belt, truth, count),
      is_complete: interval.judge(belt, count).is_complete,
    }

    outcomes.push(outcome)
  }

  outcomes
}

// With the counts' probabilities laid end to end, this is the count that `point` falls on.
fn count_at(row: Row, point: Int) -> Int {
  var passed = 0
  for candidate in row.ranked {
    passed += candidate.probability
    if point < passed { return candidate.count }
  }

  panic("the point is past the last count")
}
