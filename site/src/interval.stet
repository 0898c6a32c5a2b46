// Slices a belt at the count that was observed.
import ./belt { Belt }
import ./poisson
import ./row { Row, Signal, events }
import ./setup { Grid }

// `first` and `last` are rows of the belt, and both are in the interval. `lower` and `upper` are
// their signals.
pub data Interval { first: Size, last: Size, lower: Signal, upper: Signal, touches_edge: Bool }

pub fn Interval.has(self, row: Size) -> Bool { @first <= row <= @last }

// Returns none if no row contains the count. The edge that it can touch is the top of the grid.
// Zero is where signals end, and not just where the testing did.
pub fn slice(belt: Belt, observed: Int) -> Interval? {
  // No tested signal that accepts the observation is ever ruled out.
  claim every at in 0..belt.rows.size {
    if belt.rows[at].contains(observed) {
      result is some(found) and found.first <= at <= found.last
    }
  }

  // It's no wider than that takes.
  claim if result is some(found) {
    found.first <= found.last < belt.rows.size
      and belt.rows[found.first].contains(observed)
      and belt.rows[found.last].contains(observed)
  }

  claim if result is some(found) {
    found.lower == belt.rows[found.first].signal and found.upper == belt.rows[found.last].signal
  }

  claim if result is some(found) { found.touches_edge == (found.last == belt.rows.size - 1) }

  first = try belt.rows.find_where(row => row.contains(observed))
  last = try belt.rows.find_last_where(row => row.contains(observed))
  (lower, upper) = (belt.rows[first].signal, belt.rows[last].signal)
  Interval { first, last, lower, upper, touches_edge: last == belt.rows.size - 1 }
}

// What a slice amounts to.
// - `upper_limit` and `two_sided`: the interval is complete, and does or doesn't reach zero.
// - `cut_off`: the interval touches the top of the grid.
// - `resumes`: it stops short of the top, but only in a gap, and a higher row has the count again.
// - `missed`: no row of the grid has the count.
pub table Verdict | is_complete: Bool {
  upper_limit     | true
  two_sided       | true
  cut_off         | false
  resumes         | false
  missed          | false
}

// Whether the row at `at` would contain the count, if the grid went that high.
spec fn would_contain(belt: Belt, at: Size, count: Int) -> Bool {
  Row(belt.grid.signal(at), belt.background, belt.confidence.target).contains(count)
}

// Whether the row at `at` is above the grid, and below the first that's out of the count's reach.
spec fn is_in_reach_above(belt: Belt, at: Size, count: Int) -> Bool {
  at >= belt.rows.size and every lower in belt.rows.size..=at {
    not is_out_of_reach(belt, count, events(belt.grid.signal(lower)))
  }
}

// Whether a taller grid would have another row with the count, as far up as the page looks.
spec fn is_accepted_above(belt: Belt, count: Int) -> Bool {
  any at: Size {
    is_in_reach_above(belt, at, count) and would_contain(belt, at, count)
  }
}

pub spec fn is_on_grid(belt: Belt, count: Int) -> Bool {
  any row in belt.rows { row.contains(count) }
}

// Whether some row has the count, and the top one doesn't.
spec fn stops_short(belt: Belt, count: Int) -> Bool {
  is_on_grid(belt, count) and not belt.rows[belt.rows.size - 1].contains(count)
}

// An interval that stops short of the top is complete, unless a higher row has the count again.
pub spec fn is_complete(belt: Belt, count: Int) -> Bool {
  stops_short(belt, count) and not is_accepted_above(belt, count)
}

pub fn judge(belt: Belt, observed: Int) -> Verdict {
  // The place where the testing stopped is never passed off as a limit.
  claim if belt.rows[belt.rows.size - 1].contains(observed) { not result.is_complete }

  // Nobody is told that they've ruled out zero when background alone accepts their count.
  claim if result == :two_sided { not belt.rows[0].contains(observed) }
  claim if result == :upper_limit { belt.rows[0].contains(observed) }
  claim (result == :cut_off) == belt.rows[belt.rows.size - 1].contains(observed)

  claim result.is_complete == is_complete(belt, observed)
  claim (result == :resumes) == (stops_short(belt, observed) and is_accepted_above(belt, observed))
  claim (result == :missed) == not is_on_grid(belt, observed)

  found = slice(belt, observed) else return :missed
  if found.touches_edge { return :cut_off }
  if highest_signal_above(belt, observed) is not none { return :resumes }
  if found.first == 0 { :upper_limit } else { :two_sided }
}

// A taller grid, whose top is clear of every row that has the count.
pub fn grid_with_room(belt: Belt, observed: Int) -> Grid {
  claim result.step == belt.grid.step
  claim result.top > belt.grid.top or result.top == setup.max_top
  claim result.top == setup.max_top or every at: Size {
    if is_in_reach_above(belt, at, observed) and would_contain(belt, at, observed) {
      belt.grid.signal(at).units < result.top * 100
    }
  }

  reach = highest_signal_above(belt, observed)?.to_int(:ceiling) else belt.grid.top
  Grid { ..belt.grid, top: min(reach + 1, setup.max_top) }
}

// Carries the grid on past its top, and returns the last signal there whose row has the count.
fn highest_signal_above(belt: Belt, observed: Int) -> Signal? {
  claim every at: Size {
    if is_in_reach_above(belt, at, observed) and would_contain(belt, at, observed) {
      result is some(signal) and belt.grid.signal(at) <= signal
    }
  }

  claim if result is some(signal) {
    any at: Size {
      signal == belt.grid.signal(at)
        and is_in_reach_above(belt, at, observed)
        and would_contain(belt, at, observed)
    }
  }

  var highest: Size? = none
  var next: Size = belt.rows.size
  while not is_out_of_reach(belt, observed, events(belt.grid.signal(next))) {
    invariant next >= belt.rows.size
    invariant every at in belt.rows.size..next {
      not is_out_of_reach(belt, observed, events(belt.grid.signal(at)))
    }

    invariant every at in belt.rows.size..next {
      if would_contain(belt, at, observed) { highest is some(found) and at <= found }
    }

    invariant if highest is some(found) {
      belt.rows.size <= found < next and would_contain(belt, found, observed)
    }

    signal = belt.grid.signal(next)
    if Row(signal, belt.background, belt.confidence.target).contains(observed) { highest = next }
    next += 1
  }

  belt.grid.signal(try highest)
}

fn is_out_of_reach(belt: Belt, count: Int, signal: F64) -> Bool {
  poisson.is_out_of_reach(count, signal, belt.background, belt.confidence.target)
}
