// The limit to expect if there's no signal, so that the counts come from the background alone.
import ./belt { Belt }
import ./interval
import ./poisson { Probability, one_percent }
import ./row { Signal }
import ./setup { Background, Grid }

const median_share = 50 * one_percent

// Counts go on forever, so the average stops at the 99.99% count.
const averaged_share = 9999 * one_percent / 100

// A band runs between the counts that reach these shares of the probability.
pub table Band | percent: Int | low: Probability | high: Probability {
  inner        | 68           | 160_000_000_000  | 840_000_000_000
  outer        | 95           | 25_000_000_000   | 975_000_000_000
}

// An upper end, or an average of them. If it isn't complete, a taller grid may raise it.
pub data Figure { signal: Signal, is_complete: Bool }

pub data Outcome { key count: Int, chance: Probability, upper_end: Figure }
pub data Bounds { low: Outcome, high: Outcome }

// How far the figures can be trusted.
pub type Standing = incomplete | provisional | final

// Where a count stands. Outside the inner band, it has the widest band that it's outside.
pub type Placing = inside | below(Band) | above(Band)

pub type Forecast {
  // The counts that are averaged, from zero up.
  pub readonly outcomes: List<Outcome>,
  pub readonly median: Outcome,
  inner: Bounds,
  outer: Bounds,
  pub readonly sensitivity: Figure,
  pub readonly standing: Standing,
}

pub fn Forecast.new(belt: Belt) -> Forecast {
  background = belt.background
  outcomes = List.filled_by(count_reaching(averaged_share, background) + 1, count => Outcome {
    count,
    chance: poisson.probability(count, background),
    upper_end: upper_end(belt, count),
  })

  // The sensitivity uses every interval that the other figures do.
  sensitivity = average(outcomes)
  standing: Standing = if not sensitivity.is_complete {
    :incomplete
  } else if belt.grid.step == :hundredth {
    :final
  } else {
    :provisional
  }

  Forecast {
    median: outcomes[count_reaching(median_share, background)],
    inner: bounds_among(outcomes, :inner, background),
    outer: bounds_among(outcomes, :outer, background),
    sensitivity,
    standing,
    outcomes,
  }
}

pub fn Forecast.bounds(self, band: Band) -> Bounds {
  match band {
    :inner => @inner
    :outer => @outer
  }
}

pub fn Forecast.place(self, count: Int) -> Placing {
  if count < @outer.low.count { return :below(:outer) }
  if count > @outer.high.count { return :above(:outer) }
  if count < @inner.low.count { return :below(:inner) }
  if count > @inner.high.count { return :above(:inner) }
  :inside
}

// A taller grid that completes every figure. The highest count's interval reaches the highest.
pub fn grid_with_room(belt: Belt) -> Grid {
  interval.grid_with_room(belt, count_reaching(averaged_share, belt.background))
}

// The lowest count that background alone stays at or under, at least `share` of the time.
fn count_reaching(share: Probability, background: Background) -> Size {
  var count: Size = 0
  while poisson.probability_at_most(count, background) < share { count += 1 }
  count
}

fn bounds_among(outcomes: [Outcome], band: Band, background: Background) -> Bounds {
  Bounds {
    low: outcomes[count_reaching(band.low, background)],
    high: outcomes[count_reaching(band.high, background)],
  }
}

fn upper_end(belt: Belt, count: Int) -> Figure {
  last = interval.slice(belt, count)?.last else belt.grid.last_row()
  Figure { signal: belt.rows[last].signal, is_complete: interval.judge(belt, count).is_complete }
}

// The chances and the signals are whole numbers of their units, so only the division rounds.
fn average(outcomes: [Outcome]) -> Figure {
  weighted = outcomes.sum(outcome => outcome.chance * outcome.upper_end.signal.units)
  Figure {
    signal: Signal.units(weighted / outcomes.sum(outcome => outcome.chance)),
    is_complete: outcomes.all(outcome => outcome.upper_end.is_complete),
  }
}
