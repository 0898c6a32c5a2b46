// The limit to expect if there's no signal, so that the counts come from the background alone.
import ./belt { Belt }
import ./interval
import ./poisson { Probability, one_percent }
import ./row { Signal }
import ./setup { Background, Grid }
import ./standing { Standing }

const median_share = 50 * one_percent

// Counts go on forever, so the average stops at the 99.99% count.
const averaged_share = 9999 * one_percent / 100

// A band runs between the counts that reach these shares of the probability.
pub table Band | percent: Int | low: Probability | high: Probability {
  inner        | 68           | 160_000_000_000  | 840_000_000_000
  outer        | 95           | 25_000_000_000   | 975_000_000_000
}

// An upper end, or an average of them. If it isn't complete, a taller grid may raise it.
pub data Figure { signal: Signal, is_complete: Bool }

pub data Outcome { key count: Int, chance: Probability, upper_end: Figure }
pub data Bounds { low: Outcome, high: Outcome }

// Where a count stands. Outside the inner band, it has the widest band that it's outside.
pub type Placing = inside | below(Band) | above(Band)

pub type Forecast {
  // The counts that are averaged, from zero up.
  pub readonly outcomes: List<Outcome>,
  pub readonly median: Outcome,
  inner: Bounds,
  outer: Bounds,
  pub readonly sensitivity: Figure,
  pub readonly standing: Standing,
}
  claim @outer.low.count
    <= @inner.low.count
    <= @median.count
    <= @inner.high.count
    <= @outer.high.count

// Whether `count` is the lowest that background alone stays at or under, `share` of the time.
spec fn is_first_to_reach(count: Int, share: Int, background: Background) -> Bool {
  0 <= count <= Int.max_value()
    and poisson.probability_at_most(count, background) >= share
    and every lower in 0..count { poisson.probability_at_most(lower, background) < share }
}

spec fn Forecast.picks(self, outcome: Outcome, share: Int, background: Background) -> Bool {
  is_first_to_reach(outcome.count, share, background) and @outcomes.get(outcome.count) == outcome
}

spec fn chance_within(bounds: Bounds, background: Background) -> Int {
  below = if bounds.low.count <= 0 {
    0
  } else {
    poisson.probability_at_most(bounds.low.count - 1, background)
  }

  poisson.probability_at_most(bounds.high.count, background) - below
}

// Whether `end` is the highest signal whose row has the count, or the grid's top if none has.
spec fn is_upper_end(end: Figure, belt: Belt, count: Int) -> Bool {
  end.is_complete == interval.is_complete(belt, count)
    and if interval.is_on_grid(belt, count) {
      (any row in belt.rows { row.contains(count) and row.signal == end.signal })
        and every row in belt.rows {
          if row.contains(count) { row.signal <= end.signal }
        }
    } else {
      end.signal.units == belt.grid.top * 100
    }
}

spec fn is_outcome_of(outcome: Outcome, belt: Belt) -> Bool {
  outcome.chance == poisson.probability(outcome.count, belt.background)
    and is_upper_end(outcome.upper_end, belt, outcome.count)
}

// Whether `figure` is the upper ends' average by chance, rounded down, and complete if they all
// are.
spec fn is_average_of(figure: Figure, outcomes: [Outcome]) -> Bool {
  weight = outcomes.sum(outcome => outcome.chance)
  weighted = outcomes.sum(outcome => outcome.chance * outcome.upper_end.signal.units)
  figure.signal.units * weight <= weighted < (figure.signal.units + 1) * weight
    and figure.is_complete == (every outcome in outcomes { outcome.upper_end.is_complete })
}

pub fn Forecast.new(belt: Belt) -> Forecast {
  // The outcomes are the counts from zero through the 99.99% one, sliced on this very belt.
  claim is_first_to_reach(result.outcomes.size - 1, 999_900_000_000, belt.background)
  claim every count, outcome in result.outcomes {
    outcome.count == count and is_outcome_of(outcome, belt)
  }

  // The median and the bands' ends are among them.
  claim result.picks(result.median, 500_000_000_000, belt.background)
  claim result.picks(result.bounds(:inner).low, 160_000_000_000, belt.background)
  claim result.picks(result.bounds(:inner).high, 840_000_000_000, belt.background)
  claim result.picks(result.bounds(:outer).low, 25_000_000_000, belt.background)
  claim result.picks(result.bounds(:outer).high, 975_000_000_000, belt.background)

  // Background alone gives one of a band's counts at least as often as the band's name says.
  claim every band: Band {
    chance_within(result.bounds(band), belt.background) >= band.percent * one_percent
  }

  claim is_average_of(result.sensitivity, result.outcomes)

  spec is_complete = every outcome in result.outcomes { outcome.upper_end.is_complete }
  claim (result.standing == :incomplete) == not is_complete
  claim (result.standing == :final) == (is_complete and belt.grid.step.size == 0.01)

  background = belt.background
  outcomes = List.filled_by(count_reaching(averaged_share, background) + 1, count => Outcome {
    count,
    chance: poisson.probability(count, background),
    upper_end: upper_end(belt, count),
  })

  // The sensitivity uses every interval that the other figures do.
  sensitivity = average(outcomes)
  standing = Standing(sensitivity.is_complete, belt.grid.step)

  Forecast {
    median: outcomes[count_reaching(median_share, background)],
    inner: bounds_among(outcomes, :inner, background),
    outer: bounds_among(outcomes, :outer, background),
    sensitivity,
    standing,
    outcomes,
  }
}

pub fn Forecast.bounds(self, band: Band) -> Bounds {
  match band {
    :inner => @inner
    :outer => @outer
  }
}

pub fn Forecast.place(self, count: Int) -> Placing {
  claim (result == :inside) == (@inner.low.count <= count <= @inner.high.count)
  claim (result == :below(:inner)) == (@outer.low.count <= count < @inner.low.count)
  claim (result == :above(:inner)) == (@inner.high.count < count <= @outer.high.count)
  claim (result == :below(:outer)) == (count < @outer.low.count)
  claim (result == :above(:outer)) == (count > @outer.high.count)

  // Nobody is called lucky for a count that's typical, or worse.
  claim if result is :below(_) { count < @median.count }

  if count < @outer.low.count { return :below(:outer) }
  if count > @outer.high.count { return :above(:outer) }
  if count < @inner.low.count { return :below(:inner) }
  if count > @inner.high.count { return :above(:inner) }
  :inside
}

// A taller grid that completes every figure. The highest count's interval reaches the highest.
pub fn grid_with_room(belt: Belt) -> Grid {
  claim result.step == belt.grid.step and result.top >= belt.grid.top

  interval.grid_with_room(belt, count_reaching(averaged_share, belt.background))
}

// The lowest count that background alone stays at or under, at least `share` of the time.
fn count_reaching(share: Probability, background: Background) -> Size {
  claim is_first_to_reach(result, share, background)

  var count: Size = 0
  while poisson.probability_at_most(count, background) < share { count += 1 }
  count
}

fn bounds_among(outcomes: [Outcome], band: Band, background: Background) -> Bounds {
  Bounds {
    low: outcomes[count_reaching(band.low, background)],
    high: outcomes[count_reaching(band.high, background)],
  }
}

fn upper_end(belt: Belt, count: Int) -> Figure {
  claim is_upper_end(result, belt, count)

  last = interval.slice(belt, count)?.last else belt.grid.last_row()
  Figure { signal: belt.rows[last].signal, is_complete: interval.judge(belt, count).is_complete }
}

// The chances and the signals are whole numbers of their units, so only the division rounds.
fn average(outcomes: [Outcome]) -> Figure {
  require every outcome in outcomes { outcome.upper_end.signal >= 0 }
  claim is_average_of(result, outcomes)

  weighted = outcomes.sum(outcome => outcome.chance * outcome.upper_end.signal.units)
  Figure {
    signal: Signal.units(weighted / outcomes.sum(outcome => outcome.chance)),
    is_complete: outcomes.all(outcome => outcome.upper_end.is_complete),
  }
}

// Whether `tall` is the same belt as `short`, carried on to a top that's at least as high.
spec fn is_extension(short: Belt, tall: Belt) -> Bool {
  identical(short.background, tall.background)
    and short.confidence == tall.confidence
    and short.grid.step == tall.grid.step
    and short.grid.top <= tall.grid.top
}

// That goes for a count that no row contains too, so "at least" never overstates its upper end.
pub proof fn extending_lowers_no_upper_end(
  short: Belt,
  tall: Belt,
  count: Int,
  before: Figure,
  after: Figure,
) {
  require is_extension(short, tall)
  require is_upper_end(before, short, count) and is_upper_end(after, tall, count)
  claim after.signal >= before.signal

  prove short.rows.size <= tall.rows.size
  prove every at in 0..short.rows.size { identical(short.rows[at], tall.rows[at]) }
}
