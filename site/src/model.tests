// A slow, plain Feldman–Cousins construction, to check what the proofs take on trust. It shares no
// arithmetic with the page: it takes no logarithms, ranks the same counts in every row, and looks
// far above any grid. Keep it that way.
import ./belt { Belt }
import ./conclusion
import ./interval
import ./reading
import ./setup { Background, Confidence, Grid, Step, Top }

const counts = 200
const highest_signal = 60

type Thousandths = Int where 0 <= it <= 20_000

fn chances(mean: F64) -> List<F64> {
  var terms: List<F64> = [(-mean).exp()]
  for count in 1..counts { terms.push(terms[count - 1] * mean / F64(count)) }
  terms
}

// The probability that the student asked for, by the label on the button.
fn requested(confidence: Confidence) -> F64 {
  percent = confidence.label.replace("%", "").to_float() else panic("the label isn't a percentage")
  percent / 100.0
}

// `chance` and `ratio` are by count, and `accepted` is in order of entry.
data PlainRow { chance: List<F64>, ratio: List<F64>, accepted: List<Int> }

fn plain_rows(background: F64, confidence: Confidence, step: Step) -> List<PlainRow> {
  best = List.filled_by(counts, count => chances(max(F64(count), background))[count])
  var rows = List<PlainRow>()
  for hundredths in 0..=highest_signal * 100 by step.size.units {
    chance = chances(F64(hundredths) / 100.0 + background)
    ratio = List.filled_by(counts, count => chance[count] / best[count])
    var accepted = List<Int>(), held = 0.0
    for count in List.filled_by(counts, at => at).sorted_by(at => -ratio[at]) {
      if held >= requested(confidence) { break }
      accepted.push(count)
      held += chance[count]
    }

    rows.push(PlainRow { chance, ratio, accepted })
  }

  rows
}

fn plain_limits(rows: [PlainRow], grid: Grid, observed: Int) -> Text {
  accepting = List.filled_by(rows.size, at => at).filter(at => rows[at].accepted.has(observed))
  signals = accepting.map(at => grid.step.size * at)
  tested = signals.filter(signal => signal.units <= grid.top * 100)
  if tested.is_empty() { return "No interval yet" }
  (lower, upper) = (tested[0], tested[tested.size - 1])
  is_complete = signals.all(signal => signal.units < grid.top * 100)
  if not is_complete { return "{lower} to at least {upper}" }
  if grid.step.size > 0.01 { "{lower} to {upper} on this grid" } else { "{lower} ≤ μ ≤ {upper}" }
}

fn compare(background: Background, confidence: Confidence, grid: Grid) {
  belt = Belt(background, confidence, grid)
  plain = plain_rows(background, confidence, grid.step)
  for at, row in belt.rows {
    expect row.accepted().map(candidate => candidate.count) == plain[at].accepted
    for candidate in row.ranked {
      expect (F64(candidate.probability) / 1e12 - plain[at].chance[candidate.count]).abs() < 2e-12
      expect (candidate.ratio - plain[at].ratio[candidate.count]).abs() < 1e-12
    }
  }

  for observed in 0..=setup.max_observed {
    (found, verdict) = (interval.slice(belt, observed), interval.judge(belt, observed))
    expect conclusion.limits(belt, found, verdict) == plain_limits(plain, grid, observed)
  }
}

fn plain_at_most(observed: Int, background: F64) -> F64 {
  chances(background)[..observed + 1].sum()
}

fn compare_warnings(background: Background) {
  for observed in 0..=setup.max_observed {
    (warning, chance) =
      (conclusion.warning(background, observed), plain_at_most(observed, background))
    expect (warning is not none) == (chance < 0.01)
    said = warning else continue
    figure =
      said.words().list().first_where(word => word.ends_with("%")) else panic("it has no figure")
    expect 0.99 * chance <= reading.figure(figure) / 100.0 <= chance
  }
}

test "every row and interval agrees with the plain model" (
  background: Thousandths,
  confidence: Confidence,
  top: Top,
) {
  compare(F64(background) / 1000.0, confidence, Grid { top, step: :half })
}

test "so do those of the most extreme backgrounds, on the shortest and tallest grids" {
  background = each(0.0, 5e-324, 1e-9, 19.999, 20.0)
  compare(background, Confidence.all[each(0..4)], Grid { top: each(1, 50), step: :whole })
}

test "so do those of a grid that ends in a gap, at each step" {
  compare(2.5, :cl90, Grid { top: 1, step: Step.all[each(0..6)] })
}

test "every warning and its figure agree with the plain model" (background: Thousandths) {
  compare_warnings(F64(background) / 1000.0)
}

test "so do those of the most extreme backgrounds" {
  compare_warnings(each(0.0, 5e-324, 1e-9, 19.999, 20.0))
}

// Ten events are too many to be warned of on any background.
test "each count's warning begins just where its chance falls under 1%" {
  observed = each(0..10)
  var quiet = 0.0, warned = setup.max_background
  while warned - quiet > 1e-12 {
    middle = (quiet + warned) / 2.0
    if plain_at_most(observed, middle) < 0.01 { warned = middle } else { quiet = middle }
  }

  expect conclusion.warning(quiet - 1e-12, observed) is none
  expect conclusion.warning(warned + 1e-12, observed)?.contains("only 0.999% of") == true
}
