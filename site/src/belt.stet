// A confidence belt: a finished row for each signal of a grid.
import ./row { Row }
import ./setup { Background, Confidence, Grid }

pub type Belt {
  pub readonly background: Background,
  pub readonly confidence: Confidence,
  pub readonly grid: Grid,
  pub readonly rows: List<Row>,
}
  claim @rows.size == @grid.last_row() + 1
  claim every at in 0..@rows.size { @rows[at].signal.units == at * @grid.step.size.units }
  claim every row in @rows { row.target == @confidence.target }
  claim every row in @rows { identical(row.background, @background) }
  // A row depends on its own signal, and not on how far the grid goes.
  claim every row in @rows {
    identical(row, Row(row.signal, @background, @confidence.target))
  }

pub fn Belt.new(background: Background, confidence: Confidence, grid: Grid) -> Belt {
  claim result.confidence == confidence and result.grid == grid
  claim identical(result.background, background)

  rows =
    List.filled_by(grid.last_row() + 1, at => Row(grid.signal(at), background, confidence.target))
  Belt { background, confidence, grid, rows }
}

// Neighboring rows, from `first` to `last` inclusive.
pub data Run { key first: Size, last: Size }

// The rows below `end` that contain `count`. There can be several runs of them, since a row
// overshoots its target by a whole count, and its neighbor may not need that count.
pub fn Belt.runs(self, count: Int, end: Size) -> List<Run> {
  require end <= @rows.size

  // The chart draws these, so it has a cell just where a row has the count.
  claim every run in result { run.first <= run.last < end }
  claim every run in result {
    every at in run.first..=run.last { @rows[at].contains(count) }
  }

  claim every at in 0..end {
    if @rows[at].contains(count) {
      any run in result { run.first <= at <= run.last }
    }
  }

  var runs = List<Run>()
  for at in 0..end {
    if not @rows[at].contains(count) { continue }
    if runs.last()?.last == at - 1 {
      runs[runs.size - 1].last = at
    } else {
      runs.push(Run { first: at, last: at })
    }
  }

  runs
}

pub fn Belt.highest_count(self) -> Int {
  // The chart's axis goes this far, so no accepted count is off it.
  claim every row in @rows {
    every place in 0..row.size { row.ranked[place].count <= result }
  }

  var highest = 0
  for row in @rows {
    for candidate in row.accepted() { highest = max(highest, candidate.count) }
  }

  highest
}
