// The open row's arithmetic, laid out like Table I of the paper.
import fields
import extra/data_table
import ./bench
import ./poisson
import ./row { Row }
import ./wording { percentage }

pub data Line {
  rank: Int,
  count: Int,
  chance: Int,
  best_signal: F64,
  best_chance: Int,
  ratio: F64,
  held: Int,
}

pub Line is fields.Fields

const columns = [
  data_table.column("rank", "Rank"),
  data_table.column("count", "n"),
  data_table.column("chance", "Chance"),
  data_table.column("best_signal", "Best μ", sortable: false),
  data_table.column("best_chance", "Best chance", sortable: false),
  data_table.column("ratio", "R", sortable: false),
  data_table.column("held", "Row holds", sortable: false),
]

fn lines_of(row: Row, background: F64) -> List<Line> {
  var lines = List<Line>()
  for place, candidate in row.contenders() {
    lines.push(Line {
      rank: place + 1,
      count: candidate.count,
      chance: candidate.probability,
      best_signal: poisson.best_signal(candidate.count, background),
      best_chance: poisson.best_probability(candidate.count, background),
      ratio: candidate.ratio,
      held: row.held_after(place + 1),
    })
  }

  lines
}

pub view RankingTable() {
  // One page holds the widest row, and unlike an unpaged list, it fits its columns to their text.
  var query = data_table.Query { page_size: 100 }
  live lines = lines_of(bench.work.row(), bench.work.belt.background)
  live table = data_table.table(
    @lines,
    line => "{line.count}",
    columns,
    @query,
    default_sort: "rank",
    on.query: @query = value,
  )

  <section id="ranking" class="panel">
    <h2>"The ranking for μ = {bench.work.row().signal}, in numbers"</h2>
    <p class="muted">"Counts enter in order of R. Sort by chance to see how that order differs."</p>
    <data_table.Table
      table={@table}
      label="Ranked counts"
      cards={false}
      cell={Cell}
      class="lines"
      on.keydown.left={keep_for_scrolling(event)}
      on.keydown.right={keep_for_scrolling(event)}
    />
  </section>
}

// With the focus on the table itself, an arrow scrolls it instead of taking a step.
fn keep_for_scrolling(event: KeyEvent) {
  if event.target_is_self { event.stop_propagation() }
}

view Cell(line: Line, field: Text) {
  match field {
    "rank" => "{line.rank}"
    "count" => <strong>"{line.count}"</strong>
    "chance" => "{percentage(line.chance)}"
    "best_signal" => "{line.best_signal.to_fixed(2)}"
    "best_chance" => "{percentage(line.best_chance)}"
    "ratio" => "{line.ratio.to_fixed(3)}"
    else => <Held line={line}/>
  }
}

view Held(line: Line) {
  if line.rank <= bench.work.admitted {
    <strong class="admitted" class.newest={line.rank == bench.work.admitted}>
      {percentage(line.held)}
    </strong>
  } else {
    <span class="muted">
      if bench.work.is_row_finished() { "left out" } else { "waiting" }
    </span>
  }
}
