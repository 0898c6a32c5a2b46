// The belt, with counts across and signals upward.
import ./bench
import ./plot { Bands, CountTicks, ValueTick }

// Beyond this many, rows are too thin to draw a line between.
const most_ruled_rows = 81

live highest_count = bench.work.belt.highest_count()
live counts = Bands { last: max(@highest_count, bench.observed) + 1 }
live rows = Bands { last: bench.work.belt.grid.last_row() }

pub view BeltChart() {
  <figure>
    <figcaption class="axis-title"><strong>"Trial signal μ"</strong>", in events"</figcaption>
    <div class="plot">
      <svg id="belt" role="img" aria-label="The belt: the counts that each trial signal accepts">
        <SignalTicks/>
        <CountTicks counts={@counts}/>
        <StackedRows/>
        <OpenRow/>
      </svg>
    </div>
    <p class="axis-title across"><strong>"Count n"</strong></p>
  </figure>
}

view SignalTicks() {
  grid = bench.work.belt.grid

  for signal in 0..=grid.top by plot.tick_spacing(grid.top, 10) {
    row = signal * grid.last_row() / grid.top
    <ValueTick y={@rows.middle(@rows.flipped(row))} label="{signal}"/>
  }
}

// A fine grid has thousands of rows, so the belt is drawn by its few dozen columns.
view StackedRows() {
  <g class="stacked">
    for count in 0..=@highest_count {
      for run in bench.work.belt.runs(count, bench.work.stacked) {
        <Cells count={count} first={run.first} last={run.last}/>
      }
    }
  </g>
  if @rows.size() <= most_ruled_rows {
    for row in 0..bench.work.stacked {
      y = @rows.start(@rows.flipped(row))
      <line class="rule" x1="0" x2="100%" y1="{y}%" y2="{y}%"/>
    }
  }
}

view OpenRow() {
  at = bench.work.at

  <rect
    class="open-band"
    x="0"
    width="100%"
    y="{@rows.start(@rows.flipped(at))}%"
    height="{@rows.length(1.0)}%"
  />
  <g class="open-row">
    for place, candidate in bench.work.entered() {
      <g class.newest={place == bench.work.admitted - 1}>
        <Cells count={candidate.count} first={at} last={at}/>
      </g>
    }
  </g>
}

// One count's cells, in the rows from `first` to `last`.
view Cells(count: Int, first: Int, last: Int) {
  <rect
    x="{@counts.start(count, inset: 0.04)}%"
    width="{@counts.length(0.92)}%"
    y="{@rows.start(@rows.flipped(last))}%"
    height="{@rows.length(F64(last - first + 1))}%"
  />
}
