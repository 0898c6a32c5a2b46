// The belt, with counts across and signals upward.
import ./bench
import ./conclusion
import ./interval { Interval }
import ./plot { Bands, CountTicks, ValueTick }

// Beyond this many, rows are too thin to draw a line between.
const most_ruled_rows = 81

// The percentage of the chart's height that two labels need, when the chart is at its smallest.
const room_for_two_labels = 15.0

live highest_count = bench.work.belt.highest_count()
live counts = Bands { last: max(@highest_count, bench.observed) + 1 }
live rows = Bands { last: bench.work.belt.grid.last_row() }

pub view BeltChart() {
  var is_dragging = false

  <figure>
    <figcaption class="axis-title">
      <strong>"Trial signal μ"</strong>", in events. Click or drag to open any row."
    </figcaption>
    <div class="plot">
      // A finger that drags is scrolling the page, so it picks a row only by a tap.
      <svg
        id="belt"
        role="slider"
        tabindex="0"
        aria-label="The belt’s open row"
        aria-orientation="vertical"
        aria-valuemin="0"
        aria-valuemax={bench.work.belt.grid.top}
        aria-valuenow="{bench.work.row().signal}"
        on.keydown.up.prevent={bench.make(:next_row)}
        on.keydown.down.prevent={bench.make(:previous_row)}
        on.click={open_row_under(event)}
        on.pointerdown={@is_dragging = event.button == 0 and not event.touch}
        on.pointermove={if @is_dragging { open_row_under(event) }}
        on.pointerup={@is_dragging = false}
        on.pointercancel={@is_dragging = false}
      >
        <SignalTicks/>
        <CountTicks counts={@counts}/>
        <StackedRows/>
        <OpenRow/>
        <Observation/>
        if bench.work.is_sliced and bench.found is some(span) { <SlicedColumn span={span}/> }
      </svg>
    </div>
    <p class="axis-title across"><strong>"Count n"</strong></p>
  </figure>
}

fn open_row_under(pointer: PointerEvent) {
  bench.show_row(@rows.flipped(@rows.at(pointer.y / pointer.height)))
}

view SignalTicks() {
  grid = bench.work.belt.grid

  for signal in 0..=grid.top by plot.tick_spacing(grid.top, 10) {
    row = signal * grid.last_row() / grid.top
    <ValueTick y={@rows.middle(@rows.flipped(row))} label="{signal}"/>
  }
}

// A fine grid has thousands of rows, so the belt is drawn by its few dozen columns.
view StackedRows() {
  <g class="stacked">
    for count in 0..=@highest_count {
      for run in bench.work.belt.runs(count, bench.work.stacked) {
        <Cells count={count} first={run.first} last={run.last}/>
      }
    }
  </g>
  if @rows.size() <= most_ruled_rows {
    for row in 0..bench.work.stacked {
      y = @rows.start(@rows.flipped(row))
      <line class="rule" x1="0" x2="100%" y1="{y}%" y2="{y}%"/>
    }
  }
}

view OpenRow() {
  at = bench.work.at

  <rect
    class="open-band"
    x="0"
    width="100%"
    y="{@rows.start(@rows.flipped(at))}%"
    height="{@rows.length(1.0)}%"
  />
  <g class="open-row" class.thin={@rows.size() > most_ruled_rows}>
    for place, candidate in bench.work.entered() {
      <g class.newest={place == bench.work.admitted - 1}>
        <Cells count={candidate.count} first={at} last={at}/>
      </g>
    }
  </g>
}

view Observation() {
  x = @counts.middle(bench.observed)

  <g class="observation">
    <line x1="{x}%" x2="{x}%" y1="0" y2="100%"/>
    <text x="{x}%" y="-9">"observed {bench.observed}"</text>
  </g>
}

// The observed count's cells, and their shadow on the axis of signals.
view SlicedColumn(span: Interval) {
  (top, bottom) = (@rows.middle(@rows.flipped(span.last)), @rows.middle(@rows.flipped(span.first)))
  lower = bench.work.belt.rows[span.first].signal
  upper = conclusion.upper_label(bench.work.belt, span, bench.verdict)
  is_short = bottom - top < room_for_two_labels

  <g class="slice">
    <rect
      class="shadow"
      x="0"
      width="{@counts.start(bench.observed)}%"
      y="{top}%"
      height="{bottom - top}%"
    />
    <g class="sliced">
      for run in bench.work.belt.runs(bench.observed, @rows.size()) {
        <Cells count={bench.observed} first={run.first} last={run.last}/>
      }
    </g>
    <line class="span" x1="-3" x2="-3" y1="{top}%" y2="{bottom}%"/>
    if span.first > 0 and not is_short {
      <text class="limit" x="5" y="{bottom}%" dy="-4">"{lower}"</text>
    }
    // The label goes under the limit if there's no room over it.
    <text class="limit" x="5" y="{top}%" dy={if top < 6.0 { 14 } else { -5 }}>
      if span.first > 0 and is_short { "{lower} to {upper}" } else { "{upper}" }
    </text>
  </g>
}

// One count's cells, in the rows from `first` to `last`.
view Cells(count: Int, first: Int, last: Int) {
  <rect
    x="{@counts.start(count, inset: 0.04)}%"
    width="{@counts.length(0.92)}%"
    y="{@rows.start(@rows.flipped(last))}%"
    height="{@rows.length(F64(last - first + 1))}%"
  />
}
