// The belt, with counts across and signals upward.
import ./belt_layout { Area, Label, Layout, label_indent, line_height }
import ./bench
import ./count_ticks { CountTicks }
import ./interval { Interval }
import ./pacing
import ./plot { Bands, ObservedLabel, ObservedLine, ValueTick }

// Beyond this many, rows are too thin to draw a line between.
const most_ruled_rows = 81

// The interval's bar lies along the axis, this many pixels from the chart's left edge.
const bar_offset = -3

live highest_count = bench.work.belt.highest_count()

live layout = Layout {
  counts: Bands { last: max(@highest_count, bench.observed) + 1 },
  rows: Bands { last: bench.work.belt.grid.last_row() },
}

live is_ruled = @layout.rows.size() <= most_ruled_rows

pub view BeltChart() {
  var is_dragging = false

  <figure>
    <figcaption class="axis-title">
      <strong>"Trial signal μ"</strong>", in events. Click or drag to open any row."
    </figcaption>
    <div class="plot">
      // A finger that drags is scrolling the page, so it picks a row only by a tap.
      <svg
        id="belt"
        role="slider"
        tabindex="0"
        aria-label="The belt’s open row"
        aria-orientation="vertical"
        aria-valuemin="0"
        aria-valuemax={bench.work.belt.grid.top}
        aria-valuenow="{bench.work.row().signal}"
        on.keydown.up.prevent={pacing.make_by_key(:next_row, event)}
        on.keydown.down.prevent={pacing.make_by_key(:previous_row, event)}
        on.click={open_row_under(event)}
        on.pointerdown={@is_dragging = event.button == 0 and not event.touch}
        on.pointermove={if @is_dragging { open_row_under(event) }}
        on.pointerup={@is_dragging = false}
        on.pointercancel={@is_dragging = false}
      >
        <SignalTicks/>
        <CountTicks chart={:belt} counts={@layout.counts}/>
        <StackedRows/>
        <OpenRow/>
        <ObservedLine counts={@layout.counts} observed={bench.observed}/>
        <ObservedLabel counts={@layout.counts} observed={bench.observed} rise={9}/>
        if bench.work.is_sliced and bench.finding.span is some(span) { <SlicedColumn span={span}/> }
      </svg>
    </div>
    <p class="axis-title across"><strong>"Count n"</strong></p>
  </figure>
}

fn open_row_under(pointer: PointerEvent) {
  bench.show_row(@layout.row_at(pointer.y / pointer.height))
}

view SignalTicks() {
  grid = bench.work.belt.grid

  for signal in 0..=grid.top by plot.tick_spacing(grid.top, 10) {
    row = signal * grid.last_row() / grid.top
    <ValueTick y={@layout.row_middle(row)} label="{signal}"/>
  }
}

// A fine grid has thousands of rows, so the belt is drawn by its few dozen columns.
view StackedRows() {
  <g class="stacked">
    for count in 0..=@highest_count {
      for run in bench.work.belt.runs(count, bench.work.stacked) {
        <Rectangle area={@layout.cells(count, run.first, run.last)}/>
      }
    }
  </g>
  if @is_ruled {
    for row in 0..bench.work.stacked {
      y = @layout.row_top(row)
      <line class="rule" x1="0" x2="100%" y1="{y}%" y2="{y}%"/>
    }
  }
}

view OpenRow() {
  at = bench.work.at

  <Rectangle class="open-band" area={@layout.whole_row(at)}/>
  <g class="open-row" class.thin={not @is_ruled}>
    for place, candidate in bench.work.entered() {
      <g class.newest={place == bench.work.admitted - 1}>
        <Rectangle area={@layout.cells(candidate.count, at, at)}/>
      </g>
    }
  </g>
}

// The observed count's cells, and their shadow on the axis of signals.
view SlicedColumn(span: Interval) {
  (top, bottom) = (@layout.row_middle(span.last), @layout.row_middle(span.first))

  <g class="slice">
    <Rectangle class="shadow" area={@layout.shadow(span, bench.observed)}/>
    <g class="sliced">
      for run in bench.work.belt.runs(bench.observed, bench.work.belt.rows.size) {
        <Rectangle area={@layout.cells(bench.observed, run.first, run.last)}/>
      }
    </g>
    <line class="span" x1={bar_offset} x2={bar_offset} y1="{top}%" y2="{bottom}%"/>
    for at, label in @layout.limit_labels(bench.finding) key at { <LimitLabel label={label}/> }
  </g>
}

view LimitLabel(label: Label) {
  <text class="limit" x="{label.x}%" dx={label_indent} y="{label.y}%" dy={label.dy}>
    {label.first_line}
    if label.second_line is some(line) {
      <tspan x="{label.x}%" dx={label_indent} dy={line_height}>{line}</tspan>
    }
  </text>
}

view Rectangle(area: Area, ...rect) {
  <rect x="{area.x}%" y="{area.y}%" width="{area.width}%" height="{area.height}%" .../>
}
