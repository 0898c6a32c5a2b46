// The belt, with counts across and signals upward.
import ./bench
import ./conclusion
import ./count_ticks { CountTicks }
import ./interval { Interval }
import ./pacing
import ./plot { Bands, ObservedLabel, ObservedLine, ValueTick }

// Beyond this many, rows are too thin to draw a line between.
const most_ruled_rows = 81

// The percentages of the chart's height that labels need, when the chart is at its smallest. A
// warning can make it smaller still, but then the interval starts at zero and has only one label.
const room_for_two_labels = 15.0
const room_for_second_line = 6.0

// The percentages of its width that a label then needs.
const room_for_character = 3.2
const room_for_margins = 4.0

live highest_count = bench.work.belt.highest_count()
live counts = Bands { last: max(@highest_count, bench.observed) + 1 }
live rows = Bands { last: bench.work.belt.grid.last_row() }

pub view BeltChart() {
  var is_dragging = false

  <figure>
    <figcaption class="axis-title">
      <strong>"Trial signal μ"</strong>", in events. Click or drag to open any row."
    </figcaption>
    <div class="plot">
      // A finger that drags is scrolling the page, so it picks a row only by a tap.
      <svg
        id="belt"
        role="slider"
        tabindex="0"
        aria-label="The belt’s open row"
        aria-orientation="vertical"
        aria-valuemin="0"
        aria-valuemax={bench.work.belt.grid.top}
        aria-valuenow="{bench.work.row().signal}"
        on.keydown.up.prevent={pacing.make_by_key(:next_row, event)}
        on.keydown.down.prevent={pacing.make_by_key(:previous_row, event)}
        on.click={open_row_under(event)}
        on.pointerdown={@is_dragging = event.button == 0 and not event.touch}
        on.pointermove={if @is_dragging { open_row_under(event) }}
        on.pointerup={@is_dragging = false}
        on.pointercancel={@is_dragging = false}
      >
        <SignalTicks/>
        <CountTicks chart={:belt} counts={@counts}/>
        <StackedRows/>
        <OpenRow/>
        <ObservedLine counts={@counts} observed={bench.observed}/>
        <ObservedLabel counts={@counts} observed={bench.observed} rise={9}/>
        if bench.work.is_sliced and bench.finding.span is some(span) { <SlicedColumn span={span}/> }
      </svg>
    </div>
    <p class="axis-title across"><strong>"Count n"</strong></p>
  </figure>
}

fn open_row_under(pointer: PointerEvent) {
  bench.show_row(@rows.flipped(@rows.at(pointer.y / pointer.height)))
}

view SignalTicks() {
  grid = bench.work.belt.grid

  for signal in 0..=grid.top by plot.tick_spacing(grid.top, 10) {
    row = signal * grid.last_row() / grid.top
    <ValueTick y={@rows.middle(@rows.flipped(row))} label="{signal}"/>
  }
}

// A fine grid has thousands of rows, so the belt is drawn by its few dozen columns.
view StackedRows() {
  <g class="stacked">
    for count in 0..=@highest_count {
      for run in bench.work.belt.runs(count, bench.work.stacked) {
        <Cells count={count} first={run.first} last={run.last}/>
      }
    }
  </g>
  if @rows.size() <= most_ruled_rows {
    for row in 0..bench.work.stacked {
      y = @rows.start(@rows.flipped(row))
      <line class="rule" x1="0" x2="100%" y1="{y}%" y2="{y}%"/>
    }
  }
}

view OpenRow() {
  at = bench.work.at

  <rect
    class="open-band"
    x="0"
    width="100%"
    y="{@rows.start(@rows.flipped(at))}%"
    height="{@rows.length(1.0)}%"
  />
  <g class="open-row" class.thin={@rows.size() > most_ruled_rows}>
    for place, candidate in bench.work.entered() {
      <g class.newest={place == bench.work.admitted - 1}>
        <Cells count={candidate.count} first={at} last={at}/>
      </g>
    }
  </g>
}

// The observed count's cells, and their shadow on the axis of signals.
view SlicedColumn(span: Interval) {
  (top, bottom) = (@rows.middle(@rows.flipped(span.last)), @rows.middle(@rows.flipped(span.first)))
  lower = span.lower
  upper = conclusion.upper_label(bench.finding) else return
  is_broken = place_label(upper, @counts, bench.observed).break_at is not none
  is_short = bottom - top < room_for_two_labels + if is_broken { room_for_second_line } else { 0.0 }

  <g class="slice">
    <rect
      class="shadow"
      x="0"
      width="{@counts.start(bench.observed)}%"
      y="{top}%"
      height="{bottom - top}%"
    />
    <g class="sliced">
      for run in bench.work.belt.runs(bench.observed, @rows.size()) {
        <Cells count={bench.observed} first={run.first} last={run.last}/>
      }
    </g>
    <line class="span" x1="-3" x2="-3" y1="{top}%" y2="{bottom}%"/>
    if span.first > 0 and not is_short { <LimitLabel label="{lower}" y={bottom} dy={-4}/> }
    // The label goes under the limit if there's no room over it.
    <LimitLabel
      label={if span.first > 0 and is_short { "{lower} to {upper}" } else { upper }}
      y={top}
      dy={if top < 6.0 { 14 } else { -5 }}
    />
  </g>
}

view LimitLabel(label: Str, y: F64, dy: Int) {
  place = place_label(label, @counts, bench.observed)

  <text class="limit" x="{place.x}%" dx="5" y="{y}%" dy={dy}>
    if place.break_at is some(at) {
      {label[..at]}<tspan x="{place.x}%" dx="5" dy="14">{label[at..]}</tspan>
    } else {
      {label}
    }
  </text>
}

data Place { x: F64, break_at: Size? }

// A label keeps out of the observed count's column. It goes by the axis if it can, and otherwise
// just past the column. If it's too long for its side, it starts a second line at its arrow.
fn place_label(label: Str, columns: Bands, observed: Int) -> Place {
  (before, after) = (columns.start(observed), columns.start(observed + 1))
  arrow = label.find_bytes("↑")
  first_line = label[..arrow else label.size]
  is_by_axis = fits(first_line, before) and fits(label[first_line.size..], before)
  (x, room) = if is_by_axis { (0.0, before) } else { (after, 100.0 - after) }
  Place { x, break_at: if fits(label, room) { none } else { arrow } }
}

fn fits(label: Str, room: F64) -> Bool {
  F64(label.char_count()) * room_for_character + room_for_margins <= room
}

// One count's cells, in the rows from `first` to `last`.
view Cells(count: Int, first: Int, last: Int) {
  <rect
    x="{@counts.start(count, inset: 0.04)}%"
    width="{@counts.length(0.92)}%"
    y="{@rows.start(@rows.flipped(last))}%"
    height="{@rows.length(F64(last - first + 1))}%"
  />
}
