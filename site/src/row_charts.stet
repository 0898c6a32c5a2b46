// The open row's counts: how probable each one is, and its likelihood ratio.
import ./bench
import ./count_ticks { CountTicks }
import ./plot { Bands, ChanceAxis, ChanceBar, ChanceTicks, ValueTick, percent }
import ./poisson
import ./row { Row }

// In small type, a rank of two digits needs 11 pixels. The smallest phone's chart, of 231 pixels,
// has that for 21 counts. Any more are crowded: they get small type, and a chart of up to 29rem
// shows only the newest rank.
const most_uncrowded_counts = 21

// A chart of 29rem, or 464 pixels, has it for 41. Any more are packed, and show only the newest
// rank at any width.
const most_unpacked_counts = 41

// `place` is the count's position in the ranking, from zero.
data Column { key count: Int, place: Int, probability: Int, best_probability: Int, ratio: F64 }

live counts = counts_around(bench.work.row())
live columns = columns_of(bench.work.row(), bench.work.belt.background, @counts)

// The ends are multiples of five, so that the axis holds still from one row to the next.
fn counts_around(row: Row) -> Bands {
  accepted = row.accepted().map(candidate => candidate.count).sorted()
  Bands {
    first: max(accepted[0] - 2, 0) / 5 * 5,
    last: (accepted[row.size - 1] + 2).ceil_div(5) * 5,
  }
}

fn columns_of(row: Row, background: F64, shown: Bands) -> List<Column> {
  var found = List<Column>()
  for place, candidate in row.ranked {
    if not (shown.first <= candidate.count <= shown.last) { continue }
    found.push(Column {
      count: candidate.count,
      place,
      probability: candidate.probability,
      best_probability: poisson.best_probability(candidate.count, background),
      ratio: candidate.ratio,
    })
  }

  found.sorted_by(column => column.count)
}

pub view ProbabilityChart() {
  axis = ChanceAxis(@columns.map(column => column.best_probability), 5)

  <div class="plot">
    <svg id="probabilities" role="img" aria-label="The probability of each count">
      <ChanceTicks axis={axis}/>
      <CountTicks chart={:row} counts={@counts}/>
      for column in @columns {
        Column { count, place, probability, best_probability, .. } = column
        <Marks place={place}>
          <ChanceBar
            counts={@counts}
            axis={axis}
            count={count}
            chance={best_probability}
            class="best"
            rx="2"
          />
          <ChanceBar
            counts={@counts}
            axis={axis}
            count={count}
            chance={probability}
            class="trial"
            rx="2"
          />
        </Marks>
      }
    </svg>
  </div>
}

pub view RatioChart() {
  <div
    class="plot ranked"
    class.crowded={@counts.size() > most_uncrowded_counts}
    class.packed={@counts.size() > most_unpacked_counts}
  >
    <svg id="ratios" role="img" aria-label="The likelihood ratio and rank of each count">
      for tick in [0, 5, 10] {
        <ValueTick y={F64(100 - tick * 10)} label={(F64(tick) / 10.0).to_fixed(1)}/>
      }
      <CountTicks chart={:row} counts={@counts}/>
      if bench.work.entered().last() is some(newest) {
        y = percent(1.0 - newest.ratio)
        <line class="waterline" x1="0" x2="100%" y1="{y}%" y2="{y}%"/>
        <Clearings/>
      }
      for column in @columns {
        (x, y) = (@counts.middle(column.count), percent(1.0 - column.ratio))
        <Marks place={column.place}>
          <line class="stem" x1="{x}%" x2="{x}%" y1="{y}%" y2="100%"/>
          <circle cx="{x}%" cy="{y}%" r="4.5"/>
          if column.place < bench.work.row().contenders().size {
            <text class="rank" x="{x}%" y="{y}%" dy="-9">"{column.place + 1}"</text>
          }
        </Marks>
      }
    </svg>
  </div>
}

// A waiting count is under the dashed line, so its rank may be on it. These blank the line there.
view Clearings() {
  ranks_shown = bench.work.row().contenders().size

  for column in @columns if bench.work.admitted <= column.place < ranks_shown {
    <rect
      class="clearing"
      x="{@counts.middle(column.count)}%"
      y="{percent(1.0 - column.ratio)}%"
      width="22"
      height="15"
      transform="translate(-11 -21)"
    />
  }
}

// Colors a count's marks by whether it has entered the row.
view Marks(place: Int, children: view()) {
  <g
    class="marks"
    class.admitted={place < bench.work.admitted}
    class.newest={place == bench.work.admitted - 1}
  >
    children()
  </g>
}
