import ./belt { Belt }
import ./setup { Grid }

// The labels on a chart that has the counts from 0 to 24, so that each count is 4% wide.
fn labels_of(observed: Int, top: setup.Top) -> List<Label> {
  belt = Belt(3.0, :cl90, Grid { top, step: :quarter })
  layout = Layout { counts: Bands { last: 24 }, rows: Bands { last: belt.grid.last_row() } }
  layout.limit_labels(Finding(belt, observed))
}

fn lines_of(labels: [Label]) -> List<(F64, Text, Text?)> {
  labels.map(label => (label.x, label.first_line, label.second_line))
}

test "a label goes by the axis if it fits there, and otherwise past the sliced column" {
  expect lines_of(labels_of(6, 12)) == [(0.0, "0.25", none), (0.0, "8.25", none)]
  expect lines_of(labels_of(4, 12)) == [(20.0, "5.50", none)]
}

test "an incomplete end's note gets its own line only if the label is too long for its side" {
  expect lines_of(labels_of(10, 12))[1] == (44.0, "12.00 ", some("↑ incomplete"))
  expect lines_of(labels_of(16, 12))[1] == (0.0, "12.00 ↑ incomplete", none)
}

test "the ends of a short interval share a label, and a miss has none" {
  expect lines_of(labels_of(21, 12)) == [(0.0, "11.00 to 12.00 ", some("↑ incomplete"))]
  expect labels_of(21, 2).is_empty()
}

test "a label stands over its end, except at the top of the chart" {
  expect labels_of(6, 12).all(label => label.dy < 0)
  expect labels_of(10, 12).map(label => label.dy < 0) == [true, false]
}
