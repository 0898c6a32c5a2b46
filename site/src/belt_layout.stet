// Where things go on the belt's chart. Places and sizes are percentages of the chart, from its top
// left corner, and offsets are pixels.
import ./conclusion { Caption }
import ./finding { Finding }
import ./interval { Interval }
import ./plot { Bands }

// The fraction of a count's column that's left clear on each side of its cells.
const cell_inset = 0.04

pub data Layout { counts: Bands, rows: Bands }
pub data Area { x: F64, y: F64, width: F64, height: F64 }

// Signals go upward, so row zero is at the foot of the chart.
pub fn Layout.row_top(self, row: Int) -> F64 { @rows.start(@rows.flipped(row)) }
pub fn Layout.row_middle(self, row: Int) -> F64 { @rows.middle(@rows.flipped(row)) }
pub fn Layout.row_at(self, fraction_down: F64) -> Int { @rows.flipped(@rows.at(fraction_down)) }

pub fn Layout.whole_row(self, row: Int) -> Area {
  Area { x: 0.0, y: @row_top(row), width: 100.0, height: @rows.length(1.0) }
}

// One count's cells, in the rows from `first` to `last`.
pub fn Layout.cells(self, count: Int, first: Int, last: Int) -> Area {
  Area {
    x: @counts.start(count, inset: cell_inset),
    y: @row_top(last),
    width: @counts.length(1.0 - 2.0 * cell_inset),
    height: @rows.length(F64(last - first + 1)),
  }
}

// An interval's shadow reaches from the observed count's column to the axis of signals.
pub fn Layout.shadow(self, span: Interval, observed: Int) -> Area {
  (top, bottom) = (@row_middle(span.last), @row_middle(span.first))
  Area { x: 0.0, y: top, width: @counts.start(observed), height: bottom - top }
}

// The heights that labels need, when the chart is at its smallest. A warning can make it smaller
// still, but then the interval starts at zero and has only one label.
const room_for_line = 6.0
const room_for_two_labels = 15.0

// The widths that a label then needs.
const room_for_character = 3.2
const room_for_margins = 4.0

// The offsets of a label's text from the end of the interval that it names.
pub const label_indent = 5
pub const line_height = 14
const over_upper_end = -5
const over_lower_end = -4

// `y` is the interval's end, and `dy` is the offset of the first line's foot from it.
pub data Label { x: F64, y: F64, dy: Int, first_line: Text, second_line: Text? }

// The labels of the interval's ends, with the lower one first. Zero needs none, and the ends of a
// short interval share one.
pub fn Layout.limit_labels(self, found: Finding) -> List<Label> {
  span = found.span else return []
  caption = conclusion.upper_label(found) else panic("an interval has no upper end")
  (top, bottom) = (@row_middle(span.last), @row_middle(span.first))

  // The upper label goes under its end if there's no room over it.
  dy = if top < room_for_line { line_height } else { over_upper_end }
  upper = @place(caption, found.observed, top, dy)
  if span.first == 0 { return [upper] }

  needed = room_for_two_labels + if upper.second_line is none { 0.0 } else { room_for_line }
  if bottom - top < needed {
    shared = Caption { ..caption, figure: "{span.lower} to {caption.figure}" }
    return [@place(shared, found.observed, top, dy)]
  }

  [@place(Caption { figure: "{span.lower}" }, found.observed, bottom, over_lower_end), upper]
}

// A label keeps out of the observed count's column. It goes by the axis if it can, and otherwise
// just past the column. If it's too long for its side, its note gets a line of its own.
fn Layout.place(self, caption: Caption, observed: Int, y: F64, dy: Int) -> Label {
  (figure, note) = match caption.note {
    some(words) => ("{caption.figure} ", words)
    none => (caption.figure, "")
  }

  (before, after) = (@counts.start(observed), @counts.start(observed + 1))
  is_by_axis = fits(figure, before) and fits(note, before)
  (x, room) = if is_by_axis { (0.0, before) } else { (after, 100.0 - after) }
  if fits(figure + note, room) {
    Label { x, y, dy, first_line: figure + note, second_line: none }
  } else {
    Label { x, y, dy, first_line: figure, second_line: caption.note }
  }
}

fn fits(line: Str, room: F64) -> Bool {
  F64(line.char_count()) * room_for_character + room_for_margins <= room
}
