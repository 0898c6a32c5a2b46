// Helpers that read the page back: the result's words, the charts in their own units, and any
// labels that are in the way.
import test_tabs { BoundingBox, BrowserTab, css }

// An attribute such as x="12.5%", for an axis that's `span` units long.
pub fn measure(tab: BrowserTab, selector: Str, name: Str, span: F64) -> F64 {
  text = tab.attribute(css(selector), name) else panic("the attribute is missing")
  figure(text) * span / 100.0
}

// The number in a text such as "12.5%" or "0.760".
pub fn figure(text: Str) -> F64 {
  text.replace("%", "").to_float() else panic("the text isn't a number")
}

// How many counts the belt's chart has across, and how many rows it has upward.
pub data BeltSize { columns: F64, rows: F64 }

// As the page opens, the counts go from 0 to 22, and the signals from 0 to 12 in quarters.
pub const opening_belt = BeltSize { columns: 23.0, rows: 49.0 }

// Each rectangle in a group of the belt, as its count, its first row and its last row.
pub fn belt_cells(
  tab: BrowserTab,
  group: Str,
  size: BeltSize = opening_belt,
) -> List<(Int, Int, Int)> {
  BeltSize { columns, rows } = size
  List.filled_by(tab.count(css("#belt {group} > *")), at => {
    child = "#belt {group} > :nth-child({at + 1})"
    rect = "rect:is({child}), {child} rect"
    top = rows - measure(tab, rect, "y", rows)
    bottom = top - measure(tab, rect, "height", rows)
    (whole(measure(tab, rect, "x", columns)), whole(bottom), whole(top) - 1)
  })
}

// Each pair of these labels that are drawn over one another.
pub fn overprinted(tab: BrowserTab, selector: Str) -> List<(Text, Text)> {
  (labels, boxes) = (tab.texts(css(selector)), tab.bounding_boxes(css(selector)))
  var pairs = List<(Text, Text)>()
  for later, box in boxes {
    for earlier in 0..later {
      if box.overlaps(boxes[earlier]) { pairs.push((labels[earlier], labels[later])) }
    }
  }

  pairs
}

// Those of the interval's labels that come within three pixels of the sliced column or the
// observation's line. That's as far as a label's halo reaches, with a pixel to spare.
pub fn crowded_limits(tab: BrowserTab) -> List<Text> {
  labels = tab.texts(css("#belt .limit"))
  if labels.is_empty() { return [] }
  marks = tab.bounding_boxes(css("#belt .sliced rect, #belt line.observed"))
  var crowded = List<Text>()
  for at, box in tab.bounding_boxes(css("#belt .limit")) {
    if marks.any(mark => widened(mark, 3.0).overlaps(box)) { crowded.push(labels[at]) }
  }

  crowded
}

// The ranks that the ratio chart's dashed line runs into, with nothing drawn over it there.
pub fn struck_ranks(tab: BrowserTab) -> List<Text> {
  (ranks, line) = (tab.texts(css("#ratios .rank")), tab.bounding_box(css("#ratios .waterline")))
  stroke = BoundingBox { ..line, y: line.y - 0.5, height: 1.0 }
  over_line = css("#ratios .waterline ~ .clearing")
  clearings = if tab.is_visible(over_line) { tab.bounding_boxes(over_line) } else { [] }
  var struck = List<Text>()
  for at, box in tab.bounding_boxes(css("#ratios .rank")) {
    is_cleared = clearings.any(clearing => encloses(clearing, widened(box, 3.0)))
    if stroke.overlaps(box) and not is_cleared { struck.push(ranks[at]) }
  }

  struck
}

// A line's own box has no thickness, and so overlaps nothing.
fn widened(box: BoundingBox, margin: F64) -> BoundingBox {
  BoundingBox { ..box, x: box.x - margin, width: box.width + 2.0 * margin }
}

pub fn encloses(outer: BoundingBox, inner: BoundingBox) -> Bool {
  outer.x <= inner.x
    and inner.x + inner.width <= outer.x + outer.width
    and outer.y <= inner.y
    and inner.y + inner.height <= outer.y + outer.height
}

pub fn whole(number: F64) -> Int { number.round().to_int_clamped() }

// The least space between two neighboring counts under a chart, in pixels.
pub fn least_count_gap(tab: BrowserTab, chart: Str) -> F64 {
  ticks = tab.bounding_boxes(css("{chart} .count-tick"))
  expect ticks.size >= 3
  gaps = List.filled_by(ticks.size - 1, at => ticks[at + 1].x - ticks[at].x - ticks[at].width)
  gaps.min() else panic("there are no gaps")
}

// The warning, as it's written for this chance.
pub fn warning_of(chance: Str) -> Text {
  "Background alone gives a count this low only {chance} of the time. "
    + "Check the background before you trust this interval."
}

// The interval, its badge and any warning.
pub fn conclusion_of(tab: BrowserTab) -> List<Text> {
  tab.texts(css("#limits, #verdict, #warning"))
}
