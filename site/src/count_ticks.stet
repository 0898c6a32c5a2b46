// The counts under a chart. This file and its style sheet alone decide which of them get a label.
import ./plot { Bands }

// The labels are at a round spacing, and there are at most `most_labels`. Where that's too many for
// a phone, it keeps one in every `phone_thinning`. The expected limit's charts have few enough.
pub table Chart | most_labels: Int | phone_thinning: Int {
  belt          | 16               | 2
  row           | 16               | 3
  forecast      | 12               | 1
}

// On the smallest phone a chart is 231 pixels wide. That holds this many labels of two digits, with
// a digit's width between them.
const most_phone_labels = 11

data Tick { key count: Int, is_on_phone: Bool }

fn ticks(chart: Chart, counts: Bands) -> List<Tick> {
  spacing = plot.tick_spacing(counts.size(), chart.most_labels)
  fits_phone = counts.size() <= spacing * most_phone_labels
  phone_spacing = if fits_phone { spacing } else { spacing * chart.phone_thinning }

  var labeled = List<Tick>()
  for count in counts.first..=counts.last {
    if count % spacing == 0 {
      labeled.push(Tick { count, is_on_phone: count % phone_spacing == 0 })
    }
  }

  labeled
}

pub view CountTicks(chart: Chart, counts: Bands) {
  for tick in ticks(chart, counts) {
    <text
      class="count-tick"
      class.spare={not tick.is_on_phone}
      x="{counts.middle(tick.count)}%"
      y="100%"
      dy="16"
    >
      "{tick.count}"
    </text>
  }
}
