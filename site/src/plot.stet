// What the charts share. They place everything by percentages, so that a chart fills any width
// while its text stays the same size.
import ./poisson { one_percent }

pub fn percent(fraction: F64) -> F64 { (fraction * 100.0).round_to(3) }

// An axis that's cut into equal bands, one for each whole number from `first` to `last`.
pub data Bands { first: Int = 0, last: Int }

pub fn Bands.size(self) -> Int { @last - @first + 1 }
pub fn Bands.length(self, bands: F64) -> F64 { percent(bands / F64(@size())) }
pub fn Bands.start(self, band: Int, inset: F64 = 0.0) -> F64 { @length(F64(band - @first) + inset) }
pub fn Bands.middle(self, band: Int) -> F64 { @start(band, inset: 0.5) }

// The band that's a `fraction` of the way along, or the nearest one if that's past an end.
pub fn Bands.at(self, fraction: F64) -> Int {
  @first + (fraction * F64(@size())).floor().to_int_clamped(0, @size() - 1)
}

// For an axis that runs upward, the band that's as far from the top as `band` is from the bottom.
pub fn Bands.flipped(self, band: Int) -> Int { @first + @last - band }

// The smallest round spacing that cuts `span` into at most `most` parts.
pub fn tick_spacing(span: Int, most: Int) -> Int {
  [1, 2, 5, 10, 20, 50].first_where(spacing => span <= spacing * most) else 100
}

pub view ValueTick(y: F64, label: Str) {
  <g class="value-tick">
    <line x1="0" x2="100%" y1="{y}%" y2="{y}%"/>
    <text x="-8" y="{y}%" dy="4">{label}</text>
  </g>
}

// An axis of chances from zero to `top` percent, with a tick at each `spacing`.
pub data ChanceAxis { top: Int, spacing: Int }

// The axis ends at the first tick that's as high as every chance.
pub fn ChanceAxis.new(chances: [Int], most_parts: Int) -> ChanceAxis {
  highest = (chances.max() else panic("a chart has no chances")).ceil_div(one_percent)
  spacing = tick_spacing(highest, most_parts)
  ChanceAxis { top: highest.ceil_div(spacing) * spacing, spacing }
}

pub view ChanceTicks(axis: ChanceAxis) {
  for tick in 0..=axis.top by axis.spacing {
    <ValueTick y={percent(1.0 - F64(tick) / F64(axis.top))} label="{tick}%"/>
  }
}

// The fraction of its count's band that a bar fills.
const bar_width = 0.72

pub view ChanceBar(counts: Bands, axis: ChanceAxis, count: Int, chance: Int, ...rect) {
  share = F64(chance) / F64(axis.top * one_percent)

  <rect
    x="{counts.start(count, inset: (1.0 - bar_width) / 2.0)}%"
    width="{counts.length(bar_width)}%"
    y="{percent(1.0 - share)}%"
    height="{percent(share)}%"
    ...
  />
}

pub view ObservedLine(counts: Bands, observed: Int) {
  if observed <= counts.last {
    x = counts.middle(observed)
    <line class="observed" x1="{x}%" x2="{x}%" y1="0" y2="100%"/>
  }
}

// Past this percentage of the width, a label that's centered on its line could leave the panel, so
// it ends at its line instead.
const last_centered_x = 80.0

// The label stands `rise` pixels over the chart.
pub view ObservedLabel(counts: Bands, observed: Int, rise: Int) {
  if observed <= counts.last {
    x = counts.middle(observed)
    <text class="observed" class.leftward={x > last_centered_x} x="{x}%" y={-rise}>
      "observed {observed}"
    </text>
  } else {
    <text class="observed leftward" x="100%" y={-rise}>
      "observed {observed} is off the chart →"
    </text>
  }
}
