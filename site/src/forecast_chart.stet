// Each count that background alone might give: its upper end, and under that its chance.
import ./bench
import ./count_ticks { CountTicks }
import ./forecast { Band, Outcome }
import ./plot {
  Bands, ChanceAxis, ChanceBar, ChanceTicks, ObservedLabel, ObservedLine, ValueTick, percent,
}
import ./row { Signal, events }

// The axis goes a little past the highest end, which leaves room for a band that has no top.
const headroom = 1.12

// An upper end's mark is 9 pixels wide, so any more would touch in the smallest phone's chart, of
// 231 pixels. They're crowded, and a phone draws them smaller.
const most_uncrowded_counts = 24

live counts = Bands { last: bench.expected.outcomes.size - 1 }

live highest_end = bench.expected.outcomes.map(outcome => outcome.upper_end.signal).max()
  else panic("no counts were averaged")

live axis_top = max(@highest_end.to_int(:ceiling), 1)

pub view ForecastChart() {
  <figure class.crowded={@counts.size() > most_uncrowded_counts}>
    <figcaption class="axis-title">
      <strong>"Upper end"</strong>" of each count’s interval."
    </figcaption>
    <ul class="legend">
      <li class="complete">"upper end"</li>
      <li class="incomplete">"incomplete end"</li>
      <li class="median">"median"</li>
      for band in Band.all { <li class="{band.name}">"{band.percent}% band"</li> }
    </ul>
    <UpperEnds/>
    <p class="axis-title"><strong>"Chance of each count"</strong>" with no signal."</p>
    <Chances/>
    <p class="axis-title across"><strong>"Count n"</strong></p>
  </figure>
}

view UpperEnds() {
  median = y_of(bench.expected.median.upper_end.signal)

  <div class="plot ends">
    <svg id="upper-ends" role="img" aria-label="Each count’s upper end, with the median and bands">
      for signal in 0..=@axis_top by plot.tick_spacing(@axis_top, 8) {
        <ValueTick y={y_of(Signal.units(signal * 100))} label="{signal}"/>
      }
      <CountTicks chart={:forecast} counts={@counts}/>
      <Shading band={:outer}/>
      <Shading band={:inner}/>
      <line class="median" x1="0" x2="100%" y1="{median}%" y2="{median}%"/>
      if bench.work.is_sliced {
        <ObservedLine counts={@counts} observed={bench.observed}/>
      }
      for outcome in bench.expected.outcomes { <EndMark outcome={outcome}/> }
      if bench.work.is_sliced {
        <ObservedLabel counts={@counts} observed={bench.observed} rise={6}/>
      }
    </svg>
  </div>
}

view Shading(band: Band) {
  bounds = bench.expected.bounds(band)
  bottom = y_of(bounds.low.upper_end.signal)
  top = if bounds.high.upper_end.is_complete { y_of(bounds.high.upper_end.signal) } else { 0.0 }

  // A rectangle with no height isn't drawn at all.
  if top == bottom {
    <line class="band {band.name}" x1="0" x2="100%" y1="{top}%" y2="{top}%"/>
  } else {
    <rect class="band {band.name}" x="0" width="100%" y="{top}%" height="{bottom - top}%"/>
  }
}

view EndMark(outcome: Outcome) {
  <svg class="mark" x="{@counts.middle(outcome.count)}%" y="{y_of(outcome.upper_end.signal)}%">
    if outcome.upper_end.is_complete { <circle r="4.5"/> } else { <path d="M0-6 5 3H-5z"/> }
  </svg>
}

view Chances() {
  axis = ChanceAxis(bench.expected.outcomes.map(outcome => outcome.chance), 3)

  <div class="plot chances">
    <svg id="chances" role="img" aria-label="The chance of each count from background alone">
      <ChanceTicks axis={axis}/>
      <CountTicks chart={:forecast} counts={@counts}/>
      for outcome in bench.expected.outcomes {
        <ChanceBar
          counts={@counts}
          axis={axis}
          count={outcome.count}
          chance={outcome.chance}
          class="chance"
        />
      }
      if bench.work.is_sliced {
        <ObservedLine counts={@counts} observed={bench.observed}/>
      }
    </svg>
  </div>
}

fn y_of(signal: Signal) -> F64 { percent(1.0 - events(signal) / (F64(@axis_top) * headroom)) }
