// The limit that background alone would give, which is quoted beside a result.
import icons
import page { Window }
import ./bench
import ./forecast { Band }
import ./forecast_chart { ForecastChart }
import ./forecast_wording
import ./locked { Locked }
import ./standing_badge { StandingBadge }

pub view ForecastPanel() {
  <section id="forecast" class="panel" aria-labelledby="forecast-title" tabindex="-1">
    <h2 id="forecast-title">"What limit should you expect?"</h2>
    if bench.work.is_belt_finished() {
      <div class="halves">
        <Summary/>
        <ForecastChart/>
      </div>
    } else {
      <Locked icon={icons.telescope} on.finish={finish_belt()}>
        "With a finished belt, you can slice at every count that background alone would give, and "
        "see what limit is typical."
      </Locked>
    }
  </section>
}

// The simulation above this panel opens too, which on a phone would push the figures out of sight.
fn finish_belt() {
  bench.make(:slice)
  Window.scroll_to("forecast")
}

view Summary() {
  <div class="summary">
    <p class="muted">
      "Suppose that there’s no signal, so counts come from the background of "
      "{bench.work.belt.background} alone. Each count slices this belt, and its interval has an "
      "upper end."
    </p>
    <Figures/>
    <Trust/>
    if bench.work.is_sliced {
      <p id="placing" class="callout" aria-live="polite">
        {forecast_wording.placing(bench.expected.place(bench.observed))}
      </p>
    }
  </div>
}

view Figures() {
  <dl>
    <Line name="Median" figure={forecast_wording.figure(bench.expected.median.upper_end)}>
      "The upper end for a count of {bench.expected.median.count}."
    </Line>
    for band in Band.all {
      bounds = bench.expected.bounds(band)
      <Line name="{band.percent}% band" figure={forecast_wording.band(bounds)}>
        "For counts from {bounds.low.count} to {bounds.high.count}."
      </Line>
    }
    <Line
      name="Sensitivity"
      figure={forecast_wording.figure(bench.expected.sensitivity)}
      rate={bench.exposure.map(
        given => forecast_wording.figure_as_rate(bench.expected.sensitivity, given)
      )}
    >
      "The average by chance, through a count of {bench.expected.outcomes.size - 1}. "
      <strong>"This is the figure for comparing detectors."</strong>
    </Line>
  </dl>
}

view Line(name: Str, figure: Str, rate: Text? = none, children: view()) {
  <div>
    <dt>{name}</dt>
    <dd class="figure">{figure}</dd>
    if rate is some(text) { <dd class="rate">{text}</dd> }
    <dd class="note muted">children()</dd>
  </div>
}

view Trust() {
  standing = bench.expected.standing

  <div class="standing" aria-live="polite" tabindex="-1">
    <StandingBadge
      standing={standing}
      label={forecast_wording.badge(standing, bench.work.belt.confidence)}
      on.extend={bench.extend_grid_for_forecast()}
    />
    match standing {
      :incomplete => <p class="muted">"Some counts’ intervals run off the grid."</p>
      :provisional => <p class="muted">
        "These are rows of a coarse grid, so refine before quoting."
      </p>
      :final => {}
    }
  </div>
}
