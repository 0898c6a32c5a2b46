// The row that's open: its ranking, how full it is, and what has just happened.
import ./bench
import ./plot { percent }
import ./poisson
import ./row_charts { ProbabilityChart, RatioChart }
import ./wording { percentage }

pub view RowPanel() {
  narration = wording.narrate(bench.work)

  <section class="panel">
    <header>
      <h2 id="row-title">"Fill the row for μ = {bench.work.row().signal}"</h2>
      <ul class="legend">
        <li class="accepted">"admitted"</li>
        <li class="newest">"newest"</li>
        <li>"not in"</li>
      </ul>
    </header>
    <figure>
      <figcaption class="axis-title">
        <strong>"Chance of each count n."</strong>
        " Solid: with this signal. Outline: with that count’s best signal."
      </figcaption>
      <ProbabilityChart/>
    </figure>
    <figure>
      <figcaption class="axis-title">
        <strong>"Likelihood ratio R"</strong>" = solid ÷ outline, ranked from the top."
      </figcaption>
      <RatioChart/>
    </figure>
    <Meter/>
    <p
      id="narration"
      class="callout"
      class.finished={bench.work.is_row_finished()}
      aria-live="polite"
    >
      <strong>{narration.headline}</strong>" {narration.detail}"
    </p>
  </section>
}

// The admitted counts' probabilities, laid end to end on the way to the target.
view Meter() {
  row = bench.work.row()

  <div>
    <p class="axis-title meter-title">
      <strong id="held">"The row holds {percentage(row.held_after(bench.work.admitted))}"</strong>
      <span>"needs {bench.work.belt.confidence.label}"</span>
    </p>
    <div class="meter">
      for candidate in bench.work.entered() {
        <span style.width="{width_of(candidate.probability)}%"><b>"{candidate.count}"</b></span>
      }
      <i class="over" style.left="{width_of(row.target)}%"></i>
      <i class="under" style.left="{width_of(row.target)}%"></i>
    </div>
  </div>
}

fn width_of(probability: Int) -> F64 { percent(F64(probability) / F64(poisson.certain)) }
