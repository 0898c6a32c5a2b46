// The belt so far, and the interval that's read from it.
import icons { Icon }
import ./belt_chart { BeltChart }
import ./bench
import ./conclusion
import ./setup { Step }

pub view BeltPanel() {
  <section class="panel">
    <header>
      <h2>"Stack the rows, then slice"</h2>
      <p id="stacked" class="muted">"{bench.work.stacked} of {bench.work.belt.rows.size} rows"</p>
    </header>
    <BeltChart/>
    <div id="result" class="callout" aria-live="polite" tabindex="-1">
      if bench.work.is_sliced { <Conclusion/> } else { <Invitation/> }
    </div>
  </section>
}

view Invitation() {
  <p class="question">
    <strong>"You saw {bench.observed.with_noun("event", "events")}."</strong>
    " The signals whose rows contain that count make up your interval."
  </p>
  <button class="slice" on.click={bench.make(:slice)}>
    <Icon name={icons.scissors}/>
    if bench.work.is_belt_finished() { "Slice the belt" } else { "Finish and slice" }
  </button>
}

view Conclusion() {
  <p id="limits">{conclusion.limits(bench.work.belt, bench.found, bench.verdict)}</p>
  if conclusion.rates(bench.work.belt, bench.found, bench.verdict, bench.exposure) is some(rates) {
    <p id="rates">{rates}</p>
  }
  <span
    id="verdict"
    class="badge"
    class.warning={not bench.verdict.is_complete}
    class.provisional={bench.verdict.is_provisional}
  >
    {conclusion.badge(bench.verdict, bench.work.belt.confidence)}
  </span>
  if not bench.verdict.is_complete {
    <button class="small slice end" on.click={bench.extend_grid()}>"Extend the grid"</button>
  } else if bench.verdict.is_provisional {
    <button class="small end" on.click={bench.refine_grid()}>
      "Refine to {Step.hundredth.size}"
    </button>
  }
  if conclusion.warning(bench.work.belt.background, bench.observed) is some(warning) {
    <p id="warning" class="alert warning">{warning}</p>
  }
  <p class="explanation">
    {conclusion.explain(bench.verdict, bench.observed)}
    if bench.verdict.is_complete and bench.found is some(span) {
      <span class.muted={not bench.verdict.is_provisional}>
        " {conclusion.caveats(bench.work.belt, bench.observed, span, bench.verdict)}"
      </span>
    }
  </p>
}
