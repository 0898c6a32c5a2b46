// The belt so far, and the interval that's read from it.
import icons { Icon }
import ./belt_chart { BeltChart }
import ./bench
import ./conclusion
import ./standing_badge { StandingBadge }

pub view BeltPanel() {
  <section class="panel">
    <header>
      <h2>"Stack the rows, then slice"</h2>
      <p id="stacked" class="muted">"{bench.work.stacked} of {bench.work.belt.rows.size} rows"</p>
    </header>
    <BeltChart/>
    <div id="result" class="callout" aria-live="polite" tabindex="-1">
      if bench.work.is_sliced { <Conclusion/> } else { <Invitation/> }
    </div>
  </section>
}

view Invitation() {
  <p class="question">
    <strong>"You saw {bench.observed.with_noun("event", "events")}."</strong>
    " The signals whose rows contain that count make up your interval."
  </p>
  <button class="slice" on.click={bench.make(:slice)}>
    <Icon name={icons.scissors}/>
    if bench.work.is_belt_finished() { "Slice the belt" } else { "Finish and slice" }
  </button>
}

view Conclusion() {
  found = bench.finding

  <p id="limits">{conclusion.limits(found)}</p>
  if conclusion.rates(found, bench.exposure) is some(rates) {
    <p id="rates">{rates}</p>
  }
  <StandingBadge
    id="verdict"
    standing={found.standing}
    label={conclusion.badge(found)}
    on.extend={bench.extend_grid()}
  />
  if conclusion.warning(bench.work.belt.background, bench.observed) is some(warning) {
    <p id="warning" class="alert warning">{warning}</p>
  }
  <p class="explanation">
    {conclusion.explain(found)}
    if conclusion.caveats(found) is some(caveats) {
      <span class.muted={found.standing == :final}>" {caveats}"</span>
    }
  </p>
}
