// Repeats the experiment, to show what the confidence level means.
import icons { Icon }
import ./bench
import ./coverage { Trial }
import ./locked { Locked }
import ./plot { Bands, ValueTick, percent }
import ./wording { percentage }

const trial_count = 100
const slots = Bands { last: trial_count - 1 }

pub view TrialsPanel() {
  <section id="promise" class="panel">
    <h2>"What does {bench.work.belt.confidence.label} promise?"</h2>
    if bench.work.is_belt_finished() {
      <Trials/>
    } else {
      <Locked icon={icons.dices} on.finish={bench.make(:slice)}>
        "With a finished belt, you can run the experiment {trial_count} times on a signal that you "
        "know, and count how many of the intervals catch it."
      </Locked>
    }
  </section>
}

view Trials() {
  var seed = Random.below(1_000_000_000)
  live trials = coverage.trials(bench.work.belt, bench.work.at, trial_count, @seed)
  live long_run = coverage.coverage(bench.work.belt, bench.work.at)

  <p class="muted">
    "Suppose that the open row is the truth: μ = {bench.work.row().signal}. Each line is one "
    "simulated experiment, which slices this belt at its own count."
  </p>
  <TrialsChart trials={@trials}/>
  <ul class="legend">
    <li class="accepted">"catches the truth"</li>
    <li class="missed">"misses it"</li>
    <li class="open-ended">"▲ runs off the grid"</li>
  </ul>
  <div class="callout">
    <p id="tally">
      <strong>
        "{@trials.count(trial => trial.is_covered)} of these {trial_count} intervals catch the truth."
      </strong>
      " In the long run {percentage(@long_run)} do. That’s at least what the true row holds, since "
      "each of its counts gives an interval that includes it."
    </p>
    <button on.click={@seed += 1}><Icon name={icons.dices}/>"Run again"</button>
  </div>
}

view TrialsChart(trials: [Trial]) {
  top = bench.work.belt.grid.top
  truth = y_of(bench.work.at)

  <div class="plot">
    <svg id="trials" role="img" aria-label="The intervals of the simulated experiments">
      for signal in 0..=top by plot.tick_spacing(top, 6) {
        <ValueTick y={percent(1.0 - F64(signal) / F64(top))} label="{signal}"/>
      }
      for slot, trial in trials key slot { <TrialLine x={slots.middle(slot)} trial={trial}/> }
      <line class="truth" x1="0" x2="100%" y1="{truth}%" y2="{truth}%"/>
    </svg>
  </div>
}

view TrialLine(x: F64, trial: Trial) {
  <g class="experiment" class.missed={not trial.is_covered} data-count={trial.count}>
    if trial.found is some(span) {
      <line x1="{x}%" x2="{x}%" y1="{y_of(span.first)}%" y2="{y_of(span.last)}%"/>
    }
    if not trial.is_complete { <text x="{x}%" y="-5">"▲"</text> }
  </g>
}

fn y_of(row: Size) -> F64 {
  percent(1.0 - F64(row) / F64(bench.work.belt.grid.last_row()))
}
