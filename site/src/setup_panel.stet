// The experiment's numbers, and the grid of signals to test.
import widgets/toasts
import ./bench
import ./setup { Confidence, Grid, Step }

pub view SetupPanel() {
  <section class="panel setup" aria-label="The experiment">
    <BackgroundField/>
    <ObservedField/>
    <ExposureField/>
    <ConfidenceChoice/>
    <div class="grid-fields"><GridFields/></div>
  </section>
}

view BackgroundField() {
  <div class="with-slider">
    <label for="background">"Expected background"</label>
    <NumberField
      inputmode="decimal"
      id="background"
      text="{bench.work.belt.background}"
      on.enter={enter_background(value)}
    />
    <input
      type="range"
      aria-label="Slide the background"
      min="0"
      max={setup.max_background}
      step="0.1"
      value={bench.slider_background}
      on.keydown={keep_arrows(event)}
      on.input={bench.slide_background(value)}
    />
  </div>
}

view ObservedField() {
  <div class="with-slider">
    <label for="observed">"Events observed"</label>
    <NumberField
      inputmode="numeric"
      id="observed"
      text="{bench.observed}"
      on.enter={enter_observed(value)}
    />
    <input
      type="range"
      aria-label="Slide the observation"
      min="0"
      max={setup.max_observed}
      value={bench.observed}
      on.keydown={keep_arrows(event)}
      on.input={bench.set_observed(value)}
    />
  </div>
}

view ExposureField() {
  <div class="with-unit">
    <label for="exposure">"Exposure"</label>
    <NumberField
      inputmode="decimal"
      id="exposure"
      aria-describedby="exposure-unit"
      text={bench.exposure.map(setup.exposure_text) else ""}
      on.enter={enter_exposure(value)}
    />
    <small id="exposure-unit" class="muted">"tonne-years after efficiency"</small>
  </div>
}

view ConfidenceChoice() {
  <div class="choice">
    <span id="confidence">"Confidence level"</span>
    <div class="segmented" role="group" aria-labelledby="confidence">
      for confidence in Confidence.all {
        <button
          aria-pressed={confidence == bench.work.belt.confidence}
          on.click={bench.set_confidence(confidence)}
        >
          {confidence.label}
        </button>
      }
    </div>
  </div>
}

view GridFields() {
  <label>
    "Signals up to"
    <NumberField inputmode="numeric" text="{bench.work.belt.grid.top}" on.enter={enter_top(value)}/>
  </label>
  <label>
    "In steps of"
    <select
      value={bench.work.belt.grid.step}
      on.change={bench.set_grid(Grid { ..bench.work.belt.grid, step: value })}
    >
      for step in Step.all { <option value={step.name}>"{step.size}"</option> }
    </select>
  </label>
}

// A slider needs the arrow keys, which elsewhere step through the construction.
fn keep_arrows(event: KeyEvent) {
  if event.key.starts_with("Arrow") { event.stop_propagation() }
}

// It hands on whatever was typed, so that a mistake can be answered with what's wanted instead.
view NumberField(text: Text, on.enter: Text, ...input) {
  <input value={text} on.change={on.enter(value.trim())} .../>
}

fn enter_background(text: Str) {
  if setup.read_background(text) is some(background) {
    bench.set_background(background)
  } else {
    refuse("Enter a number from 0 to {setup.max_background} for the background.")
  }
}

fn enter_observed(text: Str) {
  if setup.read_observed(text) is some(observed) {
    bench.set_observed(observed)
  } else {
    refuse("Enter a whole number from 0 to {setup.max_observed} for the events observed.")
  }
}

fn enter_exposure(text: Str) {
  exposure = setup.read_exposure(text)
  if exposure is not none or text.is_empty() {
    bench.set_exposure(exposure)
  } else {
    (least, most) =
      (setup.exposure_text(setup.min_exposure), setup.exposure_text(setup.max_exposure))
    refuse(
      "Enter a number from {least} to {most} for the exposure, with at most three decimal places, "
        + "or leave it empty."
    )
  }
}

fn enter_top(text: Str) {
  if setup.read_top(text) is some(top) {
    bench.set_grid(Grid { ..bench.work.belt.grid, top })
  } else {
    refuse("Enter a whole number from 1 to {setup.max_top} for the highest signal.")
  }
}

fn refuse(advice: Str) { toasts.show(advice, kind: :warning) }
