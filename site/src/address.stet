// Keeps the experiment in the page's address, so that it outlasts a reload and can be shared.
import router
import ./setup { Confidence, Experiment, Grid, Step }

// Whatever is missing or makes no sense gets its default.
pub fn read_experiment() -> Experiment {
  usual = Experiment {}
  Experiment {
    background: setup.read_background(part("background")) else usual.background,
    observed: setup.read_observed(part("observed")) else usual.observed,
    confidence: Confidence.from_name(part("confidence")) else usual.confidence,
    grid: Grid {
      top: setup.read_top(part("top")) else usual.grid.top,
      step: Step.from_name(part("step")) else usual.grid.step,
    },
  }
}

pub fn write_experiment(experiment: Experiment) {
  if experiment == read_experiment() { return }
  Experiment { background, observed, confidence, grid } = experiment
  router.replace(
    "?background={background}&observed={observed}&confidence={confidence.name}&top={grid.top}&step={grid.step.name}"
  )
}

fn part(name: Str) -> Text { router.query(name) else "" }
