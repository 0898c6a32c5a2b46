// An experiment as it's written in the address, where it outlasts a reload and can be shared.
import router
import ./setup { Confidence, Experiment, Grid, Step }

// `refused` has the names of the parts that make no sense. They get their defaults, as missing ones
// do.
pub data Reading { experiment: Experiment, refused: List<Text> = [] }

pub fn read() -> Reading {
  usual = Experiment {}
  var refused = List<Text>()
  experiment = Experiment {
    background: part("background", setup.read_background, edit refused) else usual.background,
    observed: part("observed", setup.read_observed, edit refused) else usual.observed,
    confidence: part("confidence", Confidence.from_name, edit refused) else usual.confidence,
    grid: Grid {
      top: part("top", setup.read_top, edit refused) else usual.grid.top,
      step: part("step", Step.from_name, edit refused) else usual.grid.step,
    },
    exposure: part("exposure", setup.read_exposure, edit refused),
  }

  Reading { experiment, refused }
}

pub fn write(experiment: Experiment) {
  if read() == (Reading { experiment }) { return }
  Experiment { background, observed, confidence, grid, exposure } = experiment
  in_events: Href = "?background={background}&observed={observed}&confidence={confidence.name}&top={grid.top}&step={grid.step.name}"
  match exposure {
    some(given) => router.replace("{in_events}&exposure={setup.exposure_text(given)}")
    none => router.replace(in_events)
  }
}

fn part<T: Owned>(name: Str, parse: fn(Str) -> T?, edit refused: List<Text>) -> T? {
  value = parse(try router.query(name))
  if value is none { refused.push(name) }
  value
}
