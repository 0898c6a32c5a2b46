// The page's state: the experiment, and how far its belt has been built.
import page { Window }
import router
import widgets/toasts
import ./address
import ./belt { Belt }
import ./construction { Construction }
import ./forecast { Forecast }
import ./interval
import ./row { Signal }
import ./setup { Background, Confidence, Experiment, Exposure, Grid, Observed }

pub type Move =
  | start_over
  | previous_row
  | previous_count
  | next_count
  | next_row
  | slice
  | play_or_pause

pub var work = opening(address.read().experiment)
pub var observed: Observed = address.read().experiment.observed
pub var exposure: Exposure? = address.read().experiment.exposure
pub var is_playing = false

// Where the background's slider has got to since the last frame, if it has moved.
var slid_background: Background? = none
pub live slider_background: Background = @slid_background else @work.belt.background

live experiment = Experiment {
  background: @work.belt.background,
  observed: @observed,
  confidence: @work.belt.confidence,
  grid: @work.belt.grid,
  exposure: @exposure,
}

pub live found = interval.slice(@work.belt, @observed)
pub live verdict = interval.judge(@work.belt, @observed)

// This slices at dozens of counts. It reads only the belt, so a step or a new count doesn't redo
// it.
pub live expected = Forecast(@work.belt)

// The page opens partway through a row, partway up the belt, where there's the most to see.
fn opening(experiment: Experiment) -> Construction {
  var begun = Construction(Belt(experiment.background, experiment.confidence, experiment.grid))
  begun.show_row(experiment.grid.last_row() * 2 / 5)
  begun.next_count()
  for _ in 0..begun.row().size / 2 { begun.next_count() }
  begun
}

task warn_of_refused_parts {
  for name in address.read().refused {
    toasts.show(
      "The address’s “{name}” can’t be used, so the page has its default.",
      kind: :warning,
    )
  }
}

// It waits for a slider to settle, since browsers limit how often an address may change. It follows
// the address too, since Back can bring back an earlier one.
task keep_address {
  restart on @experiment, router.url

  await sleep(300ms)
  address.write(@experiment)
}

pub fn can(move: Move) -> Bool {
  match move {
    :start_over => @work.stacked > 0 or not @work.is_at_start()
    :previous_row => @work.at > 0
    :previous_count => not @work.is_at_start()
    :next_count | :next_row => not @work.is_at_end()
    :slice => not @work.is_sliced
    :play_or_pause => true
  }
}

// Any move of the student's own takes over from the playback.
pub fn make(move: Move) {
  @is_playing = move == :play_or_pause and not @is_playing
  match move {
    :start_over => @work.start_over()
    :previous_row => @work.previous_row()
    :previous_count => @work.previous_count()
    :next_count => @work.next_count()
    :next_row => @work.next_row()
    :slice => @work.slice()
    :play_or_pause => if @is_playing and @work.is_belt_finished() { @work.start_over() }
  }
}

// A held key can repeat faster than a large belt's rows can be drawn. So a repeat is dropped while
// the last step is still unseen, and the steps stop when the key is let go.
pub fn make_by_key(move: Move, key: KeyEvent) {
  if key.repeat and wait_for_frame.running { return }
  make(move)
  wait_for_frame()
}

action wait_for_frame() {
  skip if running

  _ = await Window.next_frame()
}

pub fn show_row(at: Size) {
  @is_playing = false
  @work.show_row(at)
}

// Playback gathers speed. A few rows go count by count, and the rest take a few seconds in all.
task play {
  run while @is_playing

  for pause in [550ms, 200ms, 70ms] {
    while not @work.is_belt_finished() {
      @work.next_count()
      await sleep(pause)
      if @work.is_row_finished() { break }
    }
  }

  while not @work.is_belt_finished() {
    last = @work.belt.grid.last_row()
    @work.show_row(min(@work.at + last.ceil_div(60), last))
    await sleep(90ms)
  }

  make(:slice)
}

// Shows an experiment's sliced belt, with the row for `signal` open.
pub fn show_finished(experiment: Experiment, signal: Signal) {
  @observed = experiment.observed
  @exposure = experiment.exposure
  @slid_background = none
  rebuild(experiment.background, experiment.confidence, experiment.grid)
  show_row(experiment.grid.row_at_or_below(signal))
  make(:slice)
}

pub fn set_observed(count: Observed) { @observed = count }
pub fn set_exposure(given: Exposure?) { @exposure = given }

pub fn set_background(background: Background) {
  @slid_background = none
  rebuild(background, @work.belt.confidence, @work.belt.grid)
}

pub fn slide_background(background: Background) { @slid_background = background }

// A slider can move faster than belts can be built, so each frame gets just the latest. That's
// built before the frame is drawn, so the slider is never seen ahead of its result.
task follow_slider {
  run while @slid_background is not none

  _ = await Window.next_frame()
  if @slid_background is some(background) { set_background(background) }
}

pub fn set_confidence(confidence: Confidence) {
  rebuild(@work.belt.background, confidence, @work.belt.grid)
}

pub fn set_grid(grid: Grid) { rebuild(@work.belt.background, @work.belt.confidence, grid) }

pub fn extend_grid() { set_grid(interval.grid_with_room(@work.belt, @observed)) }
pub fn extend_grid_for_forecast() { set_grid(forecast.grid_with_room(@work.belt)) }
pub fn refine_grid() { set_grid(Grid { ..@work.belt.grid, step: :hundredth }) }

fn rebuild(background: Background, confidence: Confidence, grid: Grid) {
  @work = @work.carried_to(Belt(background, confidence, grid))
}
