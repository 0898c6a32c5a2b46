// The page's state, and the changes that can be made to it. Whatever waits for a timer or a frame
// is in playback.stet, pacing.stet or address_bar.stet.
import ./address
import ./belt { Belt }
import ./construction { Construction }
import ./finding { Finding }
import ./forecast { Forecast }
import ./interval
import ./row { Signal }
import ./setup { Background, Confidence, Experiment, Exposure, Grid, Observed }
import ./standing

pub type Move =
  | start_over
  | previous_row
  | previous_count
  | next_count
  | next_row
  | slice
  | play_or_pause

pub var work = opening(address.read().experiment)
pub var observed: Observed = address.read().experiment.observed
pub var exposure: Exposure? = address.read().experiment.exposure
pub var is_playing = false

// Where the background's slider has got to since the last frame, if it has moved.
pub var slid_background: Background? = none
pub live slider_background: Background = @slid_background else @work.belt.background

pub live experiment = Experiment {
  background: @work.belt.background,
  observed: @observed,
  confidence: @work.belt.confidence,
  grid: @work.belt.grid,
  exposure: @exposure,
}

pub live finding = Finding(@work.belt, @observed)

// This slices at dozens of counts. It reads only the belt, so a step or a new count doesn't redo
// it.
pub live expected = Forecast(@work.belt)

// The page opens partway through a row, partway up the belt, where there's the most to see.
fn opening(experiment: Experiment) -> Construction {
  var begun = Construction(Belt(experiment.background, experiment.confidence, experiment.grid))
  begun.show_row(experiment.grid.last_row() * 2 / 5)
  begun.next_count()
  for _ in 0..begun.row().size / 2 { begun.next_count() }
  begun
}

pub fn can(move: Move) -> Bool {
  match move {
    :start_over => @work.stacked > 0 or not @work.is_at_start()
    :previous_row => @work.at > 0
    :previous_count => not @work.is_at_start()
    :next_count | :next_row => not @work.is_at_end()
    :slice => not @work.is_sliced
    :play_or_pause => true
  }
}

// Any move of the student's own takes over from the playback.
pub fn make(move: Move) {
  @is_playing = move == :play_or_pause and not @is_playing
  match move {
    :start_over => @work.start_over()
    :previous_row => @work.previous_row()
    :previous_count => @work.previous_count()
    :next_count => @work.next_count()
    :next_row => @work.next_row()
    :slice => @work.slice()
    :play_or_pause => if @is_playing and @work.is_belt_finished() { @work.start_over() }
  }
}

pub fn show_row(at: Size) {
  @is_playing = false
  @work.show_row(at)
}

// The playback's own steps, which leave it playing.
pub fn play_count() { @work.next_count() }
pub fn play_row(at: Size) { @work.show_row(at) }

// Shows an experiment's sliced belt, with the row for `signal` open.
pub fn show_finished(chosen: Experiment, signal: Signal) {
  set_experiment(chosen)
  show_row(chosen.grid.row_at_or_below(signal))
  make(:slice)
}

pub fn set_observed(count: Observed) { @observed = count }
pub fn set_exposure(given: Exposure?) { @exposure = given }
pub fn slide_background(background: Background) { @slid_background = background }

pub fn set_background(background: Background) {
  set_experiment(Experiment { ..@experiment, background })
}

pub fn set_confidence(confidence: Confidence) {
  rebuild(@work.belt.background, confidence, @work.belt.grid)
}

pub fn set_grid(grid: Grid) { rebuild(@work.belt.background, @work.belt.confidence, grid) }

pub fn extend_grid() { set_grid(interval.grid_with_room(@work.belt, @observed)) }
pub fn extend_grid_for_forecast() { set_grid(forecast.grid_with_room(@work.belt)) }

pub fn refine_grid() {
  set_grid(Grid { ..@work.belt.grid, step: standing.final_step })
}

// This chooses a background, so it drops any slide that's waiting for a frame. Otherwise that older
// slide would undo it. A change that leaves the background alone lets the slide go ahead.
fn set_experiment(chosen: Experiment) {
  @slid_background = none
  @observed = chosen.observed
  @exposure = chosen.exposure
  rebuild(chosen.background, chosen.confidence, chosen.grid)
}

fn rebuild(background: Background, confidence: Confidence, grid: Grid) {
  @work = @work.carried_to(Belt(background, confidence, grid))
}
