// The page's state: the experiment, and how far its belt has been built.
import ./belt { Belt }
import ./construction { Construction }
import ./interval
import ./setup { Background, Confidence, Grid, Observed }

pub type Move = start_over | previous_row | previous_count | next_count | next_row | slice

pub var work = opening()
pub var observed: Observed = 4

pub live found = interval.slice(@work.belt, @observed)
pub live verdict = interval.judge(@work.belt, @observed)

// The page opens partway through a row, partway up the belt, where there's the most to see.
fn opening() -> Construction {
  var begun = Construction(Belt(3.0, :cl90, Grid { top: 12, step: :quarter }))
  begun.show_row(19)
  for _ in 0..6 { begun.next_count() }
  begun
}

pub fn can(move: Move) -> Bool {
  match move {
    :start_over => @work.stacked > 0 or not @work.is_at_start()
    :previous_row => @work.at > 0
    :previous_count => not @work.is_at_start()
    :next_count | :next_row => not @work.is_at_end()
    :slice => not @work.is_sliced
  }
}

pub fn make(move: Move) {
  match move {
    :start_over => @work.start_over()
    :previous_row => @work.previous_row()
    :previous_count => @work.previous_count()
    :next_count => @work.next_count()
    :next_row => @work.next_row()
    :slice => @work.slice()
  }
}

pub fn set_observed(count: Observed) { @observed = count }

pub fn set_background(background: Background) {
  rebuild(background, @work.belt.confidence, @work.belt.grid)
}

pub fn set_confidence(confidence: Confidence) {
  rebuild(@work.belt.background, confidence, @work.belt.grid)
}

pub fn set_grid(grid: Grid) { rebuild(@work.belt.background, @work.belt.confidence, grid) }

pub fn extend_grid() { set_grid(interval.grid_with_room(@work.belt, @observed)) }

fn rebuild(background: Background, confidence: Confidence, grid: Grid) {
  @work = @work.carried_to(Belt(background, confidence, grid))
}
