// Builds the rest of the belt by itself, for as long as the page is playing.
import ./bench

// A few rows go count by count, each faster than the last.
const pauses_between_counts = [550ms, 200ms, 70ms]

// The rest go in jumps, so that a belt of any size takes a few seconds.
const most_jumps = 60
const pause_between_jumps = 90ms

task play {
  run while bench.is_playing

  for pause in pauses_between_counts {
    while not bench.work.is_belt_finished() {
      bench.play_count()
      await sleep(pause)
      if bench.work.is_row_finished() { break }
    }
  }

  while not bench.work.is_belt_finished() {
    last = bench.work.belt.grid.last_row()
    bench.play_row(min(bench.work.at + last.ceil_div(most_jumps), last))
    await sleep(pause_between_jumps)
  }

  bench.make(:slice)
}
