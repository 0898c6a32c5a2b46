import ./setup { Grid }

// Its rows have 6, 7 and 7 counts.
fn small() -> Construction { Construction(Belt(3.0, :cl90, Grid { top: 1, step: :half })) }

fn place(work: Construction) -> (Int, Int, Int) { (work.at, work.admitted, work.stacked) }

test "counts enter one at a time, and a row is stacked with its last" {
  var work = small()
  for _ in 0..5 { work.next_count() }
  expect place(work) == (0, 5, 0)
  work.next_count()
  expect place(work) == (0, 6, 1)
  work.next_count()
  expect place(work) == (1, 0, 1)
  for _ in 0..3 { work.next_count() }
  expect work.entered().map(candidate => candidate.count) == [4, 3, 2]
}

test "stepping back retraces every step, and leaves the belt standing" {
  var work = small(), visited = List<(Int, Int)>()
  while not work.is_at_end() {
    visited.push((work.at, work.admitted))
    work.next_count()
  }

  expect visited.size == 22
  for (at, admitted) in reverse visited {
    work.previous_count()
    expect place(work) == (at, admitted, 3)
  }
}

test "a step past either end does nothing" {
  var work = small()
  work.previous_count()
  work.previous_row()
  expect place(work) == (0, 0, 0)
  for _ in 0..4 { work.next_row() }
  work.next_count()
  expect place(work) == (2, 7, 3)
}

test "slicing finishes the belt, and starting over clears it" {
  var work = small()
  work.slice()
  expect place(work) == (0, 6, 3) and work.is_sliced
  work.start_over()
  expect place(work) == (0, 0, 0) and not work.is_sliced
}

test "a finer grid opens at the same signal" {
  var work = small()
  work.show_row(1)
  work.next_count()
  work.next_count()
  expect place(work.carried_to(Belt(3.0, :cl90, Grid { top: 2, step: :tenth }))) == (10, 1, 10)
}

test "a sliced belt stays sliced, even on a grid that has lost the open row" {
  var work = Construction(Belt(3.0, :cl90, Grid { top: 5, step: :half }))
  work.show_row(9)
  work.slice()
  shorter = work.carried_to(small().belt)
  expect place(shorter) == (2, 7, 3) and shorter.is_sliced
}

test "a finer grid keeps the rows that were stacked above the open one" {
  var work = small()
  work.show_row(1)
  work.previous_row()
  expect place(work.carried_to(Belt(3.0, :cl90, Grid { top: 2, step: :tenth }))) == (0, 6, 6)
}
