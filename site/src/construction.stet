// How far a student has got with building a belt, and the steps that they can take.
import ./belt { Belt }
import ./ranking { Candidate }
import ./row { Row, total }

// The row at `at` is open, and `admitted` of its counts are in. The lowest `stacked` rows have been
// finished, and stay on the belt when the student goes back to look at one.
pub type Construction {
  pub readonly belt: Belt,
  pub readonly at: Size = 0,
  pub readonly admitted: Size = 0,
  pub readonly stacked: Size = 0,
  pub readonly is_sliced: Bool = false,
}
  claim @at < @belt.rows.size and @at <= @stacked <= @belt.rows.size
  claim @admitted <= @belt.rows[@at].size
  claim if @admitted == @belt.rows[@at].size { @at < @stacked }
  // An interval is never read from half a belt.
  claim if @is_sliced { @stacked == @belt.rows.size }
  // No step changes the belt, and only starting over takes a row off it or undoes the slice.
  claim every method { identical(@belt, old @belt) }
  claim every method except [start_over] { @stacked >= old @stacked }
  claim every method except [start_over, slice] { @is_sliced == old @is_sliced }
  // A step stacks only the rows that it has passed or finished.
  claim every method except [start_over, slice] {
    @stacked <= max(old @stacked, if @shows_finished(@at) { @at + 1 } else { @at })
  }

// Whether the row at `at` is open, with `admitted` counts in it.
spec fn Construction.shows(self, at: Int, admitted: Int) -> Bool {
  @at == at and @admitted == admitted
}

spec fn Construction.shows_finished(self, at: Int) -> Bool { @shows(at, @belt.rows[@at].size) }

pub fn Construction.new(take belt: Belt) -> Construction {
  claim identical(result.belt, old belt)
  claim result.shows(0, 0) and result.stacked == 0 and not result.is_sliced

  Construction { belt }
}

pub fn Construction.row(self) -> read Row { @belt.rows[@at] }

pub fn Construction.is_row_finished(self) -> Bool {
  // A row is called finished just when the counts that the student sees in it reach the target.
  claim result == (total(@entered()) >= @belt.confidence.target)

  @admitted == @row().size
}

pub fn Construction.is_belt_finished(self) -> Bool { @stacked == @belt.rows.size }
pub fn Construction.is_at_start(self) -> Bool { @at == 0 and @admitted == 0 }
pub fn Construction.is_at_end(self) -> Bool { @at == @belt.rows.size - 1 and @is_row_finished() }

// The counts that are in the open row so far, in the order that they entered.
pub fn Construction.entered(self) -> [Candidate] {
  claim identical(result, @belt.rows[@at].ranked[..@admitted])

  @row().ranked[..@admitted]
}

// Admits the next count in rank. After a finished row, it opens the one above.
pub fn Construction.next_count(edit self) {
  claim if not old @is_row_finished() { @at == old @at and @admitted == old @admitted + 1 }
  claim if old @is_row_finished() {
    if old @at + 1 < @belt.rows.size { @shows(old @at + 1, 0) } else { identical(self, old self) }
  }

  if not @is_row_finished() {
    @move_to(@at, @admitted + 1)
  } else if not @is_at_end() {
    @move_to(@at + 1, 0)
  }
}

pub fn Construction.previous_count(edit self) {
  claim if old @admitted > 0 { @at == old @at and @admitted == old @admitted - 1 }
  claim if old @admitted == 0 {
    if old @at > 0 { @shows_finished(old @at - 1) } else { identical(self, old self) }
  }

  if @admitted > 0 { @move_to(@at, @admitted - 1) } else { @previous_row() }
}

// Finishes the open row, or if that's done, the one above.
pub fn Construction.next_row(edit self) {
  claim if not old @is_row_finished() { @shows_finished(old @at) }
  claim if old @is_row_finished() { @shows_finished(min(old @at + 1, @belt.rows.size - 1)) }

  if @is_at_end() { return }
  @show_row(if @is_row_finished() { @at + 1 } else { @at })
}

pub fn Construction.previous_row(edit self) {
  claim if old @at > 0 { @shows_finished(old @at - 1) } else { identical(self, old self) }

  if @at > 0 { @show_row(@at - 1) }
}

// Finishes a row and all of those below it.
pub fn Construction.show_row(edit self, at: Size) {
  require at < @belt.rows.size
  claim @shows_finished(at)
  claim total(@entered()) >= @belt.confidence.target

  @move_to(at, @belt.rows[at].size)
}

// Finishes every row that's left, and slices the belt.
pub fn Construction.slice(edit self) {
  claim @is_sliced and @shows_finished(old @at)

  @show_row(@at)
  @stacked = @belt.rows.size
  @is_sliced = true
}

pub fn Construction.start_over(edit self) {
  claim @shows(0, 0) and @stacked == 0 and not @is_sliced

  (@at, @admitted, @stacked, @is_sliced) = (0, 0, 0, false)
}

// The same point of the work on another belt. A finished row stays finished, and so does a
// finished belt, so that a student can watch an interval follow their changes.
pub fn Construction.carried_to(self, take belt: Belt) -> Construction {
  claim identical(result.belt, old belt)
  claim result.is_row_finished() == @is_row_finished() and result.is_sliced == @is_sliced
  claim if @stacked == @belt.rows.size { result.stacked == result.belt.rows.size }
  claim if not @is_row_finished() { result.admitted == min(@admitted, result.row().size - 1) }

  // The open row is the highest whose signal is no higher than before.
  claim every place, row in result.belt.rows {
    (place <= result.at) == (row.signal <= @row().signal)
  }

  // Above it, a half-built belt has just the rows that are no higher than the student had got.
  claim if @stacked < @belt.rows.size {
    every place in result.at + 1..result.belt.rows.size {
      (place < result.stacked)
        == (@stacked > 0 and result.belt.rows[place].signal <= @belt.rows[@stacked - 1].signal)
    }
  }

  at = belt.grid.row_at_or_below(@row().signal)
  size = belt.rows[at].size
  admitted = if @is_row_finished() { size } else { min(@admitted, size - 1) }
  var next = Construction(belt)
  if @is_belt_finished() {
    next.stacked = next.belt.rows.size
    next.is_sliced = @is_sliced
  } else if @stacked > 0 {
    next.stacked = next.belt.grid.row_at_or_below(@belt.rows[@stacked - 1].signal) + 1
  }

  next.move_to(at, admitted)
  next
}

fn Construction.move_to(edit self, at: Size, admitted: Size) {
  require at < @belt.rows.size and admitted <= @belt.rows[at].size

  @stacked = max(@stacked, if admitted == @belt.rows[at].size { at + 1 } else { at })
  @at = at
  @admitted = admitted
}
