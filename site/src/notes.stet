// A player's notes, which are all the marks that they've penciled. Notes have no say in a verdict,
// so they may be as wrong as the player likes.
import json { Json }
import ./candidates { Candidate, Candidates }
import ./grid {
  Cell, Digit, Grid, Side, are_in_line, cell_at, cell_name, cells_of, column_of, is_inside,
  max_cells, max_side, row_of,
}

pub data Notes is Json { written: Map<Cell, Digit> = Map(), crossed: List<Candidate> = [] }

// Writes the digit in the cell, or rubs it out if it's there already.
pub fn Notes.write(edit self, cell: Cell, digit: Digit) {
  if @written.get(cell) == digit { _ = @written.swap_remove(cell) } else { @written[cell] = digit }
}

pub fn Notes.is_crossed(self, cell: Cell, digit: Digit) -> Bool {
  @crossed.has(Candidate { cell, digit })
}

// Crosses the digit out, or puts it back. Any digit that's written in the cell is rubbed out.
pub fn Notes.cross(edit self, cell: Cell, digit: Digit) {
  _ = @written.swap_remove(cell)
  candidate = Candidate { cell, digit }
  if @crossed.has(candidate) {
    @crossed.retain(other => other != candidate)
  } else {
    @crossed.push(candidate)
  }
}

// Crosses the digit out for good, and rubs it out if it had been written in.
pub fn Notes.rule_out(edit self, candidate: Candidate) {
  if @written.get(candidate.cell) == candidate.digit { _ = @written.swap_remove(candidate.cell) }
  if not @crossed.has(candidate) { @crossed.push(candidate) }
}

pub fn Notes.erase(edit self, cell: Cell) {
  _ = @written.swap_remove(cell)
  @crossed.retain(it => it.cell != cell)
}

// One thing that the player has penciled. A crossing is still a mark under a written digit.
pub type Mark = written(Candidate) | crossed(Candidate)

pub fn Mark.candidate(self) -> Candidate {
  match self {
    :written(own) | :crossed(own) => own
  }
}

pub fn Mark.cell(self) -> Cell { @candidate().cell }
pub fn Mark.digit(self) -> Digit { @candidate().digit }

pub spec fn Mark.is_true_of(self, side: Side, grid: Grid) -> Bool {
  match self {
    :written(own) => is_inside(side, own.cell) and grid.at(own.cell) == own.digit
    :crossed(own) => not is_inside(side, own.cell) or grid.at(own.cell) != own.digit
  }
}

// The mark in the pad's words, as in "A2 isn't 1".
pub fn Mark.label(self) -> Text {
  "{cell_name(@cell())} {if self is :written(_) { "is" } else { "isn't" }} {@digit()}"
}

// Whether the mark takes this digit from this cell.
pub fn Mark.removes(self, candidate: Candidate) -> Bool {
  match self {
    :written(own) if own.cell == candidate.cell => own.digit != candidate.digit
    :written(own) => own.digit == candidate.digit and are_in_line(own.cell, candidate.cell)
    :crossed(own) => own == candidate
  }
}

// Each mark once, whenever it was made. The written digits come first, and each kind is in reading
// order.
pub fn Notes.marks(self, side: Side) -> List<Mark> {
  claim every mark: Mark {
    result.has(mark) == match mark {
      :written(own) => @written.get(own.cell) == own.digit
      :crossed(own) => @crossed.has(own) and is_inside(side, own.cell) and own.digit <= side
    }
  }

  all = List.filled_by(max_cells * max_side, i => Candidate {
    cell: i / max_side,
    digit: 1 + i % max_side,
  })

  prove every candidate: Candidate {
    all[candidate.cell * max_side + candidate.digit - 1] == candidate
  }

  written = all.filter(it => @written.get(it.cell) == it.digit)
  crossed = all.filter(it => is_inside(side, it.cell) and it.digit <= side and @crossed.has(it))
  written.map(it => Mark.written(it)) + crossed.map(it => Mark.crossed(it))
}

// The digits that are written in a grid of this size, in reading order.
pub fn Notes.written_in(self, side: Side) -> List<Candidate> {
  claim every candidate: Candidate {
    result.has(candidate)
      == (is_inside(side, candidate.cell) and @written.get(candidate.cell) == candidate.digit)
  }

  claim result.all_distinct(it => it)
  claim every grid: Grid {
    result.count(it => grid.at(it.cell) == it.digit) == @agreement(side, grid)
  }

  cells = cells_of(side)
  var found = List<Candidate>()
  for at, cell in cells {
    invariant every candidate: Candidate {
      found.has(candidate)
        == (cells[..at].has(candidate.cell) and @written.get(candidate.cell) == candidate.digit)
    }

    invariant every grid: Grid {
      found.count(it => grid.at(it.cell) == it.digit) == cells[..at].count(
        done => @written.get(done) is some(digit) and digit == grid.digits[done]
      )
    }

    if @written.get(cell) is some(digit) { found.push(Candidate { cell, digit }) }
  }

  found
}

// How many of the grid's cells have the digit that's written there.
pub spec fn Notes.agreement(self, side: Side, grid: Grid) -> Int {
  cells_of(side).count(cell => @written.get(cell) is some(digit) and digit == grid.digits[cell])
}

pub fn Notes.rub_out(edit self, marks: [Mark]) {
  claim every candidate: Candidate {
    @crossed.has(candidate) == (old @crossed.has(candidate) and not marks.has(:crossed(candidate)))
      and (@written.get(candidate.cell) == candidate.digit)
        == (old @written.get(candidate.cell) == candidate.digit
          and not marks.has(:written(candidate)))
  }

  @written.retain((cell, digit) => not marks.has(:written(Candidate { cell, digit })))
  @crossed.retain(it => not marks.has(:crossed(it)))
}

pub fn Notes.candidates(self, side: Side) -> Candidates { left_by(side, @marks(side)) }

// What these marks leave in each cell. A written digit is ruled out of its row and column here, and
// not when it's written, so that rubbing it out brings the candidates back.
pub fn left_by(side: Side, marks: [Mark]) -> Candidates {
  // No grid is lost in which the marks are all true.
  claim every grid: Grid {
    if grid.obeys_basic_rules(side) and every mark in marks { mark.is_true_of(side, grid) } {
      result.admit(side, grid)
    }
  }

  var left = Candidates.everything(side)
  for mark in marks {
    match mark {
      :written(own) => clear_for(side, own, edit left)
      :crossed(own) => left.strike(own.cell, own.digit)
    }
  }

  // A written digit stays in its own cell whatever else is marked, so that a clash can be seen.
  for mark in marks {
    if mark is :written(own) and own.digit <= side { left.restore(own.cell, own.digit) }
  }

  left
}

fn clear_for(side: Side, written: Candidate, edit left: Candidates) {
  claim every grid: Grid {
    if (old left).admit(side, grid) and Mark.written(written).is_true_of(side, grid) {
      left.admit(side, grid)
    }
  }

  for digit in 1..side + 1 {
    if digit != written.digit { left.strike(written.cell, digit) }
  }

  for along in 0..side {
    (across, down) = (cell_at(row_of(written.cell), along), cell_at(along, column_of(written.cell)))
    if across != written.cell { left.strike(across, written.digit) }
    if down != written.cell { left.strike(down, written.digit) }
  }
}
