// A player's notes, which are all the marks that they've penciled. Notes have no say in a verdict,
// so they may be as wrong as the player likes.
import json { Json }
import ./grid {
  Cell, Digit, Grid, Side, is_inside, are_in_line, cell_at, cell_name, cells_of, max_side,
  column_of, max_cells, row_of,
}
import ./candidates { Candidates }

pub data Note is Json { cell: Cell, digit: Digit }
pub data Notes is Json { written: Map<Cell, Digit> = Map(), crossed: List<Note> = [] }

// Writes the digit in the cell, or rubs it out if it's there already.
pub fn Notes.write(edit self, cell: Cell, digit: Digit) {
  if @written.get(cell) == digit { _ = @written.swap_remove(cell) } else { @written[cell] = digit }
}

pub fn Notes.is_crossed(self, cell: Cell, digit: Digit) -> Bool {
  @crossed.has(Note { cell, digit })
}

// Crosses the digit out, or puts it back. Any digit that's written in the cell is rubbed out.
pub fn Notes.cross(edit self, cell: Cell, digit: Digit) {
  _ = @written.swap_remove(cell)
  note = Note { cell, digit }
  if @crossed.has(note) { @crossed.retain(other => other != note) } else { @crossed.push(note) }
}

// Crosses the digit out for good, and rubs it out if it had been written in.
pub fn Notes.rule_out(edit self, note: Note) {
  if @written.get(note.cell) == note.digit { _ = @written.swap_remove(note.cell) }
  if not @crossed.has(note) { @crossed.push(note) }
}

pub fn Notes.erase(edit self, cell: Cell) {
  _ = @written.swap_remove(cell)
  @crossed.retain(note => note.cell != cell)
}

// One thing that the player has penciled. A crossing is still a mark under a written digit.
pub type Mark = written(Note) | crossed(Note)

pub fn Mark.note(self) -> Note {
  match self {
    :written(note) | :crossed(note) => note
  }
}

pub spec fn Mark.is_true_of(self, side: Side, grid: Grid) -> Bool {
  match self {
    :written(note) => is_inside(side, note.cell) and grid.at(note.cell) == note.digit
    :crossed(note) => not is_inside(side, note.cell) or grid.at(note.cell) != note.digit
  }
}

// The mark in the pad's words, as in "A2 isn't 1".
pub fn Mark.label(self) -> Text {
  "{cell_name(@note().cell)} {if self is :written(_) { "is" } else { "isn't" }} {@note().digit}"
}

// Whether the mark takes this digit from this cell.
pub fn Mark.removes(self, note: Note) -> Bool {
  match self {
    :written(own) if own.cell == note.cell => own.digit != note.digit
    :written(own) => own.digit == note.digit and are_in_line(own.cell, note.cell)
    :crossed(own) => own == note
  }
}

// Each mark once, in an order that doesn't depend on when it was made.
pub fn Notes.marks(self, side: Side) -> List<Mark> {
  claim every mark: Mark {
    result.has(mark) == match mark {
      :written(note) => @written.get(note.cell) == note.digit
      :crossed(note) => @crossed.has(note) and is_inside(side, note.cell) and note.digit <= side
    }
  }

  all = List.filled_by(max_cells * max_side, i => Note {
    cell: i / max_side,
    digit: 1 + i % max_side,
  })

  prove every note: Note { all[note.cell * max_side + note.digit - 1] == note }
  written = all.filter(note => @written.get(note.cell) == note.digit)
  crossed =
    all.filter(note => is_inside(side, note.cell) and note.digit <= side and @crossed.has(note))
  written.map(note => Mark.written(note)) + crossed.map(note => Mark.crossed(note))
}

// The digits that are written in a grid of this size, in reading order.
pub fn Notes.written_in(self, side: Side) -> List<Note> {
  claim every note: Note {
    result.has(note) == (is_inside(side, note.cell) and @written.get(note.cell) == note.digit)
  }

  claim result.all_distinct(note => note)
  claim every grid: Grid {
    result.count(note => grid.at(note.cell) == note.digit) == @agreement(side, grid)
  }

  cells = cells_of(side)
  var found = List<Note>()
  for at, cell in cells {
    invariant every note: Note {
      found.has(note) == (cells[..at].has(note.cell) and @written.get(note.cell) == note.digit)
    }

    invariant every grid: Grid {
      found.count(note => grid.at(note.cell) == note.digit) == cells[..at].count(
        done => @written.get(done) is some(digit) and digit == grid.digits[done]
      )
    }

    if @written.get(cell) is some(digit) { found.push(Note { cell, digit }) }
  }

  found
}

// How many of the grid's cells have the digit that's written there.
pub spec fn Notes.agreement(self, side: Side, grid: Grid) -> Int {
  cells_of(side).count(cell => @written.get(cell) is some(digit) and digit == grid.digits[cell])
}

pub fn Notes.rub_out(edit self, marks: [Mark]) {
  claim every note: Note {
    @crossed.has(note) == (old @crossed.has(note) and not marks.has(:crossed(note)))
      and (@written.get(note.cell) == note.digit)
        == (old @written.get(note.cell) == note.digit and not marks.has(:written(note)))
  }

  @written.retain((cell, digit) => not marks.has(:written(Note { cell, digit })))
  @crossed.retain(note => not marks.has(:crossed(note)))
}

pub fn Notes.candidates(self, side: Side) -> Candidates { left_by(side, @marks(side)) }

// What these marks leave in each cell. A written digit is ruled out of its row and column here, and
// not when it's written, so that rubbing it out brings the candidates back.
pub fn left_by(side: Side, marks: [Mark]) -> Candidates {
  // No grid is lost in which the marks are all true.
  claim every grid: Grid {
    if grid.obeys_basic_rules(side) and every mark in marks { mark.is_true_of(side, grid) } {
      result.admit(side, grid)
    }
  }

  var left = Candidates.everything(side)
  for mark in marks {
    match mark {
      :written(note) => clear_for(side, note, edit left)
      :crossed(note) => left.strike(note.cell, note.digit)
    }
  }

  // A written digit stays in its own cell whatever else is marked, so that a clash can be seen.
  for mark in marks {
    if mark is :written(note) and note.digit <= side { left.restore(note.cell, note.digit) }
  }

  left
}

fn clear_for(side: Side, written: Note, edit left: Candidates) {
  claim every grid: Grid {
    if (old left).admit(side, grid) and Mark.written(written).is_true_of(side, grid) {
      left.admit(side, grid)
    }
  }

  for digit in 1..side + 1 {
    if digit != written.digit { left.strike(written.cell, digit) }
  }

  for along in 0..side {
    (across, down) = (cell_at(row_of(written.cell), along), cell_at(along, column_of(written.cell)))
    if across != written.cell { left.strike(across, written.digit) }
    if down != written.cell { left.strike(down, written.digit) }
  }
}
