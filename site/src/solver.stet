// Decides whether some clues can all be true, by trying every way of filling the grid.
import ./clue { Clue, all_inside, is_impossible, is_solution }
import ./grid {
  Cell, Digit, Grid, Side, are_in_line, cell_at, cells_of, column_of, is_inside, max_cells, row_of,
}

pub fn solve(side: Side, clues: [Clue]) -> Grid? {
  proved require all_inside(side, clues)
  claim match result {
    some(grid) => is_solution(side, clues, grid)
    none => is_impossible(side, clues)
  }

  claim terminates

  // The clues' cells come first, so that a bad guess is found out early.
  complete(side, clues, clues.flat_map(clue => clue.cells()) + cells_of(side), Grid {})
}

// Whether `full` has every digit that's been written in `partial`.
spec fn extends(full: Grid, partial: Grid) -> Bool {
  every cell in 0..max_cells { partial.at(cell) == 0 or partial.at(cell) == full.at(cell) }
}

// Fills the blanks in the order of `pending`, which may also name cells that are filled already.
fn complete(side: Side, clues: [Clue], pending: [Cell], partial: Grid) -> Grid? {
  proved require all_inside(side, clues)
  proved require every cell in pending { is_inside(side, cell) }
  proved require every cell in 0..max_cells {
    if is_inside(side, cell) and partial.at(cell) == 0 { pending.has(cell) }
  }

  claim match result {
    some(grid) => is_solution(side, clues, grid)
    none => every grid: Grid {
      not (is_solution(side, clues, grid) and extends(grid, partial))
    }
  }

  decreases pending.size

  cell = pending.first() else return if is_solution(side, clues, partial) { partial } else { none }
  if partial.at(cell) != 0 { return complete(side, clues, pending[1..], partial) }

  for digit in 1..side + 1 {
    invariant every grid: Grid {
      if is_solution(side, clues, grid) and extends(grid, partial) { grid.at(cell) >= digit }
    }

    if is_in_line_with(side, partial, cell, digit) { continue }
    guess = partial.with_digit(cell, digit)
    if not clues.all(clue => may_hold(side, clue, guess)) { continue }
    if complete(side, clues, pending[1..], guess) is some(grid) { return grid }
  }

  none
}

// Whether the digit has been written in the cell's row or column.
fn is_in_line_with(side: Side, partial: Grid, cell: Cell, digit: Digit) -> Bool {
  proved require is_inside(side, cell)
  claim if result {
    any other in 0..max_cells {
      is_inside(side, other)
        and partial.at(other) == digit
        and (other == cell or are_in_line(cell, other))
    }
  }

  for along in 0..side {
    if partial.at(cell_at(row_of(cell), along)) == digit { return true }
    if partial.at(cell_at(along, column_of(cell))) == digit { return true }
  }

  false
}

// Whether the clue could still be true if each blank could be any digit.
fn may_hold(side: Side, clue: Clue, partial: Grid) -> Bool {
  proved require every cell in clue.cells() { is_inside(side, cell) }
  claim result or every grid: Grid {
    not (grid.obeys_basic_rules(side) and clue.holds_in(grid) and extends(grid, partial))
  }

  match clue {
    :sum(cage, total) =>
      cage.sum(cell => least(partial, cell)) <= total <= cage.sum(cell => most(side, partial, cell))
    :less(smaller, larger) => least(partial, smaller) < most(side, partial, larger)
  }
}

fn least(partial: Grid, cell: Cell) -> Int { max(partial.at(cell), 1) }

fn most(side: Side, partial: Grid, cell: Cell) -> Int {
  if partial.at(cell) == 0 { side } else { partial.at(cell) }
}
