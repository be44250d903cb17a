// Decides whether some clues can all be true, by trying every way of filling the grid.
import ./clue { Clue, all_inside, is_impossible, is_solution }
import ./grid {
  Cell, Digit, Grid, Side, are_in_line, cell_at, cells_of, column_of, is_inside, max_cells, row_of,
}

pub fn solve(side: Side, clues: [Clue]) -> Grid? {
  proved require all_inside(side, clues)
  claim match result {
    some(grid) => is_solution(side, clues, grid)
    none => is_impossible(side, clues)
  }

  claim terminates

  complete(side, clues, cells_of(side), Grid {})
}

// Whether `full` has every digit that's been written in `partial`.
pub spec fn extends(full: Grid, partial: Grid) -> Bool {
  every cell in 0..max_cells { partial.at(cell) == 0 or partial.at(cell) == full.at(cell) }
}

// Tries each digit in one of the blanks, which are listed in `pending`, and then does the rest.
fn complete(side: Side, clues: [Clue], pending: [Cell], partial: Grid) -> Grid? {
  proved require all_inside(side, clues)
  proved require every cell in pending { is_inside(side, cell) and partial.at(cell) == 0 }
  proved require pending.all_distinct(cell => cell)
  proved require every cell in 0..max_cells {
    if is_inside(side, cell) and partial.at(cell) == 0 { pending.has(cell) }
  }

  claim match result {
    some(grid) => is_solution(side, clues, grid)
    none => every grid: Grid {
      not (is_solution(side, clues, grid) and extends(grid, partial))
    }
  }

  decreases pending.size

  if pending.is_empty() {
    return if is_solution(side, clues, partial) { partial } else { none }
  }

  at = tightest(side, clues, pending, partial)
  (cell, rest) = (pending[at], pending[..at] + pending[at + 1..])

  for digit in 1..side + 1 {
    invariant every grid: Grid {
      if is_solution(side, clues, grid) and extends(grid, partial) { grid.at(cell) >= digit }
    }

    if is_in_line_with(side, partial, cell, digit) { continue }
    guess = partial.with_digit(cell, digit)
    if not clues.all(clue => may_hold(side, clue, guess)) { continue }
    if complete(side, clues, rest, guess) is some(grid) { return grid }
  }

  none
}

// Whether the digit has been written in the cell's row or column.
pub fn is_in_line_with(side: Side, partial: Grid, cell: Cell, digit: Digit) -> Bool {
  proved require is_inside(side, cell)
  claim if result {
    any other in 0..max_cells {
      is_inside(side, other)
        and partial.at(other) == digit
        and (other == cell or are_in_line(cell, other))
    }
  }

  for along in 0..side {
    if partial.at(cell_at(row_of(cell), along)) == digit { return true }
    if partial.at(cell_at(along, column_of(cell))) == digit { return true }
  }

  false
}

// Whether the clue could still be true if each blank could be any digit.
pub fn may_hold(side: Side, clue: Clue, partial: Grid) -> Bool {
  proved require every cell in clue.cells() { is_inside(side, cell) }
  claim result or every grid: Grid {
    not (grid.obeys_basic_rules(side) and clue.holds_in(grid) and extends(grid, partial))
  }

  match clue {
    :sum(cage, total) =>
      cage.sum(cell => least(partial, cell)) <= total <= cage.sum(cell => most(side, partial, cell))
    :less(smaller, larger) => least(partial, smaller) < most(side, partial, larger)
  }
}

fn least(partial: Grid, cell: Cell) -> Int { max(partial.at(cell), 1) }

fn most(side: Side, partial: Grid, cell: Cell) -> Int {
  if partial.at(cell) == 0 { side } else { partial.at(cell) }
}

// The position in `pending` of the blank with the fewest digits to try, for the number of clues
// that it's in. Filling that one next finds a bad guess out early. Any other choice would give as
// right an answer, but far more slowly.
fn tightest(side: Side, clues: [Clue], pending: [Cell], partial: Grid) -> Size {
  proved require pending.size > 0 and every cell in pending { is_inside(side, cell) }
  claim result < pending.size

  bounds = bounds_from(side, clues, partial)
  var best = 0, best_score = Int.max_value()
  for at, cell in pending {
    var choices = 0
    for digit in bounds.low[cell]..bounds.high[cell] + 1 {
      if not is_in_line_with(side, partial, cell, digit) { choices += 1 }
    }

    if choices == 0 { return at }
    score = choices * 100 / (1 + 2 * bounds.clue_count[cell])
    if score < best_score { (best, best_score) = (at, score) }
  }

  best
}

// How low and how high each blank can be, and how many clues it's in.
type Bounds { low: [Int; max_cells], high: [Int; max_cells], clue_count: [Int; max_cells] }

fn bounds_from(side: Side, clues: [Clue], partial: Grid) -> Bounds {
  var bounds = Bounds {
    low: [1; max_cells],
    high: [Int(side); max_cells],
    clue_count: [0; max_cells],
  }

  for clue in clues {
    match clue {
      :sum(cage, total) => {
        to_gain = total - cage.sum(cell => least(partial, cell))
        to_lose = cage.sum(cell => most(side, partial, cell)) - total
        for cell in cage { bounds.narrow(cell, side - to_lose, 1 + to_gain) }
      }
      :less(smaller, larger) => {
        bounds.narrow(smaller, 1, most(side, partial, larger) - 1)
        bounds.narrow(larger, least(partial, smaller) + 1, side)
      }
    }
  }

  bounds
}

fn Bounds.narrow(edit self, cell: Cell, low: Int, high: Int) {
  @low[cell] = max(@low[cell], low)
  @high[cell] = min(@high[cell], high)
  @clue_count[cell] += 1
}
