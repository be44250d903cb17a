// Finds the grid that satisfies some clues and keeps the most of the digits that a player wrote.
import ./clue { Clue, all_inside, is_solution }
import ./grid {
  Cell, Grid, Position, Side, cells_of, column_of, is_inside, max_cells, max_side, row_of,
}
import ./notes { Mark, Note }
import ./solver { extends, is_in_line_with, may_hold }

// How many of the written digits the grid has, each in its own cell.
pub fn kept_by(grid: Grid, written: [Note]) -> Int {
  written.count(note => grid.at(note.cell) == note.digit)
}

// `found` is any grid that satisfies the clues. It's the answer unless another keeps more.
pub fn closest(side: Side, clues: [Clue], written: [Note], found: Grid) -> Grid {
  proved require all_inside(side, clues)
  proved require written.all_distinct(note => note)
  proved require every note in written { is_inside(side, note.cell) }
  require is_solution(side, clues, found)
  claim is_solution(side, clues, result)
  claim every grid: Grid {
    if is_solution(side, clues, grid) { kept_by(grid, written) <= kept_by(result, written) }
  }

  claim if written.is_empty() { result == found }
  claim terminates

  // The clues' cells go first, so that a clue which fails does so before the rest is filled in.
  pending = cells_of(side).sorted_by(cell => not clues.any(clue => clue.cells().has(cell)))
  beat(side, clues, pending, Grid {}, written, kept_by(found, written)) else found
}

// The best way to fill the blanks in `pending`, if it keeps more than `record` of the `hopes`,
// which are the written digits that `partial` hasn't ruled out.
fn beat(
  side: Side,
  clues: [Clue],
  pending: [Cell],
  partial: Grid,
  hopes: [Note],
  record: Int,
) -> Grid? {
  proved require all_inside(side, clues)
  proved require every cell in pending { is_inside(side, cell) }

  if ceiling(hopes, row_of) <= record or ceiling(hopes, column_of) <= record { return none }
  if pending.is_empty() {
    return if is_solution(side, clues, partial) and kept_by(partial, hopes) > record {
      partial
    } else {
      none
    }
  }

  cell = pending[0]
  var best: Grid? = none, most = record
  for digit in 1..side + 1 {
    if is_in_line_with(side, partial, cell, digit) { continue }
    guess = partial.with_digit(cell, digit)
    if not clues.all(clue => may_hold(side, clue, guess)) { continue }
    left = hopes.filter(note => not Mark.written(Note { cell, digit }).removes(note))
    grid = beat(side, clues, pending[1..], guess, left, most) else continue
    (best, most) = (grid, kept_by(grid, hopes))
  }

  best
}

// No grid keeps more than this, since a line holds each digit once however often it's written
// there. Without that, a grid that's been filled with 1s would have nearly every Latin square
// tried.
fn ceiling(hopes: [Note], line_of: fn(Cell) -> Position) -> Int {
  var is_hoped = [false; max_side * max_side]
  for note in hopes {
    is_hoped[line_of(note.cell) * max_side + note.digit - 1] = true
  }

  is_hoped.count(it => it)
}
