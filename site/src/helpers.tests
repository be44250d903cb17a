import ./clue { Clue, parse_clues }
import ./grid { Cell, Grid, cell_at, parse_cell }

pub fn cell(name: Str) -> Cell { parse_cell(name) else panic("{name} isn't a cell") }
pub fn clues(labels: Str) -> List<Clue> { parse_clues(labels) else panic("can't read {labels}") }

// Reads a grid that's written row by row, as in "123 231 312".
pub fn grid_of(rows: Str) -> Grid {
  var grid = Grid {}
  for row, digits in rows.words().list() {
    for column, digit in digits.bytes { grid.digits[cell_at(row, column)] = digit - '0' }
  }

  grid
}
