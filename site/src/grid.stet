// Cells, lines and filled grids, and the basic rules that hold whatever the clues say.

pub const max_side = 5
pub const max_cells = max_side * max_side

// How many cells a grid has along each edge.
pub type Side = Int where 3 <= it <= max_side

// Cells are numbered row by row as if every grid were the largest, so a cell has the same number
// and the same name in a grid of any size.
pub type Cell = Int where 0 <= it < max_cells
pub type Position = Int where 0 <= it < max_side
pub type Digit = Int where 1 <= it <= max_side

pub fn cell_at(row: Position, column: Position) -> Cell { row * max_side + column }
pub fn row_of(cell: Cell) -> Position { cell / max_side }
pub fn column_of(cell: Cell) -> Position { cell % max_side }

pub fn is_inside(side: Side, cell: Cell) -> Bool { row_of(cell) < side and column_of(cell) < side }

pub fn cells_of(side: Side) -> List<Cell> {
  claim every cell in 0..max_cells { result.has(cell) == is_inside(side, cell) }
  claim result.all_distinct(cell => cell)

  var cells = List<Cell>()
  for cell in 0..max_cells {
    if is_inside(side, cell) { cells.push(cell) }
  }

  cells
}

// Whether these are two different cells of one row or one column.
pub fn are_in_line(a: Cell, b: Cell) -> Bool {
  a != b and (row_of(a) == row_of(b) or column_of(a) == column_of(b))
}

pub fn are_adjacent(a: Cell, b: Cell) -> Bool {
  (row_of(a) - row_of(b)).abs() + (column_of(a) - column_of(b)).abs() == 1
}

// The cell that's this far away, or the nearest one that's in the grid.
pub fn moved(side: Side, cell: Cell, down: Int, right: Int) -> Cell {
  cell_at((row_of(cell) + down).clamp(0, side - 1), (column_of(cell) + right).clamp(0, side - 1))
}

const column_names = "ABCDE"

// Columns have letters and rows have numbers, as in a spreadsheet.
pub fn cell_name(cell: Cell) -> Text { "{column_name(column_of(cell))}{row_of(cell) + 1}" }
pub fn column_name(column: Position) -> Text { column_names[column..column + 1] }

pub fn parse_cell(name: Str) -> Cell? {
  cells_of(max_side).first_where(it => cell_name(it) == name)
}

// A number for each cell, where 0 is a blank. Nothing reads the cells outside a smaller grid.
pub data Grid { digits: [u8; max_cells] = [0; max_cells] }

pub fn Grid.at(self, cell: Cell) -> Int { @digits[cell] }

pub fn Grid.with_digit(self, cell: Cell, digit: Digit) -> Grid {
  var filled = self
  filled.digits[cell] = u8(digit)
  filled
}

// The basic rules: each cell holds a digit from 1 to `side`, and none repeats in a row or a column.
pub fn Grid.obeys_basic_rules(self, side: Side) -> Bool {
  claim result == every a in 0..max_cells {
    if is_inside(side, a) {
      1 <= @at(a) <= side and every b in 0..max_cells {
        if is_inside(side, b) and are_in_line(a, b) { @at(a) != @at(b) }
      }
    }
  }

  for a in 0..max_cells {
    if not is_inside(side, a) { continue }
    if not (1 <= @at(a) <= side) { return false }
    for b in 0..max_cells {
      if is_inside(side, b) and are_in_line(a, b) and @at(a) == @at(b) { return false }
    }
  }

  true
}

// The same rules by row and column. It uses none of the helpers above, so a slip in one shows here.
pub proof fn basic_rules_make_a_latin_square(side: Side, grid: Grid) {
  claim grid.obeys_basic_rules(side) == every row in 0..side {
    every column in 0..side {
      1 <= grid.digits[row * 5 + column] <= side and every other in 0..side {
        (other == column or grid.digits[row * 5 + other] != grid.digits[row * 5 + column])
          and (other == row or grid.digits[other * 5 + column] != grid.digits[row * 5 + column])
      }
    }
  }
}

pub type Line = row(Position) | column(Position)

pub fn lines_of(side: Side) -> List<Line> {
  List.filled_by(side, i => Line.row(i)) + List.filled_by(side, i => Line.column(i))
}

pub fn Line.cell(self, along: Position) -> Cell {
  match self {
    :row(row) => cell_at(row, along)
    :column(column) => cell_at(along, column)
  }
}

pub fn Line.cells(self, side: Side) -> List<Cell> { List.filled_by(side, along => @cell(along)) }

pub fn Line.has(self, cell: Cell) -> Bool {
  match self {
    :row(row) => row_of(cell) == row
    :column(column) => column_of(cell) == column
  }
}

pub fn Line.label(self) -> Text {
  match self {
    :row(row) => "row {row + 1}"
    :column(column) => "column {column_name(column)}"
  }
}
