import ./clue { Clue, parse_clues }
import ./grid { Cell, Grid, cell_at, parse_cell }
import ./marks { Marks }

pub fn cell(name: Str) -> Cell { parse_cell(name) else panic("{name} isn't a cell") }
pub fn clues(labels: Str) -> List<Clue> { parse_clues(labels) else panic("can't read {labels}") }

// Reads a grid that's written row by row, as in "123 231 312".
pub fn grid_of(rows: Str) -> Grid {
  var grid = Grid {}
  for row, digits in rows.words().list() {
    for column, digit in digits.bytes { grid.digits[cell_at(row, column)] = digit - '0' }
  }

  grid
}

type Coordinate = Int where 0 <= it <= 2
type Total = Int where 3 <= it <= 7

// A small description of a clue on a 4 by 4 grid, for tests to generate.
pub data Sketch { row: Coordinate, column: Coordinate, is_down: Bool, kind: Kind }
pub type Kind = rising | falling | pair(Total) | corner(Total)

pub fn Sketch.clue(self) -> Clue {
  here = cell_at(@row, @column)
  (right, below) = (cell_at(@row, @column + 1), cell_at(@row + 1, @column))
  next = if @is_down { below } else { right }
  match @kind {
    :rising => :less(here, next)
    :falling => :less(next, here)
    :pair(total) => :sum([here, next], total)
    :corner(total) => :sum([here, right, below], total + 2)
  }
}

// Every Latin square of this size, made by stacking orderings of the digits. It shares no code with
// the solver.
pub fn latin_squares(side: Int) -> List<Grid> {
  var rows: List<Text> = [""]
  for _ in 0..side {
    rows = rows.flat_map(
      row => "12345"[..side].chars.list().filter(c => not row.contains("{c}")).map(c => "{row}{c}")
    )
  }

  var stacks: List<List<Text>> = [[]]
  for _ in 0..side {
    stacks = stacks.flat_map(
      stack => rows
        .filter(row => stack.all(above => differ_everywhere(above, row)))
        .map(row => stack + [row])
    )
  }

  stacks.map(stack => grid_of(stack.join(" ")))
}

fn differ_everywhere(a: Str, b: Str) -> Bool {
  for i in 0..a.size {
    if a[i] == b[i] { return false }
  }

  true
}

// Reads marks that are written row by row, as in "12 . 3 / . - . / . . .". A dot is a cell that
// still has every digit, and a dash is one that has none.
pub fn marks_of(text: Str) -> Marks {
  rows = text.split('/').list()
  var marks = Marks.everything(rows.size)
  for row, cells in rows {
    for column, left in cells.words().list() {
      for digit in 1..=rows.size {
        if left != "." and not left.contains("{digit}") {
          marks.strike(cell_at(row, column), digit)
        }
      }
    }
  }

  marks
}
