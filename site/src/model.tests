// A plain model of the game, which looks at every Latin square. It shares no code with the solver,
// the basic rules or `holds_in`, and it reads each clue from its label, as a player does.
import ./clue { Clue }
import ./grid { Grid }

// Where a cell such as "B3" is among a grid's digits.
pub fn index_of(name: Str) -> Int {
  require name.size == 2

  Int(name[1] - '1') * 5 + Int(name[0] - 'A')
}

// What a label says. Without a total, it says that the first cell is less than the second.
pub data Reading { cells: List<Int>, total: Int? }

pub fn Reading.new(label: Str) -> Reading {
  (terms, total) = label.cut_text(" = ")
  names = terms.split_text(if total is none { " < " } else { " + " })
  Reading { cells: names.map(name => index_of(name)), total: total?.to_int() }
}

pub fn Reading.is_true_of(self, grid: Grid) -> Bool {
  match @total {
    some(total) => @cells.sum(cell => Int(grid.digits[cell])) == total
    none => grid.digits[@cells[0]] < grid.digits[@cells[1]]
  }
}

// The positions of the clues that are false of the grid.
pub fn broken_by(grid: Grid, clues: [Clue]) -> List<Int> {
  falsehoods(grid, clues.map(clue => Reading(clue.label())))
}

// Each different answer that `broken_by` gives for some Latin square. So the clues are possible if
// this has [], and are possible without the one at i if it has that or [i].
pub fn faults_of(side: Int, clues: [Clue]) -> Set<List<Int>> {
  readings = clues.map(clue => Reading(clue.label()))
  var faults = Set<List<Int>>()
  for square in latin_squares(side) { faults.add(falsehoods(square, readings)) }
  faults
}

fn falsehoods(grid: Grid, readings: [Reading]) -> List<Int> {
  var positions = List<Int>()
  for i, reading in readings {
    if not reading.is_true_of(grid) { positions.push(i) }
  }

  positions
}

// The cells in which the grid has the digit that's written, where 0 is nothing.
pub fn agreements(grid: Grid, written: Grid) -> List<Int> {
  List
    .filled_by(25, i => i)
    .filter(i => written.digits[i] != 0 and written.digits[i] == grid.digits[i])
}

// The most written digits that a Latin square keeps while it satisfies the clues.
pub fn most_kept(side: Int, clues: [Clue], written: Grid) -> Int? {
  readings = clues.map(clue => Reading(clue.label()))
  latin_squares(side)
    .filter(square => readings.all(reading => reading.is_true_of(square)))
    .map(square => agreements(square, written).size)
    .max()
}

// Stacks orderings of the digits under 1, 2, 3 and so on, and then renames the digits in every way.
pub fn latin_squares(side: Int) -> List<Grid> {
  rows = orderings(side)
  var stacks: List<List<Int>> = [rows[0]]
  for _ in 1..side {
    stacks =
      stacks.flat_map(stack => rows.filter(row => fits_under(stack, row)).map(row => stack + row))
  }

  rows.flat_map(names => stacks.map(stack => renamed(stack, names)))
}

fn orderings(side: Int) -> List<List<Int>> {
  digits = List.filled_by(side, i => i + 1)
  var rows: List<List<Int>> = [[]]
  for _ in 0..side {
    rows = rows.flat_map(row => digits.filter(it => not row.has(it)).map(it => row + [it]))
  }

  rows
}

fn fits_under(stack: [Int], row: [Int]) -> Bool {
  for i, digit in stack {
    if row[i % row.size] == digit { return false }
  }

  true
}

fn renamed(stack: [Int], names: [Int]) -> Grid {
  var grid = Grid {}
  for i, digit in stack {
    grid.digits[i / names.size * 5 + i % names.size] = u8(names[digit - 1])
  }

  grid
}

test "the model has as many Latin squares as are known to exist, and the basic rules allow each" {
  set_time_limit(120s)
  (side, count) = each((3, 12), (4, 576), (5, 161_280))
  squares = latin_squares(side)
  expect squares.size == count and Set.of(squares).size == count
  expect squares.all(square => square.obeys_basic_rules(side))
}
