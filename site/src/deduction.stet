// The kinds of deduction that a person makes with a pencil.
import ./candidates { Candidates }
import ./clue { Cage, Clue }
import ./grid {
  Cell, Digit, Grid, Line, Side, cells_of, column_of, is_inside, lines_of, max_side, row_of,
}
import ./ways { is_among, keep_used, reserve, ways_to_fill }

pub type Deduction =
  // A clue rules out digits in its own cells.
  | clue(Clue)
  // However a clue is satisfied it puts some digit in a line, so the rest of the line can't have
  // it.
  | reserved(Clue, Line)
  // A cell has one digit left, so the rest of its row and its column can't have that.
  | settled(Cell)
  // Two or three cells of a line have just enough digits left to go round.
  | crowded(Cage, Line)
  // A line has one place left for a digit.
  | only_place(Line, Digit)

pub fn Deduction.cites(self) -> Clue? {
  match self {
    :clue(clue) | :reserved(clue, _) => clue
    else => none
  }
}

// Whether the deduction needs no clue but these.
pub fn Deduction.rests_on(self, clues: [Clue]) -> Bool {
  @cites().map(clue => clues.has(clue)) else true
}

// The cells that the deduction starts from.
pub fn Deduction.cells(self) -> List<Cell> {
  match self {
    :clue(clue) | :reserved(clue, _) => clue.cells()
    :settled(cell) => [cell]
    :crowded(cells, _) => cells
    :only_place(..) => []
  }
}

// The rows and columns whose basic rule it relies on.
pub fn Deduction.lines(self) -> List<Line> {
  match self {
    :clue(_) => []
    :settled(cell) => [:row(row_of(cell)), :column(column_of(cell))]
    :reserved(_, line) | :crowded(_, line) | :only_place(line, _) => [line]
  }
}

// Going from `before` to `after` loses no grid that obeys the basic rules and the deduction's clue.
// If `after` is none, there was no such grid to lose.
pub spec fn is_sound(
  side: Side,
  deduction: Deduction,
  before: Candidates,
  after: Candidates?,
) -> Bool {
  every grid: Grid {
    if before.admit(side, grid) and (if deduction.cites() is some(clue) { clue.holds_in(grid) }) {
      after is some(left) and left.admit(side, grid)
    }
  }
}

// Returns the candidates that are left after the deduction, or none if it meets a contradiction.
pub fn follow(side: Side, deduction: Deduction, candidates: Candidates) -> Candidates? {
  claim is_sound(side, deduction, candidates, result)

  match deduction {
    :clue(clue) =>
      keep_used(side, candidates, try ways_to_satisfy(side, candidates, clue), clue.cells())
    :reserved(clue, line) =>
      reserve(side, candidates, try ways_to_satisfy(side, candidates, clue), clue.cells(), line)
    :settled(cell) => {
      across = try crowd_out(side, candidates, [cell], :row(row_of(cell)))
      crowd_out(side, across, [cell], :column(column_of(cell)))
    }
    :crowded(cells, line) => crowd_out(side, candidates, cells, line)
    :only_place(line, digit) => place(side, candidates, line, digit)
  }
}

fn ways_to_satisfy(side: Side, candidates: Candidates, clue: Clue) -> List<Grid>? {
  claim every grid: Grid {
    if candidates.admit(side, grid) and clue.holds_in(grid) {
      result is some(ways) and is_among(ways, clue.cells(), grid)
    }
  }

  ways = ways_to_fill(side, candidates, clue.cells()).filter(way => clue.holds_in(way))
  if ways.is_empty() { none } else { ways }
}

fn crowd_out(side: Side, candidates: Candidates, cells: [Cell], line: Line) -> Candidates? {
  claim every grid: Grid {
    if candidates.admit(side, grid) { result is some(left) and left.admit(side, grid) }
  }

  if candidates.digits_among(cells).size > cells.size { return candidates }
  ways = ways_to_fill(side, candidates, cells)
  if ways.is_empty() { none } else { reserve(side, candidates, ways, cells, line) }
}

fn place(side: Side, candidates: Candidates, line: Line, digit: Digit) -> Candidates? {
  require digit <= side and is_inside(side, line.cell(0))
  claim every grid: Grid {
    if candidates.admit(side, grid) { result is some(left) and left.admit(side, grid) }
  }

  prove every grid: Grid {
    if grid.obeys_basic_rules(side) {
      any cell in line.cells(side) { grid.at(cell) == digit }
    }
  } by {
    has_every_digit(side, grid, line, digit)
  }

  places = line.cells(side).filter(cell => candidates.allows(cell, digit))
  cell = try places.first()
  if places.size > 1 { return candidates }
  keep_used(side, candidates, [Grid {}.with_digit(cell, digit)], [cell])
}

// The basic rules only forbid repeats, but a line has as many cells as there are digits.
proof fn has_every_digit(side: Side, grid: Grid, line: Line, digit: Digit) {
  require grid.obeys_basic_rules(side) and digit <= side and is_inside(side, line.cell(0))
  claim any cell in line.cells(side) { grid.at(cell) == digit }

  pigeonhole_in_range(line.cells(side), cell => grid.at(cell), 1, side + 1)
}

// Every deduction that could apply, from the plainest, which a person would see first. This order
// is what "plainest" means, for a reason, a break and a step of a proof alike.
pub fn deductions_by_plainness(side: Side, clues: [Clue]) -> List<Deduction> {
  lines = lines_of(side)
  cells_of(side).map(cell => Deduction.settled(cell))
    + clues.map(clue => Deduction.clue(clue))
    + lines.flat_map(line => crowds(side, line, 2))
    + clues.flat_map(clue => reservations(lines, clue))
    + lines.flat_map(line => List.filled_by(side, i => Deduction.only_place(line, i + 1)))
    + lines.flat_map(line => crowds(side, line, 3))
}

fn reservations(lines: [Line], clue: Clue) -> List<Deduction> {
  lines
    .filter(line => clue.cells().count(cell => line.has(cell)) >= 2)
    .map(line => Deduction.reserved(clue, line))
}

// A deduction for each choice of `count` cells of the line.
fn crowds(side: Side, line: Line, count: Int) -> List<Deduction> {
  var groups: List<List<Cell>> = [[]]
  for cell in line.cells(side) { groups += groups.map(group => group + [cell]) }
  groups.filter(group => group.size == count).map(group => Deduction.crowded(group, line))
}
