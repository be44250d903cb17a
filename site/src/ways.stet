// Lists the ways of filling a few cells, and strikes out the candidates that none of them leaves
// room for. A way is a grid in which only those cells have been filled.
import ./candidates { Candidates }
import ./grid { Cell, Digit, Grid, Line, Side, are_in_line, is_inside, max_side }

pub spec fn agree_on(cells: [Cell], way: Grid, grid: Grid) -> Bool {
  every cell in cells { way.at(cell) == grid.at(cell) }
}

// Whether the grid fills the cells in one of these ways.
pub spec fn is_among(ways: [Grid], cells: [Cell], grid: Grid) -> Bool {
  any way in ways { agree_on(cells, way, grid) }
}

pub fn ways_to_fill(side: Side, candidates: Candidates, cells: [Cell]) -> List<Grid> {
  require cells.all(cell => is_inside(side, cell))
  claim every grid: Grid {
    if candidates.admit(side, grid) { is_among(result, cells, grid) }
  }

  var ways: List<Grid> = [Grid {}]
  for i, cell in cells {
    invariant every grid: Grid {
      if candidates.admit(side, grid) { is_among(ways, cells[..i], grid) }
    }

    ways = extended(candidates, ways, cells[..i], cell)
  }

  ways
}

// Carries each way of filling the `done` cells on to one more cell.
fn extended(candidates: Candidates, ways: [Grid], done: [Cell], cell: Cell) -> List<Grid> {
  claim every way in ways {
    every digit in 1..=max_side {
      if candidates.allows(cell, digit) and not clashes(way, done, cell, digit) {
        result.has(way.with_digit(cell, digit))
      }
    }
  }

  var longer = List<Grid>()
  for way in ways {
    for digit in 1..max_side + 1 {
      if candidates.allows(cell, digit) and not clashes(way, done, cell, digit) {
        longer.push(way.with_digit(cell, digit))
      }
    }
  }

  longer
}

fn clashes(way: Grid, done: [Cell], cell: Cell, digit: Digit) -> Bool {
  done.any(other => are_in_line(cell, other) and way.at(other) == digit)
}

// Strikes from the cells each digit that no way puts there.
pub fn keep_used(side: Side, candidates: Candidates, ways: [Grid], cells: [Cell]) -> Candidates {
  claim every grid: Grid {
    if candidates.admit(side, grid) and is_among(ways, cells, grid) { result.admit(side, grid) }
  }

  var left = candidates
  for cell in cells {
    for digit in 1..max_side + 1 {
      if not ways.any(way => way.at(cell) == digit) { left.strike(cell, digit) }
    }
  }

  left
}

// Strikes from the rest of the line each digit that every way puts somewhere in it.
pub fn reserve(
  side: Side,
  candidates: Candidates,
  ways: [Grid],
  cells: [Cell],
  line: Line,
) -> Candidates {
  require cells.all(cell => is_inside(side, cell))
  claim every grid: Grid {
    if candidates.admit(side, grid) and is_among(ways, cells, grid) { result.admit(side, grid) }
  }

  var left = candidates
  for digit in 1..max_side + 1 {
    if not ways.all(way => cells.any(cell => line.has(cell) and way.at(cell) == digit)) { continue }
    for along in 0..side {
      if not cells.has(line.cell(along)) { left.strike(line.cell(along), digit) }
    }
  }

  left
}
