// Candidates are the digits that each cell might still hold.
import json { Json }
import ./grid { Cell, Digit, Grid, Side, is_inside, max_cells, max_side }

// One digit in one cell.
pub data Candidate is Json { cell: Cell, digit: Digit }

// Those that are left. Each cell has a bit for each digit, where the bit for 1 is worth 2.
pub type Candidates { bits: [u8; max_cells] }

pub fn Candidates.everything(side: Side) -> Candidates {
  claim every cell in 0..max_cells {
    every digit in 1..=max_side { result.allows(cell, digit) == (digit <= side) }
  }

  Candidates { bits: [(u8(2) << side) - 2; max_cells] }
}

pub fn Candidates.allows(self, cell: Cell, digit: Int) -> Bool {
  1 <= digit <= max_side and ((@bits[cell] >> digit) & 1) == 1
}

pub fn Candidates.strike(edit self, cell: Cell, digit: Digit) {
  claim every other in 0..max_cells {
    every kept in 1..=max_side {
      @allows(other, kept) == (old @allows(other, kept) and not (other == cell and kept == digit))
    }
  }

  @bits[cell] &= ~(u8(1) << digit)
}

pub fn Candidates.restore(edit self, cell: Cell, digit: Digit) {
  claim every other in 0..max_cells {
    every kept in 1..=max_side {
      @allows(other, kept) == (old @allows(other, kept) or (other == cell and kept == digit))
    }
  }

  @bits[cell] |= u8(1) << digit
}

// The digits that are left in a cell, from the least.
pub fn Candidates.digits(self, cell: Cell) -> List<Digit> { @digits_among([cell]) }

// The digits that are left in at least one of these cells, from the least.
pub fn Candidates.digits_among(self, cells: [Cell]) -> List<Digit> {
  var digits = List<Digit>()
  for digit in 1..=max_side {
    if cells.any(cell => @allows(cell, digit)) { digits.push(digit) }
  }

  digits
}

// Whether the grid obeys the basic rules, and uses no digit that has been struck out.
pub spec fn Candidates.admit(self, side: Side, grid: Grid) -> Bool {
  grid.obeys_basic_rules(side) and every cell in 0..max_cells {
    if is_inside(side, cell) { @allows(cell, grid.at(cell)) }
  }
}
