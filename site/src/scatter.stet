// Makes a random filled grid, and random clues that are true of it.
import random { Rng }
import ./clue { Clue }
import ./grid { Cell, Grid, Position, Side, are_adjacent, cell_at, cells_of }

// Shuffles the rows, the columns and the digits of a grid in which each row is the last one
// shifted.
pub fn random_grid(edit rng: Rng, side: Side) -> Grid {
  rows = shuffled_positions(edit rng, side)
  columns = shuffled_positions(edit rng, side)
  digits = shuffled_positions(edit rng, side)

  var grid = Grid {}
  for row in 0..side {
    for column in 0..side {
      grid = grid.with_digit(cell_at(rows[row], columns[column]), digits[(row + column) % side] + 1)
    }
  }

  grid
}

fn shuffled_positions(edit rng: Rng, side: Side) -> List<Position> {
  var positions: List<Position> = List.filled_by(side, i => i)
  rng.shuffle(edit positions)
  positions
}

// Every inequality and sum of two neighbors that's true of the grid, and some sums of three cells,
// in a random order. Many of them overlap.
pub fn true_clues(edit rng: Rng, side: Side, grid: Grid) -> List<Clue> {
  var clues = List<Clue>()
  for small in cells_of(side) {
    for large in neighbors(side, small) {
      if grid.at(small) < grid.at(large) {
        clues += [:less(small, large), sum_of(grid, [small, large])]
      }
    }

    clues.push(sum_of(grid, rng.sample(neighbors(side, small), 2) + [small]))
  }

  rng.shuffle(edit clues)
  clues
}

fn sum_of(grid: Grid, cells: [Cell]) -> Clue {
  :sum(cells.sorted(), cells.sum(cell => grid.at(cell)))
}

fn neighbors(side: Side, cell: Cell) -> List<Cell> {
  cells_of(side).filter(other => are_adjacent(cell, other))
}

// Turns a true clue into a false one that looks just as likely.
pub fn falsified(edit rng: Rng, clue: Clue) -> Clue {
  match clue {
    :sum(cage, total) => :sum(cage, total + [-2, -1, 1, 2][rng.below(4)])
    :less(smaller, larger) => :less(larger, smaller)
  }
}

// Whether the clue can be drawn beside the others. Cages can't overlap, and an edge has room for
// one inequality.
pub fn has_room(clues: [Clue], clue: Clue) -> Bool {
  clues.all(other => {
    shared = other.cells().count(cell => clue.cells().has(cell))
    match (clue, other) {
      (:sum(..), :sum(..)) => shared == 0
      (:less(..), :less(..)) => shared < 2
      else => true
    }
  })
}
