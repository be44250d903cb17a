import random
import ./helpers { clue_about, clues, grid_of }
import ./model { agreements, broken_by, latin_squares, most_kept }
import ./notes { Notes }
import ./solver { solve }

// In `written`, 0 is a cell with nothing in it.
fn built_on(side: Side, cited: [Clue], written: Grid) -> Grid {
  var notes = Notes {}
  for cell in 0..max_cells {
    if written.at(cell) != 0 { notes.write(cell, written.at(cell)) }
  }

  closest(side, cited, notes.written_in(side), solve(side, cited) else panic("they're possible"))
}

test "written digits that fit the cited clues are all kept" {
  grid = built_on(4, clues("B1 + B2 = 3, A2 < B2"), grid_of("4030 0000 2300 0000"))
  expect grid == grid_of("4132 1243 2314 3421")
}

test "with nothing written, or nothing that can be kept, the solver's grid stands" {
  written = grid_of(each("", "4000 1000", "5000", "00001"))
  expect built_on(4, clues("A1 < A2"), written) == grid_of("1234 2413 3142 4321")
}

test "one slip costs just one of the written digits, even in the first cell" {
  grid = built_on(4, clues("A2 < B2"), grid_of("2132 1243 2314 3421"))
  expect grid == grid_of("4132 1243 2314 3421")
}

test "digits that no grid can finish lose one, though none repeats or breaks a clue" {
  written = grid_of("1200 0030 0040 0000")
  expect agreements(built_on(4, clues("A4 < B4"), written), written).size == 3
}

test "a 5 by 5 that's been filled with repeats keeps one of each" {
  written = grid_of(
    each(
      "11111 11111 11111 11111 11111",
      "12345 12345 12345 12345 12345",
      "11111 22222 33333 44444 55555",
    )
  )

  expect agreements(built_on(5, clues("E4 < E5"), written), written).size == 5
}

test "no Latin square that satisfies the clues keeps more written digits than the closest" (
  seed: u16,
) {
  set_time_limit(5m)
  side = each(3, 4, 5)
  squares = latin_squares(side)
  var rng = random.new(seed)
  (truth, attempt) = (squares[rng.below(squares.size)], squares[rng.below(squares.size)])
  var cited = List<Clue>()
  for _ in 0..=rng.below(6) { cited.push(clue_about(edit rng, side, truth)) }

  // Each cell is blank, from the clues' own square, from another square, or anything at all.
  var written = Grid {}
  (blanks, variety) = (rng.below(8), 1 + rng.below(3))
  for cell in cells_of(side) {
    if rng.below(8) < blanks { continue }
    choices = [attempt.at(cell), truth.at(cell), 1 + rng.below(side)]
    written.digits[cell] = u8(choices[rng.below(variety)])
  }

  grid = built_on(side, cited, written)
  expect squares.has(grid) and broken_by(grid, cited) == []
  expect agreements(grid, written).size == most_kept(side, cited, written)
}
