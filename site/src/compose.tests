import ./grid { are_adjacent }
import ./model { latin_squares }

const recipe = Recipe { side: 4, clues: 9, core: Span(3, 4), steps: Span(4, 9) }

const squares_of_four = latin_squares(4)

test "a composed puzzle follows its recipe, and can be drawn" {
  puzzle = compose(recipe, each(0..8))
  expect puzzle.clues.size == 9 and 3 <= puzzle.core.size <= 4
  expect 4 <= puzzle.argument.steps.size <= 9
  for i, clue in puzzle.clues {
    cells = clue.cells()
    expect cells.all(cell => cells.any(other => are_adjacent(cell, other)))
    expect has_room(puzzle.clues[..i], clue)
  }
}

test "no Latin square solves a composed puzzle, and the near misses each break a clue of its core" {
  puzzle = compose(recipe, each(0..8))
  faults = squares_of_four.map(grid => puzzle.clues.filter(clue => not clue.holds_in(grid)))
  expect faults.all(broken => broken.any(clue => puzzle.core.has(clue)))
  expect puzzle.core.all(clue => faults.has([clue]))
}

test "the seed decides the puzzle" {
  expect compose(recipe, 7).clues == compose(recipe, 7).clues
  expect compose(recipe, 7).clues != compose(recipe, 8).clues
}
