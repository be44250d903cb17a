import ./puzzle { Puzzle }

test "every book's recipe yields puzzles" {
  set_time_limit(120s)
  book = each(Book.first, Book.second, Book.third, Book.fourth)
  recipe = book.recipe()
  puzzle = Puzzle.of(recipe.side, exercise_clues(book, 1)) else panic("it isn't a puzzle")
  expect puzzle.clues.size == recipe.clues and recipe.core.has(puzzle.core.size)
  expect puzzle.try_clues(puzzle.core) is :tight(_)
}

// If this fails, links that people have shared would now lead to different puzzles.
test "an exercise's number always gives the same clues" {
  expect exercise_clues(:first, 1001).map(clue => clue.label()).join(", ")
    == "C1 + C2 = 7, A3 + B3 = 5, C3 + D3 + D4 = 9, A2 < A1, C3 < C2, C4 < C3, D4 < D3, B4 < A4"
}
