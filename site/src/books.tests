import ./puzzle { Puzzle }
import ./scatter { has_room }

expect Book.all.flat_map(book => book.numbers()) == List.filled_by(24, i => i + 1)
expect Book.third.numbers().all(number => book_of(number) == :third)

test "each proposition is a puzzle of its book's depth, and its core earns the extra credit" {
  number = each(1..=proposition_count)
  recipe = book_of(number).recipe()
  puzzle = Puzzle.of(recipe.side, clues_of(number)) else panic("it isn't a puzzle")
  expect recipe.core.has(puzzle.core.size) and recipe.steps.has(puzzle.argument.steps.size)
  expect puzzle.handful() < puzzle.clues.size
  expect puzzle.try_clues(puzzle.core) is :tight(_)
  for i, clue in puzzle.clues { expect has_room(puzzle.clues[..i], clue) }
}
