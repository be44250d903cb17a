import ./helpers { proposition }
import ./model { faults_of }
import ./scatter { has_room }

expect Book.all.flat_map(book => book.numbers()) == List.filled_by(24, i => i + 1)
expect Book.third.numbers().all(number => book_of(number) == :third)

test "each proposition is a puzzle of its book's depth, and its core earns the extra credit" {
  number = each(1..=proposition_count)
  recipe = book_of(number).recipe()
  puzzle = proposition(number)
  expect recipe.core.has(puzzle.core.size) and recipe.steps.has(puzzle.argument.steps.size)
  expect puzzle.clues.size == if number <= 3 { recipe.clues - 1 } else { recipe.clues }
  expect puzzle.handful() < puzzle.clues.size
  expect puzzle.try_clues(puzzle.core) is :tight(_)
  for i, clue in puzzle.clues { expect has_room(puzzle.clues[..i], clue) }
}

test "every Latin square breaks a clue of a proposition's core, and each is some square's only fault" {
  set_time_limit(5m)
  number = each(1..=proposition_count)
  puzzle = proposition(number)
  faults = faults_of(puzzle.side, puzzle.clues)
  for broken in faults { expect broken.any(i => puzzle.core.has(puzzle.clues[i])) }
  for i, clue in puzzle.clues { expect faults.has([i]) == puzzle.core.has(clue) }
}

test "no two propositions share more than three clues" {
  number = each(1..=proposition_count)
  own = clues_of(number)

  // A sum that listed its cells in another order would pass for a different clue.
  for clue in own {
    if clue is :sum(cage, _) { expect cage == cage.sorted() }
  }

  for earlier in 1..number { expect clues_of(earlier).count(clue => own.has(clue)) <= 3 }
}
