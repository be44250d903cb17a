import ./grid { are_adjacent, cells_of }
import ./helpers { clues }
import ./model { faults_of }
import ./narrate { narrate }
import ./puzzle { Puzzle }
import ./reader { Reader }
import ./scatter { has_room }

// Opens an exercise as the page does.
fn exercise(book: Book, seed: Seed) -> Puzzle {
  draft = draft_exercise(book, seed)
  Puzzle.argued(book.recipe().side, draft.clues, draft.deductions) else panic("it isn't a puzzle")
}

fn check_exercise(book: Book, seed: Seed) {
  (recipe, puzzle) = (book.recipe(), exercise(book, seed))
  expect puzzle.clues.size == recipe.clues and not puzzle.may_try(puzzle.clues)
  expect recipe.core.has(puzzle.core.size) and recipe.steps.has(puzzle.argument.steps.size)

  faults = faults_of(puzzle.side, puzzle.clues)
  expect not faults.has([])
  for i, clue in puzzle.clues {
    expect faults.has([i]) == puzzle.core.has(clue)
    cells = clue.cells()
    expect cells.all(cell => cells.any(other => are_adjacent(cell, other)))
    expect has_room(puzzle.clues[..i], clue)
  }

  var reader = Reader(puzzle.side)
  for step in puzzle.argument.steps { reader.read(narrate(puzzle.side, step).plain()) }
  expect reader.is_convinced

  for step in puzzle.argument.steps {
    if cells_of(puzzle.side).any(cell => step.before.digits(cell).is_empty()) {
      expect narrate(puzzle.side, step).plain().starts_with("Now no digit is left for ")
    }
  }
}

test "an exercise follows its recipe, agrees with the Latin squares and convinces a reader" {
  set_time_limit(5m)
  check_exercise(each(Book.first, Book.second, Book.third, Book.fourth), each(2..8))
}

// A search from the clues in the order that they're listed finds a proof of another length.
test "an exercise keeps the proof that its composer measured" {
  set_time_limit(5m)
  (book, seed) = each((Book.first, 26), (Book.second, 47), (Book.third, 184), (Book.fourth, 22))
  check_exercise(book, seed)
}

test "every book's recipe yields puzzles" {
  set_time_limit(120s)
  book = each(Book.first, Book.second, Book.third, Book.fourth)
  recipe = book.recipe()
  puzzle = Puzzle.of(recipe.side, draft_exercise(book, 1).clues) else panic("it isn't a puzzle")
  expect puzzle.clues.size == recipe.clues and recipe.core.has(puzzle.core.size)
  expect puzzle.try_clues(puzzle.core) is :tight(_)
}

// If this fails, links that people have shared would now lead to different puzzles.
test "an exercise's number always gives the same clues" {
  expect draft_exercise(:first, 1001).clues.map(clue => clue.label()).join(", ")
    == "C1 + C2 = 7, A3 + B3 = 5, C3 + D3 + D4 = 9, A2 < A1, C3 < C2, C4 < C3, D4 < D3, B4 < A4"
}

test "the last exercise of each of Books II to IV always has the same clues" {
  set_time_limit(5m)
  (book, expected) = each(
    (
      Book.second,
      "A1+A2=6, C1+D1=5, C2+C3=5, A3+B3=5, C1<D1, D2<D1, A2<A3, D2<C2, C3<C2, B4<B3, C3<D3",
    ),
    (
      Book.third,
      "D3+D4=7, C4+C5=8, E4+E5=5, A5+B5=7, A1<B1, A2<A1, E3<E2, D4<D3, B5<B4, D4<D5, B5<C5, D5<C5",
    ),
    (
      Book.fourth,
      "C2+D2=5, E2+E3=8, D3+D4=7, C4+C5=8, E4+E5=5, A5+B5=7, A1<B1, A2<A1, B2<B1, C2<C3, E3<E2, "
        + "D4<D3, D4<D5, B5<A5, B5<C5",
    ),
  )
  expect draft_exercise(book, last_seed).clues == clues(expected)
}

// A small change to a recipe alters only some of its exercises, which may not be the ones above.
expect Book.all
    .map(book => book.recipe())
    .map(it => (it.side, it.clues, it.core.least, it.core.most, it.steps.least, it.steps.most))
  == [(4, 8, 3, 3, 3, 6), (4, 11, 4, 5, 7, 10), (5, 12, 4, 5, 7, 11), (5, 15, 6, 7, 11, 16)]

test "a proof that has emptied a cell ends by saying just that" {
  set_time_limit(120s)
  for seed in [9, 209, 517675] { check_exercise(:fourth, seed) }
  steps = exercise(:fourth, 517675).argument.steps
  expect narrate(5, steps[steps.size - 1]).plain() == "Now no digit is left for A5."
}
