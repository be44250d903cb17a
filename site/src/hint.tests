import ./books { book_of, clues_of }
import ./explain { find_break }
import ./helpers { cell }

// Takes hints for as long as they're deductions, and returns how many there were.
fn take_hints(puzzle: Puzzle, edit notes: Notes) -> Int {
  var count = 0
  while next_hint(puzzle, notes, []) is some(:deduce(step)) {
    for note in struck_by(puzzle.side, step) { notes.rule_out(note) }
    count += 1
  }

  count
}

test "hints lead from a blank grid to a break, and then name each clue to blame" {
  number = each(1..=24)
  puzzle = Puzzle.of(book_of(number).recipe().side, clues_of(number)) else panic("it's a puzzle")
  var notes = Notes {}
  expect find_break(puzzle.side, puzzle.clues, notes.marks(puzzle.side)) is none
  expect take_hints(puzzle, edit notes) == puzzle.argument.steps.size - 1
  expect find_break(puzzle.side, puzzle.clues, notes.marks(puzzle.side)) is not none

  for i, clue in puzzle.core {
    expect next_hint(puzzle, notes, puzzle.core[..i]) == :blame(clue)
  }

  expect next_hint(puzzle, notes, puzzle.core) is none
}

test "a hint rubs out a guess that it rules out, and leaves the others" {
  puzzle = Puzzle.of(4, clues_of(1)) else panic("it's a puzzle")
  var notes = Notes {}
  notes.write(cell("A1"), 4)
  notes.write(cell("D4"), 2)
  expect take_hints(puzzle, edit notes) == 2
  expect notes.written.keys() == [cell("D4")]
}
