import random
import ./books { book_of, clues_of }
import ./explain { find_break }
import ./helpers { cell, proposition }

// Takes hints for as long as they're deductions, and returns how many there were. After each, the
// board has to show all that the proof knows by then, since the hint's words rely on that.
fn take_hints(puzzle: Puzzle, edit notes: Notes) -> Int {
  var count = 0
  while next_hint(puzzle, notes, []) is some(:deduce(step)) {
    pencil_in(puzzle.side, step, edit notes)
    (marks, known) = (notes.marks(puzzle.side), step.after else panic("a hint strikes something"))
    for it in cells_of(puzzle.side) {
      expect marks.digits(it).all(digit => known.allows(it, digit))
    }

    // No step is given twice.
    count += 1
    expect count < puzzle.argument.steps.size
  }

  count
}

test "hints lead from a blank grid to a break, and then name each clue to blame" {
  number = each(1..=24)
  puzzle = Puzzle.of(book_of(number).recipe().side, clues_of(number)) else panic("it's a puzzle")
  var notes = Notes {}
  expect find_break(puzzle.side, puzzle.clues, notes.marks(puzzle.side)) is none
  expect take_hints(puzzle, edit notes) == puzzle.argument.steps.size - 1
  expect find_break(puzzle.side, puzzle.clues, notes.marks(puzzle.side)) is not none

  for i, clue in puzzle.core {
    expect next_hint(puzzle, notes, puzzle.core[..i]) == :blame(clue)
  }

  expect next_hint(puzzle, notes, puzzle.core) is none
}

test "a hint rubs out a guess that it rules out, and leaves the others" {
  puzzle = Puzzle.of(4, clues_of(1)) else panic("it's a puzzle")
  var notes = Notes {}
  notes.write(cell("A1"), 4)
  notes.write(cell("D4"), 2)
  expect take_hints(puzzle, edit notes) == 2
  expect notes.written.keys() == [cell("D4")]
}

fn expect_hints_to_break(puzzle: Puzzle, take notes: Notes) {
  _ = take_hints(puzzle, edit notes)
  expect find_break(puzzle.side, puzzle.clues, notes.marks(puzzle.side)) is not none
}

test "after any one guess, the hints agree with the board, and lead to a break" {
  set_time_limit(120s)
  puzzle = proposition(each(1..=24))
  for it in cells_of(puzzle.side) {
    for digit in 1..=puzzle.side {
      var notes = Notes {}
      notes.write(it, digit)
      expect_hints_to_break(puzzle, notes)
    }
  }
}

test "so they do after any pencil work, right or wrong" (seed: u16) {
  set_time_limit(120s)
  var rng = random.new(seed)
  puzzle = proposition(1 + rng.below(24))
  for strokes in 0..40 {
    var notes = Notes {}
    for _ in 0..strokes {
      (it, digit) = (rng.sample(cells_of(puzzle.side), 1)[0], 1 + rng.below(puzzle.side))
      if rng.below(2) == 0 { notes.write(it, digit) } else { notes.cross(it, digit) }
    }

    expect_hints_to_break(puzzle, notes)
  }
}
