import random
import ./explain { find_break }
import ./helpers { cell, proposition }
import ./mark_helpers { marks_named, notes_of, random_marks }

// Takes hints for as long as they're deductions, and returns how many there were. After each, the
// board has to show all that the proof knows by then, since the hint's words rely on that.
fn count_checked_hints(puzzle: Puzzle, edit notes: Notes) -> Int {
  var count = 0, ledger = Ledger(puzzle.side, puzzle.clues, notes)
  while next_hint(puzzle, notes, []) is some(:deduce(step)) {
    expect is_hint_left(puzzle, ledger, puzzle.core)
    pencil_in(puzzle.side, step, edit notes)
    (left, known) =
      (notes.candidates(puzzle.side), step.after else panic("a hint strikes something"))
    for it in cells_of(puzzle.side) { expect left.digits(it).all(digit => known.allows(it, digit)) }

    ledger = Ledger(puzzle.side, puzzle.clues, notes)
    expect struck_by(puzzle.side, step).all(it => not ledger.guesses.has(:crossed(it)))

    // No step is given twice.
    count += 1
    expect count < puzzle.argument.steps.size
  }

  // By then the marks that follow break by themselves.
  expect find_break(puzzle.side, puzzle.clues, left_by(puzzle.side, ledger.following)) is not none
  expect is_hint_left(puzzle, ledger, []) and not is_hint_left(puzzle, ledger, puzzle.core)
  count
}

test "hints lead from a blank grid to a break, and then name each clue to blame" {
  number = each(1..=24)
  puzzle = proposition(number)
  var notes = Notes {}
  expect find_break(puzzle.side, puzzle.clues, notes.candidates(puzzle.side)) is none
  expect count_checked_hints(puzzle, edit notes) == puzzle.argument.steps.size - 1
  expect Ledger(puzzle.side, puzzle.clues, notes).guesses == []
  expect find_break(puzzle.side, puzzle.clues, notes.candidates(puzzle.side)) is not none

  for i, clue in puzzle.core {
    expect next_hint(puzzle, notes, puzzle.core[..i]) == :blame(clue)
  }

  expect next_hint(puzzle, notes, puzzle.core) is none
}

test "a hint rubs out a guess that it rules out, and leaves the others" {
  puzzle = proposition(1)
  var notes = Notes {}
  notes.write(cell("A1"), 4)
  notes.write(cell("D4"), 2)
  expect count_checked_hints(puzzle, edit notes) == 2
  expect notes.written.keys() == [cell("D4")]
}

fn expect_hints_to_break(puzzle: Puzzle, take notes: Notes) {
  _ = count_checked_hints(puzzle, edit notes)
  expect find_break(puzzle.side, puzzle.clues, notes.candidates(puzzle.side)) is not none
}

test "after any one guess, the hints agree with the board, and lead to a break" {
  set_time_limit(120s)
  puzzle = proposition(each(1..=24))
  for it in cells_of(puzzle.side) {
    for digit in 1..=puzzle.side {
      var notes = Notes {}
      notes.write(it, digit)
      expect_hints_to_break(puzzle, notes)
    }
  }
}

test "after any pencil work, right or wrong, the hints agree with the board, and lead to a break" (
  seed: u16,
) {
  set_time_limit(120s)
  var rng = random.new(seed)
  puzzle = proposition(1 + rng.below(24))
  for strokes in 0..40 {
    var notes = Notes {}
    for _ in 0..strokes {
      (it, digit) = (rng.sample(cells_of(puzzle.side), 1)[0], 1 + rng.below(puzzle.side))
      if rng.below(2) == 0 { notes.write(it, digit) } else { notes.cross(it, digit) }
    }

    expect_hints_to_break(puzzle, notes)
  }
}

test "hints agree with the board and lead to a break when written digits stand in for crossings" {
  set_time_limit(5m)
  number = each(1..=24)
  puzzle = proposition(number)
  var rng = random.new(number)
  for strokes in 1..12 {
    marks = random_marks(edit rng, puzzle.side, puzzle.core, strokes * 6)
    expect_hints_to_break(puzzle, notes_of(marks))

    // The written digits that follow stay, with as few of the crossings as will keep them so.
    var bare = notes_of(marks)
    written = Ledger(puzzle.side, puzzle.clues, bare).following.filter(it => it is :written(_))
    for mark in marks {
      var fewer = copy bare
      fewer.rub_out([mark])
      following = Ledger(puzzle.side, puzzle.clues, fewer).following
      if written.all(it => following.has(it)) { bare = fewer }
    }

    expect_hints_to_break(puzzle, bare)
  }
}

// D1 and D4 both follow as 2, so a step that takes them for a pair breaks, and rules nothing out.
test "a step that would break on the written digits waits for the crossings that it needs" {
  marks = "A1=1 A2=2 A4=2 A5=3 B1=5 B2=2 B3=1 B4=1 B5=2 C1=3 C3=2 C5=5 D1=2 D2=5 D3=5 D4=2 D5-3 "
    + "D5-4 D5-5 D5=1 E1=3 E2-1 E2-2 E2-3 E2=4 E3-1 E3-2 E3-3 E3=5 E4=1 E5-3 E5-4 E5-5"
  expect_hints_to_break(proposition(13), notes_of(marks_named(marks)))
}

test "a guess doesn't make a hint skip a step, and a digit that follows does" {
  puzzle = proposition(1)
  steps = puzzle.argument.steps
  expect next_hint(puzzle, notes_of(marks_named("A1=2 A2=3")), []) == :deduce(steps[0])
  expect next_hint(puzzle, notes_of(marks_named("A1-4 A2-1 B1=2 B2=2")), []) is some(:deduce(_))
  expect next_hint(puzzle, notes_of(marks_named("A1-4 A2-1 B1=1 B2=2")), []) is some(:blame(_))
}

test "a hint rubs out a guess that's written over an earlier step's crossing" {
  puzzle = proposition(1)
  var notes = notes_of(marks_named("A1-4 A2-1 A2=1"))
  expect count_checked_hints(puzzle, edit notes) == 1 and notes.written.is_empty()
}
