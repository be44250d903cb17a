import random
import ./explain { find_break }
import ./grid { cells_of }
import ./helpers { clues, proposition }
import ./notes { Notes }

test "a puzzle knows its core" {
  puzzle = Puzzle.of(4, clues("A4 < B4, A1 + B1 = 3, C3 < D3, C1 < B1")) else panic("it's sound")
  expect puzzle.core == clues("A1 + B1 = 3, C1 < B1")
  expect puzzle.handful() == 4
  expect puzzle.try_clues(puzzle.core) is :tight(_)
  expect puzzle.try_clues(puzzle.clues) is :loose(_)
  expect puzzle.try_clues(clues("A4 < B4, C1 < B1")) is :rejected(_)
}

test "clues that have a solution aren't a puzzle" {
  expect Puzzle.of(4, clues("A1 + B1 = 3, B1 < C1")) is none
}

test "clues that can be refuted in two ways aren't a puzzle" {
  expect Puzzle.of(4, clues("A1 + B1 = 3, C1 < B1, D1 < A1")) is none
}

test "clues that are off the grid aren't a puzzle" {
  expect Puzzle.of(3, clues("A1 + B1 = 3, C1 < B1, D1 < D2")) is none
}

test "clues of which one is given twice aren't a puzzle" {
  expect Puzzle.of(4, clues("A1 + B1 = 3, C1 < B1, C1 < B1")) is none
}

test "an argument that's handed in has to reach a contradiction, from the core alone" {
  given = clues("A1 + B1 = 3, C1 < B1, A1 < B1")
  deductions = Puzzle.of(4, given)?.argument.deductions() else panic("it's sound")
  expect Puzzle.argued(4, given, deductions)?.core == some(given[..2])
  expect Puzzle.argued(4, given, deductions[..deductions.size - 1]) is none
  expect Puzzle.argued(4, given, [Deduction.clue(given[2])] + deductions) is none
}

test "after any pencil work, the break is the core's plainest, or else the plainest of all" {
  set_time_limit(120s)
  number = each(1..=24)
  puzzle = proposition(number)
  var rng = random.new(number)
  for _ in 0..10 {
    var notes = Notes {}
    for _ in 0..20 {
      (cell, digit) = (rng.sample(cells_of(puzzle.side), 1)[0], 1 + rng.below(puzzle.side))
      if rng.below(4) == 0 { notes.write(cell, digit) } else { notes.cross(cell, digit) }
      candidates = notes.candidates(puzzle.side)
      if find_break(puzzle.side, puzzle.core, candidates) is some(deduction) {
        expect puzzle.break_in(candidates) == deduction
      } else {
        expect puzzle.break_in(candidates) == find_break(puzzle.side, puzzle.clues, candidates)
      }
    }
  }
}
