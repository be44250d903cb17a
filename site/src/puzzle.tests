import ./helpers { clues }

test "a puzzle knows its core" {
  puzzle = Puzzle.of(4, clues("A4 < B4, A1 + B1 = 3, C3 < D3, C1 < B1")) else panic("it's sound")
  expect puzzle.core == clues("A1 + B1 = 3, C1 < B1")
  expect puzzle.handful() == 4
  expect puzzle.try_clues(puzzle.core) is :tight(_)
  expect puzzle.try_clues(puzzle.clues) is :loose(_)
  expect puzzle.try_clues(clues("A4 < B4, C1 < B1")) is :rejected(_)
}

test "clues that have a solution aren't a puzzle" {
  expect Puzzle.of(4, clues("A1 + B1 = 3, B1 < C1")) is none
}

test "nor are clues that can be refuted in two ways" {
  expect Puzzle.of(4, clues("A1 + B1 = 3, C1 < B1, D1 < A1")) is none
}

test "nor are clues that are off the grid" {
  expect Puzzle.of(3, clues("A1 + B1 = 3, C1 < B1, D1 < D2")) is none
}

test "nor are clues of which one is given twice" {
  expect Puzzle.of(4, clues("A1 + B1 = 3, C1 < B1, C1 < B1")) is none
}

test "an argument that's handed in has to reach a contradiction, from the core alone" {
  given = clues("A1 + B1 = 3, C1 < B1, A1 < B1")
  reasons = Puzzle.of(4, given)?.argument.reasons() else panic("it's sound")
  expect Puzzle.argued(4, given, reasons)?.core == some(given[..2])
  expect Puzzle.argued(4, given, reasons[..reasons.size - 1]) is none
  expect Puzzle.argued(4, given, [Reason.clue(given[2])] + reasons) is none
}
