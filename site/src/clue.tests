import ./helpers { clues, grid_of }

test "a grid solves the clues that are true of it" {
  grid = grid_of("123 231 312")
  expect is_solution(3, clues("A1 < B1, B1 + C1 = 5, B1 + A2 + B2 = 7"), grid)
  expect not is_solution(3, clues("A1 < B1, B1 + C1 = 4"), grid)
  expect not is_solution(3, clues("B1 < A1"), grid)
  expect not is_solution(3, clues("B1 < A2"), grid)  // The two are equal.
}

test "a label reads back as its clue" (clue: Clue) {
  expect parse_clues(clue.label()) == some([clue])
}

test "text that isn't a list of clues' labels is refused" {
  expect parse_clues(each("", "A1", "A1 = 3", "A1 + B1", "A1 < Z9", "A1+B1+C1+D1 = 10")) is none
}

expect clues("B1 + C1 = 5")[0].worked_out(grid_of("123 231 312")) == "2 + 3 = 5"
