import ./helpers { Sketch, clues, latin_squares }

expect solve(4, []) is not none
expect solve(4, clues("A1 + B1 = 2")) is none
expect solve(4, clues("A1 < B1, B1 < C1, C1 < D1, D1 < D2")) is none
expect solve(5, clues("A1 < B1, B1 < C1, C1 < D1, D1 < D2")) is not none

// A row of four adds up to 10, which neither clue can tell by itself.
expect solve(4, clues("A4 + B4 = 5, C4 + D4 = 6")) is none

const squares_of_four = latin_squares(4)

expect squares_of_four.size == 576

test "the solver agrees with a look at every 4 by 4 Latin square" (sketches: List<Sketch>) {
  drawn = sketches.map(sketch => sketch.clue())
  is_possible = squares_of_four.any(grid => drawn.all(clue => clue.holds_in(grid)))
  match solve(4, drawn) {
    some(grid) => expect squares_of_four.has(grid) and drawn.all(clue => clue.holds_in(grid))
    none => expect not is_possible
  }
}
