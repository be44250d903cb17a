import ./helpers { Sketch, barely_impossible, clues }
import ./model { broken_by, latin_squares }

expect solve(4, []) is not none
expect solve(4, clues("A1 + B1 = 2")) is none
expect solve(4, clues("A1 < B1, B1 < C1, C1 < D1, D1 < D2")) is none
expect solve(5, clues("A1 < B1, B1 < C1, C1 < D1, D1 < D2")) is not none

// A row of four adds up to 10, which neither clue can tell by itself.
expect solve(4, clues("A4 + B4 = 5, C4 + D4 = 6")) is none

const squares_of_four = latin_squares(4)

expect squares_of_four.size == 576

test "the solver agrees with a look at every 4 by 4 Latin square" (sketches: List<Sketch>) {
  drawn = sketches.map(sketch => sketch.clue())
  is_possible = squares_of_four.any(grid => drawn.all(clue => clue.holds_in(grid)))
  match solve(4, drawn) {
    some(grid) => expect squares_of_four.has(grid) and drawn.all(clue => clue.holds_in(grid))
    none => expect not is_possible
  }
}

test "on every size of grid, the solver gives up just when the Latin squares run out" (seed: u16) {
  set_time_limit(5m)
  side = each(3, 4, 5)
  drawn = barely_impossible(side, seed)
  expect solve(side, drawn) is none

  possible = drawn[..drawn.size - 1]
  grid = solve(side, possible) else panic("some square satisfies these")
  expect latin_squares(side).has(grid) and broken_by(grid, possible) == []
}

// A row of five adds up to 15, and so does a column.
expect solve(5, clues("A5 + B5 + C5 = 9, D5 + E5 = 7")) is none
expect solve(5, clues("E1 + E2 + E3 = 9, E4 + E5 = 7")) is none
expect solve(5, clues("E1 + E2 + E3 = 9, E4 + E5 = 6")) is not none
