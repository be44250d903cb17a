import ./helpers { clues }

test "the clues are true of a grid that obeys the rules, until one is falsified" (
  side: Side,
  seed: u16,
) {
  var rng = random.new(seed)
  grid = random_grid(edit rng, side)
  expect grid.obeys_basic_rules(side)
  for clue in true_clues(edit rng, side, grid) {
    expect clue.holds_in(grid) and not falsified(edit rng, clue).holds_in(grid)
  }
}

test "cages can't overlap, and an edge takes one inequality" {
  drawn = clues("A1 + B1 = 3, B1 < B2")
  expect clues("B1 + C1 = 5, B2 < B1").all(clue => not has_room(drawn, clue))
  expect clues("B2 + C2 = 5, A1 < B1, B2 < B3").all(clue => has_room(drawn, clue))
}
