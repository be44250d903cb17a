import ./helpers { Sketch, barely_impossible, clues }
import ./model { broken_by, faults_of, latin_squares }

// A1 and B1 are 1 and 2, so nothing in their row is smaller than B1 but A1.
const chain = "A1 + B1 = 3, C1 < B1"

test "clues that can all be true are rejected" {
  expect judge(4, clues("A1 + B1 = 3")) is :rejected(_)
  expect judge(4, []) is :rejected(_)
}

test "a selection with nothing to spare is tight" {
  expect judge(4, clues(chain)) is :tight([_, _])
  expect judge(4, clues("A1 + B1 = 2")) is :tight([_])
}

test "a selection with a spare clue is loose, wherever that comes" {
  expect judge(4, clues("A4 < B4, {chain}")) == :loose(0)
  expect judge(4, clues("{chain}, A4 < B4")) == :loose(2)
}

test "a clue that's cited twice can be dropped once" {
  expect judge(4, clues("{chain}, C1 < B1")) == :loose(1)
}

const squares_of_four = latin_squares(4)

test "verdicts agree with a look at every 4 by 4 Latin square" (sketches: List<Sketch>) {
  cited = sketches.map(sketch => sketch.clue())

  // A grid that breaks just one clue shows that this clue can't be dropped.
  faults = squares_of_four.map(grid => cited.filter(clue => not clue.holds_in(grid)))
  verdict = judge(4, cited)
  expect verdict.is_win() == not faults.has([])
  if verdict.is_win() {
    expect (verdict is :tight(_)) == cited.all(clue => faults.has([clue]))
  }
}

// Dropping the spare clue each time goes from a loose win to a tight one.
test "on every size of grid, each kind of verdict agrees with the Latin squares" (seed: u16) {
  set_time_limit(5m)
  side = each(3, 4, 5)
  squares = latin_squares(side)
  var cited = barely_impossible(side, seed)
  while judge(side, cited) is :loose(spare) { cited.remove(spare) }
  expect not faults_of(side, cited).has([])

  :tight(grids) = judge(side, cited) else panic("only a clue that wasn't spare was dropped")
  expect grids.size == cited.size
  for i, grid in grids { expect squares.has(grid) and broken_by(grid, cited) == [i] }

  :rejected(grid) = judge(side, cited[1..]) else panic("the first clue is needed")
  expect squares.has(grid) and broken_by(grid, cited) == [0]
}
