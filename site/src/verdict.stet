// Judges a selection of clues. These are the three rules of the game.
import ./clue { Clue, all_inside, is_impossible, is_solution }
import ./grid { Grid, Side }
import ./solver { solve }

pub type Verdict =
  // The clues can all be true, and here is a grid in which they are.
  | rejected(Grid)
  // The clues are impossible, but they still are without the one at this position.
  | loose(spare: Size)
  // The clues are impossible, and for each of them here is a grid that satisfies all the others.
  | tight(List<Grid>)

pub fn Verdict.is_win(self) -> Bool { self is not :rejected(_) }

pub fn judge(side: Side, cited: [Clue]) -> Verdict {
  proved require all_inside(side, cited)
  claim match result {
    :rejected(grid) => is_solution(side, cited, grid)
    :loose(spare) => spare < cited.size and is_impossible(side, without(cited, spare))
    :tight(grids) => grids.size == cited.size
      and every i, grid in grids { is_solution(side, without(cited, i), grid) }
  }

  // Nobody wins with clues that could all be true, and nobody who is right is turned away.
  claim result.is_win() == is_impossible(side, cited)
  claim terminates

  if solve(side, cited) is some(grid) { return :rejected(grid) }

  var grids = List<Grid>()
  for i in 0..cited.size {
    grids.push(solve(side, without(cited, i)) else return :loose(i))
  }

  :tight(grids)
}

pub fn without(clues: [Clue], position: Size) -> List<Clue> {
  require position < clues.size
  claim result.size == clues.size - 1
  claim every i, clue in result {
    clue == clues[if i < position { i } else { i + 1 }]
  }

  clues[..position] + clues[position + 1..]
}
