// Chooses the break that the page shows, whether it's real or rests on a guess.
import ./candidates { Candidates }
import ./deduction { Deduction }
import ./grid { Grid }
import ./ledger { Ledger }
import ./notes { Mark, left_by }
import ./puzzle { Puzzle }
import ./reason { fits, needed_among, needs_them_all }

// `left` is what the break's words go by, which for a real one leaves out the guesses.
pub data Breakage { deduction: Deduction, is_real: Bool, left: Candidates, needs: List<Mark> }

pub fn breakage_of(puzzle: Puzzle, ledger: Ledger) -> Breakage? {
  // No grid fits the marks that are listed and the one clue, if any, that's said to break.
  claim if result is some(it) {
    every grid: Grid { not fits(puzzle.side, it.deduction, it.needs, grid) }
  }

  claim if result is some(it) { needs_them_all(puzzle.side, it.deduction, it.needs, none) }

  // A break is real whenever the marks that follow break, and then it lists no others.
  spec real = puzzle.break_in(left_by(puzzle.side, ledger.following))
  claim (result is some(it) and it.is_real) == (real is not none)
  claim if result is some(it) and it.is_real {
    real == it.deduction and every need in it.needs { ledger.following.has(need) }
  }

  if break_among(puzzle, ledger.following, true) is some(real) { return real }
  if ledger.guesses.is_empty() { return none }

  // The guesses come last, so that a guess is only kept if the marks that follow can't do its work.
  break_among(puzzle, ledger.following + ledger.guesses, false)
}

fn break_among(puzzle: Puzzle, marks: [Mark], is_real: Bool) -> Breakage? {
  claim result?.deduction == puzzle.break_in(left_by(puzzle.side, marks))
  claim if result is some(it) {
    it.is_real == is_real
      and needs_them_all(puzzle.side, it.deduction, it.needs, none)
      and (every need in it.needs { marks.has(need) })
      and every grid: Grid { not fits(puzzle.side, it.deduction, it.needs, grid) }
  }

  left = left_by(puzzle.side, marks)
  deduction = try puzzle.break_in(left)
  Breakage { deduction, is_real, left, needs: needed_among(puzzle.side, deduction, marks, none) }
}
