// The break that the page shows, and whether it's real or rests on a guess.
import ./ledger { Ledger }
import ./marks { Marks }
import ./notes { Mark, left_by }
import ./puzzle { Puzzle }
import ./reason { Reason }
import ./ruling { pared }

// `left` is what the break's words go by, which for a real one leaves out the guesses.
pub data Breakage { reason: Reason, is_real: Bool, left: Marks, needs: List<Mark> }

pub fn breakage_of(puzzle: Puzzle, ledger: Ledger) -> Breakage? {
  if break_among(puzzle, ledger.following, true) is some(real) { return real }
  if ledger.guesses.is_empty() { return none }

  // The guesses come last, so that a guess is only kept if the marks that follow can't do its work.
  break_among(puzzle, ledger.following + ledger.guesses, false)
}

fn break_among(puzzle: Puzzle, marks: [Mark], is_real: Bool) -> Breakage? {
  left = left_by(puzzle.side, marks)
  reason = try puzzle.break_in(left)
  Breakage { reason, is_real, left, needs: pared(puzzle.side, reason, marks, none) }
}
