// Hints follow the puzzle's own argument, from wherever the player has got to.
import ./argument { Step }
import ./candidates { Candidate, Candidates }
import ./clue { Clue }
import ./grid { Side, cells_of }
import ./ledger { Ledger, without_guesses }
import ./notes { Notes, left_by }
import ./puzzle { Puzzle }

pub type Hint = deduce(Step) | blame(Clue)

// The first step that the marks that follow lack, or else a clue that has yet to be cited.
pub fn next_hint(puzzle: Puzzle, notes: Notes, cited: [Clue]) -> Hint? {
  // A hint never blames a spare clue, and hints don't run out until the cited clues would win.
  claim match result {
    some(:deduce(step)) => puzzle.argument.steps.has(step)
    some(:blame(clue)) => puzzle.core.has(clue) and not cited.has(clue)
    none => every clue in puzzle.core { cited.has(clue) }
  }

  (side, steps) = (puzzle.side, puzzle.argument.steps)
  sound = without_guesses(side, puzzle.clues, notes)
  at = first_lacking(side, steps, sound.candidates(side))
    else return :blame(try puzzle.core.first_where(clue => not cited.has(clue)))
  if holds_up(puzzle, sound, at) { return :deduce(steps[at]) }

  // A step always follows from the crossings of those before it, so make sure of those first.
  uncrossed =
    steps[..at].find_where(step => not struck_by(side, step).all(it => sound.crossed.has(it)))
  :deduce(steps[uncrossed else at])
}

// Whether `next_hint` has one to give, which is much less work than choosing it.
pub fn is_hint_left(puzzle: Puzzle, ledger: Ledger, cited: [Clue]) -> Bool {
  first_lacking(puzzle.side, puzzle.argument.steps, left_by(puzzle.side, ledger.following))
      is not none
    or not puzzle.core.all(clue => cited.has(clue))
}

fn first_lacking(side: Side, steps: [Step], left: Candidates) -> Size? {
  steps.find_where(step => struck_by(side, step).any(it => left.allows(it.cell, it.digit)))
}

// Whether the step would follow once it was penciled in, and leave no earlier one lacking. It may
// not if a written digit stands in for earlier steps, since it can rub that out or break on it.
fn holds_up(puzzle: Puzzle, take notes: Notes, at: Size) -> Bool {
  (side, steps) = (puzzle.side, puzzle.argument.steps)
  pencil_in(side, steps[at], edit notes)
  first_lacking(side, steps[..=at], without_guesses(side, puzzle.clues, notes).candidates(side))
    is none
}

// A guess that's written over an earlier step's crossing goes too, or the board would gainsay the
// hint's words.
pub fn pencil_in(side: Side, step: Step, edit notes: Notes) {
  for candidate in struck_by(side, step) { notes.rule_out(candidate) }
  notes.written.retain((cell, digit) => step.before.allows(cell, digit))
}

// The candidates that a step strikes out.
fn struck_by(side: Side, step: Step) -> List<Candidate> {
  after = step.after else return []
  cells_of(side)
    .flat_map(
      cell => step.before.digits(cell)
        .filter(digit => not after.allows(cell, digit))
        .map(digit => Candidate { cell, digit })
    )
}
