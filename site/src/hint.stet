// Hints follow the puzzle's own argument, from wherever the player has got to.
import ./argument { Step }
import ./clue { Clue }
import ./grid { Side, cells_of }
import ./notes { Note, Notes }
import ./puzzle { Puzzle }

pub type Hint = deduce(Step) | blame(Clue)

// The first step that the pencil marks lack, or else a clue that has yet to be cited.
pub fn next_hint(puzzle: Puzzle, notes: Notes, cited: [Clue]) -> Hint? {
  // A hint never blames a bystander, and hints don't run out until the cited clues would win.
  claim match result {
    some(:deduce(step)) => puzzle.argument.steps.has(step)
    some(:blame(clue)) => puzzle.core.has(clue) and not cited.has(clue)
    none => every clue in puzzle.core { cited.has(clue) }
  }

  (side, steps) = (puzzle.side, puzzle.argument.steps)
  at = first_lacking(side, steps, notes)
    else return :blame(try puzzle.core.first_where(clue => not cited.has(clue)))

  // A step that rubs out a guess brings back the marks that the guess hid. If an earlier step
  // strikes those, it has to come first.
  var after = copy notes
  pencil_in(side, steps[at], edit after)
  :deduce(steps[first_lacking(side, steps[..at], after) else at])
}

fn first_lacking(side: Side, steps: [Step], notes: Notes) -> Size? {
  marks = notes.marks(side)
  steps.find_where(step => struck_by(side, step).any(note => marks.allows(note.cell, note.digit)))
}

pub fn pencil_in(side: Side, step: Step, edit notes: Notes) {
  for note in struck_by(side, step) { notes.rule_out(note) }
}

// The marks that a step strikes out.
fn struck_by(side: Side, step: Step) -> List<Note> {
  after = step.after else return []
  cells_of(side)
    .flat_map(
      cell => step.before.digits(cell)
        .filter(digit => not after.allows(cell, digit))
        .map(digit => Note { cell, digit })
    )
}
