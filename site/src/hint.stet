// Hints follow the puzzle's own argument, from wherever the player has got to.
import ./argument { Step }
import ./clue { Clue }
import ./grid { Side, cells_of }
import ./notes { Note, Notes }
import ./puzzle { Puzzle }

pub type Hint = deduce(Step) | blame(Clue)

// The first step that the pencil marks lack, or else a clue that has yet to be cited.
pub fn next_hint(puzzle: Puzzle, notes: Notes, cited: [Clue]) -> Hint? {
  // A hint never blames a bystander, and hints don't run out until the cited clues would win.
  claim match result {
    some(:deduce(step)) => puzzle.argument.steps.has(step)
    some(:blame(clue)) => puzzle.core.has(clue) and not cited.has(clue)
    none => every clue in puzzle.core { cited.has(clue) }
  }

  marks = notes.marks(puzzle.side)
  for step in puzzle.argument.steps {
    if struck_by(puzzle.side, step).any(note => marks.allows(note.cell, note.digit)) {
      return :deduce(step)
    }
  }

  :blame(try puzzle.core.first_where(clue => not cited.has(clue)))
}

// The marks that a step strikes out.
pub fn struck_by(side: Side, step: Step) -> List<Note> {
  after = step.after else return []
  cells_of(side)
    .flat_map(
      cell => step.before.digits(cell)
        .filter(digit => not after.allows(cell, digit))
        .map(digit => Note { cell, digit })
    )
}
