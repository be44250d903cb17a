// The state of one session at a puzzle, and all that the player can do in it.
import widgets/toasts
import ./clue { Clue }
import ./puzzle { Puzzle }
import ./work { Work }

pub helper session(puzzle: Puzzle) {
  var work = Work {}
  var tried: List<Clue>? = none

  // The clue that the pointer is on, in the list or on the board.
  pub var pointed: Clue? = none

  pub live cited = @work.cited(puzzle)
  pub live can_try = 1 <= @cited.size <= puzzle.handful()

  // A verdict is never stored, so it can't outlast the selection that it's about.
  pub live verdict = if @tried == some(@cited) { some(puzzle.try_clues(@cited)) } else { none }

  pub fn toggle(clue: Clue) {
    if @work.toggle(puzzle, clue) {
      @tried = none
    } else {
      toasts.show("A handful here is {puzzle.handful()} clues. Drop one to cite another.")
    }
  }

  pub fn point_at(take clue: Clue?) { @pointed = clue }

  pub fn try_cited() {
    if @can_try { @tried = @cited }
  }

  pub fn resume() { @tried = none }
}
