// What a player has done on one puzzle.
import json { Json }
import ./clue { Clue }
import ./notes { Notes }
import ./puzzle { Puzzle }

pub data Work is Json { picked: List<Clue> = [], notes: Notes = Notes {} }

// The clues that count as cited, in the puzzle's order.
pub fn Work.cited(self, puzzle: Puzzle) -> List<Clue> {
  claim every clue: Clue {
    result.has(clue) == (puzzle.clues.has(clue) and @picked.has(clue))
  }

  puzzle.clues.filter(clue => @picked.has(clue))
}

// Cites the clue, or drops it if it's cited. Returns false if the player has a handful already.
pub fn Work.toggle(edit self, puzzle: Puzzle, clue: Clue) -> Bool {
  if @picked.has(clue) {
    @picked.retain(other => other != clue)
    return true
  }

  if @cited(puzzle).size >= puzzle.handful() { return false }
  @picked.push(clue)
  true
}
