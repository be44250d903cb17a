// What a player has done on one puzzle.
import json { Json }
import ./clue { Clue }
import ./notes { Notes }
import ./puzzle { Puzzle }
import ./verdict { Verdict, judge }

pub data Work is Json { picked: List<Clue> = [], notes: Notes = Notes {} }

pub fn Work.is_blank(self) -> Bool {
  claim result == (@picked.size + @notes.written.size + @notes.crossed.size == 0)

  self == Work {}
}

// The clues that count as cited, in the puzzle's order.
pub fn Work.cited(self, puzzle: Puzzle) -> List<Clue> {
  claim every clue: Clue {
    result.has(clue) == (puzzle.clues.has(clue) and @picked.has(clue))
  }

  claim result.all_distinct(clue => clue)

  puzzle.clues.filter(clue => @picked.has(clue))
}

// The verdict on the cited clues, or none if they can't be tried. Saved work may have any number.
pub fn Work.verdict(self, puzzle: Puzzle) -> Verdict? {
  spec cited = @cited(puzzle)
  claim (result is not none) == (1 <= cited.size <= puzzle.handful())
  claim if result is some(verdict) { verdict == judge(puzzle.side, cited) }

  selection = @cited(puzzle)
  if puzzle.may_try(selection) { puzzle.try_clues(selection) } else { none }
}

// Cites the clue, or drops it if it's cited. Returns false if the player has a handful already.
pub fn Work.toggle(edit self, puzzle: Puzzle, clue: Clue) -> Bool {
  claim result == (old @picked.has(clue) or old @cited(puzzle).size < puzzle.handful())
  claim every other: Clue {
    @picked.has(other) == (old @picked.has(other) != (result and other == clue))
  }

  claim identical(@notes, old @notes)

  if @picked.has(clue) {
    @picked.retain(other => other != clue)
    return true
  }

  if @cited(puzzle).size >= puzzle.handful() { return false }
  @picked.push(clue)
  true
}
