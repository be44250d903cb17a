// What a player has done on one puzzle.
import json { Json }
import ./closest { closest }
import ./clue { Clue, is_solution }
import ./grid { Grid }
import ./notes { Notes }
import ./puzzle { Puzzle }
import ./verdict { Verdict, judge }

pub data Work is Json { picked: List<Clue> = [], notes: Notes = Notes {} }

pub fn Work.is_blank(self) -> Bool {
  claim result == (@picked.size + @notes.written.size + @notes.crossed.size == 0)

  self == Work {}
}

// The clues that count as cited, in the puzzle's order.
pub fn Work.cited(self, puzzle: Puzzle) -> List<Clue> {
  claim every clue: Clue {
    result.has(clue) == (puzzle.clues.has(clue) and @picked.has(clue))
  }

  claim result.all_distinct(clue => clue)

  puzzle.clues.filter(clue => @picked.has(clue))
}

// The verdict on the cited clues, or none if they can't be tried. Saved work may have any number.
pub fn Work.verdict(self, puzzle: Puzzle) -> Verdict? {
  spec cited = @cited(puzzle)
  claim (result is not none) == (1 <= cited.size <= puzzle.handful())
  claim if result is some(verdict) { verdict == judge(puzzle.side, cited) }

  selection = @cited(puzzle)
  if puzzle.may_try(selection) { puzzle.try_clues(selection) } else { none }
}

// The grid to show for a rejection, given the one that the judge found.
pub fn Work.counterexample(self, puzzle: Puzzle, found: Grid) -> Grid {
  require is_solution(puzzle.side, @cited(puzzle), found)
  spec cited = @cited(puzzle)
  claim is_solution(puzzle.side, cited, result)
  claim every grid: Grid {
    if is_solution(puzzle.side, cited, grid) {
      @notes.agreement(puzzle.side, grid) <= @notes.agreement(puzzle.side, result)
    }
  }

  claim if @notes.written.size == 0 { result == found }

  closest(puzzle.side, @cited(puzzle), @notes.written_in(puzzle.side), found)
}

// Cites the clue, or drops it if it's cited. Returns false if the player has a handful already.
pub fn Work.toggle(edit self, puzzle: Puzzle, clue: Clue) -> Bool {
  claim result == (old @picked.has(clue) or old @cited(puzzle).size < puzzle.handful())
  claim every other: Clue {
    @picked.has(other) == (old @picked.has(other) != (result and other == clue))
  }

  claim identical(@notes, old @notes)

  if @picked.has(clue) {
    @picked.retain(other => other != clue)
    return true
  }

  if @cited(puzzle).size >= puzzle.handful() { return false }
  @picked.push(clue)
  true
}
