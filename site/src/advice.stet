// What a real break says about the clues that led to it.
import ./breakage { Breakage, breakage_of }
import ./clue { Clue, is_impossible }
import ./ledger { Ledger }
import ./puzzle { Puzzle }
import ./way_back { way_back_from, way_back_is_impossible }

pub type Advice = cite(List<Clue>) | too_many(count: Size, handful: Int)

pub fn advice_on(puzzle: Puzzle, ledger: Ledger, breakage: Breakage) -> Advice? {
  spec is_on_screen = ledger.side == puzzle.side and breakage_of(puzzle, ledger) == some(breakage)
  claim (result is not none) == breakage.is_real

  // A player who is told to cite some clues has room for them all, and they're impossible.
  claim if result is some(:cite(clues)) { clues.size <= puzzle.handful() }
  claim if result is some(:cite(clues)) and is_on_screen { is_impossible(puzzle.side, clues) }
  claim if result is some(:too_many(count, handful)) { count > handful == puzzle.handful() }

  if not breakage.is_real { return none }
  met = way_back_from(ledger, breakage)
  if met.clues.size > puzzle.handful() { return :too_many(met.clues.size, puzzle.handful()) }
  prove if is_on_screen { is_impossible(puzzle.side, met.clues) } by {
    if is_on_screen { way_back_is_impossible(puzzle, ledger, breakage, met) }
  }

  :cite(met.clues)
}
