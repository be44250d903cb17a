// A puzzle is a grid with no solution, in which one handful of clues, its core, is to blame.
import ./argument { Argument, is_conclusive }
import ./candidates { Candidates }
import ./clue { Clue, all_inside, is_impossible, is_solution }
import ./deduction { Deduction, deductions_by_plainness, follow, is_sound }
import ./explain { explain, in_reading_order }
import ./grid { Grid, Side }
import ./solver { solve }
import ./verdict { Verdict, judge, without }

// How many clues a player may cite beyond those that are needed.
const allowance = 2

pub type Puzzle {
  pub readonly side: Side,
  pub readonly clues: List<Clue>,
  pub readonly core: List<Clue>,
  pub readonly argument: Argument,
}
  claim all_inside(@side, @clues)
  claim @clues.all_distinct(clue => clue) and @core.all_distinct(clue => clue)
  claim @argument.side == @side and @argument.rests_on(@core)
  claim every clue in @core { @clues.has(clue) and is_to_blame(@side, @clues, clue) }

// Whether there's a grid in which every clue but this one is true.
spec fn is_to_blame(side: Side, clues: [Clue], suspect: Clue) -> Bool {
  any grid: Grid {
    grid.obeys_basic_rules(side) and every clue in clues { clue == suspect or clue.holds_in(grid) }
  }
}

// Returns none unless the clues have just one core, and pencil work can show that it's impossible.
pub fn Puzzle.of(side: Side, clues: [Clue]) -> Puzzle? {
  claim if result is some(puzzle) { puzzle.side == side and puzzle.clues == clues }

  core = try core_of(side, clues)
  argument = in_reading_order(try explain(side, core))
  if not argument.rests_on(core) { return none }
  Puzzle { side, clues, core, argument }
}

// The same, with an argument that's been found already. Returns none if that doesn't hold up.
pub fn Puzzle.argued(side: Side, clues: [Clue], deductions: [Deduction]) -> Puzzle? {
  claim if result is some(puzzle) { puzzle.side == side and puzzle.clues == clues }

  core = try core_of(side, clues)
  argument = try Argument.check(side, deductions)
  if not argument.rests_on(core) { return none }
  Puzzle { side, clues, core, argument }
}

// The clues without any one of which the rest can be satisfied.
fn core_of(side: Side, clues: [Clue]) -> List<Clue>? {
  claim if result is some(found) {
    all_inside(side, clues)
      and clues.all_distinct(clue => clue)
      and found.all_distinct(clue => clue)
      and every clue in found { clues.has(clue) and is_to_blame(side, clues, clue) }
  }

  if not all_inside(side, clues) or has_repeat(clues) { return none }

  var core = List<Clue>()
  for suspect in clues {
    if solve(side, clues.filter(clue => clue != suspect)) is not none { core.push(suspect) }
  }

  core
}

fn has_repeat(clues: [Clue]) -> Bool {
  claim result != clues.all_distinct(clue => clue)

  for i, clue in clues {
    if clues[..i].has(clue) { return true }
  }

  false
}

// The most clues that may be cited. Without a limit, citing them all would always win.
pub fn Puzzle.handful(self) -> Int {
  claim result == @core.size + 2

  @core.size + allowance
}

pub fn Puzzle.may_try(self, cited: [Clue]) -> Bool {
  claim result == (1 <= cited.size <= @handful())

  not cited.is_empty() and cited.size <= @handful()
}

// The break to show for these candidates: the plainest that names no spare clue, or else the
// plainest.
pub fn Puzzle.break_in(self, candidates: Candidates) -> Deduction? {
  // No grid fits the candidates and the one clue, if any, that's said to break.
  claim if result is some(deduction) { is_sound(@side, deduction, candidates, none) }

  // Candidates break whenever one deduction shows it, whichever of the puzzle's clues that takes.
  spec deductions = deductions_by_plainness(@side, @clues)
  claim match result {
    some(deduction) => deductions.has(deduction) and follow(@side, deduction, candidates) is none
    none => every deduction in deductions { follow(@side, deduction, candidates) is not none }
  }

  // A player is only pointed at a spare clue if every break would point at one.
  claim if result is some(deduction) and deduction.cites() is some(named) and not @core.has(named) {
    every other in deductions {
      if follow(@side, other, candidates) is none {
        other.cites() is some(clue) and not @core.has(clue)
      }
    }
  }

  breaks = deductions_by_plainness(@side, @clues)
    .filter(deduction => follow(@side, deduction, candidates) is none)
  breaks.first_where(deduction => deduction.rests_on(@core)) else breaks.first()
}

// Tries the cited clues by themselves. The rest of the puzzle has no say.
pub fn Puzzle.try_clues(self, cited: [Clue]) -> Verdict {
  require cited.all(clue => @clues.has(clue))

  // There's no verdict on more than a handful, however they came to be cited.
  proved require cited.size <= @handful()
  claim result == judge(@side, cited)

  // A selection wins exactly when it has the whole core, so the page can point out the spare clues.
  claim result.is_win() == every clue in @core { cited.has(clue) }

  // Extra credit is for the core and nothing else, so a win without it has a clue to dim.
  claim if result.is_win() and cited.all_distinct(clue => clue) {
    (result is :tight(_)) == every clue in cited { @core.has(clue) }
  }

  // The argument that's shown for a win uses no clue that wasn't cited.
  claim if result.is_win() { @argument.rests_on(cited) }

  proof needs_whole_core(self, cited)
  proof spares_all_but_core(self, cited)
  judge(@side, cited)
}

proof fn needs_whole_core(puzzle: Puzzle, cited: [Clue]) {
  require every clue in cited { puzzle.clues.has(clue) }
  claim is_impossible(puzzle.side, cited) == every clue in puzzle.core { cited.has(clue) }
  claim if is_impossible(puzzle.side, cited) { puzzle.argument.rests_on(cited) }

  if every clue in puzzle.core { cited.has(clue) } { is_conclusive(puzzle.argument, cited) }
}

proof fn spares_all_but_core(puzzle: Puzzle, cited: [Clue]) {
  require every clue in cited { puzzle.clues.has(clue) }
  claim if cited.all_distinct(clue => clue) and every clue in puzzle.core { cited.has(clue) } {
    every i, clue in cited {
      is_impossible(puzzle.side, without(cited, i)) != puzzle.core.has(clue)
    }
  }

  if cited.all_distinct(clue => clue) and every clue in puzzle.core { cited.has(clue) } {
    prove every i in 0..cited.size {
      is_impossible(puzzle.side, without(cited, i)) != puzzle.core.has(cited[i])
    } by {
      needs_whole_core(puzzle, without(cited, i))
    }
  }
}

pub proof fn has_no_solution(puzzle: Puzzle) {
  claim is_impossible(puzzle.side, puzzle.clues) and is_impossible(puzzle.side, puzzle.core)

  is_conclusive(puzzle.argument, puzzle.clues)
}
