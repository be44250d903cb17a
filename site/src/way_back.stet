// The way back from a break goes to each mark that it lists, then to each mark that their reasons
// list, and so on. This walks it, and proves that from a real break its clues are impossible.
import ./account { accounts_of }
import ./breakage { Breakage, breakage_of }
import ./candidates { Candidate }
import ./clue { Clue, is_impossible, is_solution }
import ./grid { Grid, Side, is_inside }
import ./ledger { Ledger, follows_in_under, to_rule_out }
import ./notes { Mark }
import ./puzzle { Puzzle }

// The marks and the clues that a player has met on the way back.
pub data Met { marks: List<Mark> = [], clues: List<Clue> = [] }

spec fn Met.has(self, marks: [Mark], clue: Clue?) -> Bool {
  (if clue is some(it) { @clues.has(it) }) and every mark in marks { @marks.has(mark) }
}

spec fn Met.has_all_behind(self, ledger: Ledger, mark: Mark) -> Bool {
  accounts_of(ledger, :mark(mark)) returns _
    and every account in accounts_of(ledger, :mark(mark)) { @has(account.needs(), account.cites()) }
}

// Whether the player has started at the break, and gone on to every mark that's listed.
spec fn Met.is_whole_way_back(self, ledger: Ledger, breakage: Breakage) -> Bool {
  @has(breakage.needs, breakage.deduction.cites())
    and every mark in @marks { @has_all_behind(ledger, mark) }
}

fn Met.add(edit self, marks: [Mark], clue: Clue?) {
  claim @has(marks, clue) and @has(old @marks, none) and every it in old @clues { @clues.has(it) }
  claim @marks.size >= old @marks.size and every i, mark in old @marks { @marks[i] == mark }

  if clue is some(it) { @clues.push_unique(it) }
  for mark in marks { @marks.push_unique(mark) }
}

pub fn way_back_from(ledger: Ledger, breakage: Breakage) -> Met {
  claim result.is_whole_way_back(ledger, breakage)

  var met = Met {}, at = 0
  met.add(breakage.needs, breakage.deduction.cites())
  while at < met.marks.size {
    accounts = accounts_of(ledger, :mark(met.marks[at]))
    for account in accounts { met.add(account.needs(), account.cites()) }
    at += 1
  }

  met
}

// The clues met on the whole way back from a real break are impossible by themselves. A grid that
// satisfied them would make each of the break's marks true, and no grid does.
pub proof fn way_back_is_impossible(puzzle: Puzzle, ledger: Ledger, breakage: Breakage, met: Met) {
  require ledger.side == puzzle.side
  require breakage_of(puzzle, ledger) == some(breakage) and breakage.is_real
  require met.is_whole_way_back(ledger, breakage)
  claim is_impossible(puzzle.side, met.clues)

  prove every grid: Grid { not is_solution(puzzle.side, met.clues, grid) } by {
    if is_solution(puzzle.side, met.clues, grid) {
      prove every need in breakage.needs { need.is_true_of(ledger.side, grid) } by {
        mark_holds(ledger, breakage, met, grid, need, step_limit(ledger, need))
      }
    }
  }
}

// A mark that follows, and was met, is true of any grid that satisfies the clues that were met.
// It's by induction on the steps back.
proof fn mark_holds(
  ledger: Ledger,
  breakage: Breakage,
  met: Met,
  grid: Grid,
  mark: Mark,
  steps: Int,
) {
  require met.is_whole_way_back(ledger, breakage) and is_solution(ledger.side, met.clues, grid)
  require met.marks.has(mark) and ledger.following.has(mark)
  require steps >= 0 and follows_in_under(ledger.side, ledger.entries, mark, steps)
  claim mark.is_true_of(ledger.side, grid)
  decreases steps

  prove every account in accounts_of(ledger, :mark(mark)) {
    grid.at(account.candidate.cell) != account.candidate.digit
  } by {
    prove every need in account.needs() { need.is_true_of(ledger.side, grid) } by {
      mark_holds(ledger, breakage, met, grid, need, steps - 1)
    }
  }

  is_all_that_is_left(ledger.side, mark, grid)
}

// One more than the mark's steps back, which is where the induction starts.
spec fn step_limit(ledger: Ledger, mark: Mark) -> Int {
  claim result >= 0
  claim if ledger.following.has(mark) {
    follows_in_under(ledger.side, ledger.entries, mark, result)
  }

  steps = to_rule_out(ledger.side, mark).map(it => ledger.entries.get(it)?.steps else 0)
  1 + (steps.max() else 0)
}

proof fn is_all_that_is_left(side: Side, mark: Mark, grid: Grid) {
  require grid.obeys_basic_rules(side) and is_inside(side, mark.cell())
  require every candidate in to_rule_out(side, mark) { grid.at(candidate.cell) != candidate.digit }
  claim mark.is_true_of(side, grid)

  cell = mark.cell()
  prove not to_rule_out(side, mark).has(Candidate { cell, digit: grid.at(cell) })
}
