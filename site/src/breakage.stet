// The break that the page shows, whether it's real or rests on a guess, and what it advises.
import ./account { accounts_of }
import ./candidates { Candidates }
import ./clue { Clue, is_impossible, is_solution }
import ./deduction { Deduction }
import ./grid { Grid }
import ./ledger { Ledger, way_back_holds }
import ./notes { Mark, left_by }
import ./puzzle { Puzzle }
import ./reason { fits, needs_them_all, pared }

// `left` is what the break's words go by, which for a real one leaves out the guesses.
pub data Breakage { deduction: Deduction, is_real: Bool, left: Candidates, needs: List<Mark> }

pub fn breakage_of(puzzle: Puzzle, ledger: Ledger) -> Breakage? {
  // No grid fits the marks that are listed and the one clue, if any, that's said to break.
  claim if result is some(it) {
    every grid: Grid { not fits(puzzle.side, it.deduction, it.needs, grid) }
  }

  claim if result is some(it) { needs_them_all(puzzle.side, it.deduction, it.needs, none) }

  // A break is real whenever the marks that follow break, and then it lists no others.
  spec real = puzzle.break_in(left_by(puzzle.side, ledger.following))
  claim (result is some(it) and it.is_real) == (real is not none)
  claim if result is some(it) and it.is_real {
    real == it.deduction and every need in it.needs { ledger.following.has(need) }
  }

  if break_among(puzzle, ledger.following, true) is some(real) { return real }
  if ledger.guesses.is_empty() { return none }

  // The guesses come last, so that a guess is only kept if the marks that follow can't do its work.
  break_among(puzzle, ledger.following + ledger.guesses, false)
}

fn break_among(puzzle: Puzzle, marks: [Mark], is_real: Bool) -> Breakage? {
  claim result?.deduction == puzzle.break_in(left_by(puzzle.side, marks))
  claim if result is some(it) {
    it.is_real == is_real
      and needs_them_all(puzzle.side, it.deduction, it.needs, none)
      and (every need in it.needs { marks.has(need) })
      and every grid: Grid { not fits(puzzle.side, it.deduction, it.needs, grid) }
  }

  left = left_by(puzzle.side, marks)
  deduction = try puzzle.break_in(left)
  Breakage { deduction, is_real, left, needs: pared(puzzle.side, deduction, marks, none) }
}

// What a real break says about the clues that led to it.
pub type Advice = cite(List<Clue>) | too_many(count: Size, handful: Int)

pub fn advice_on(puzzle: Puzzle, ledger: Ledger, breakage: Breakage) -> Advice? {
  spec is_on_screen = ledger.side == puzzle.side and breakage_of(puzzle, ledger) == some(breakage)
  claim (result is not none) == breakage.is_real

  // A player who is told to cite some clues has room for them all, and they're impossible.
  claim if result is some(:cite(clues)) { clues.size <= puzzle.handful() }
  claim if result is some(:cite(clues)) and is_on_screen { is_impossible(puzzle.side, clues) }
  claim if result is some(:too_many(count, handful)) { count > handful == puzzle.handful() }

  if not breakage.is_real { return none }
  met = way_back(ledger, breakage)
  if met.clues.size > puzzle.handful() { return :too_many(met.clues.size, puzzle.handful()) }
  prove if is_on_screen { is_impossible(puzzle.side, met.clues) } by {
    if is_on_screen { way_back_is_impossible(puzzle, ledger, met.marks, met.clues) }
  }

  :cite(met.clues)
}

// The marks and the clues that a player has met, in going back from a break.
data Met { marks: List<Mark> = [], clues: List<Clue> = [] }

spec fn Met.has(self, marks: [Mark], clue: Clue?) -> Bool {
  (if clue is some(it) { @clues.has(it) }) and every mark in marks { @marks.has(mark) }
}

spec fn Met.has_all_behind(self, ledger: Ledger, mark: Mark) -> Bool {
  accounts_of(ledger, :mark(mark)) returns _
    and every account in accounts_of(ledger, :mark(mark)) { @has(account.needs(), account.cites()) }
}

fn Met.add(edit self, marks: [Mark], clue: Clue?) {
  claim @has(marks, clue) and @has(old @marks, none) and every it in old @clues { @clues.has(it) }
  claim @marks.size >= old @marks.size and every i, mark in old @marks { @marks[i] == mark }

  if clue is some(it) { @clues.push_unique(it) }
  for mark in marks { @marks.push_unique(mark) }
}

// Goes back through every mark that's listed.
fn way_back(ledger: Ledger, breakage: Breakage) -> Met {
  claim result.has(breakage.needs, breakage.deduction.cites())
  claim every mark in result.marks { result.has_all_behind(ledger, mark) }

  var met = Met {}, at = 0
  met.add(breakage.needs, breakage.deduction.cites())
  while at < met.marks.size {
    accounts = accounts_of(ledger, :mark(met.marks[at]))
    for account in accounts { met.add(account.needs(), account.cites()) }
    at += 1
  }

  met
}

// A player starts at a real break, and goes on to every mark that's listed. If `marks` and `clues`
// have all that they meet, then those clues are impossible by themselves.
pub proof fn way_back_is_impossible(puzzle: Puzzle, ledger: Ledger, marks: [Mark], clues: [Clue]) {
  require ledger.side == puzzle.side
  require breakage_of(puzzle, ledger) is some(it)
    and it.is_real
    and it.deduction.rests_on(clues)
    and every need in it.needs { marks.has(need) }
  require every mark in marks { accounts_of(ledger, :mark(mark)) returns _ }
  require every mark in marks {
    every account in accounts_of(ledger, :mark(mark)) {
      (if account.cites() is some(clue) { clues.has(clue) })
        and every need in account.needs() { marks.has(need) }
    }
  }

  claim is_impossible(puzzle.side, clues)

  sound = marks.filter(mark => ledger.following.has(mark))
  prove every mark in sound {
    every account in accounts_of(ledger, :mark(mark)) {
      account.reason is some(reason)
        and reason.candidate == account.candidate
        and ledger.keeps_within(reason, sound, clues)
    }
  }

  prove ledger.leads_only_to(sound, clues)
  prove every grid: Grid { not is_solution(puzzle.side, clues, grid) } by {
    if is_solution(puzzle.side, clues, grid) { way_back_holds(ledger, sound, clues, grid) }
  }
}
