import random
import ./account { accounts_of }
import ./advice { advice_on }
import ./clue { Clue }
import ./deduction { follow }
import ./helpers { every_candidate, proposition }
import ./hint { pencil_in }
import ./ledger_model { board_of }
import ./mark_helpers { notes_of, random_marks }
import ./model { faults_of }
import ./work { Work }

// The clues that a player meets who goes back from the break through every mark that's listed.
fn clues_met(ledger: Ledger, breakage: Breakage) -> List<Clue> {
  var met = List<Clue>(), marks = copy breakage.needs, at = 0
  if breakage.deduction.cites() is some(clue) { met.push(clue) }
  while at < marks.size {
    for account in accounts_of(ledger, :mark(marks[at])) {
      if account.cites() is some(clue) { met.push_unique(clue) }
      for need in account.needs() { marks.push_unique(need) }
    }

    at += 1
  }

  met
}

test "after any pencil work, a break is of the right kind, and lists just the marks that it needs" {
  set_time_limit(5m)
  number = each(1..=24)
  puzzle = proposition(number)
  faults = faults_of(puzzle.side, puzzle.clues)
  var rng = random.new(number), kinds = Set<Bool>()
  for round in 0..42 {
    size = 1 + round / 3

    // Some of the proof's own steps and some wild digits are mixed in, to bring both kinds of
    // break.
    var notes = notes_of(random_marks(edit rng, puzzle.side, puzzle.clues, size * size / 2))
    for step in puzzle.argument.steps {
      if rng.below(14) < size and step.after is not none {
        pencil_in(puzzle.side, step, edit notes)
      }
    }

    for candidate in rng.sample(every_candidate(puzzle.side), round % 3) {
      notes.write(candidate.cell, candidate.digit)
    }

    marks = notes.marks(puzzle.side)
    ledger = Ledger(puzzle.side, puzzle.clues, notes)
    real = puzzle.break_in(board_of(puzzle.side, ledger.following))
    found = breakage_of(puzzle, ledger)
    expect found?.deduction
      == if real is none { puzzle.break_in(board_of(puzzle.side, marks)) } else { real }
    breakage = found else continue
    kinds.add(breakage.is_real)
    expect breakage.is_real == (real is not none)
    expect breakage.is_real == breakage.needs.all(mark => ledger.following.has(mark))

    expect follow(puzzle.side, breakage.deduction, board_of(puzzle.side, breakage.needs)) is none
    for need in breakage.needs {
      // A guess is needed even with all the marks that follow.
      others = breakage.needs + if ledger.guesses.has(need) { ledger.following } else { [] }
      rest = others.filter(it => it != need)
      expect marks.has(need)
      expect follow(puzzle.side, breakage.deduction, board_of(puzzle.side, rest)) is not none
    }

    if breakage.is_real {
      met = clues_met(ledger, breakage)
      expect faults.keys().all(broken => broken.any(i => met.has(puzzle.clues[i])))
      match advice_on(puzzle, ledger, breakage) else panic("a real break has advice") {
        :cite(clues) => {
          expect clues == met and puzzle.may_try(clues)
          expect Work { picked: clues }.verdict(puzzle)?.is_win() == true
        }
        :too_many(count, handful) => expect count == met.size > handful == puzzle.core.size + 2
      }
    }
  }

  expect kinds.size == 2
}
