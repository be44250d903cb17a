import random { Rng }
import ./books { clues_of }
import ./clue { Clue }
import ./deduction { follow }
import ./grid { are_in_line, cells_of }
import ./helpers { barely_impossible, clues, every_candidate, side_of }
import ./mark_helpers { choices_up_to, marks_named, notes_of }
import ./reason { reason_by_writing }

test "of two marks that would each do, the shortest reason has the one that paring keeps" {
  (deduction, marks) = (Deduction.clue(clues("A1 + B1 + A2 = 6")[0]), marks_named("A2=3 C1=1"))
  candidate = Candidate { cell: 0, digit: 4 }
  expect marks.all(mark => reaches(4, deduction, [mark], candidate))
  expect shortest_reason(4, deduction, marks, candidate, 2)?.needs == marks_named("A2=3")
  expect shortest_reason(4, deduction, marks, candidate, 1) is none
}

// Crosses out most of what follows, and writes most of the digits that do, so that there are often
// several ways to say one thing.
fn crowded_ledger(edit rng: Rng, side: Side, given: [Clue]) -> Ledger {
  var marks = every_candidate(side).filter(_ => rng.below(4) > 0).map(it => Mark.crossed(it))
  for _ in 0..8 {
    sound = Ledger(side, given, notes_of(marks)).following
    marks.retain(mark => mark is :crossed(_) or sound.has(mark))
    unwritten =
      cells_of(side).filter(cell => not marks.any(it => it is :written(own) and own.cell == cell))
    marks += unwritten.map(cell => Mark.written(Candidate { cell, digit: 1 + rng.below(side) }))
  }

  Ledger(side, given, notes_of(marks))
}

// A better reason than the one that's given, from trying each deduction on each choice of marks.
fn better_than(ledger: Ledger, given: Reason) -> Reason? {
  (side, candidate) = (ledger.side, given.candidate)
  steps = ledger.entries.get(candidate)?.steps else panic("it's ruled out")
  earlier = ledger.following.filter(mark => follows_in_under(side, ledger.entries, mark, steps))
  if earlier.first_where(mark => mark.removes(candidate)) is some(taker) {
    return if given.needs == [taker] {
      none
    } else {
      reason_by_writing(taker.candidate(), candidate)
    }
  }

  var most = given.needs.size
  for deduction in deductions_by_plainness(side, ledger.clues) {
    // A plainer deduction is better with as many marks, and any other has to have fewer.
    if deduction == given.deduction { most -= 1 }
    cells = deduction.cells()
      + if deduction is :only_place(line, _) { line.cells(side) } else { [] }
    if not cells.has(candidate.cell)
        and not deduction.lines().any(line => line.has(candidate.cell)) {
      continue
    }

    near = earlier.filter(
      mark => cells.any(
        cell => cell == mark.cell() or (mark is :written(own) and are_in_line(own.cell, cell))
      )
    )
    for needs in choices_up_to(near, most) {
      after = follow(side, deduction, left_by(side, needs)) else continue
      if not after.allows(candidate.cell, candidate.digit) {
        return Reason { candidate, deduction, needs }
      }
    }
  }

  none
}

fn check_ties(side: Side, given: [Clue], seed: Int) {
  var rng = random.new(seed)
  ledger = crowded_ledger(edit rng, side, given)
  for candidate, _ in ledger.entries {
    reason = best_reason(ledger, candidate) else panic("it's ruled out")
    expect better_than(ledger, reason) is none
  }
}

test "no reason with as few steps back lists fewer marks, or is plainer and lists as few" {
  set_time_limit(5m)
  seed = each(0..72)
  number = 1 + seed % 24
  check_ties(side_of(number), clues_of(number), seed)
}

test "on a 3 by 3 grid, no reason beats the one that's given, by fewer marks or by being plainer" (
  seed: u16,
) {
  set_time_limit(5m)
  check_ties(3, barely_impossible(3, seed), seed)
}
