import random
import ./deduction { deductions_by_plainness }
import ./helpers { barely_impossible, clues, every_candidate }
import ./ledger_model { board_of }
import ./mark_helpers { choices_up_to, marks_named, notes_of }

fn check_against_every_choice(side: Side, deduction: Deduction, marks: [Mark]) {
  wanted = every_candidate(side).filter(it => not marks.any(mark => mark.removes(it)))
  afters = choices_up_to(marks, marks.size)
    .filter_map(choice => follow(side, deduction, board_of(side, choice)))
  expect Set.of(reasons_by(side, deduction, marks, wanted).map(reason => reason.candidate))
    == Set.of(wanted.filter(it => afters.any(after => not after.allows(it.cell, it.digit))))
}

test "a deduction rules out all that it can from any choice of the marks, and no more" (seed: u16) {
  set_time_limit(120s)
  var rng = random.new(seed)
  drawn = rng.sample(every_candidate(3), 7)
    .map(it => if rng.below(3) == 0 { Mark.written(it) } else { :crossed(it) })
  for deduction in deductions_by_plainness(3, barely_impossible(3, seed)) {
    check_against_every_choice(3, deduction, notes_of(drawn).marks(3))
  }
}

// It takes both of them to rule out 4 in A1.
test "two written digits that clash can both be needed" {
  check_against_every_choice(5, :clue(clues("A1 + B1 + A2 = 8")[0]), marks_named("A2=2 B2=2"))
}
