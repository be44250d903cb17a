// Sorts a player's marks into those that follow and those that are guesses.
import ./candidates { Candidate }
import ./clue { Clue }
import ./deduction { Deduction, deductions_by_plainness }
import ./grid { Side, is_inside }
import ./notes { Mark, Notes }
import ./reason { Reason, bears_on, cells_read, reason_by_writing, reasons_by }

// `steps` is the length of the longest way back from the reason, which is 0 if it needs no marks.
// The reason is the plainest with that few, but may list more marks than `best_reason` would.
pub data Entry { reason: Reason, steps: Size }

// It's given all of a puzzle's clues, and never told which are spare.
pub type Ledger {
  pub readonly side: Side,
  pub readonly clues: List<Clue>,
  pub readonly entries: Map<Candidate, Entry>,
  // From the fewest steps back to the most, and then in the order of `Notes.marks`.
  pub readonly following: List<Mark>,
  pub readonly guesses: List<Mark>,
}
  claim every mark in @following { not @guesses.has(mark) and is_ruled(@side, @entries, mark) }
  claim are_grounded(@side, @entries, @following)

spec fn is_ruled(side: Side, entries: Map<Candidate, Entry>, mark: Mark) -> Bool {
  is_inside(side, mark.cell())
    and every candidate in to_rule_out(side, mark) { entries.has(candidate) }
}

// Each reason is true, and needs only marks that follow in fewer steps.
spec fn are_grounded(side: Side, entries: Map<Candidate, Entry>, following: [Mark]) -> Bool {
  every candidate, entry in entries {
    entry.reason.candidate == candidate
      and entry.reason.is_drawn_from(side, following)
      and every need in entry.reason.needs { follows_in_under(side, entries, need, entry.steps) }
  }
}

// Works in rounds, each of which starts from the marks that earlier ones showed to follow. So marks
// can't vouch for each other, and a digit is ruled out in the fewest steps that it can be.
pub fn Ledger.new(side: Side, clues: [Clue], notes: Notes) -> Ledger {
  claim result.side == side
  claim every mark: Mark {
    notes.marks(side).has(mark) == (result.following.has(mark) or result.guesses.has(mark))
  }

  deductions =
    deductions_by_plainness(side, clues).map(deduction => (deduction, cells_read(side, deduction)))
  var entries = Map<Candidate, Entry>(), following = List<Mark>(), guesses = notes.marks(side)
  var wanted = Set.of(guesses.flat_map(mark => to_rule_out(side, mark))).keys()
  var newest = List<Mark>(), steps = 0
  loop {
    invariant every mark in following {
      not guesses.has(mark) and follows_in_under(side, entries, mark, steps)
    }

    // On a blank grid it takes a clue to find anything, and after that it takes a new mark.
    worth_trying = deductions
      .filter(((deduction, cells)) => {
        if steps == 0 {
          deduction.cites() is not none
        } else {
          newest.any(it => bears_on(it, cells))
        }
      })
      .map(((deduction, _)) => deduction)
    record(side, edit entries, following, one_round(side, worth_trying, following, wanted), steps)
    steps += 1
    newest = guesses.filter(mark => follows_in_under(side, entries, mark, steps))
    if newest.is_empty() { return Ledger { side, clues, entries, following, guesses } }
    wanted.retain(it => not entries.has(it))
    guesses.retain(mark => not newest.has(mark))
    following += newest
  }
}

// A digit keeps the first reason that's found for it.
fn record(
  side: Side,
  edit entries: Map<Candidate, Entry>,
  marks: [Mark],
  reasons: [Reason],
  steps: Size,
) {
  proved require every reason in reasons { reason.is_drawn_from(side, marks) }
  proved require every mark in marks { follows_in_under(side, entries, mark, steps) }
  proved require are_grounded(side, entries, marks)
  claim are_grounded(side, entries, marks)
  claim every mark in marks { follows_in_under(side, entries, mark, steps) }

  for reason in reasons {
    invariant are_grounded(side, entries, marks)
    invariant every mark in marks { follows_in_under(side, entries, mark, steps) }

    if not entries.has(reason.candidate) { entries[reason.candidate] = Entry { reason, steps } }
  }
}

// Whether the reason is true, and needs only marks that follow in fewer steps than its own digit is
// ruled out in. So going back always ends.
pub spec fn Ledger.stands_behind(self, reason: Reason) -> Bool {
  reason.is_drawn_from(@side, @following)
    and @entries.get(reason.candidate) is some(entry)
    and every need in reason.needs { follows_in_under(@side, @entries, need, entry.steps) }
}

// The digits that have to be ruled out for the mark to follow.
pub fn to_rule_out(side: Side, mark: Mark) -> List<Candidate> {
  claim every candidate: Candidate {
    result.has(candidate) == match mark {
      :written(own) =>
        candidate.cell == own.cell and candidate.digit != own.digit and candidate.digit <= side
      :crossed(own) => candidate == own
    }
  }

  :written(own) = mark else return [mark.candidate()]
  var others = List<Candidate>()
  for digit in 1..side + 1 {
    if digit != own.digit { others.push(Candidate { cell: own.cell, digit }) }
  }

  others
}

// Whether the mark follows, in fewer than this many steps back.
pub fn follows_in_under(
  side: Side,
  entries: Map<Candidate, Entry>,
  mark: Mark,
  steps: Int,
) -> Bool {
  claim result
    == (is_inside(side, mark.cell()) and every candidate in to_rule_out(side, mark) {
      entries.get(candidate) is some(entry) and entry.steps < steps
    })

  is_inside(side, mark.cell())
    and to_rule_out(side, mark).all(it => entries.get(it) is some(entry) and entry.steps < steps)
}

// A reason for each of the `wanted` digits that the marks rule out in one step. It's by a written
// digit if one will do, or else by the first of the deductions that will.
fn one_round(
  side: Side,
  deductions: [Deduction],
  marks: [Mark],
  wanted: [Candidate],
) -> List<Reason> {
  claim every reason in result { reason.is_drawn_from(side, marks) }

  var found = List<Reason>(), open = List<Candidate>()
  for candidate in wanted {
    match marks.first_where(mark => mark is :written(_) and mark.removes(candidate)) {
      some(mark) => found.push(reason_by_writing(mark.candidate(), candidate))
      none => open.push(candidate)
    }
  }

  for deduction in deductions {
    for reason in reasons_by(side, deduction, marks, open) {
      open.retain(it => it != reason.candidate)
      found.push(reason)
    }
  }

  found
}

// The notes with their guesses rubbed out.
pub fn without_guesses(side: Side, clues: [Clue], take notes: Notes) -> Notes {
  notes.rub_out(Ledger(side, clues, notes).guesses)
  notes
}
