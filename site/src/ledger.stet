// Sorts a player's marks into those that follow and those that are guesses.
import ./clue { Clue, is_solution }
import ./explain { reasons_by_ease }
import ./grid { Grid, Side, is_inside }
import ./notes { Mark, Note, Notes }
import ./reason { Reason }
import ./ruling {
  Ruling, bears_on, cells_read, has_none_to_spare, ruling_by_writing, rulings_by, shortest_ruling,
}

// `steps` is the length of the longest way back from the ruling, which is 0 if it needs no marks.
data Entry { ruling: Ruling, steps: Size }

// It's given all of a puzzle's clues, and never told which are spare.
pub type Ledger {
  pub readonly side: Side,
  pub readonly clues: List<Clue>,
  entries: Map<Note, Entry>,
  // From the fewest steps back to the most.
  pub readonly following: List<Mark>,
  pub readonly guesses: List<Mark>,
}
  claim every mark in @following { not @guesses.has(mark) and is_ruled(@side, @entries, mark) }
  claim are_grounded(@side, @entries, @following)

spec fn is_ruled(side: Side, entries: Map<Note, Entry>, mark: Mark) -> Bool {
  is_inside(side, mark.note().cell) and every note in to_rule_out(side, mark) { entries.has(note) }
}

// Each ruling is true, and needs only marks that follow in fewer steps.
spec fn are_grounded(side: Side, entries: Map<Note, Entry>, following: [Mark]) -> Bool {
  every note, entry in entries {
    entry.ruling.note == note
      and entry.ruling.is_drawn_from(side, following)
      and every need in entry.ruling.needs { is_shown(side, entries, need, entry.steps) }
  }
}

// Works in rounds, each of which starts from the marks that earlier ones showed to follow. So marks
// can't vouch for each other, and a digit is ruled out in the fewest steps that it can be.
pub fn Ledger.new(side: Side, clues: [Clue], notes: Notes) -> Ledger {
  claim result.side == side
  claim every mark: Mark {
    notes.marks(side).has(mark) == (result.following.has(mark) or result.guesses.has(mark))
  }

  deductions = reasons_by_ease(side, clues).map(reason => (reason, cells_read(side, reason)))
  var entries = Map<Note, Entry>(), following = List<Mark>(), guesses = notes.marks(side)
  var wanted = Set.of(guesses.flat_map(mark => to_rule_out(side, mark))).keys()
  var newest = List<Mark>(), steps = 0
  loop {
    invariant every mark in following {
      not guesses.has(mark) and is_shown(side, entries, mark, steps)
    }

    // On a blank grid it takes a clue to find anything, and after that it takes a new mark.
    worth_trying = deductions
      .filter(((reason, cells)) => {
        if steps == 0 { reason.cites() is not none } else { newest.any(it => bears_on(it, cells)) }
      })
      .map(((reason, _)) => reason)
    record(side, edit entries, following, one_round(side, worth_trying, following, wanted), steps)
    steps += 1
    newest = guesses.filter(mark => is_shown(side, entries, mark, steps))
    if newest.is_empty() { return Ledger { side, clues, entries, following, guesses } }
    wanted.retain(note => not entries.has(note))
    guesses.retain(mark => not newest.has(mark))
    following += newest
  }
}

// A digit keeps the first ruling that's found for it.
fn record(
  side: Side,
  edit entries: Map<Note, Entry>,
  marks: [Mark],
  rulings: [Ruling],
  steps: Size,
) {
  proved require every ruling in rulings { ruling.is_drawn_from(side, marks) }
  proved require every mark in marks { is_shown(side, entries, mark, steps) }
  proved require are_grounded(side, entries, marks)
  claim are_grounded(side, entries, marks)
  claim every mark in marks { is_shown(side, entries, mark, steps) }

  for ruling in rulings {
    invariant are_grounded(side, entries, marks)
    invariant every mark in marks { is_shown(side, entries, mark, steps) }

    if not entries.has(ruling.note) { entries[ruling.note] = Entry { ruling, steps } }
  }
}

// Whether the ruling is true, and needs only marks that follow in fewer steps than its own digit is
// ruled out in. So going back always ends.
pub spec fn Ledger.stands_behind(self, ruling: Ruling) -> Bool {
  ruling.is_drawn_from(@side, @following)
    and @entries.get(ruling.note) is some(entry)
    and every need in ruling.needs { is_shown(@side, @entries, need, entry.steps) }
}

// Why a mark's digit is ruled out, if it is. Of the rulings with the fewest steps back, it's the
// plainest of those that need the fewest marks.
pub fn Ledger.ruling_on(self, note: Note) -> Ruling? {
  claim (result is not none) == @entries.has(note)
  claim if result is some(ruling) {
    ruling.note == note
      and @stands_behind(ruling)
      and has_none_to_spare(@side, ruling.reason, ruling.needs, note)
  }

  entry = try @entries.get(note)
  earlier = @following.filter(mark => is_shown(@side, @entries, mark, entry.steps))
  prove entry.ruling.is_drawn_from(@side, earlier)

  // The first ruling that was found is the plainest, and with one mark or none it can't be beaten.
  var best = entry.ruling.pared(@side)
  if best.needs.size <= 1 { return best }
  for reason in reasons_by_ease(@side, @clues) {
    invariant best.note == note and best.is_drawn_from(@side, earlier)
    invariant has_none_to_spare(@side, best.reason, best.needs, note)

    if shortest_ruling(@side, reason, earlier, note, best.needs.size) is some(shorter) {
      best = shorter
    }
  }

  best
}

// The digits that have to be ruled out for the mark to follow.
pub fn to_rule_out(side: Side, mark: Mark) -> List<Note> {
  claim every note: Note {
    result.has(note) == match mark {
      :written(own) => note.cell == own.cell and note.digit != own.digit and note.digit <= side
      :crossed(own) => note == own
    }
  }

  :written(own) = mark else return [mark.note()]
  var others = List<Note>()
  for digit in 1..side + 1 {
    if digit != own.digit { others.push(Note { cell: own.cell, digit }) }
  }

  others
}

// Whether the mark follows, in fewer than this many steps back.
fn is_shown(side: Side, entries: Map<Note, Entry>, mark: Mark, steps: Int) -> Bool {
  claim result
    == (is_inside(side, mark.note().cell) and every note in to_rule_out(side, mark) {
      entries.get(note) is some(entry) and entry.steps < steps
    })

  is_inside(side, mark.note().cell)
    and to_rule_out(side, mark).all(note => entries.get(note) is some(it) and it.steps < steps)
}

// A ruling for each of the `wanted` digits that the marks rule out in one step.
fn one_round(side: Side, deductions: [Reason], marks: [Mark], wanted: [Note]) -> List<Ruling> {
  claim every ruling in result { ruling.is_drawn_from(side, marks) }

  var found = List<Ruling>(), open = List<Note>()
  for note in wanted {
    match marks.first_where(mark => mark is :written(_) and mark.removes(note)) {
      some(mark) => found.push(ruling_by_writing(mark.note(), note))
      none => open.push(note)
    }
  }

  for reason in deductions {
    for ruling in rulings_by(side, reason, marks, open) {
      open.retain(note => note != ruling.note)
      found.push(ruling)
    }
  }

  found
}

// The notes with their guesses rubbed out.
pub fn without_guesses(side: Side, clues: [Clue], take notes: Notes) -> Notes {
  notes.rub_out(Ledger(side, clues, notes).guesses)
  notes
}

// Whether these marks all follow, by rulings that need no other mark, and no clue but these.
pub spec fn Ledger.leads_only_to(self, marks: [Mark], clues: [Clue]) -> Bool {
  every mark in marks {
    @following.has(mark) and every note in to_rule_out(@side, mark) {
      any ruling: Ruling { ruling.note == note and @keeps_within(ruling, marks, clues) }
    }
  }
}

pub spec fn Ledger.keeps_within(self, ruling: Ruling, marks: [Mark], clues: [Clue]) -> Bool {
  @stands_behind(ruling)
    and ruling.reason.rests_on(clues)
    and every need in ruling.needs { marks.has(need) }
}

// A mark that follows is true of any grid that satisfies the clues on its way back.
pub proof fn way_back_holds(ledger: Ledger, marks: [Mark], clues: [Clue], grid: Grid) {
  require ledger.leads_only_to(marks, clues) and is_solution(ledger.side, clues, grid)
  claim every mark in marks { mark.is_true_of(ledger.side, grid) }

  prove every mark in marks { mark.is_true_of(ledger.side, grid) } by {
    prove every ruling: Ruling {
      if ledger.keeps_within(ruling, marks, clues) {
        Mark.crossed(ruling.note).is_true_of(ledger.side, grid)
      }
    } by {
      if ledger.keeps_within(ruling, marks, clues) {
        ruling_holds(ledger, marks, clues, grid, ruling)
      }
    }

    is_all_that_is_left(ledger.side, mark, grid)
  }
}

// By induction on the steps back.
proof fn ruling_holds(ledger: Ledger, marks: [Mark], clues: [Clue], grid: Grid, ruling: Ruling) {
  require ledger.leads_only_to(marks, clues) and is_solution(ledger.side, clues, grid)
  require ledger.keeps_within(ruling, marks, clues)
  claim Mark.crossed(ruling.note).is_true_of(ledger.side, grid)
  decreases ledger.entries.get(ruling.note)?.steps else 0

  prove every need in ruling.needs { need.is_true_of(ledger.side, grid) } by {
    prove every earlier: Ruling {
      if to_rule_out(ledger.side, need).has(earlier.note)
          and ledger.keeps_within(earlier, marks, clues) {
        Mark.crossed(earlier.note).is_true_of(ledger.side, grid)
      }
    } by {
      if to_rule_out(ledger.side, need).has(earlier.note)
          and ledger.keeps_within(earlier, marks, clues) {
        ruling_holds(ledger, marks, clues, grid, earlier)
      }
    }

    is_all_that_is_left(ledger.side, need, grid)
  }
}

proof fn is_all_that_is_left(side: Side, mark: Mark, grid: Grid) {
  require grid.obeys_basic_rules(side) and is_inside(side, mark.note().cell)
  require every note in to_rule_out(side, mark) { grid.at(note.cell) != note.digit }
  claim mark.is_true_of(side, grid)

  cell = mark.note().cell
  prove not to_rule_out(side, mark).has(Note { cell, digit: grid.at(cell) })
}
