// Sorts a player's marks into those that follow and those that are guesses.
import ./clue { Clue }
import ./explain { reasons_by_ease }
import ./grid { Side, is_inside }
import ./notes { Mark, Note, Notes }
import ./reason { Reason }
import ./ruling { Ruling, bears_on, cells_read, pared, ruling_by_writing, rulings_by }

// `steps` is the length of the longest way back from the ruling, which is 0 if it needs no marks.
data Entry { ruling: Ruling, steps: Size }

// It's given all of a puzzle's clues, and never told which are spare.
pub type Ledger {
  pub readonly side: Side,
  pub readonly clues: List<Clue>,
  entries: Map<Note, Entry>,
  // From the fewest steps back to the most.
  pub readonly following: List<Mark>,
  pub readonly guesses: List<Mark>,
}

// Works in rounds, each of which starts from the marks that earlier ones showed to follow. So marks
// can't vouch for each other, and a digit is ruled out in the fewest steps that it can be.
pub fn Ledger.new(side: Side, clues: [Clue], notes: Notes) -> Ledger {
  deductions = reasons_by_ease(side, clues).map(reason => (reason, cells_read(side, reason)))
  var entries = Map<Note, Entry>(), following = List<Mark>(), guesses = notes.listed(side)
  var wanted = Set.of(guesses.flat_map(mark => to_rule_out(side, mark))).keys()
  var newest = List<Mark>(), steps = 0
  loop {
    // On a blank grid it takes a clue to find anything, and after that it takes a new mark.
    worth_trying = deductions
      .filter(((reason, cells)) => {
        if steps == 0 { reason.cites() is not none } else { newest.any(it => bears_on(it, cells)) }
      })
      .map(((reason, _)) => reason)
    for ruling in one_round(side, worth_trying, following, wanted) {
      _ = entries.get_or_insert(ruling.note, Entry { ruling, steps })
    }

    steps += 1
    newest = guesses.filter(mark => is_shown(side, entries, mark, steps))
    if newest.is_empty() { return Ledger { side, clues, entries, following, guesses } }
    wanted.retain(note => not entries.has(note))
    guesses.retain(mark => not newest.has(mark))
    following += newest
  }
}

// Why a mark's digit is ruled out, if it is. Of the rulings with the fewest steps back, it's the
// plainest of those that need the fewest marks.
pub fn Ledger.ruling_on(self, note: Note) -> Ruling? {
  entry = try @entries.get(note)
  earlier = @following.filter(mark => is_shown(@side, @entries, mark, entry.steps))
  var rulings: List<Ruling> = [entry.ruling]
  if not earlier.any(mark => mark.removes(note)) {
    for reason in reasons_by_ease(@side, @clues) {
      rulings += rulings_by(@side, reason, earlier, [note])
    }
  }

  rulings
    .map(it => Ruling { ..it, needs: pared(@side, it.reason, it.needs, note) })
    .min_by(it => it.needs.size)
}

// The digits that have to be ruled out for the mark to follow.
pub fn to_rule_out(side: Side, mark: Mark) -> List<Note> {
  :written(own) = mark else return [mark.note()]
  var others = List<Note>()
  for digit in 1..side + 1 {
    if digit != own.digit { others.push(Note { cell: own.cell, digit }) }
  }

  others
}

// Whether the mark follows, in fewer than this many steps back.
fn is_shown(side: Side, entries: Map<Note, Entry>, mark: Mark, steps: Int) -> Bool {
  is_inside(side, mark.note().cell)
    and to_rule_out(side, mark).all(note => entries.get(note) is some(it) and it.steps < steps)
}

// A ruling for each of the `wanted` digits that the marks rule out in one step.
fn one_round(side: Side, deductions: [Reason], marks: [Mark], wanted: [Note]) -> List<Ruling> {
  var found = List<Ruling>(), open = List<Note>()
  for note in wanted {
    match marks.first_where(mark => mark is :written(_) and mark.removes(note)) {
      some(mark) => found.push(ruling_by_writing(mark.note(), note))
      none => open.push(note)
    }
  }

  for reason in deductions {
    for ruling in rulings_by(side, reason, marks, open) {
      open.retain(note => note != ruling.note)
      found.push(ruling)
    }
  }

  found
}

// The notes with their guesses rubbed out.
pub fn without_guesses(side: Side, clues: [Clue], take notes: Notes) -> Notes {
  notes.rub_out(Ledger(side, clues, notes).guesses)
  notes
}
