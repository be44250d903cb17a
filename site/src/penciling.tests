// Pencil work for tests, and a slow model of which marks follow. The model tries every deduction
// from every choice of marks, and shares only the deductions with the code.
import random { Rng }
import ./candidates { Candidate, Candidates }
import ./clue { Clue }
import ./deduction { Deduction, deductions_by_plainness, follow }
import ./grid { Cell, Side, are_in_line, cell_name, cells_of }
import ./helpers { cell }
import ./notes { Mark, Notes }

// Reads marks such as "A2-1 B1=4", which has 1 crossed out in A2 and 4 written in B1.
pub fn marks_named(text: Str) -> List<Mark> {
  text.words().map(word => {
    candidate = Candidate { cell: cell(word[..2]), digit: Int(word[3] - '0') }
    if word[2] == '=' { Mark.written(candidate) } else { :crossed(candidate) }
  })
}

pub fn names_of(marks: [Mark]) -> Text {
  marks
    .map(mark => {
      "{cell_name(mark.cell())}{if mark is :written(_) { "=" } else { "-" }}{mark.digit()}"
    })
    .sorted()
    .join(" ")
}

pub fn notes_of(marks: [Mark]) -> Notes {
  var notes = Notes {}
  for mark in marks {
    match mark {
      :written(own) => notes.written[own.cell] = own.digit
      :crossed(own) => notes.crossed.push_unique(own)
    }
  }

  notes
}

// What a board would show that had just these marks.
pub fn board_of(side: Side, marks: [Mark]) -> Candidates {
  var board = Candidates.everything(side)
  for it in cells_of(side) {
    written = marks.first_where(mark => mark is :written(own) and own.cell == it)
    for digit in 1..=side {
      is_gone = match written {
        some(mark) => mark.digit() != digit
        none => marks.any(
          mark => mark.digit() == digit and match mark {
            :written(own) => are_in_line(own.cell, it)
            :crossed(own) => own.cell == it
          }
        )
      }

      if is_gone { board.strike(it, digit) }
    }
  }

  board
}

// How many steps back each mark that follows has, and each digit that's ruled out.
pub data Modeled { marks: Map<Mark, Int> = Map(), digits: Map<Candidate, Int> = Map() }

pub fn modeled(side: Side, clues: [Clue], marks: [Mark]) -> Modeled {
  var known = Modeled {}, choices: List<List<Mark>> = [[]], untried = copy choices
  deductions = deductions_by_plainness(side, clues)
  for steps in 0..=marks.size {
    for choice in untried {
      for candidate in ruled_out_from(side, deductions, choice) {
        _ = known.digits.get_or_insert(candidate, steps)
      }
    }

    untried = []
    for mark in marks {
      is_ruled = match mark {
        :crossed(own) => known.digits.has(own)
        :written(candidate) => List
          .filled_by(side, i => i + 1)
          .all(
            digit => digit == candidate.digit or known.digits.has(Candidate { ..candidate, digit })
          )
      }

      if not is_ruled or known.marks.has(mark) { continue }
      known.marks[mark] = steps
      more = choices.map(choice => choice + [mark])
      untried += more
      choices += more
    }
  }

  known
}

fn ruled_out_from(side: Side, deductions: [Deduction], marks: [Mark]) -> List<Candidate> {
  before = board_of(side, marks)
  afters = Set.of(deductions.filter_map(deduction => follow(side, deduction, before))).keys()
  every_candidate(side).filter(candidate => {
    marks.any(
      mark => mark is :written(it)
        and it.digit == candidate.digit
        and are_in_line(it.cell, candidate.cell)
    )
      or (before.allows(candidate.cell, candidate.digit)
        and afters.any(after => not after.allows(candidate.cell, candidate.digit)))
  })
}

pub fn every_candidate(side: Side) -> List<Candidate> {
  cells_of(side).flat_map(it => List.filled_by(side, i => Candidate { cell: it, digit: i + 1 }))
}

// Pencils as a player does, who mostly takes a sound step near the last and goes on past a break.
pub fn play(edit rng: Rng, side: Side, clues: [Clue], strokes: Int) -> List<Mark> {
  deductions = deductions_by_plainness(side, clues)
  var notes = Notes {}, last = rng.sample(clues, 1)[0].cells()[0]
  for _ in 0..strokes {
    some_marks = notes.marks(side).filter(_ => rng.below(6) > 0)
    sound = ruled_out_from(side, deductions, some_marks)
    fresh = sound.filter(it => not notes.is_crossed(it.cell, it.digit))
    near = fresh.filter(it => it.cell == last or are_in_line(it.cell, last))
    settled = every_candidate(side).filter(candidate => {
      notes.written.get(candidate.cell) is none
        and List
          .filled_by(side, i => i + 1)
          .all(digit => digit == candidate.digit or sound.has(Candidate { ..candidate, digit }))
    })

    luck = rng.below(10)
    is_writing = luck == 0 or (luck > 5 and not settled.is_empty())
    choices = if luck < 2 { [] } else if is_writing { settled } else { near }
    candidate = rng.sample(if choices.is_empty() { every_candidate(side) } else { choices }, 1)[0]
    if is_writing {
      notes.written[candidate.cell] = candidate.digit
    } else {
      notes.crossed.push_unique(candidate)
    }

    last = candidate.cell
  }

  notes.marks(side)
}

pub fn choices_of(marks: [Mark]) -> List<List<Mark>> {
  var choices: List<List<Mark>> = [[]]
  for mark in marks { choices += choices.map(choice => choice + [mark]) }
  choices
}

pub fn choices_up_to(marks: [Mark], most: Int) -> List<List<Mark>> {
  var choices: List<List<Mark>> = if most < 0 { [] } else { [[]] }
  for mark in marks {
    choices += choices.filter(choice => choice.size < most).map(choice => choice + [mark])
  }

  choices
}
