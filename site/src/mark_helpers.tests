// Reads, names and makes up marks, for the tests that need no page.
import random { Rng }
import ./candidates { Candidate }
import ./clue { Clue }
import ./deduction { deductions_by_plainness }
import ./grid { Side, are_in_line, cell_name }
import ./helpers { cell, every_candidate }
import ./ledger_model { ruled_out_from }
import ./notes { Mark, Notes }

// Reads marks such as "A2-1 B1=4", which has 1 crossed out in A2 and 4 written in B1.
pub fn marks_named(text: Str) -> List<Mark> {
  text.words().map(word => {
    candidate = Candidate { cell: cell(word[..2]), digit: Int(word[3] - '0') }
    if word[2] == '=' { Mark.written(candidate) } else { :crossed(candidate) }
  })
}

pub fn names_of(marks: [Mark]) -> Text {
  marks
    .map(mark => {
      "{cell_name(mark.cell())}{if mark is :written(_) { "=" } else { "-" }}{mark.digit()}"
    })
    .sorted()
    .join(" ")
}

pub fn notes_of(marks: [Mark]) -> Notes {
  var notes = Notes {}
  for mark in marks {
    match mark {
      :written(own) => notes.written[own.cell] = own.digit
      :crossed(own) => notes.crossed.push_unique(own)
    }
  }

  notes
}

// Pencils as a player does, who mostly takes a sound step near the last and goes on past a break.
pub fn random_marks(edit rng: Rng, side: Side, clues: [Clue], strokes: Int) -> List<Mark> {
  deductions = deductions_by_plainness(side, clues)
  var notes = Notes {}, last = rng.sample(clues, 1)[0].cells()[0]
  for _ in 0..strokes {
    some_marks = notes.marks(side).filter(_ => rng.below(6) > 0)
    sound = ruled_out_from(side, deductions, some_marks)
    fresh = sound.filter(it => not notes.is_crossed(it.cell, it.digit))
    near = fresh.filter(it => it.cell == last or are_in_line(it.cell, last))
    settled = every_candidate(side).filter(candidate => {
      notes.written.get(candidate.cell) is none
        and List
          .filled_by(side, i => i + 1)
          .all(digit => digit == candidate.digit or sound.has(Candidate { ..candidate, digit }))
    })

    luck = rng.below(10)
    is_writing = luck == 0 or (luck > 5 and not settled.is_empty())
    choices = if luck < 2 { [] } else if is_writing { settled } else { near }
    candidate = rng.sample(if choices.is_empty() { every_candidate(side) } else { choices }, 1)[0]
    if is_writing {
      notes.written[candidate.cell] = candidate.digit
    } else {
      notes.crossed.push_unique(candidate)
    }

    last = candidate.cell
  }

  notes.marks(side)
}

pub fn choices_up_to(marks: [Mark], most: Int) -> List<List<Mark>> {
  var choices: List<List<Mark>> = if most < 0 { [] } else { [[]] }
  for mark in marks {
    choices += choices.filter(choice => choice.size < most).map(choice => choice + [mark])
  }

  choices
}
