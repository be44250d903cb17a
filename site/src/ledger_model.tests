// A slow model of which marks follow. It tries every deduction from every choice of marks, and
// shares only the deductions with the code.
import ./candidates { Candidate, Candidates }
import ./clue { Clue }
import ./deduction { Deduction, deductions_by_plainness, follow }
import ./grid { Side, are_in_line, cells_of }
import ./helpers { every_candidate }
import ./notes { Mark }

// What a board would show that had just these marks.
pub fn board_of(side: Side, marks: [Mark]) -> Candidates {
  var board = Candidates.everything(side)
  for it in cells_of(side) {
    written = marks.first_where(mark => mark is :written(own) and own.cell == it)
    for digit in 1..=side {
      is_gone = match written {
        some(mark) => mark.digit() != digit
        none => marks.any(
          mark => mark.digit() == digit and match mark {
            :written(own) => are_in_line(own.cell, it)
            :crossed(own) => own.cell == it
          }
        )
      }

      if is_gone { board.strike(it, digit) }
    }
  }

  board
}

// How many steps back each mark that follows has, and each digit that's ruled out.
pub data Modeled { marks: Map<Mark, Int> = Map(), digits: Map<Candidate, Int> = Map() }

pub fn modeled(side: Side, clues: [Clue], marks: [Mark]) -> Modeled {
  var known = Modeled {}, choices: List<List<Mark>> = [[]], untried = copy choices
  deductions = deductions_by_plainness(side, clues)
  for steps in 0..=marks.size {
    for choice in untried {
      for candidate in ruled_out_from(side, deductions, choice) {
        _ = known.digits.get_or_insert(candidate, steps)
      }
    }

    untried = []
    for mark in marks {
      is_ruled = match mark {
        :crossed(own) => known.digits.has(own)
        :written(candidate) => List
          .filled_by(side, i => i + 1)
          .all(
            digit => digit == candidate.digit or known.digits.has(Candidate { ..candidate, digit })
          )
      }

      if not is_ruled or known.marks.has(mark) { continue }
      known.marks[mark] = steps
      more = choices.map(choice => choice + [mark])
      untried += more
      choices += more
    }
  }

  known
}

pub fn ruled_out_from(side: Side, deductions: [Deduction], marks: [Mark]) -> List<Candidate> {
  before = board_of(side, marks)
  afters = Set.of(deductions.filter_map(deduction => follow(side, deduction, before))).keys()
  every_candidate(side).filter(candidate => {
    marks.any(
      mark => mark is :written(it)
        and it.digit == candidate.digit
        and are_in_line(it.cell, candidate.cell)
    )
      or (before.allows(candidate.cell, candidate.digit)
        and afters.any(after => not after.allows(candidate.cell, candidate.digit)))
  })
}
