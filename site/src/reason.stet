// Finds what one deduction can rule out, from some of a player's marks.
import ./candidates { Candidate, Candidates }
import ./deduction { Deduction, follow }
import ./grid { Cell, Grid, Side, are_in_line }
import ./notes { Mark, left_by }
import ./ways { ways_to_fill }

// A digit that's ruled out of a cell, by a deduction that starts from these marks and no others.
pub data Reason { candidate: Candidate, deduction: Deduction, needs: List<Mark> }

// Whether the grid obeys the basic rules, the deduction's clue, if it has one, and these marks.
pub spec fn fits(side: Side, deduction: Deduction, marks: [Mark], grid: Grid) -> Bool {
  grid.obeys_basic_rules(side)
    and (if deduction.cites() is some(clue) { clue.holds_in(grid) })
    and every mark in marks { mark.is_true_of(side, grid) }
}

pub spec fn Reason.is_true(self, side: Side) -> Bool {
  every grid: Grid {
    if fits(side, @deduction, @needs, grid) { Mark.crossed(@candidate).is_true_of(side, grid) }
  }
}

// Whether the reason is true, and starts from none but these marks.
pub spec fn Reason.is_drawn_from(self, side: Side, marks: [Mark]) -> Bool {
  @is_true(side) and every need in @needs { marks.has(need) }
}

// Whether the deduction, from just these marks, rules the digit out. With no digit, whether it
// breaks.
pub fn reaches(side: Side, deduction: Deduction, marks: [Mark], goal: Candidate?) -> Bool {
  claim every grid: Grid {
    if result and fits(side, deduction, marks, grid) {
      goal is some(candidate) and Mark.crossed(candidate).is_true_of(side, grid)
    }
  }

  match follow(side, deduction, left_by(side, marks)) {
    some(after) => goal is some(candidate) and not after.allows(candidate.cell, candidate.digit)
    none => goal is none
  }
}

// Without any one of the marks, the deduction no longer rules the digit out, or no longer breaks.
pub spec fn needs_them_all(
  side: Side,
  deduction: Deduction,
  marks: [Mark],
  goal: Candidate?,
) -> Bool {
  every i in 0..marks.size {
    after = follow(side, deduction, left_by(side, all_but(marks, i)))
    match goal {
      some(candidate) => if after is some(left) { left.allows(candidate.cell, candidate.digit) }
      none => after is not none
    }
  }
}

fn all_but(marks: [Mark], position: Size) -> List<Mark> {
  claim result.size == marks.size - 1
  claim every i, mark in result {
    mark == marks[if i < position { i } else { i + 1 }]
  }

  marks[..position] + marks[position + 1..]
}

// Drops every mark that the deduction can reach its goal without. It tries the last ones first, so
// of two marks that would each do, the earlier is kept.
pub fn needed_among(
  side: Side,
  deduction: Deduction,
  marks: [Mark],
  goal: Candidate?,
) -> List<Mark> {
  claim every mark in result { marks.has(mark) }
  claim result == marks or every grid: Grid {
    if fits(side, deduction, result, grid) {
      goal is some(candidate) and Mark.crossed(candidate).is_true_of(side, grid)
    }
  }

  claim needs_them_all(side, deduction, result, goal)

  var kept: List<Mark> = marks

  // Dropping a written digit uncovers other marks, so one that was needed may no longer be.
  loop {
    count = kept.size
    for i in reverse 0..count {
      invariant i <= kept.size <= count and every mark in kept { marks.has(mark) }
      invariant if kept.size == count {
        every tried in i..count { not reaches(side, deduction, all_but(kept, tried), goal) }
      }

      rest = all_but(kept, i)
      if reaches(side, deduction, rest, goal) { kept = rest }
    }

    if kept.size == count { return kept }
  }
}

// What a written digit takes from its row and column.
pub fn reason_by_writing(written: Candidate, candidate: Candidate) -> Reason {
  Reason { candidate, deduction: :settled(written.cell), needs: [:written(written)] }
}

// A reason for each of the `wanted` digits that the deduction rules out from some of the marks.
// Callers leave out any digit that one of the marks removes by itself.
pub fn reasons_by(
  side: Side,
  deduction: Deduction,
  marks: [Mark],
  wanted: [Candidate],
) -> List<Reason> {
  claim every reason in result {
    wanted.has(reason.candidate) and reason.is_drawn_from(side, marks)
  }

  (cells, lines) = (cells_read(side, deduction), deduction.lines())
  in_reach = wanted.filter(it => cells.has(it.cell) or lines.any(line => line.has(it.cell)))
  if in_reach.is_empty() { return [] }
  near = marks.filter(mark => bears_on(mark, cells))

  // More marks rule out more, until the deduction breaks or a written digit covers another mark.
  if not has_covered(near) and reasons_from(side, deduction, near, in_reach) is some(found) {
    return found
  }

  // Marks from which it doesn't break leave it some way through, so try the most that leave each.
  ways_through(side, deduction).flat_map(way => {
    fitting = near.filter(mark => way.all(it => not mark.removes(it) or near.has(:written(it))))
    reasons_from(side, deduction, fitting, in_reach) else []
  })
}

// Returns none if the deduction breaks, which rules nothing out.
fn reasons_from(
  side: Side,
  deduction: Deduction,
  needs: [Mark],
  wanted: [Candidate],
) -> List<Reason>? {
  claim if result is some(reasons) {
    every reason in reasons {
      wanted.has(reason.candidate) and reason.is_drawn_from(side, needs)
    }
  }

  after = try follow(side, deduction, left_by(side, needs))
  wanted
    .filter(it => not after.allows(it.cell, it.digit))
    .map(candidate => Reason { candidate, deduction, needs })
}

// The cells whose marks make a difference to the deduction.
pub fn cells_read(side: Side, deduction: Deduction) -> List<Cell> {
  if deduction is :only_place(line, _) { line.cells(side) } else { deduction.cells() }
}

pub fn bears_on(mark: Mark, cells: [Cell]) -> Bool {
  match mark {
    :written(own) => cells.any(cell => cell == own.cell or are_in_line(cell, own.cell))
    :crossed(own) => cells.has(own.cell)
  }
}

fn has_covered(marks: [Mark]) -> Bool {
  marks.any(mark => mark is :written(own) and marks.any(other => other.removes(own)))
}

// Each choice of digits that keeps the deduction from breaking, so long as they're all left.
pub fn ways_through(side: Side, deduction: Deduction) -> List<List<Candidate>> {
  if deduction is :only_place(line, digit) {
    return line.cells(side).map(cell => [Candidate { cell, digit }])
  }

  cells = deduction.cells()
  ways_to_fill(side, Candidates.everything(side), cells)
    .filter(way => deduction.cites()?.holds_in(way) else true)
    .map(way => cells.map(cell => Candidate { cell, digit: way.at(cell) }))
}
