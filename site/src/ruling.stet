// Finds what one deduction can rule out, from some of a player's marks.
import ./grid { Cell, Side, are_in_line }
import ./marks { Marks }
import ./notes { Mark, Note, left_by }
import ./reason { Reason, follow }
import ./ways { ways_to_fill }

// A digit that's ruled out of a cell, by a deduction that starts from these marks and no others.
pub data Ruling { note: Note, reason: Reason, needs: List<Mark> }

// Whether the deduction, from just these marks, rules the digit out. With no digit, whether it
// breaks.
pub fn reaches(side: Side, reason: Reason, marks: [Mark], goal: Note?) -> Bool {
  match follow(side, reason, left_by(side, marks)) {
    some(after) => goal is some(note) and not after.allows(note.cell, note.digit)
    none => goal is none
  }
}

// Drops every mark that the deduction can reach its goal without, trying the last ones first.
pub fn pared(side: Side, reason: Reason, marks: [Mark], goal: Note?) -> List<Mark> {
  var kept: List<Mark> = marks

  // Dropping a written digit uncovers other marks, so one that was needed may no longer be.
  loop {
    count = kept.size
    for i in reverse 0..count {
      rest = kept[..i] + kept[i + 1..]
      if reaches(side, reason, rest, goal) { kept = rest }
    }

    if kept.size == count { return kept }
  }
}

// What a written digit takes from its row and column.
pub fn ruling_by_writing(written: Note, note: Note) -> Ruling {
  Ruling { note, reason: :settled(written.cell), needs: [:written(written)] }
}

// A ruling for each of the `wanted` digits that the deduction rules out from some of the marks.
// Callers leave out any digit that one of the marks removes by itself.
pub fn rulings_by(side: Side, reason: Reason, marks: [Mark], wanted: [Note]) -> List<Ruling> {
  (cells, lines) = (cells_read(side, reason), reason.lines())
  in_reach = wanted.filter(note => cells.has(note.cell) or lines.any(line => line.has(note.cell)))
  if in_reach.is_empty() { return [] }
  near = marks.filter(mark => bears_on(mark, cells))

  // More marks rule out more, until the deduction breaks or a written digit covers another mark.
  if not has_covered(near) and rulings_from(side, reason, near, in_reach) is some(found) {
    return found
  }

  // Marks from which it doesn't break leave it some way through, so try the most that leave each.
  ways_through(side, reason).flat_map(way => {
    fitting = near.filter(mark => way.all(it => not mark.removes(it) or near.has(:written(it))))
    rulings_from(side, reason, fitting, in_reach) else []
  })
}

// Returns none if the deduction breaks, which rules nothing out.
fn rulings_from(side: Side, reason: Reason, needs: [Mark], wanted: [Note]) -> List<Ruling>? {
  after = try follow(side, reason, left_by(side, needs))
  wanted
    .filter(note => not after.allows(note.cell, note.digit))
    .map(note => Ruling { note, reason, needs })
}

// The cells whose marks make a difference to the deduction.
pub fn cells_read(side: Side, reason: Reason) -> List<Cell> {
  if reason is :only_place(line, _) { line.cells(side) } else { reason.cells() }
}

pub fn bears_on(mark: Mark, cells: [Cell]) -> Bool {
  match mark {
    :written(note) => cells.any(cell => cell == note.cell or are_in_line(cell, note.cell))
    :crossed(note) => cells.has(note.cell)
  }
}

fn has_covered(marks: [Mark]) -> Bool {
  marks.any(mark => mark is :written(note) and marks.any(other => other.removes(note)))
}

// Each choice of digits that keeps the deduction from breaking, so long as they're all left.
fn ways_through(side: Side, reason: Reason) -> List<List<Note>> {
  if reason is :only_place(line, digit) {
    return line.cells(side).map(cell => [Note { cell, digit }])
  }

  cells = reason.cells()
  ways_to_fill(side, Marks.everything(side), cells)
    .filter(way => reason.cites()?.holds_in(way) else true)
    .map(way => cells.map(cell => Note { cell, digit: way.at(cell) }))
}
