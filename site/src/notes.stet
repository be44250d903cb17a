// A player's pencil work. It has no say in a verdict, so it may be as wrong as they like.
import json { Json }
import ./grid { Cell, Digit, Side, are_in_line, cells_of }
import ./marks { Marks }

pub data Note is Json { cell: Cell, digit: Digit }
pub data Notes is Json { written: Map<Cell, Digit> = Map(), crossed: List<Note> = [] }

// Writes the digit in the cell, or rubs it out if it's there already.
pub fn Notes.write(edit self, cell: Cell, digit: Digit) {
  if @written.get(cell) == digit { _ = @written.swap_remove(cell) } else { @written[cell] = digit }
}

pub fn Notes.is_crossed(self, cell: Cell, digit: Digit) -> Bool {
  @crossed.has(Note { cell, digit })
}

// Crosses the digit out, or puts it back. The cell shows its marks again, if it had been written
// in.
pub fn Notes.cross(edit self, cell: Cell, digit: Digit) {
  _ = @written.swap_remove(cell)
  note = Note { cell, digit }
  if @crossed.has(note) { @crossed.retain(other => other != note) } else { @crossed.push(note) }
}

// Crosses the digit out for good, and rubs it out if it had been written in.
pub fn Notes.rule_out(edit self, note: Note) {
  if @written.get(note.cell) == note.digit { _ = @written.swap_remove(note.cell) }
  if not @crossed.has(note) { @crossed.push(note) }
}

pub fn Notes.erase(edit self, cell: Cell) {
  _ = @written.swap_remove(cell)
  @crossed.retain(note => note.cell != cell)
}

// What's left in each cell. A written digit is ruled out of its row and column here, and not when
// it's written, so that rubbing it out brings the marks back.
pub fn Notes.marks(self, side: Side) -> Marks {
  var marks = Marks.everything(side)
  for cell in cells_of(side) {
    for digit in 1..=side {
      if not @allows(cell, digit) { marks.strike(cell, digit) }
    }
  }

  marks
}

fn Notes.allows(self, cell: Cell, digit: Digit) -> Bool {
  if @written.get(cell) is some(written) { return written == digit }
  not @is_crossed(cell, digit)
    and not @written.any((other, written) => written == digit and are_in_line(cell, other))
}
