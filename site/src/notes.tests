import ./grid { cells_of }
import ./helpers { candidates_of, cell }

test "a written digit leaves its row and column, until it's rubbed out" {
  var notes = Notes {}
  notes.cross(cell("A1"), 3)
  notes.write(cell("B1"), 2)
  expect notes.candidates(3) == candidates_of("1 2 13 / . 13 . / . 13 .")
  notes.write(cell("B1"), 2)
  expect notes.candidates(3) == candidates_of("12 . . / . . . / . . .")
}

test "crossing out twice puts a digit back, and erasing clears just one cell" {
  var notes = Notes {}
  for digit in [1, 2, 1] { notes.cross(cell("A1"), digit) }
  notes.cross(cell("C3"), 1)
  expect notes.candidates(3) == candidates_of("13 . . / . . . / . . 23")
  notes.write(cell("A1"), 2)
  notes.erase(cell("A1"))
  expect notes.candidates(3) == candidates_of(". . . / . . . / . . 23")
}

test "two digits that clash both stay, so that the clash can be seen" {
  var notes = Notes {}
  notes.write(cell("A1"), 1)
  notes.write(cell("C1"), 1)
  expect notes.candidates(3) == candidates_of("1 23 1 / 23 . 23 / 23 . 23")
}

test "whatever is saved, a cell has its written digit, or else what no mark takes from it" (
  side: Side,
  notes: Notes,
) {
  left = notes.candidates(side)
  for it in cells_of(side) {
    for digit in 1..=side {
      is_taken = notes.written.any((other, written) => written == digit and are_in_line(it, other))
      expect left.allows(it, digit) == match notes.written.get(it) {
        some(written) => written == digit
        none => not notes.is_crossed(it, digit) and not is_taken
      }
    }

    expect left.digits(it).all(digit => digit <= side)
  }
}

test "rubbing out a written digit leaves the crossings that it covered" {
  var notes = Notes {}
  for digit in [3, 1] { notes.cross(cell("A1"), digit) }
  notes.write(cell("A1"), 1)
  (one, three) = (Candidate { cell: 0, digit: 1 }, Candidate { cell: 0, digit: 3 })
  expect notes.marks(3) == [:written(one), :crossed(one), :crossed(three)]
  notes.rub_out([:written(one), :crossed(three)])
  expect notes == Notes { crossed: [one] }
}
