import ./helpers { cell, marks_of }
import ./reason { follow }

fn pictured(reason: Reason, marks: Str) -> Scene {
  illustrate(3, [], Step {
    reason,
    before: marks_of(marks),
    after: follow(3, reason, marks_of(marks)),
  })
}

test "a settled cell's figure has its row and column, and dims what it doesn't touch" {
  scene = pictured(:settled(cell("B1")), "12 2 . / 13 . . / . 13 .")
  expect scene.lines.map(shown => shown.line) == [:row(0), :column(1)]
  expect scene.cells[..4].map(shown => (shown.content, shown.tone)) == [
    (:marks([1], [2]), :plain),
    (:digit(2), :lit),
    (:marks([1, 3], [2]), :plain),
    (:marks([1, 3], []), :dimmed),
  ]
  expect scene.cells[8].content == :blank
}

test "a line with no place for a digit is shown as broken, with all of its marks" {
  scene = pictured(:only_place(:row(0), 3), "12 12 12 / . . . / . . .")
  expect scene.lines == [SceneLine { line: :row(0), tone: :broken }]
  expect scene.cells[..3].all(shown => shown.content == :marks([1, 2], []) and shown.tone == :plain)
}

test "whatever notes were saved, a cell has each of the grid's digits at most once" (
  side: Side,
  notes: Notes,
) {
  for shown in penciled(side, [], [], notes).cells {
    :marks(left, struck) = shown.content else continue
    digits = left + struck
    expect digits.all(digit => digit <= side) and Set.of(digits).size == digits.size
    for note in notes.crossed {
      if note.cell == shown.cell and note.digit <= side { expect struck.has(note.digit) }
    }
  }
}
