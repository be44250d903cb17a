import ./breakage { breakage_of }
import ./deduction { follow }
import ./helpers { candidates_of, cell, proposition }
import ./ledger { Ledger }
import ./mark_helpers { marks_named, notes_of }

fn pictured(deduction: Deduction, candidates: Str) -> Scene {
  illustrate(3, [], Step {
    deduction,
    before: candidates_of(candidates),
    after: follow(3, deduction, candidates_of(candidates)),
  })
}

test "a settled cell's figure has its row and column, and dims what it doesn't touch" {
  scene = pictured(:settled(cell("B1")), "12 2 . / 13 . . / . 13 .")
  expect scene.lines.map(shown => shown.line) == [:row(0), :column(1)]
  expect scene.cells[..4].map(shown => (shown.content, shown.tone)) == [
    (:candidates([1], [2]), :plain),
    (:digit(2), :lit),
    (:candidates([1, 3], [2]), :plain),
    (:candidates([1, 3], []), :dimmed),
  ]
  expect scene.cells[8].content == :blank
}

test "a line with no place for a digit is shown as broken, with all of its candidates" {
  scene = pictured(:only_place(:row(0), 3), "12 12 12 / . . . / . . .")
  expect scene.lines == [SceneLine { line: :row(0), tone: :broken }]
  expect scene.cells[..3].all(
    shown => shown.content == :candidates([1, 2], []) and shown.tone == :plain
  )
}

test "whatever notes were saved, a cell has each of the grid's digits at most once" (
  side: Side,
  notes: Notes,
) {
  for shown in penciled(side, [], [], notes).cells {
    :candidates(left, struck) = shown.content else continue
    digits = left + struck
    expect digits.all(digit => digit <= side) and Set.of(digits).size == digits.size
    for candidate in notes.crossed {
      if candidate.cell == shown.cell and candidate.digit <= side {
        expect struck.has(candidate.digit)
      }
    }
  }
}

test "at the desk, a break is lit over a hint, and neither is while the reasons are open" {
  puzzle = proposition(1)
  notes = notes_of(marks_named("A2-1 B2-3 B2-4"))
  breakage = breakage_of(puzzle, Ledger(4, puzzle.clues, notes))
  hinted = Situation { notes, hint: :deduce(puzzle.argument.steps[0]) }
  expect cells_toned(at_desk(puzzle, hinted), :lit) == ["A1", "A2"]

  broken = at_desk(puzzle, Situation { ..hinted, breakage })
  expect cells_toned(broken, :lit) == ["A1"] and cells_toned(broken, :broken) == ["A2", "B2"]

  // That's so even if the cell that was asked about has lost nothing.
  asking = at_desk(puzzle, Situation { ..hinted, breakage, is_asking: true })
  expect asking == penciled(4, puzzle.clues, [], notes)
}

fn cells_toned(scene: Scene, tone: Tone) -> List<Text> {
  scene.cells.filter(shown => shown.tone == tone).map(shown => cell_name(shown.cell))
}
