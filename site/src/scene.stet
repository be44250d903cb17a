// A scene says what a picture of the grid shows. The board draws any scene in the same way, so what
// is lit and what is dimmed gets decided here, where it can be tested without a browser.
import ./clue { Clue }
import ./grid { Cell, Digit, Grid, Side, cells_of }

pub type Tone = plain | lit | dimmed | broken

pub type Content = blank | digit(Digit)

pub data SceneCell { key cell: Cell, content: Content = :blank, tone: Tone = :plain }
pub data SceneClue { key clue: Clue, tone: Tone }
pub data Scene { side: Side, cells: List<SceneCell>, clues: List<SceneClue> }

// An empty grid, on which the cited clues are lit.
pub fn bare(side: Side, clues: [Clue], cited: [Clue]) -> Scene {
  Scene {
    side,
    cells: cells_of(side).map(cell => SceneCell { cell }),
    clues: clues.map(clue => SceneClue { clue, tone: if cited.has(clue) { :lit } else { :plain } }),
  }
}

// A grid that satisfies the cited clues. The others had no say in it, so they're dimmed.
pub fn filled(side: Side, clues: [Clue], cited: [Clue], grid: Grid) -> Scene {
  Scene {
    side,
    cells: cells_of(side).map(cell => SceneCell {
      cell,
      content: :digit(grid.at(cell)),
      tone: if cited.any(clue => clue.cells().has(cell)) { :lit } else { :plain },
    }),
    clues: only_lit(clues, cited),
  }
}

fn only_lit(clues: [Clue], lit: [Clue]) -> List<SceneClue> {
  clues.map(clue => SceneClue { clue, tone: if lit.has(clue) { :lit } else { :dimmed } })
}
