// A scene says what a picture of the grid shows. The board draws any scene in the same way, so what
// is lit and what is dimmed gets decided here, where it can be tested without a browser.
import ./account { Account }
import ./argument { Step }
import ./breakage { Breakage }
import ./clue { Clue, is_solution }
import ./deduction { Deduction }
import ./grid { Cell, Digit, Grid, Line, Side, cell_name, cells_of }
import ./hint { Hint }
import ./notes { Mark, Notes }
import ./puzzle { Puzzle }

pub type Tone = plain | lit | dimmed | broken

pub type Content = blank | digit(Digit) | candidates(left: List<Digit>, struck: List<Digit>)

// For someone who can't see the picture.
fn Content.spoken(self) -> Text {
  match self {
    :blank => "blank"
    :digit(digit) => "{digit}"
    :candidates([], _) => "nothing left"
    :candidates(left, _) => "could be {left.map(digit => "{digit}").join(" ")}"
  }
}

pub data SceneCell {
  key cell: Cell,
  content: Content = :blank,
  tone: Tone = :plain,
  guesses: List<Mark> = [],
  needed: List<Mark> = [],
  // In a rejection's grid, whether the player wrote this digit here.
  is_mine: Bool = false,
}

pub fn SceneCell.spoken(self) -> Text {
  guesses = @guesses.map(mark => match mark {
    :written(own) => "; the written {own.digit} is a guess"
    :crossed(own) => "; crossing out {own.digit} is a guess"
  })

  "{cell_name(@cell)}, {@content.spoken()}{if @is_mine { ", mine" } else { "" }}{guesses.join("")}"
}

// A clue that a reason uses isn't lit as a cited one is, since the page never cites.
pub data SceneClue { key clue: Clue, tone: Tone, is_used: Bool = false }
pub data SceneLine { key line: Line, tone: Tone }

pub data Scene {
  side: Side,
  cells: List<SceneCell>,
  clues: List<SceneClue>,
  lines: List<SceneLine> = [],
}

// An empty grid, on which the cited clues are lit.
pub fn bare(side: Side, clues: [Clue], cited: [Clue]) -> Scene {
  Scene {
    side,
    cells: cells_of(side).map(cell => SceneCell { cell }),
    clues: clues.map(clue => SceneClue { clue, tone: if cited.has(clue) { :lit } else { :plain } }),
  }
}

// All that the board at the desk might have to show.
pub data Situation {
  cited: List<Clue> = [],
  notes: Notes = Notes {},
  guesses: List<Mark> = [],
  counterexample: Grid? = none,
  is_asking: Bool = false,
  accounts: List<Account> = [],
  hint: Hint? = none,
  breakage: Breakage? = none,
}

// A rejection's grid hides everything else. Otherwise the reasons are lit while they're open, and a
// hint and a break only when they aren't.
pub fn at_desk(puzzle: Puzzle, now: Situation) -> Scene {
  if now.counterexample is some(grid) { return satisfied(puzzle, now.cited, grid, now.notes) }

  var scene = penciled(puzzle.side, puzzle.clues, now.cited, now.notes)
  scene.show_guesses(now.guesses)
  if now.is_asking {
    scene.show_accounts(now.accounts)
  } else {
    if now.hint is some(:deduce(step)) { scene.spotlight(step.deduction, :lit) }
    if now.breakage is some(breakage) { scene.show_break(breakage.deduction, breakage.needs) }
  }

  scene
}

// The player's own notes. A cell about which nothing is known has its candidates dimmed.
pub fn penciled(side: Side, clues: [Clue], cited: [Clue], notes: Notes) -> Scene {
  candidates = notes.candidates(side)
  digits: List<Digit> = List.filled_by(side, i => i + 1)
  var scene = bare(side, clues, cited)
  for edit shown in scene.cells {
    left = candidates.digits(shown.cell)
    crossed = digits.filter(digit => notes.is_crossed(shown.cell, digit))
    shown.content = match notes.written.get(shown.cell) {
      some(digit) => :digit(digit)
      none => :candidates(left, crossed)
    }

    if left.size == side { shown.tone = :dimmed }
  }

  scene
}

pub fn Scene.show_guesses(edit self, guesses: [Mark]) {
  for edit shown in @cells {
    shown.guesses = guesses.filter(it => it.cell() == shown.cell)
  }
}

// Whether the scene has every cell of the grid, each with its digit, and no other cell.
spec fn Scene.shows(self, side: Side, grid: Grid) -> Bool {
  @side == side and @cells.size == cells_of(side).size and every i, shown in @cells {
    shown.cell == cells_of(side)[i]
      and shown.content is :digit(digit)
      and digit == grid.at(shown.cell)
  }
}

// Whether the scene has just these clues, with the chosen ones lit and all the others dimmed.
spec fn Scene.picks_out(self, clues: [Clue], chosen: [Clue]) -> Bool {
  @clues.size == clues.size and every i, shown in @clues {
    shown.clue == clues[i] and shown.tone == if chosen.has(clues[i]) { Tone.lit } else { :dimmed }
  }
}

// The answer to a rejected selection. The other clues had no say in its grid, so they're dimmed.
fn satisfied(puzzle: Puzzle, cited: [Clue], grid: Grid, notes: Notes) -> Scene {
  require is_solution(puzzle.side, cited, grid)
  claim result.shows(puzzle.side, grid) and result.picks_out(puzzle.clues, cited)

  // A digit is shown as the player's exactly when they wrote it in that cell, and never as a guess.
  claim every shown in result.cells {
    shown.content is :digit(digit)
      and shown.is_mine == (notes.written.get(shown.cell) == digit)
      and shown.guesses.is_empty()
  }

  var scene = filled(puzzle.side, puzzle.clues, cited, grid)
  for edit shown in scene.cells {
    shown.is_mine = notes.written.get(shown.cell) is some(digit) and digit == grid.at(shown.cell)
  }

  scene
}

fn filled(side: Side, clues: [Clue], cited: [Clue], grid: Grid) -> Scene {
  Scene {
    side,
    cells: cells_of(side).map(cell => SceneCell {
      cell,
      content: :digit(grid.at(cell)),
      tone: if cited.any(clue => clue.cells().has(cell)) { :lit } else { :plain },
    }),
    clues: only_lit(clues, cited),
  }
}

// The clues that are to blame, with everything else dimmed.
pub fn blamed(puzzle: Puzzle) -> Scene {
  claim result.side == puzzle.side and result.picks_out(puzzle.clues, puzzle.core)

  Scene { ..bare(puzzle.side, puzzle.clues, []), clues: only_lit(puzzle.clues, puzzle.core) }
}

// A grid that satisfies all of the core but one clue, which is shown as broken.
pub fn escape(puzzle: Puzzle, dropped: Clue, grid: Grid) -> Scene {
  require is_solution(puzzle.side, puzzle.core.filter(clue => clue != dropped), grid)
  claim result.shows(puzzle.side, grid)
  claim every shown in result.cells { not shown.is_mine }

  var scene = filled(puzzle.side, puzzle.core, puzzle.core, grid)
  for edit shown in scene.clues {
    if shown.clue == dropped { shown.tone = :broken }
  }

  scene
}

// One step of a proof. What earlier steps found is dimmed, unless this one has a use for it.
pub fn illustrate(side: Side, core: [Clue], step: Step) -> Scene {
  var scene = bare(side, core, [])
  tone: Tone = if step.after is none { :broken } else { :lit }
  for edit shown in scene.clues {
    shown.tone = if step.deduction.cites() == shown.clue { tone } else { :dimmed }
  }

  for edit shown in scene.cells {
    before = step.before.digits(shown.cell)
    left = step.after?.digits(shown.cell) else copy before
    struck = before.filter(digit => not left.has(digit))
    is_examined = step.deduction.cells().has(shown.cell)
      or (step.deduction is :only_place(line, _) and line.has(shown.cell))

    if struck.is_empty() and not is_examined { shown.tone = :dimmed }
    if left.size < side or is_examined { shown.content = candidates_or_digit(left, struck) }
  }

  scene.spotlight(step.deduction, tone)
  scene
}

fn candidates_or_digit(left: [Digit], struck: [Digit]) -> Content {
  if left is [digit] and struck.is_empty() { :digit(digit) } else { :candidates(left, struck) }
}

// Shows where the pencil work has broken. A cited clue stays lit, or citing it wouldn't show.
fn Scene.show_break(edit self, deduction: Deduction, needs: [Mark]) {
  @spotlight(deduction, :broken)
  @show_needs(needs)
  for edit shown in @clues {
    if deduction.cites() == shown.clue and shown.tone != :lit { shown.tone = :broken }
  }
}

// Lights each reason that's on show, with its clue and the marks that it needs.
pub fn Scene.show_accounts(edit self, accounts: [Account]) {
  var lines = List<Line>()
  for account in accounts {
    reason = account.reason else continue
    @spotlight(reason.deduction, :lit)
    @show_needs(reason.needs)
    for line in reason.deduction.lines() {
      if line.has(account.candidate.cell) { lines.push_unique(line) }
    }

    for edit shown in @clues {
      if account.cites() == shown.clue { shown.is_used = true }
    }
  }

  @lines = lines.map(line => SceneLine { line, tone: :lit })
}

fn Scene.show_needs(edit self, needs: [Mark]) {
  for edit shown in @cells { shown.needed += needs.filter(it => it.cell() == shown.cell) }
}

// Gives a tone to the cells and the lines that a deduction is about.
fn Scene.spotlight(edit self, deduction: Deduction, tone: Tone) {
  for edit shown in @cells {
    if deduction.cells().has(shown.cell) { shown.tone = tone }
  }

  // An empty cell is a contradiction by itself, whatever its row and column hold.
  if deduction is :settled(_) and tone == :broken { return }
  @lines = deduction.lines().map(line => SceneLine { line, tone })
}

fn only_lit(clues: [Clue], lit: [Clue]) -> List<SceneClue> {
  clues.map(clue => SceneClue { clue, tone: if lit.has(clue) { :lit } else { :dimmed } })
}
