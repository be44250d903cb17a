// The state of one session at a puzzle, and all that the player can do in it.
import storage
import extra/undo
import widgets/toasts
import ./account { Subject, accounts_of }
import ./advice { advice_on }
import ./breakage { breakage_of }
import ./clue { Clue }
import ./grid { Cell, moved }
import ./hint { Hint, is_hint_left, next_hint, pencil_in }
import ./keys { Stroke }
import ./ledger { Ledger, without_guesses }
import ./notes { Mark, Notes }
import ./place { Place }
import ./progress
import ./puzzle { Puzzle }
import ./work { Work }

pub helper session(place: Place, puzzle: Puzzle) {
  var tried: List<Clue>? = none
  var history = undo.History<Notes>.new()

  live saved =
    storage.slot("{progress.work_prefix}{place.key()}", Work {}, on.outside_change: catch_up())

  live work = @saved.value

  // The cell that the pencil is on.
  pub var cursor: Cell? = none

  // The clue that the pointer is on, in the list or on the board.
  pub var pointed: Clue? = none

  // The latest hint, until the player does something else.
  pub var hint: Hint? = none

  // What the player has asked about, from the first question to the one on show, and the notes that
  // they asked it of.
  pub var trail: List<Subject> = []
  var questioned = Notes {}

  pub live notes = @work.notes
  pub live ledger = Ledger(puzzle.side, puzzle.clues, @notes)
  pub live can_undo = @history.can_undo()
  pub live can_redo = @history.can_redo()
  pub live breakage = breakage_of(puzzle, @ledger)

  pub live advice = if @breakage is some(breakage) {
    advice_on(puzzle, @ledger, breakage)
  } else {
    none
  }

  pub live cited = @work.cited(puzzle)
  pub live can_try = puzzle.may_try(@cited)

  pub live has_hint = is_hint_left(puzzle, @ledger, @cited)

  pub live is_asking = not @trail.is_empty()
  pub live accounts = @trail.last().map(subject => accounts_of(@ledger, subject)) else []

  // A verdict is never stored, so it can't outlast the selection that it's about.
  pub live verdict = if @tried == some(@cited) { @work.verdict(puzzle) } else { none }

  pub live counterexample = if @verdict is some(:rejected(found)) {
    some(@work.counterexample(puzzle, found))
  } else {
    none
  }

  pub fn toggle(clue: Clue) {
    this_puzzle = puzzle
    if @saved.change(it => it.toggle(this_puzzle, clue)) {
      @tried = none
      @hint = none
    } else {
      toasts.show("A handful here is {puzzle.handful()} clues. Drop one to cite another.")
    }
  }

  pub fn point_at(take clue: Clue?) { @pointed = clue }

  pub fn try_cited() {
    if not @can_try { return }
    @tried = @cited
    if @verdict is some(verdict) and verdict.is_win() { progress.record(place, verdict) }
  }

  pub fn resume() { @tried = none }

  pub fn choose(cell: Cell) { @cursor = cell }

  pub fn run(stroke: Stroke) {
    match (stroke, @cursor) {
      (:undo | :redo, _) => retrace(stroke)
      (_, none) => {}
      (:write(digit), some(cell)) => pencil(it => it.write(cell, digit))
      (:cross(digit), some(cell)) => pencil(it => it.cross(cell, digit))
      (:erase, some(cell)) => pencil(it => it.erase(cell))
      (:move(down, right), some(cell)) => choose(moved(puzzle.side, cell, down, right))
    }
  }

  // Views call these by way of asking.stet, which moves the focus too.
  pub fn ask(subject: Subject) {
    @trail = [subject]
    @questioned = @notes
    @hint = none
  }

  pub fn go_on(mark: Mark) { @trail.push(:mark(mark)) }
  pub fn go_back() { _ = @trail.pop() }
  pub fn stop_asking() { @trail = [] }

  pub fn erase_all() { pencil(it => it = Notes {}) }

  pub fn rub_out_guesses() {
    (side, clues) = (puzzle.side, puzzle.clues)
    pencil(it => it = without_guesses(side, clues, it))
  }

  pub fn take_hint() {
    // A step that followed from marks that another tab has rubbed out would be a guess.
    @saved.read_again()
    given = next_hint(puzzle, @notes, @cited) else return
    side = puzzle.side
    if given is :deduce(step) { pencil(it => pencil_in(side, step, edit it)) }
    @hint = given
  }

  // Changes the newest saved notes, which may not be the ones that this tab last heard of.
  fn pencil(make_change: pure fn(edit Notes)) {
    before = @saved.change(it => {
      found = copy it.notes
      make_change(edit it.notes)
      found
    })

    if before != @notes { @history.record(before) }
    move_on()
  }

  // Undo and Redo put back a whole copy, so they do nothing if another tab has changed the notes.
  fn retrace(stroke: Stroke) {
    seen = copy @notes
    var changed = copy seen
    if stroke is :undo { @history.undo(edit changed) } else { @history.redo(edit changed) }
    @saved.change(it => if it.notes == seen { it.notes = changed })
    move_on()
  }

  // Another tab has changed the work, which Undo would now erase.
  fn catch_up() {
    @history.clear()
    move_on()
    if @tried != some(@cited) { @tried = none }
  }

  // The reasons go for good once a mark has changed, even if it's changed back.
  fn move_on() {
    @hint = none
    if @questioned != @notes { stop_asking() }
  }
}
