// The screen on which a puzzle is worked: the board, and beside it the clues to cite.
import icons { Icon }
import ./candidates { Candidate }
import ./closest { kept_by }
import ./clue { Clue }
import ./easel { Easel, focus_cell }
import ./frame { Frame }
import ./grid { Grid, Side }
import ./keyboard { keyboard }
import ./pad { Pad }
import ./place { Place }
import ./proof_page { Proof }
import ./puzzle { Puzzle }
import ./scene { penciled, satisfied }
import ./session { session }

pub view Desk(puzzle: Puzzle, place: Place) {
  live game = session(place, puzzle)
  live keys = keyboard(puzzle.side, @game)

  <Frame place={place} on.keydown={@keys.press(event)}>
    if @game.verdict is some(verdict) and verdict.is_win() {
      <Proof
        puzzle={puzzle}
        place={place}
        cited={@game.cited}
        verdict={verdict}
        on.resume={@game.resume()}
      />
    } else {
      <Workings puzzle={puzzle} place={place} game={@game}/>
    }
  </Frame>
}

view Workings(puzzle: Puzzle, place: Place, game: session) {
  live scene = match game.counterexample {
    some(grid) => satisfied(puzzle, game.cited, grid, game.notes)
    none => {
      var sketch = penciled(puzzle.side, puzzle.clues, game.cited, game.notes)
      sketch.show_guesses(game.ledger.guesses)
      if game.trail.is_empty() {
        if game.hint is some(:deduce(step)) { sketch.spotlight(step.deduction, :lit) }
        if game.breakage is some(breakage) { sketch.show_break(breakage.deduction, breakage.needs) }
      } else {
        sketch.show_accounts(game.accounts)
      }

      sketch
    }
  }

  <main class="desk">
    <header>
      <p class="eyebrow">{place.source()}</p>
      <h2 tabindex="-1" autofocus>"{place.title()}. " <em>"This grid has no solution."</em></h2>
      <p>
        "Each row and column should hold 1 to {puzzle.side} once. A box adds up to its number, "
        "and a sign points at the smaller digit. Which few clues can't all be true?"
      </p>
    </header>
    <div class="easel" id="easel">
      <Easel scene={@scene} game={game}/>
    </div>
    <div class="workings">
      <div class.is-covered={game.counterexample is not none}>
        <Pad side={puzzle.side} game={game}/>
      </div>
      if game.counterexample is some(grid) {
        <Rejection side={puzzle.side} grid={grid} game={game}/>
      }
    </div>
    <Citations puzzle={puzzle} game={game} counterexample={game.counterexample}/>
  </main>
}

view Rejection(side: Side, grid: Grid, game: session) {
  fn resume() {
    game.resume()
    focus_cell(game.cursor else 0)
  }

  <section class="rejection" role="alert">
    <h3>"Not impossible yet."</h3>
    <p>
      "The grid on the board obeys the basic rules and every clue that you cited. "
      {what_it_keeps(grid, game.notes.written_in(side))}
      "To rule it out, you'll need a clue that it breaks."
    </p>
    <button on.click={resume()}><Icon name={icons.pencil}/>"Back to my pencil marks"</button>
  </section>
}

fn what_it_keeps(grid: Grid, written: [Candidate]) -> Text {
  if written.is_empty() { return "" }
  kept = kept_by(grid, written)
  if kept == 0 {
    return "It keeps no digit that you wrote. No such grid can. "
  }

  count = "It keeps {kept.with_noun("digit", "digits")} that you wrote. "
  if kept == written.size {
    count
  } else {
    "{count}No such grid can keep more, so it replaces the rest. "
  }
}

view Citations(puzzle: Puzzle, game: session, counterexample: Grid?) {
  fn try_cited() {
    game.try_cited()
    Window.scroll_into_view("easel")
  }

  <section class="citations">
    <h3>
      "Cite the clues to blame"
      <span class="aside tally">"{game.cited.size} of at most {puzzle.handful()}"</span>
    </h3>
    <ul>
      for clue in puzzle.clues key clue {
        <li><Citation clue={clue} game={game} counterexample={counterexample}/></li>
      }
    </ul>
    <button class="primary" disabled={not game.can_try} on.click={try_cited()}>
      "These can't all be true"
    </button>
  </section>
}

// Beside a counterexample, a cited clue shows the digits that make it true.
view Citation(clue: Clue, game: session, counterexample: Grid?) {
  is_cited = game.cited.has(clue)

  <button
    class="plain citation"
    class.is-dimmed={counterexample is not none and not is_cited}
    class.is-pointed={game.pointed == clue}
    aria-pressed={is_cited}
    on.click={game.toggle(clue)}
    on.pointerenter={game.point_at(clue)}
    on.pointerleave={game.point_at(none)}
  >
    <span>{clue.label()}</span>
    if is_cited and counterexample is some(grid) { <small>"{clue.worked_out(grid)} ✓"</small> }
  </button>
}
