// The screen on which a puzzle is worked: the board, and beside it the clues to cite.
import ./citations { Citations }
import ./easel { Easel }
import ./frame { Frame }
import ./keyboard { keyboard }
import ./pad { Pad }
import ./place { Place }
import ./proof_page { Proof }
import ./puzzle { Puzzle }
import ./rejection { Rejection }
import ./scene { Situation, at_desk }
import ./session { session }

pub view Desk(puzzle: Puzzle, place: Place) {
  live game = session(place, puzzle)
  live keys = keyboard(puzzle.side, @game)

  <Frame place={place} on.keydown={@keys.press(event)}>
    if @game.verdict is some(verdict) and verdict.is_win() {
      <Proof
        puzzle={puzzle}
        place={place}
        cited={@game.cited}
        verdict={verdict}
        on.resume={@game.resume()}
      />
    } else {
      <Workings puzzle={puzzle} place={place} game={@game}/>
    }
  </Frame>
}

view Workings(puzzle: Puzzle, place: Place, game: session) {
  live scene = at_desk(puzzle, Situation {
    cited: game.cited,
    notes: game.notes,
    guesses: game.ledger.guesses,
    counterexample: game.counterexample,
    is_asking: game.is_asking,
    accounts: game.accounts,
    hint: game.hint,
    breakage: game.breakage,
  })

  <main class="desk">
    <header>
      <p class="eyebrow">{place.source()}</p>
      <h2 tabindex="-1" autofocus>"{place.title()}. " <em>"This grid has no solution."</em></h2>
      <p>
        "Each row and column should hold 1 to {puzzle.side} once. A box adds up to its number, "
        "and a sign points at the smaller digit. Which few clues can't all be true?"
      </p>
    </header>
    <div class="easel" id="easel">
      <Easel scene={@scene} game={game}/>
    </div>
    <div class="workings">
      <div class.is-covered={game.counterexample is not none}>
        <Pad side={puzzle.side} game={game}/>
      </div>
      if game.counterexample is some(grid) {
        <Rejection side={puzzle.side} grid={grid} game={game}/>
      }
    </div>
    <Citations puzzle={puzzle} game={game}/>
  </main>
}
