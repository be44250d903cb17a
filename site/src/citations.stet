// The list of clues, from which a player cites some and tries them.
import ./clue { Clue }
import ./puzzle { Puzzle }
import ./session { session }

pub view Citations(puzzle: Puzzle, game: session) {
  fn try_cited() {
    game.try_cited()
    Window.scroll_into_view("easel")
  }

  <section class="citations">
    <h3>
      "Cite the clues to blame"
      <span class="aside tally">"{game.cited.size} of at most {puzzle.handful()}"</span>
    </h3>
    <ul>
      for clue in puzzle.clues key clue {
        <li><Citation clue={clue} game={game}/></li>
      }
    </ul>
    <button class="primary" disabled={not game.can_try} on.click={try_cited()}>
      "These can't all be true"
    </button>
  </section>
}

// Beside a rejection's grid, a cited clue shows the digits that make it true.
view Citation(clue: Clue, game: session) {
  is_cited = game.cited.has(clue)

  <button
    class="plain citation"
    class.is-dimmed={game.counterexample is not none and not is_cited}
    class.is-pointed={game.pointed == clue}
    aria-pressed={is_cited}
    on.click={game.toggle(clue)}
    on.pointerenter={game.point_at(clue)}
    on.pointerleave={game.point_at(none)}
  >
    <span>{clue.label()}</span>
    if is_cited and game.counterexample is some(grid) { <small>"{clue.worked_out(grid)} ✓"</small> }
  </button>
}
