// What the page says when the cited clues can all be true.
import icons { Icon }
import ./candidates { Candidate }
import ./closest { kept_by }
import ./easel { focus_cell }
import ./grid { Grid, Side }
import ./session { session }

pub view Rejection(side: Side, grid: Grid, game: session) {
  fn resume() {
    game.resume()
    focus_cell(game.cursor else 0)
  }

  <section class="rejection" role="alert">
    <h3>"Not impossible yet."</h3>
    <p>
      "The grid on the board obeys the basic rules and every clue that you cited. "
      {what_it_keeps(grid, game.notes.written_in(side))}
      "To rule it out, you'll need a clue that it breaks."
    </p>
    <button on.click={resume()}><Icon name={icons.pencil}/>"Back to my pencil marks"</button>
  </section>
}

fn what_it_keeps(grid: Grid, written: [Candidate]) -> Text {
  if written.is_empty() { return "" }
  kept = kept_by(grid, written)
  if kept == 0 {
    return "It keeps no digit that you wrote. No such grid can. "
  }

  count = "It keeps {kept.with_noun("digit", "digits")} that you wrote. "
  if kept == written.size {
    count
  } else {
    "{count}No such grid can keep more, so it replaces the rest. "
  }
}
