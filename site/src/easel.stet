// The picture that the player works on.
import ./board { Ground, Seal, Sheet }
import ./grid { Cell, Side, cell_name }
import ./scene { Scene, SceneCell }
import ./session { session }
import ./shapes { candidate_place, corner_of }

pub fn focus_cell(cell: Cell) { Window.focus("cell-{cell_name(cell)}") }

// The list of clues does for the keyboard what the seals do for the pointer.
pub view Easel(scene: Scene, game: session) {
  <Sheet side={scene.side} class="is-live" role="group" aria-label="The grid">
    <Ground scene={scene}/>
    for shown in scene.cells { <Target side={scene.side} shown={shown} game={game}/> }
    for shown in scene.clues {
      <Seal
        shown={shown}
        class.is-pointed={game.pointed == shown.clue}
        role="presentation"
        aria-hidden="true"
        on.click={game.toggle(shown.clue)}
        on.pointerenter={game.point_at(shown.clue)}
        on.pointerleave={game.point_at(none)}
      />
    }
  </Sheet>
}

// The part of a cell that can be pressed. Tab stops at only one cell, and the arrows do the rest.
view Target(side: Side, shown: SceneCell, game: session) {
  (cell, corner) = (shown.cell, corner_of(shown.cell))
  has_cursor = game.cursor == cell and game.verdict is none

  // A press puts a rejection away. The focus alone doesn't, since it may be passing through.
  fn press() {
    game.resume()
    game.choose(shown.cell)
  }

  <g transform="translate({corner.x} {corner.y})">
    <rect
      id="cell-{cell_name(cell)}"
      class="target"
      class.has-cursor={has_cursor}
      x="3"
      y="3"
      width="94"
      height="94"
      role="button"
      tabindex={if (game.cursor else 0) == cell { 0 } else { -1 }}
      aria-label={shown.spoken()}
      on.focus={game.choose(cell)}
      on.click={press()}
      on.keydown.enter={press()}
      on.keydown.space.prevent={press()}
    />
    if has_cursor and shown.content is :candidates(..) {
      for digit in 1..=side {
        place = candidate_place(side, digit)
        <circle
          class="candidate-target"
          cx={place.x}
          cy={place.y}
          r="12"
          role="presentation"
          on.click={game.run(:cross(digit))}
        />
      }
    }
  </g>
}
