// What the page has to say about the pencil work: a hint that was asked for, or a contradiction.
import icons { Icon }
import ./grid { Side }
import ./narrate { contradiction, narrate }
import ./session { session }
import ./words { Words }

pub view Remark(side: Side, game: session) {
  <div class="remarks" role="status">
    if game.hint is some(hint) {
      <p class="hint">
        <Icon name={icons.lightbulb}/>
        <span>
          match hint {
            :deduce(step) => <Words sentence={narrate(side, step)}/>
            :blame(clue) => {
              "One of the clues to blame is " <span class="quoted">{clue.label()}</span> "."
            }
          }
        </span>
      </p>
    }
    if game.breakage is some(reason) {
      <p class="breakage is-absurd">
        <Icon name={icons.zap}/>
        <span>
          <strong>"Something broke. "</strong>
          <Words sentence={contradiction(side, reason, game.notes.marks(side))}/>
          " If your marks are right, cite the clues that led here."
        </span>
      </p>
    } else if game.hint is none and game.trail.is_empty() {
      <p class="advice">
        "Cross out the digits that the clues forbid, and keep going until something breaks."
      </p>
    }
  </div>
}
