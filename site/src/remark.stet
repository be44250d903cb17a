// What the page has to say about the pencil work: a hint that was asked for, or a contradiction.
import icons { Icon }
import ./asking { ask }
import ./breakage { Breakage }
import ./grid { Side }
import ./narrate { contradiction, narrate }
import ./session { session }
import ./why { Leads }
import ./words { Words }

pub view Remark(side: Side, game: session) {
  <div class="remarks" role="status">
    if game.hint is some(hint) {
      <p class="hint">
        <Icon name={icons.lightbulb}/>
        <span>
          match hint {
            :deduce(step) => <Words sentence={narrate(side, step)}/>
            :blame(clue) => {
              "One of the clues to blame is " <span class="quoted">{clue.label()}</span> "."
            }
          }
        </span>
      </p>
    }
    if game.breakage is some(breakage) {
      <Break side={side} breakage={breakage} game={game}/>
    } else if game.hint is none and not game.is_asking {
      <p class="advice">
        "Cross out the digits that the clues forbid, and keep going until something breaks."
      </p>
    }
  </div>
}

view Break(side: Side, breakage: Breakage, game: session) {
  <p class="breakage is-absurd" class.is-real={breakage.is_real}>
    <Icon name={icons.zap}/>
    <span>
      <strong>
        if breakage.is_real { "Something broke. " } else { "This break rests on a guess. " }
      </strong>
      <Words sentence={contradiction(side, breakage.deduction, breakage.left)}/>
      match game.advice {
        some(:cite(_)) => " Cite the clues that led here."
        some(
          :too_many(count, handful)
        ) => " {count} clues led here, and a handful is {handful}. Not all of them are needed."
        none => {}
      }
    </span>
  </p>
  <Leads
    needs={breakage.needs}
    clue={if breakage.is_real { breakage.deduction.cites() } else { none }}
    game={game}
    on.choose={ask(game, :mark(value))}
  />
}
