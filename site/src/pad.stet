// The pencil's buttons.
import icons { Icon }
import ./asking { ask_about_chosen_cell }
import ./grid { Side, cell_name }
import ./keys { crossing_key }
import ./notes { Notes }
import ./remark { Remark }
import ./session { session }
import ./why { Reasons }

pub view Pad(side: Side, game: session) {
  <section class="pad">
    <h3>
      "Pencil in what follows"
      <span class="aside">
        if game.cursor is some(cell) { "in {cell_name(cell)}" } else { "Choose a cell to begin" }
      </span>
    </h3>
    <div class="keys" style.--side={side}>
      <span>"It is"</span>
      for digit in 1..=side {
        <button
          aria-label="Write {digit}"
          aria-pressed={game.cursor is some(cell) and game.notes.written.get(cell) == digit}
          disabled={game.cursor is none}
          on.click={game.run(:write(digit))}
        >
          "{digit}"
        </button>
      }
      <span>"It isn't"</span>
      for digit in 1..=side {
        <button
          class="crossing"
          aria-label="Cross out {digit}"
          aria-pressed={game.cursor is some(cell) and game.notes.is_crossed(cell, digit)}
          disabled={game.cursor is none}
          on.click={game.run(:cross(digit))}
        >
          <s>"{digit}"</s>
          <small>{crossing_key(digit)}</small>
        </button>
      }
    </div>
    <Tools game={game}/>
    <Guesses game={game}/>
    <Remark side={side} game={game}/>
    if game.trail.last() is some(subject) { <Reasons subject={subject} game={game}/> }
  </section>
}

view Tools(game: session) {
  <div class="tools">
    <button class="ghost small" disabled={not game.can_undo} on.click={game.run(:undo)}>
      <Icon name={icons.undo_2}/>"Undo"
    </button>
    <button class="ghost small" disabled={not game.can_redo} on.click={game.run(:redo)}>
      <Icon name={icons.redo_2}/>"Redo"
    </button>
    <button class="ghost small" disabled={game.notes == Notes {}} on.click={game.erase_all()}>
      <Icon name={icons.eraser}/>"Erase all"
    </button>
    <button class="ghost small last" disabled={not game.has_hint} on.click={game.take_hint()}>
      <Icon name={icons.lightbulb}/>"Hint"
    </button>
  </div>
}

view Guesses(game: session) {
  count = game.ledger.guesses.size

  <div class="tools">
    <button
      class="ghost small"
      disabled={game.cursor is none}
      on.click={ask_about_chosen_cell(game)}
    >
      <Icon name={icons.message_circle_question}/>"Why?"
    </button>
    <span class="guess-count" class.has-some={count > 0} role="status">
      if count == 0 { "No guesses" } else { {count.with_noun("guess", "guesses")} }
    </span>
    <button class="ghost small" disabled={count == 0} on.click={game.rub_out_guesses()}>
      <Icon name={icons.circle_dashed}/>"Rub out guesses"
    </button>
  </div>
}
