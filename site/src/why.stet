// The answer to "Why?", from which a player goes on to each mark that it lists, and comes back.
import icons { Icon }
import ./account { Account, Subject }
import ./asking { go_back, go_on, stop_asking }
import ./clue { Clue }
import ./grid { cell_name }
import ./notes { Mark }
import ./session { session }
import ./words { Words }

pub view Reasons(subject: Subject, game: session) {
  title = match subject {
    :cell(cell) => "What's gone from {cell_name(cell)}"
    :mark(mark) => "Why {mark.label()}"
  }

  // Each subject gets an element of its own, so that a screen reader hears the focus come to it.
  <section key={subject} id="reasons" class="reasons" tabindex="-1" aria-label={title}>
    <header>
      <h4>{title}</h4>
      if subject is :mark(_) {
        <button class="ghost small" on.click={go_back(game)}>
          <Icon name={icons.arrow_left}/>"Back"
        </button>
      }
      <button
        class="ghost small icon"
        aria-label="Put the reasons away"
        on.click={stop_asking(game)}
      >
        <Icon name={icons.x}/>
      </button>
    </header>
    if game.accounts.is_empty() { <p>"Nothing yet."</p> }
    for account in game.accounts { <Answer account={account} game={game}/> }
  </section>
}

view Answer(account: Account, game: session) {
  <div class="answer">
    <p>
      <strong>"Not {account.candidate.digit}. "</strong>
      <Words sentence={account.sentence(game.ledger.side)}/>
    </p>
    <Leads
      needs={account.needs()}
      clue={account.cites()}
      game={game}
      on.choose={go_on(game, value)}
    />
  </div>
}

// The marks that something needs, each of which leads to its own reason, and the clue that it uses.
pub view Leads(needs: [Mark], clue: Clue?, game: session, on.choose: Mark) {
  guesses = game.ledger.guesses
  in_order = needs.sorted_by(it => (not guesses.has(it), it.cell(), it.digit()))

  <div class="leads">
    if not needs.is_empty() { <span>"It needs"</span> }
    for mark in in_order key mark {
      is_guess = guesses.has(mark)
      <button
        class="small need"
        class.is-guess={is_guess}
        data-mark={mark.label()}
        on.click={on.choose(mark)}
      >
        "{mark.label()}{if is_guess { " (a guess)" } else { "" }}"
      </button>
    }
    if clue is some(used) {
      is_cited = game.cited.has(used)
      <button class="small cite" class.is-cited={is_cited} on.click={game.toggle(used)}>
        "{if is_cited { "Drop" } else { "Cite" }} {used.label()}"
      </button>
    }
  </div>
}
