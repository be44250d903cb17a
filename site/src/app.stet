import icons { Icon }
import site
import widgets/toasts
import ./books { Number, book_of, clues_of }
import ./contents { Contents }
import ./desk { Desk }
import ./place { Place }
import ./progress
import ./puzzle { Puzzle }

const config = site.Config { base: "./" }

var shows_contents = false

view Page(proposition: Text = "") at "/" {
  // This is chosen once, so that a win doesn't sweep its own proof away.
  var opening = Place.proposition(progress.honors.first_unproved())
  live place = if proposition == "" { some(@opening) } else { Place.from_query(proposition) }

  <div class="page">
    <Masthead/>
    match @place {
      some(:proposition(number)) => <Proposition key={number} number={number}/>
      none => <Missing/>
    }
    if @shows_contents {
      <Contents current={@place} on.close={@shows_contents = false}/>
    }
    <toasts.ToastList/>
  </div>
}

view Masthead() {
  <header class="masthead">
    <h1>"Prove It " <em>"Impossible"</em></h1>
    <button class="ghost" on.click={@shows_contents = true}>
      <Icon name={icons.book_open}/>"Contents"
    </button>
  </header>
}

view Proposition(number: Number) {
  live puzzle = Puzzle.of(book_of(number).recipe().side, clues_of(number))
    else panic("every proposition is a puzzle")

  <Desk puzzle={@puzzle} place={:proposition(number)}/>
}

view Missing() {
  <main class="interlude">
    <title>"Prove It Impossible"</title>
    <h2>"There's no such puzzle."</h2>
    <button class="primary" on.click={@shows_contents = true}>"See what there is"</button>
  </main>
}
