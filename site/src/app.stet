import icons { Icon }
import site
import worker
import widgets/toasts
import ./books { Book, Number, book_of, clues_of }
import ./contents { Contents }
import ./desk { Desk }
import ./exercises { Seed, exercise_clues }
import ./help { Help }
import ./place { Place }
import ./progress
import ./puzzle { Puzzle }

const config = site.Config { wasm: ["site/src/exercises"] }

var shows_contents = false
var shows_help = false

view Page(proposition: Text = "", book: Text = "", exercise: Text = "") at "/" {
  // This is chosen once, so that a win doesn't sweep its own proof away.
  var opening = Place.proposition(progress.honors.first_unproved())
  live place = if proposition == "" and exercise == "" {
    some(@opening)
  } else {
    Place.from_query(proposition, book, exercise)
  }

  <div class="page">
    <Masthead/>
    match @place {
      some(:proposition(number)) => <Proposition key={number} number={number}/>
      some(:exercise(its_book, seed)) => <Exercise
        key={(its_book, seed)}
        book={its_book}
        seed={seed}
      />
      none => <Missing/>
    }
    if @shows_contents {
      <Contents current={@place} on.close={@shows_contents = false}/>
    }
    if @shows_help { <Help on.close={@shows_help = false}/> }
    <toasts.ToastList/>
  </div>
}

view Masthead() {
  <header class="masthead">
    <h1>"Prove It " <em>"Impossible"</em></h1>
    <button class="ghost" aria-label="How to play" on.click={@shows_help = true}>
      <Icon name={icons.circle_help}/><span class="wide-only">"How to play"</span>
    </button>
    <button class="ghost" aria-label="Contents" on.click={@shows_contents = true}>
      <Icon name={icons.book_open}/><span class="wide-only">"Contents"</span>
    </button>
  </header>
}

view Proposition(number: Number) {
  live puzzle = Puzzle.of(book_of(number).recipe().side, clues_of(number))
    else panic("every proposition is a puzzle")

  <Desk puzzle={@puzzle} place={:proposition(number)}/>
}

view Exercise(book: Book, seed: Seed) {
  var puzzle: Puzzle? = none

  // Composing can take a second or two, so it's only done on this thread if no worker will start.
  task compose {
    (wanted, number) = (book, seed)
    clues =
      (await worker.run(() => exercise_clues(wanted, number))) else exercise_clues(wanted, number)
    @puzzle = Puzzle.of(wanted.recipe().side, clues) else panic("every exercise is a puzzle")
  }

  if @puzzle is some(puzzle) {
    <Desk puzzle={puzzle} place={:exercise(book, seed)}/>
  } else {
    <main class="interlude" aria-busy="true">
      <title>"Prove It Impossible"</title>
      <span class="spinner"></span>
      <p role="status">"Planting a flaw…"</p>
    </main>
  }
}

view Missing() {
  <main class="interlude">
    <title>"Prove It Impossible"</title>
    <h2>"There's no such puzzle."</h2>
    <button class="primary" on.click={@shows_contents = true}>"See what there is"</button>
  </main>
}
