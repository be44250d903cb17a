// Opens the puzzle that the address names.
import router
import worker
import ./books { Book, Number, book_of, clues_of }
import ./desk { Desk }
import ./exercises { Seed, draft_exercise }
import ./frame { Frame, open_contents }
import ./place { Place }
import ./progress
import ./puzzle { Puzzle }
import ./verdict
import ./work

// The page reaches the judge only through the clues that some work cites. That it shows and records
// that verdict, and no other, is left to the tests.
claim never uses verdict.judge except [work.Work.verdict]

view Page(proposition: Text = "", book: Text = "", exercise: Text = "") at "/" {
  <Screen proposition={proposition} book={book} exercise={exercise}/>
}

// A host of plain files serves the page under its file's name too.
view Index(proposition: Text = "", book: Text = "", exercise: Text = "") at "/index.html" {
  <Screen proposition={proposition} book={book} exercise={exercise}/>
}

view Screen(proposition: Str, book: Str, exercise: Str) {
  live is_unnamed = proposition == "" and book == "" and exercise == ""
  live opening = Place.proposition(progress.honors.first_unproved())
  live place = if @is_unnamed {
    some(@opening)
  } else {
    Place.from_query(proposition, book, exercise)
  }

  // A puzzle that the page chose gets its address at once, so that a win or a reload doesn't
  // change it, and so that it can be shared.
  task name_opening {
    run while @is_unnamed

    router.replace(@opening.address())
  }

  match @place {
    some(:proposition(number)) => <Proposition key={number} number={number}/>
    some(:exercise(level, seed)) => <Exercise key={(level, seed)} book={level} seed={seed}/>
    none => <Missing/>
  }
}

view Proposition(number: Number) {
  live puzzle = Puzzle.of(book_of(number).recipe().side, clues_of(number))
    else panic("every proposition is a puzzle")

  <Desk puzzle={@puzzle} place={:proposition(number)}/>
}

view Exercise(book: Book, seed: Seed) {
  var puzzle: Puzzle? = none

  // Composing can take a second, so it's only done on this thread if no worker will start.
  task compose {
    (level, number) = (book, seed)
    composed = await worker.run(() => draft_exercise(level, number))
    draft = composed else draft_exercise(level, number)
    @puzzle = Puzzle.argued(level.recipe().side, draft.clues, draft.deductions)
      else panic("every exercise is a puzzle")
  }

  if @puzzle is some(puzzle) {
    <Desk puzzle={puzzle} place={:exercise(book, seed)}/>
  } else {
    <Frame place={Place.exercise(book, seed)}>
      <main class="interlude">
        <span class="spinner"></span>
        <p role="status">"Planting a flaw…"</p>
      </main>
    </Frame>
  }
}

view Missing() {
  <Frame place={none}>
    <main class="interlude">
      <h2>"There's no such puzzle."</h2>
      <button class="primary" on.click={open_contents()}>"See what there is"</button>
    </main>
  </Frame>
}
