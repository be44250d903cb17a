// The table of contents, with a small picture of each proposition, and the player's own exercises.
import icons { Icon }
import router
import storage
import ./board { Figure }
import ./books { Book, clues_of, proposition_count }
import ./exercises { Seed, last_seed }
import ./leaflet { Leaflet }
import ./listing { listed_exercises }
import ./place { Place }
import ./progress
import ./scene { bare }

pub view Contents(current: Place?, on.close) {
  var works = progress.read_works()
  live other_tabs = storage.watch(progress.work_prefix, on.outside_change: catch_up())

  task refresh_honors { progress.refresh_honors() }

  fn catch_up() { @works = progress.read_works() }

  fn open_exercise(book: Book) {
    router.push(Place.exercise(book, 1 + Random.below(last_seed)).address())
    on.close()
  }

  <Leaflet title="Contents" on.close={on.close()}>
    <Score/>
    for book in Book.all {
      recipe = book.recipe()
      <section>
        <h3>
          "Book {book.numeral}. {book.title}"
          <span class="aside">
            "{recipe.side} by {recipe.side}, {recipe.core.label()} clues to blame"
          </span>
        </h3>
        <ul>
          for number in book.numbers() {
            <li>
              <Entry place={:proposition(number)} current={current} on.leave={on.close()}>
                <Figure
                  scene={bare(recipe.side, clues_of(number), [])}
                  label="Its grid"
                  class="is-thumbnail"
                />
                <span>"{number}"</span>
              </Entry>
            </li>
          }
          <li>
            <button
              class="plain fresh"
              aria-label="A new exercise for Book {book.numeral}"
              on.click={open_exercise(book)}
            >
              <Icon name={icons.dices}/>"A new exercise"
            </button>
          </li>
        </ul>
        <Exercises
          book={book}
          seeds={listed_exercises(book, progress.honors, @works)}
          current={current}
          on.leave={on.close()}
        />
      </section>
    }
  </Leaflet>
}

view Score() {
  earned = Book.all
    .flat_map(book => book.numbers())
    .filter_map(number => progress.honors.of(:proposition(number)))
  credits = earned.count(honor => honor == :extra_credit)

  <p class="score">"{earned.size} of {proposition_count} proved, {credits} with extra credit"</p>
}

view Exercises(book: Book, seeds: [Seed], current: Place?, on.leave) {
  if seeds.is_empty() { return }

  <h4 class="aside">"Your exercises"</h4>
  <ul class="exercises" aria-label="Your exercises in Book {book.numeral}">
    for seed in seeds {
      <li>
        <Entry place={:exercise(book, seed)} current={current} on.leave={on.leave()}>
          "{seed}"
        </Entry>
      </li>
    }
  </ul>
}

// A link to a puzzle, with the sign of its honor.
view Entry(place: Place, current: Place?, children: view(), on.leave) {
  honor = progress.honors.of(place)
  standing = match honor {
    none => ""
    some(:proved) => ", proved"
    some(:extra_credit) => ", extra credit"
  }

  <a
    href={place.address()}
    aria-label="{place.title()}{standing}"
    aria-current={if current == place { "page" }}
    on.click={on.leave()}
  >
    children()
    if honor is some(earned) {
      <i class.is-gold={earned == :extra_credit}>
        <Icon name={if earned == :extra_credit { icons.star } else { icons.check }}/>
      </i>
    }
  </a>
}
