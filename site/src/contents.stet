// The table of contents, with a small picture of each proposition.
import icons { Icon }
import router
import ./board { Figure }
import ./books { Book, Number, book_of, clues_of, proposition_count }
import ./exercises { last_seed }
import ./leaflet { Leaflet }
import ./place { Place }
import ./progress
import ./scene { bare }

pub view Contents(current: Place?, on.close) {
  fn open_exercise(book: Book) {
    router.push(Place.exercise(book, 1 + Random.below(last_seed)).address())
    on.close()
  }

  <Leaflet title="Contents" on.close={on.close()}>
    <Score/>
    for book in Book.all {
      recipe = book.recipe()
      <section>
        <h3>
          "Book {book.numeral}. {book.title}"
          <span class="aside">
            "{recipe.side} by {recipe.side}, {recipe.core.label()} clues to blame"
          </span>
        </h3>
        <ul>
          for number in book.numbers() {
            <li><Entry number={number} current={current} on.leave={on.close()}/></li>
          }
          <li>
            <button
              class="plain fresh"
              aria-label="A new exercise for Book {book.numeral}"
              on.click={open_exercise(book)}
            >
              <Icon name={icons.dices}/>"A new exercise"
            </button>
          </li>
        </ul>
      </section>
    }
  </Leaflet>
}

view Score() {
  earned = Book.all
    .flat_map(book => book.numbers())
    .filter_map(number => progress.honors.of(:proposition(number)))
  credits = earned.count(honor => honor == :extra_credit)

  <p class="score">"{earned.size} of {proposition_count} proved, {credits} with extra credit"</p>
}

view Entry(number: Number, current: Place?, on.leave) {
  place = Place.proposition(number)
  honor = progress.honors.of(place)
  standing = match honor {
    none => ""
    some(:proved) => ", proved"
    some(:extra_credit) => ", extra credit"
  }

  <a
    href={place.address()}
    aria-label="{place.title()}{standing}"
    aria-current={if current == place { "page" }}
    on.click={on.leave()}
  >
    <Figure
      scene={bare(book_of(number).recipe().side, clues_of(number), [])}
      label="Its grid"
      class="is-thumbnail"
    />
    <span>"{number}"</span>
    if honor is some(earned) {
      <i class.is-gold={earned == :extra_credit}>
        <Icon name={if earned == :extra_credit { icons.star } else { icons.check }}/>
      </i>
    }
  </a>
}
