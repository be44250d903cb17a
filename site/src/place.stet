// A place is where a puzzle is found: its address, its title and what comes after it.
import ./books { Book, Number, book_of, edition_of, proposition_count }
import ./exercises { Seed, last_seed }

pub type Place = proposition(Number) | exercise(Book, Seed)

pub fn Place.book(self) -> Book {
  match self {
    :proposition(number) => book_of(number)
    :exercise(book, _) => book
  }
}

pub fn Place.title(self) -> Text {
  match self {
    :proposition(number) => "Proposition {number}"
    :exercise(_, seed) => "Exercise {seed}"
  }
}

pub fn Place.source(self) -> Text { "Book {@book().numeral} · {@book().title}" }

// What the puzzle's work and honor are saved under.
pub fn Place.key(self) -> Text {
  match self {
    :proposition(number) if edition_of(number) == 1 => "proposition-{number}"
    :proposition(number) => "proposition-{number}-edition-{edition_of(number)}"
    :exercise(book, seed) => "exercise-{book.numeral}-{seed}"
  }
}

// The number of the book's exercise that has this key, if one does.
pub fn seed_in(key: Str, book: Book) -> Seed? {
  claim every seed: Seed {
    (result == seed) == (Place.exercise(book, seed).key() == key)
  }

  digits = try key.strip_prefix("exercise-{book.numeral}-")
  number = try digits.to_int()
  if "{number}" == digits { Seed.of(number) } else { none }
}

// It's all in the query, so that any host of plain files can serve it.
pub fn Place.address(self) -> Href {
  match self {
    :proposition(number) => "?proposition={number}"
    :exercise(book, seed) => "?book={book.numeral}&exercise={seed}"
  }
}

pub fn Place.from_query(proposition: Str, book: Str, exercise: Str) -> Place? {
  if proposition != "" { return :proposition(try Number.of(try proposition.to_int())) }
  :exercise(try Book.all.first_where(it => it.numeral == book), try Seed.of(try exercise.to_int()))
}

// After the last proposition come the last book's exercises.
pub fn Place.next(self) -> Place {
  match self {
    :proposition(number) if number < proposition_count => :proposition(number + 1)
    :proposition(_) => :exercise(@book(), 1)
    :exercise(book, seed) => :exercise(book, seed % last_seed + 1)
  }
}
