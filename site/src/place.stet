// A place is where a puzzle is found: its address, its title and what comes after it.
import ./books { Book, Number, book_of, proposition_count }

pub type Place = proposition(Number)

pub fn Place.book(self) -> Book {
  match self {
    :proposition(number) => book_of(number)
  }
}

pub fn Place.title(self) -> Text {
  match self {
    :proposition(number) => "Proposition {number}"
  }
}

pub fn Place.source(self) -> Text { "Book {@book().numeral} · {@book().title}" }

// What the puzzle's work and honor are saved under.
pub fn Place.key(self) -> Text {
  match self {
    :proposition(number) => "proposition-{number}"
  }
}

// It's all in the query, so that any host of plain files can serve it.
pub fn Place.address(self) -> Href {
  match self {
    :proposition(number) => "?proposition={number}"
  }
}

pub fn Place.from_query(proposition: Str) -> Place? {
  :proposition(try Number.of(try proposition.to_int()))
}

pub fn Place.next(self) -> Place {
  match self {
    :proposition(number) => :proposition(number % proposition_count + 1)
  }
}
