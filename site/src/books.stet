// The four books, and the propositions in them. `compose` made these from the books' recipes,
// though the first three have a clue fewer. They're written out so that they open at once, and so
// that a change to the composer can't alter a puzzle that someone has begun.
import ./clue { Clue, parse_clues }
import ./compose { Recipe, Span }

pub table Book | numeral: Str | title: Str {
  first        | "I"          | "Small Absurdities"
  second       | "II"         | "Longer Threads"
  third        | "III"        | "A Wider Field"
  fourth       | "IV"         | "Deep Faults"
}

pub fn Book.recipe(self) -> Recipe {
  match self {
    :first => Recipe { side: 4, clues: 8, core: Span(3, 3), steps: Span(3, 6) }
    :second => Recipe { side: 4, clues: 11, core: Span(4, 5), steps: Span(7, 10) }
    :third => Recipe { side: 5, clues: 12, core: Span(4, 5), steps: Span(7, 11) }
    :fourth => Recipe { side: 5, clues: 15, core: Span(6, 7), steps: Span(11, 16) }
  }
}

pub const propositions_in_a_book = 6
pub const proposition_count = 24

// Propositions are numbered straight through the books.
pub type Number = Int where 1 <= it <= proposition_count

pub fn book_of(number: Number) -> Book { Book.all[(number - 1) / propositions_in_a_book] }

pub fn Book.numbers(self) -> List<Number> {
  List.filled_by(propositions_in_a_book, i => Int(self) * propositions_in_a_book + i + 1)
}

pub fn clues_of(number: Number) -> List<Clue> {
  parse_clues(propositions.split(';').list()[number - 1]) else panic("a proposition is misspelled")
}

// A number that's given a new puzzle goes into a new edition, which starts with nothing saved.
pub table edition_of(number: Number) -> Int {
  22..=24 => 2
  else    => 1
}

const propositions = """
  B1+B2=3, B3+A4+B4=9, C4+D4=5, A1<A2, C1<D1, A2<B2, B4<B3;
  A2+A3=4, B2+C2=6, B4+C4=4, C2<C1, B2<B3, C4<C3, C4<D4;
  A1+A2+A3=9, B1+C1=5, B3+B4=5, C3+D3=7, B2<B1, C2<C3, A3<B3;
  A1+B1=7, D1+D2+D3=9, A4+B4=5, C2<C1, D1<D2, A3<A2, B3<C3, D4<D3;
  C1+C2=4, A2+B2+A3=7, A4+B4=7, A2<B2, A3<A4, C3<D3, B4<A4, D4<C4;
  A2+B2=4, B3+B4=3, D3+C4+D4=9, C2<C1, D1<D2, C2<D2, A4<B4, D4<C4;

  A1+A2=4, C1+D1=5, C2+D2=5, C3+D3=5, A1<B1, A1<A2, C1<B1, B3<A3, A3<A4, D3<C3, C4<C3;
  A1+A2=3, C1+C2=7, D1+D2=3, A3+B3=5, C3+D3+D4=9, A2<A1, B1<B2, C3<C2, D2<D3, A3<A4, B4<A4;
  C1+D1=5, A2+A3+A4=6, B2+C2+C3=9, C4+D4=7, B1<A1, A2<A1, B1<B2, D1<C1, C2<C1, C2<B2, D3<C3;
  B1+C1+D1=8, B2+C2=6, D2+D3+D4=6, B3+B4=5, B1<B2, A2<B2, B3<B2, C2<C3, B3<A3, B4<B3, D3<D4;
  C1+D1=5, B2+C2=6, D2+D3=5, A3+A4=6, B3+C3=4, D2<D1, B3<A3, B3<C3, B3<B4, C4<C3, A4<B4;
  B1+B2+B3=7, D1+D2=5, C3+D3=5, B4+C4=4, B2<B1, D1<C1, B2<A2, B2<C2, B2<B3, D2<C2, C4<B4;

  E2+E3=9, A3+B3=4, B4+C4=8, D4+E4+E5=5, A5+B5+C5=12, B1<C1, B1<B2, D1<E1, C2<B2, C3<B3, C3<D3,
    A4<B4;
  A1+B1=6, B2+B3=9, A3+A4=6, C3+C4=6, E3+E4=5, D4+D5+E5=10, E2<E1, B2<A2, B4<B3, E4<E3, E4<E5,
    A5<B5;
  A1+A2=5, B1+C1=6, D1+D2=5, A3+A4=5, C3+B4+C4=11, D4+E4=4, B1<B2, D1<C1, B3<B4, D3<C3, E4<E3,
    E4<E5;
  E1+E2=3, B2+C2=9, D3+D4+D5=8, E3+E4=7, A4+A5+B5=10, B4+C4=4, E1<D1, A2<B2, D2<C2, B3<A3,
    B4<B3, E4<D4;
  A1+B1=4, D1+E1=9, A2+B2=6, E3+E4=7, C5+D5=5, D1<E1, C2<D2, E2<D2, C3<B3, C4<D4, D5<C5, D5<E5;
  A1+B1+A2=11, D1+E1=8, C2+D2+E2=9, C4+C5=5, D5+E5=7, E1<D1, D2<D1, E2<E3, C4<B4, B5<B4, B5<A5,
    D5<C5;

  A1+A2=9, D2+E2=6, B3+C3=7, B4+C4=9, C5+D5=9, A2<A1, C1<D1, B2<C2, B2<B3, A3<B3, A4<A3, B3<B4,
    A4<B4, A4<A5, D4<D5;
  B2+A3+B3=10, D2+D3=7, C3+C4+C5=9, E3+E4=5, B4+B5=5, D4+D5=7, B2<B1, C1<C2, D1<D2, A2<B2,
    D2<C2, C3<C2, E2<E3, A4<A3, C3<C4;
  A1+B1=8, D2+E2=8, A3+B3=6, A4+A5=6, C4+D4=7, C1<D1, C1<C2, D1<E1, D1<D2, B2<B3, C2<C3, A3<A4,
    B4<C4, B4<B5, E5<E4;
  B1+B2=9, D1+D2=6, A2+A3=8, E2+E3=5, B3+B4=4, C5+D5=8, C1<B1, E2<E1, D3<D2, B4<B3, D3<C3,
    D3<E3, D3<D4, E3<E4, D4<E4;
  D1+E1=8, A2+A3=5, B2+B3=6, C2+C3+C4=12, A5+B5=9, C1<C2, D2<D1, A3<A2, D2<C2, D2<E2, D2<D3,
    B4<B3, E4<E3, B4<B5, C5<B5;
  A1+A2=7, C1+D1=5, B2+B3=7, C2+C3=9, A4+B4+A5=9, A2<A3, C2<C3, B3<C3, E3<D3, D4<D3, E3<E4,
    A5<A4, D4<E4, D4<D5, C5<D5
  """
