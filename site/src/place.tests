expect Place.from_query("24", "", "") == :proposition(24)
expect Place.from_query("", "III", "77") == :exercise(:third, 77)
expect Place.from_query("", "V", "77") is none
expect Place.from_query("", "I", each("", "0", "1000000")) is none

expect Place.proposition(6).next() == :proposition(7)
expect Place.proposition(24).next() == :exercise(:fourth, 1)
expect Place.exercise(:second, 999_999).next() == :exercise(:second, 1)

test "no two puzzles are saved under one key" (a: Place, b: Place) {
  expect (a.key() == b.key()) == (a == b)
}

test "a key gives back an exercise's number, in its own book alone" (place: Place, book: Book) {
  expected: Seed? = if place is :exercise(own, seed) and own == book { seed } else { none }
  expect seed_in(place.key(), book) == expected
}

// Storage keeps the copies that it sets aside under keys like the first two.
expect seed_in(
  "exercise-I-{each("7.unread", "7.replaced", "07", "+7", "0", "1000000", "")}",
  :first,
) is none

test "an address leads back to its own puzzle" (place: Place) {
  var query = Map<Text, Text>()
  for pair in "{place.address()}".trim_prefix("?").split('&') {
    (name, value) = pair.cut('=')
    query[name] = value else ""
  }

  [number, book, seed] = ["proposition", "book", "exercise"].map(it => copy query.get(it) else "")
    else panic("there are three")
  expect Place.from_query(number, book, seed) == place
}

// If this fails, the work and the honors that people have saved would be lost.
test "each puzzle keeps its key" {
  for number in 1..=21 {
    expect Place.proposition(number).key() == "proposition-{number}"
  }

  for number in 22..=24 {
    expect Place.proposition(number).key() == "proposition-{number}-edition-2"
  }

  expect Place.exercise(:fourth, 77).key() == "exercise-IV-77"
}
