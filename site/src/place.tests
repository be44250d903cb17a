expect Place.from_query("24", "", "") == :proposition(24)
expect Place.from_query("", "III", "77") == :exercise(:third, 77)
expect Place.from_query("", "V", "77") is none
expect Place.from_query("", "I", each("", "0", "1000000")) is none

expect Place.proposition(6).next() == :proposition(7)
expect Place.proposition(24).next() == :exercise(:fourth, 1)
expect Place.exercise(:second, 999_999).next() == :exercise(:second, 1)

test "no two puzzles are saved under one key" (a: Place, b: Place) {
  expect (a.key() == b.key()) == (a == b)
}
