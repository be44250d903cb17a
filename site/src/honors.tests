test "the first proposition that's unproved is found in any book, and after the last comes 1" {
  var honors = Honors {}
  for number in 1..=24 {
    expect honors.first_unproved() == number
    honors.record(Place.proposition(number).key(), :loose(0))
  }

  expect honors.first_unproved() == 1
}
