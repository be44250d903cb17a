import ./helpers { candidates_of, cell, clues }

fn after(deduction: Deduction, rows: Str) -> Candidates? {
  follow(4, deduction, candidates_of(rows))
}

const blank = ". . . . / . . . . / . . . . / . . . ."

test "a sum can't use one digit twice in a line" {
  expect after(:clue(clues("A1 + B1 = 4")[0]), blank)
    == candidates_of("13 13 . . / . . . . / . . . . / . . . .")
}

test "a sum that turns a corner may repeat a digit at its ends" {
  expect after(:clue(clues("A1 + B1 + A2 = 4")[0]), blank)
    == candidates_of("2 1 . . / 1 . . . / . . . . / . . . .")
}

test "an inequality trims both of its cells, or breaks" {
  less = Deduction.clue(clues("A1 < B1")[0])
  expect after(less, "234 . . . / . . . . / . . . . / . . . .")
    == candidates_of("23 34 . . / . . . . / . . . . / . . . .")
  expect after(less, "34 123 . . / . . . . / . . . . / . . . .") is none
}

test "a sum reserves the digits that it can't do without" {
  expect after(:reserved(clues("A1 + B1 + C1 = 7")[0], :row(0)), blank)
    == candidates_of(". . . 3 / . . . . / . . . . / . . . .")
  expect after(:reserved(clues("A1 + B1 = 5")[0], :row(0)), blank) == candidates_of(blank)
}

test "a settled cell clears its row and its column" {
  expect after(:settled(cell("B2")), ". . . . / . 4 . . / . . . . / . . . .")
    == candidates_of(". 123 . . / 123 4 123 123 / . 123 . . / . 123 . .")
  expect after(:settled(cell("B2")), ". . . . / . - . . / . . . . / . . . .") is none
}

test "two cells with two digits between them use both up, and with one they break" {
  pair = Deduction.crowded([cell("A1"), cell("A3")], :column(0))
  expect after(pair, "12 . . . / . . . . / 12 . . . / . . . .")
    == candidates_of("12 . . . / 34 . . . / 12 . . . / 34 . . .")
  expect after(pair, "2 . . . / . . . . / 2 . . . / . . . .") is none
}

test "a digit goes in the only place that's left for it, and needs one" {
  expect after(:only_place(:row(0), 4), "12 123 . 23 / . . . . / . . . . / . . . .")
    == candidates_of("12 123 4 23 / . . . . / . . . . / . . . .")
  expect after(:only_place(:row(0), 4), "12 123 13 23 / . . . . / . . . . / . . . .") is none
  expect after(:only_place(:row(0), 4), blank) == candidates_of(blank)
}
