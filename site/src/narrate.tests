import ./helpers { cell, clues, marks_of }
import ./reason { follow }

// The words for a step on a 4 by 4 grid, of which only the top row has been marked.
fn said(reason: Reason, top_row: Str) -> Text {
  before = marks_of("{top_row} / . . . . / . . . . / . . . .")
  narrate(4, Step { reason, before, after: follow(4, reason, before) }).plain()
}

fn by_clue(label: Str) -> Reason { :clue(clues(label)[0]) }

test "a clue's step says what was known, and what follows" {
  expect said(by_clue("A1 + B1 = 7"), ". . . .") == "By A1 + B1 = 7, A1 and B1 are each 3 or 4."
  expect said(by_clue("A1 < B1"), ". . . .") == "By A1 < B1, A1 can't be 4, and B1 can't be 1."
  expect said(by_clue("A1 + B1 = 5"), "12 . . .")
    == "We know that A1 is 1 or 2. So by A1 + B1 = 5, B1 is 3 or 4."
}

test "the basic rules' steps name their lines" {
  expect said(:settled(cell("C1")), ". . 2 .")
    == "As C1 is 2, no other cell in row 1 or column C is 2."
  expect said(:crowded([cell("A1"), cell("C1")], :row(0)), "13 . 13 .")
    == "Between them, A1 and C1 use up 1 and 3. So no other cell in row 1 is 1 or 3."
  expect said(:only_place(:row(0), 4), "12 . 123 23")
    == "The only place left for a 4 in row 1 is B1."
  expect said(:reserved(clues("A1 + B1 + C1 = 7")[0], :row(0)), ". . . .")
    == "Every way to make A1 + B1 + C1 = 7 puts 1, 2 and 4 in row 1. So no other cell there is 1, 2 or 4."
}

test "each kind of contradiction is spelled out" {
  expect said(by_clue("A1 < B1"), "34 12 . .")
    == "Now A1 is 3 or 4, and B1 is 1 or 2, so there's no way to make A1 < B1."
  expect said(by_clue("A1 + B1 = 4"), "24 . . .")
    == "Now A1 is 2 or 4, so there's no way to make A1 + B1 = 4 without a repeat."
  expect said(by_clue("A1 + B1 = 9"), ". . . .") == "There's no way to make A1 + B1 = 9."
  expect said(by_clue("A1 < B1"), "- . . .")
    == "Now nothing is left for A1, so there's no way to make A1 < B1."
  expect said(:settled(cell("B1")), ". - . .") == "Now no digit is left for B1."
  expect said(:crowded([cell("A1"), cell("D1")], :row(0)), "2 . . 2")
    == "Now A1 and D1 are each 2, so row 1 has to repeat a digit."
  expect said(:only_place(:row(0), 4), "12 1 123 23")
    == "Now row 1 needs a 4, and has no place left for one."
}
