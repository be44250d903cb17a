import random
import ./books { clues_of }
import ./helpers { barely_impossible, side_of }
import ./ledger_model { modeled }
import ./mark_helpers { marks_named, names_of, notes_of, random_marks }

// The guesses among these marks, in Proposition 1.
fn guessed(marks: Str) -> Text {
  names_of(Ledger(4, clues_of(1), notes_of(marks_named(marks))).guesses)
}

test "a guess follows once the missing step is supplied, in either order" {
  expect guessed("") == "" and guessed("B2-2") == "B2-2"
  expect guessed("B2-2 A2-1") == "" and guessed("A2-1 B2-2") == ""
}

test "marks can't vouch for each other, and a spare clue is as good as any" {
  expect guessed("C4-1 D4-4 C1-4") == "C4-1 D4-4"
}

test "a written digit follows without crossings, and what it takes from its lines counts" {
  expect guessed("B2=2 B1=1 D2-2") == "" and guessed("B1=1") == "B1=1"
  expect guessed("B1=2 B2=1") == "B1=2 B2=1"
}

test "a break doesn't make everything follow, nor stop what follows from fewer marks" {
  broken = "A2-1 B2-3 B2-4 C1-4"
  expect guessed("{broken} D3-1 D3-2 D3-3 D3-4") == "D3-1 D3-2 D3-3 D3-4"
  expect guessed("{broken} B2-1 B2-2") == ""
}

test "a crossing under a written digit counts, and can be a guess, whatever the digit is" {
  expect guessed("A2-1 A2=1 B2-2") == "A2=1" and guessed("B2-2 B2=2") == "B2-2"
}

test "a digit that's saved off the grid is a guess, and a crossing there is nothing" {
  expect guessed("E1=2 A1=5 E5-1 A2-5") == "A1=5 E1=2"
}

fn check_against_model(side: Side, given: [Clue], marks: [Mark]) {
  (ledger, model) = (Ledger(side, given, notes_of(marks)), modeled(side, given, marks))
  expect names_of(ledger.following) == names_of(model.marks.keys())
  expect names_of(ledger.guesses) == names_of(marks.filter(mark => not model.marks.has(mark)))
  for candidate, entry in ledger.entries { expect model.digits.get(candidate) == entry.steps }

  // Rubbing out the guesses makes no new ones.
  left = Ledger(side, given, without_guesses(side, given, notes_of(marks)))
  expect left.following == ledger.following and left.guesses == []
}

// A small grid breaks within a few marks, which is where the search has most to get wrong.
test "on a 3 by 3 grid, the marks that follow are the model's, in as few steps" (seed: u16) {
  set_time_limit(5m)
  var rng = random.new(seed)
  given = barely_impossible(3, seed)
  check_against_model(3, given, random_marks(edit rng, 3, given, 11))
}

test "in every proposition, the marks that follow are the model's, in as few steps" {
  set_time_limit(5m)
  number = each(1..=24)
  var rng = random.new(number)
  side = side_of(number)
  check_against_model(side, clues_of(number), random_marks(edit rng, side, clues_of(number), 11))
}
