import random { Rng }
import ./deduction { follow }
import ./grid { lines_of }
import ./helpers { candidates_of, cell, clue_about, clues }
import ./reader { Reader }
import ./scatter { random_grid }

// The words for a step on a 4 by 4 grid, of which only the top row has lost candidates.
fn said(deduction: Deduction, top_row: Str) -> Text {
  before = candidates_of("{top_row} / . . . . / . . . . / . . . .")
  narrate(4, Step { deduction, before, after: follow(4, deduction, before) }).plain()
}

fn by_clue(label: Str) -> Deduction { :clue(clues(label)[0]) }

test "a clue's step says what was known, and what follows" {
  expect said(by_clue("A1 + B1 = 7"), ". . . .") == "By A1 + B1 = 7, A1 and B1 are each 3 or 4."
  expect said(by_clue("A1 < B1"), ". . . .") == "By A1 < B1, A1 can't be 4, and B1 can't be 1."
  expect said(by_clue("A1 + B1 = 5"), "12 . . .")
    == "We know that A1 is 1 or 2. So by A1 + B1 = 5, B1 is 3 or 4."
}

test "the basic rules' steps name their lines" {
  expect said(:settled(cell("C1")), ". . 2 .")
    == "As C1 is 2, no other cell in row 1 or column C is 2."
  expect said(:crowded([cell("A1"), cell("C1")], :row(0)), "13 . 13 .")
    == "Between them, A1 and C1 use up 1 and 3. So no other cell in row 1 is 1 or 3."
  expect said(:only_place(:row(0), 4), "12 . 123 23")
    == "The only place left for a 4 in row 1 is B1."
  expect said(:reserved(clues("A1 + B1 + C1 = 7")[0], :row(0)), ". . . .")
    == "Every way to make A1 + B1 + C1 = 7 puts 1, 2 and 4 in row 1. So no other cell there is 1, 2 or 4."
}

test "each kind of contradiction is spelled out" {
  expect said(by_clue("A1 < B1"), "34 12 . .")
    == "Now A1 is 3 or 4, and B1 is 1 or 2, so there's no way to make A1 < B1."
  expect said(by_clue("A1 + B1 = 4"), "24 . . .")
    == "Now A1 is 2 or 4, so there's no way to make A1 + B1 = 4 without a repeat."
  expect said(by_clue("A1 + B1 = 9"), ". . . .") == "There's no way to make A1 + B1 = 9."
  expect said(by_clue("A1 < B1"), "- . . .")
    == "Now nothing is left for A1, so there's no way to make A1 < B1."
  expect said(:settled(cell("B1")), ". - . .") == "Now no digit is left for B1."
  expect said(:crowded([cell("A1"), cell("D1")], :row(0)), "2 . . 2")
    == "Now A1 and D1 are each 2, so row 1 has to repeat a digit."
  expect said(:only_place(:row(0), 4), "12 1 123 23")
    == "Now row 1 needs a 4, and has no place left for one."
}

test "on a 5 by 5 grid, three crowded cells are all named, and so is every digit that's left" {
  rest = "/ . . . . . / . . . . . / . . . . . / . . . . ."
  before = candidates_of("12 23 . 13 . {rest}")
  words = [
    Deduction.crowded([cell("A1"), cell("B1"), cell("D1")], :row(0)),
    by_clue("B1 < C1"),
  ].map(
    deduction => narrate(5, Step { deduction, before, after: follow(5, deduction, before) }).plain()
  )
  expect words == [
    "Between them, A1, B1 and D1 use up 1, 2 and 3. So no other cell in row 1 is 1, 2 or 3.",
    "We know that B1 is 2 or 3. So by B1 < C1, C1 is 3, 4 or 5.",
  ]
}

test "from any candidates, a step's words are true, and tell a reader all that it found" (
  seed: u16,
) {
  var rng = random.new(seed)
  side = each(3, 4, 5)
  for _ in 0..20 { _ = check_step_words(side, random_step(edit rng, side)) }
}

test "the tests' random steps reach every kind of deduction and of contradiction" {
  var rng = random.new(1), kinds = Set<(Text, Int, Bool)>()
  for _ in 0..4000 {
    step = random_step(edit rng, 5)
    if check_step_words(5, step) {
      kinds.add((kind_of(step.deduction), step.deduction.cells().size, step.after is none))
    }
  }

  // Three of the five kinds come with two cells or with three, and each kind can break.
  expect kinds.size == 16
}

// Returns false for a step that does no work, which is never shown.
fn check_step_words(side: Side, step: Step) -> Bool {
  if step.after == some(step.before) { return false }
  var reader = Reader(side)
  for it in cells_of(side) {
    reader.left[it] = step.before.digits(it).map(digit => Int(digit))
  }

  reader.read(narrate(side, step).plain())
  expect reader.is_convinced == (step.after is none)
  expect reader.used.join(", ") == (step.deduction.cites()?.label() else "")
  if step.after is some(after) {
    for it in cells_of(side) {
      expect reader.left[it] == after.digits(it).map(digit => Int(digit))
    }
  }

  true
}

fn kind_of(deduction: Deduction) -> Text {
  match deduction {
    :clue(_) => "clue"
    :reserved(..) => "reserved"
    :settled(_) => "settled"
    :crowded(..) => "crowded"
    :only_place(..) => "only place"
  }
}

fn random_step(edit rng: Rng, side: Side) -> Step {
  var before = Candidates.everything(side)
  for digit in 1..=side {
    chance = rng.below(10)
    for it in cells_of(side) {
      if rng.below(10) < chance { before.strike(it, digit) }
    }
  }

  line = rng.sample(lines_of(side), 1)[0]
  clue = clue_about(edit rng, side, random_grid(edit rng, side))
  deduction: Deduction = match rng.below(5) {
    0 => :clue(clue)
    1 => :reserved(clue, lines_of(side).max_by(it => clue.cells().count(c => it.has(c))) else line)
    2 => :settled(rng.sample(cells_of(side), 1)[0])
    3 => :crowded(rng.sample(line.cells(side), 2 + rng.below(2)).sorted(), line)
    else => :only_place(line, 1 + rng.below(side))
  }

  Step { deduction, before, after: follow(side, deduction, before) }
}
