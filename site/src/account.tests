import random
import ./books { clues_of }
import ./deduction { follow }
import ./grid { are_in_line, cells_of }
import ./helpers { barely_impossible, cell, side_of }
import ./ledger_model { board_of, modeled }
import ./mark_helpers { marks_named, names_of, notes_of, random_marks }
import ./reader { Reader }

// What's said of a cell in Proposition 1, with the marks that each answer lists.
fn why(marks: Str, name: Str) -> List<Text> {
  accounts_of(Ledger(4, clues_of(1), notes_of(marks_named(marks))), :cell(cell(name)))
    .map(it => "{it.candidate.digit}: {it.sentence(4).plain()} [{names_of(it.needs())}]")
}

const guess = "That's a guess. No one step gets there from the marks that follow. []"

test "a crossing is put down to a deduction and the marks that it needs, or else is a guess" {
  expect why("", "B2") == [] and why("B2-2", "B2") == ["2: {guess}"]
  expect why("B2-2 A2-1 A2-4", "B2")
    == ["2: We know that A2 can't be 1. So by A2 < B2, B2 can't be 2. [A2-1]"]
  expect why("B2-2 A2-1", "A2") == ["1: By A1 < A2, A2 can't be 1. []"]
}

test "a written digit has an answer for each other digit, which shows what a guess lacks" {
  expect why("B2=2", "B2") == [
    "1: By A2 < B2, B2 can't be 1. []",
    "3: By B1 + B2 = 3, B2 can't be 3. []",
    "4: By B1 + B2 = 3, B2 can't be 4. []",
  ]
  expect why("B1=1", "B1")[..2] == ["2: {guess}", "3: By B1 + B2 = 3, B1 can't be 3. []"]
}

test "a digit that's written in the row or the column is named, and one that follows comes first" {
  expect why("B2=2 B1=1 A3=2 D3=4", "B3") == [
    "1: A 1 is written in B1, in the same column. [B1=1]",
    "2: A 2 is written in B2, in the same column. [B2=2]",
    "4: A 4 is written in D3, in the same row. [D3=4]",
  ]
}

test "a crossing takes the shorter way back, past a written digit" {
  expect why("B2=2 B1=1 B3-1 B3-2", "B3") == [
    "1: By B3 + A4 + B4 = 9, B3 can't be 1. []",
    "2: Every way to make B1 + B2 = 3 puts 2 in column B. So no other cell there is 2. []",
  ]
  expect why("B2=2 D2-2", "D2") == ["2: A 2 is written in B2, in the same row. [B2=2]"]
}

fn rules_out(side: Side, reason: Reason, marks: [Mark]) -> Bool {
  follow(side, reason.deduction, board_of(side, marks)) is some(after)
    and not after.allows(reason.candidate.cell, reason.candidate.digit)
}

// A reader who knows only the listed marks has to agree that the digit is gone.
fn check_account_words(side: Side, account: Account) {
  (candidate, words) = (account.candidate, account.sentence(side).plain())
  if words.contains(" is written in ") {
    [:written(taker)] = account.needs() else panic("it lists the written digit alone")
    expect taker.digit == candidate.digit and are_in_line(taker.cell, candidate.cell)
    expect words.starts_with("A {candidate.digit} is written in {cell_name(taker.cell)}, ")
    return
  }

  var reader = Reader(side)
  board = board_of(side, account.needs())
  for it in cells_of(side) { reader.left[it] = board.digits(it).map(digit => Int(digit)) }
  expect reader.left[candidate.cell].has(candidate.digit)
  reader.read(words)
  expect not reader.left[candidate.cell].has(candidate.digit) and not reader.is_convinced
  if account.reason?.deduction is some(:clue(clue)) {
    expect words.ends_with(
      " {clue.label()}, {cell_name(candidate.cell)} can't be {candidate.digit}."
    )
  }

  expect reader.used.join(", ") == (account.cites()?.label() else "")
}

// Checks the answers for a mark and for all that they list, and returns the longest way back.
fn check_way_back(ledger: Ledger, mark: Mark, edit seen: Map<Mark, Int>) -> Int {
  max_depth 200

  if seen.get(mark) is some(steps) { return steps }
  var longest = 0
  for account in accounts_of(ledger, :mark(mark)) {
    reason = account.reason else panic("a mark that follows has a reason")
    check_account_words(ledger.side, account)
    for need in reason.needs {
      expect ledger.following.has(need)
      expect not rules_out(ledger.side, reason, reason.needs.filter(it => it != need))
      longest = max(longest, 1 + check_way_back(ledger, need, edit seen))
    }
  }

  seen[mark] = longest
  longest
}

fn check_accounts(side: Side, clues: [Clue], marks: [Mark]) -> Map<Mark, Int> {
  (ledger, board) = (Ledger(side, clues, notes_of(marks)), board_of(side, marks))
  for it in cells_of(side) {
    accounts = accounts_of(ledger, :cell(it))
    expect accounts.map(account => account.candidate)
      == List
        .filled_by(side, i => Candidate { cell: it, digit: i + 1 })
        .filter(candidate => not board.allows(it, candidate.digit))
    for account in accounts {
      if account.reason is not none { check_account_words(side, account) }
    }
  }

  for mark in ledger.guesses {
    expect accounts_of(ledger, :mark(mark)).any(account => account.reason is none)
  }

  var seen = Map<Mark, Int>()
  for mark in ledger.following { _ = check_way_back(ledger, mark, edit seen) }
  seen
}

test "on a 3 by 3 grid, each way back is true, and as short as the model's" (seed: u16) {
  set_time_limit(120s)
  var rng = random.new(seed)
  clues = barely_impossible(3, seed)
  marks = random_marks(edit rng, 3, clues, 10)
  expect check_accounts(3, clues, marks) == modeled(3, clues, marks).marks
}

test "in every proposition, a crowded grid's digits are all accounted for, truly" {
  set_time_limit(120s)
  number = each(1..=24)
  var rng = random.new(number)
  side = side_of(number)
  for strokes in [20, 60, 120] {
    _ = check_accounts(
      side,
      clues_of(number),
      random_marks(edit rng, side, clues_of(number), strokes),
    )
  }
}
