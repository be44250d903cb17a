// Puts a deduction into words.
import ./argument { Step }
import ./candidates { Candidate, Candidates }
import ./clue { Clue }
import ./deduction { Deduction }
import ./grid { Cell, Digit, Side, cell_name, cells_of }

// The sentence is in three parts, so that the clue in the middle can be drawn as a clue.
pub data Sentence { opening: Text, clue: Clue? = none, closing: Text = "" }

pub fn Sentence.plain(self) -> Text { "{@opening}{@clue?.label() else ""}{@closing}" }

pub fn narrate(side: Side, step: Step) -> Sentence {
  match step.after {
    some(after) => finding(side, step.deduction, step.before, after)
    none => contradiction(side, step.deduction, step.before)
  }
}

// Words a deduction as far as it rules out one digit, though it may rule out more. So a clue's
// sentence doesn't say what's left in the cell, which would offer digits that the clue forbids.
pub fn narrate_one(
  side: Side,
  deduction: Deduction,
  before: Candidates,
  lost: Candidate,
) -> Sentence {
  var after = before
  after.strike(lost.cell, lost.digit)
  sentence = finding(side, deduction, before, after)
  if deduction is not :clue(_) { return sentence }
  Sentence { ..sentence, closing: ", {cell_name(lost.cell)} can't be {lost.digit}." }
}

// Says what a deduction that doesn't break has ruled out.
fn finding(side: Side, deduction: Deduction, before: Candidates, after: Candidates) -> Sentence {
  changed = cells_of(side).filter(cell => before.digits(cell) != after.digits(cell))
  lost = before.digits_among(changed).filter(
    digit => changed.any(cell => before.allows(cell, digit) and not after.allows(cell, digit))
  )

  match deduction {
    :clue(clue) => {
      known = premises(side, before, clue.cells())
      opening = if known == "" { "By " } else { "We know that {known}. So by " }
      Sentence { opening, clue, closing: ", {contents(side, after, changed)}." }
    }
    :reserved(clue, line) => {
      known = premises(side, before, clue.cells())
      opening = if known == "" { "Every way to make " } else { "As {known}, every way to make " }
      closing = " puts {all_of(lost)} in {line.label()}. So no other cell there is {any_of(lost)}."
      Sentence { opening, clue, closing }
    }
    :settled(cell) => {
      lines = listed(deduction.lines().map(line => line.label()), " or ")
      premise = contents(side, before, [cell])
      Sentence { opening: "As {premise}, no other cell in {lines} is {any_of(lost)}." }
    }
    :crowded(cells, line) => {
      digits = before.digits_among(cells)
      premise = "Between them, {names(cells)} use up {all_of(digits)}."
      Sentence { opening: "{premise} So no other cell in {line.label()} is {any_of(digits)}." }
    }
    :only_place(line, digit) => Sentence {
      opening: "The only place left for a {digit} in {line.label()} is {names(changed)}.",
    }
  }
}

// Says why the candidates can't be right, given that following the deduction from them breaks.
pub fn contradiction(side: Side, deduction: Deduction, candidates: Candidates) -> Sentence {
  match deduction {
    :clue(clue) | :reserved(clue, _) => {
      known = premises(side, candidates, clue.cells())
      lead = if known == "" { "There's" } else { "Now {known}, so there's" }
      closing = if needs_a_repeat(candidates, clue) { " without a repeat." } else { "." }
      Sentence { opening: "{lead} no way to make ", clue, closing }
    }
    :settled(cell) => Sentence { opening: "Now no digit is left for {cell_name(cell)}." }
    :crowded(cells, line) => Sentence {
      opening: "Now {contents(side, candidates, cells)}, so {line.label()} has to repeat a digit.",
    }
    :only_place(line, digit) => Sentence {
      opening: "Now {line.label()} needs a {digit}, and has no place left for one.",
    }
  }
}

// Whether a sum that can't be made could be, if digits were allowed to repeat in a line.
fn needs_a_repeat(candidates: Candidates, clue: Clue) -> Bool {
  :sum(cage, total) = clue else return false
  var totals: List<Int> = [0]
  for cell in cage {
    totals = totals.flat_map(so_far => candidates.digits(cell).map(digit => so_far + digit))
  }

  totals.has(total)
}

// What's known of these cells, leaving out those that could still be anything.
fn premises(side: Side, candidates: Candidates, cells: [Cell]) -> Text {
  contents(side, candidates, cells.filter(cell => candidates.digits(cell).size < side))
}

// Says what's left in the cells, as in "A1 is 3, and B1 and C1 are each 1 or 2".
fn contents(side: Side, candidates: Candidates, cells: [Cell]) -> Text {
  var alike = Map<List<Digit>, List<Cell>>()
  for cell in cells { alike.get_or_insert(candidates.digits(cell), []).push(cell) }

  listed(alike.map((digits, group) => clause(side, group, digits)), ", and ")
}

fn clause(side: Side, cells: [Cell], digits: [Digit]) -> Text {
  if digits.is_empty() { return "nothing is left for {names(cells)}" }
  missing = List.filled_by(side, i => i + 1).filter(digit => not digits.has(digit))
  if missing is [digit] { return "{names(cells)} can't be {digit}" }
  verb = if cells.size == 1 { "is" } else { "are each" }
  "{names(cells)} {verb} {any_of(digits)}"
}

fn names(cells: [Cell]) -> Text { listed(cells.map(cell_name), " and ") }

fn all_of(digits: [Digit]) -> Text { listed(digits.map(digit => "{digit}"), " and ") }
fn any_of(digits: [Digit]) -> Text { listed(digits.map(digit => "{digit}"), " or ") }

// Joins words as in "1, 2 or 3".
fn listed(words: [Text], before_last: Str) -> Text {
  if words.size < 2 { return words.join("") }
  words[..words.size - 1].join(", ") + before_last + words[words.size - 1]
}
