// Looks for a short argument that some clues are impossible. Nothing here has to be trusted, since
// only `Argument.check` can make an argument.
import random
import ./argument { Argument }
import ./candidates { Candidates }
import ./clue { Clue }
import ./deduction { Deduction, deductions_by_plainness, follow, is_sound }
import ./grid { Side, cells_of }

// How many orders of the clues to try, in search of the shortest argument.
const orders = 6

// Returns none if pencil work alone finds no contradiction.
pub fn explain(side: Side, clues: [Clue]) -> Argument? {
  claim if result is some(argument) { argument.side == side }

  var rng = random.new(0), order: List<Clue> = clues, drafts = List<List<Deduction>>()
  for _ in 0..orders {
    drafts.push(try draft(side, order))
    rng.shuffle(edit order)
  }

  shortest = try drafts.min_by(deductions => deductions.size)
  Argument.check(side, end_early(side, clues, shortest))
}

// Puts off each step for as long as it can wait, so that a fact comes just before it's needed.
pub fn in_reading_order(take argument: Argument) -> Argument {
  claim result.side == old argument.side

  count = argument.steps.size
  for start in reverse 0..count - 1 {
    for at in start..count - 2 {
      var deductions = argument.deductions()
      deductions.swap(at, at + 1)
      swapped = Argument.check(argument.side, deductions) else break
      if swapped.steps.size < count or swapped.steps.any(step => step.after == some(step.before)) {
        break
      }

      argument = swapped
    }
  }

  end_at_empty_cell(argument)
}

// A new order can empty a cell that the old one didn't, and no contradiction is plainer than that.
fn end_at_empty_cell(argument: Argument) -> Argument {
  claim result.side == argument.side

  for i, step in argument.steps {
    cell =
      cells_of(argument.side).first_where(it => step.before.digits(it).is_empty()) else continue
    return Argument.check(argument.side, argument.deductions()[..i] + [Deduction.settled(cell)])
      else panic("an empty cell is a contradiction")
  }

  argument
}

// The plainest deduction that breaks on these candidates, if any does.
pub fn find_break(side: Side, clues: [Clue], candidates: Candidates) -> Deduction? {
  // No grid fits the candidates and the one clue, if any, that's said to break.
  claim if result is some(deduction) { is_sound(side, deduction, candidates, none) }

  deductions_by_plainness(side, clues)
    .first_where(deduction => follow(side, deduction, candidates) is none)
}

// Always takes the easiest deduction that strikes something out, and then cuts what wasn't needed.
fn draft(side: Side, clues: [Clue]) -> List<Deduction>? {
  choices = deductions_by_plainness(side, clues)
  var candidates = Candidates.everything(side), deductions = List<Deduction>()
  loop {
    deduction = try choices.first_where(it => follow(side, it, candidates) != some(candidates))
    deductions.push(deduction)
    candidates = follow(side, deduction, candidates) else return prune(side, deductions)
  }
}

fn prune(side: Side, take deductions: List<Deduction>) -> List<Deduction> {
  for i in reverse 0..deductions.size {
    if i >= deductions.size { continue }
    if Argument.check(side, deductions[..i] + deductions[i + 1..]) is some(shorter) {
      deductions = shorter.deductions()
    }
  }

  deductions
}

// Stops at the first point where a contradiction is in plain sight, and ends on the plainest one.
fn end_early(side: Side, clues: [Clue], deductions: [Deduction]) -> List<Deduction> {
  var candidates = Candidates.everything(side)
  for i, deduction in deductions {
    if find_break(side, clues, candidates) is some(ending) {
      shorter = prune(side, deductions[..i] + [ending])
      return if shorter.size < deductions.size { end_early(side, clues, shorter) } else { shorter }
    }

    candidates = follow(side, deduction, candidates) else break
  }

  deductions
}
