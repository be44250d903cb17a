// Looks for a short argument that some clues are impossible. Nothing here has to be trusted, since
// only `Argument.check` can make an argument.
import random
import ./argument { Argument }
import ./candidates { Candidates }
import ./clue { Clue }
import ./grid { Cell, Line, Side, cells_of, lines_of }
import ./reason { Reason, follow, is_sound }

// How many orders of the clues to try, in search of the shortest argument.
const orders = 6

// Returns none if pencil work alone finds no contradiction.
pub fn explain(side: Side, clues: [Clue]) -> Argument? {
  claim if result is some(argument) { argument.side == side }

  var rng = random.new(0), order: List<Clue> = clues, drafts = List<List<Reason>>()
  for _ in 0..orders {
    drafts.push(try draft(side, order))
    rng.shuffle(edit order)
  }

  shortest = try drafts.min_by(reasons => reasons.size)
  Argument.check(side, end_early(side, clues, shortest))
}

// Puts off each step for as long as it can wait, so that a fact comes just before it's needed.
pub fn in_reading_order(take argument: Argument) -> Argument {
  claim result.side == old argument.side

  count = argument.steps.size
  for start in reverse 0..count - 1 {
    for at in start..count - 2 {
      var reasons = argument.reasons()
      reasons.swap(at, at + 1)
      swapped = Argument.check(argument.side, reasons) else break
      if swapped.steps.size < count or swapped.steps.any(step => step.after == some(step.before)) {
        break
      }

      argument = swapped
    }
  }

  end_at_empty_cell(argument)
}

// A new order can empty a cell that the old one didn't, and no contradiction is plainer than that.
fn end_at_empty_cell(argument: Argument) -> Argument {
  claim result.side == argument.side

  for i, step in argument.steps {
    cell =
      cells_of(argument.side).first_where(it => step.before.digits(it).is_empty()) else continue
    return Argument.check(argument.side, argument.reasons()[..i] + [Reason.settled(cell)])
      else panic("an empty cell is a contradiction")
  }

  argument
}

// The plainest reason why these candidates can't be right, if one step is enough to show it.
pub fn find_break(side: Side, clues: [Clue], candidates: Candidates) -> Reason? {
  // No grid fits the candidates and the one clue, if any, that's said to break.
  claim if result is some(reason) { is_sound(side, reason, candidates, none) }

  reasons_by_ease(side, clues).first_where(reason => follow(side, reason, candidates) is none)
}

// Always takes the easiest deduction that strikes something out, and then cuts what wasn't needed.
fn draft(side: Side, clues: [Clue]) -> List<Reason>? {
  choices = reasons_by_ease(side, clues)
  var candidates = Candidates.everything(side), reasons = List<Reason>()
  loop {
    reason = try choices.first_where(it => follow(side, it, candidates) != some(candidates))
    reasons.push(reason)
    candidates = follow(side, reason, candidates) else return prune(side, reasons)
  }
}

fn prune(side: Side, take reasons: List<Reason>) -> List<Reason> {
  for i in reverse 0..reasons.size {
    if i >= reasons.size { continue }
    if Argument.check(side, reasons[..i] + reasons[i + 1..]) is some(shorter) {
      reasons = shorter.reasons()
    }
  }

  reasons
}

// Stops at the first point where a contradiction is in plain sight, and ends on the plainest one.
fn end_early(side: Side, clues: [Clue], reasons: [Reason]) -> List<Reason> {
  var candidates = Candidates.everything(side)
  for i, reason in reasons {
    if find_break(side, clues, candidates) is some(ending) {
      shorter = prune(side, reasons[..i] + [ending])
      return if shorter.size < reasons.size { end_early(side, clues, shorter) } else { shorter }
    }

    candidates = follow(side, reason, candidates) else break
  }

  reasons
}

// Every deduction that could apply, beginning with those that a person would see first.
pub fn reasons_by_ease(side: Side, clues: [Clue]) -> List<Reason> {
  lines = lines_of(side)
  cells_of(side).map(cell => Reason.settled(cell))
    + clues.map(clue => Reason.clue(clue))
    + lines.flat_map(line => crowds(side, line, 2))
    + clues.flat_map(clue => reservations(lines, clue))
    + lines.flat_map(line => List.filled_by(side, i => Reason.only_place(line, i + 1)))
    + lines.flat_map(line => crowds(side, line, 3))
}

fn reservations(lines: [Line], clue: Clue) -> List<Reason> {
  lines
    .filter(line => clue.cells().count(cell => line.has(cell)) >= 2)
    .map(line => Reason.reserved(clue, line))
}

// A reason for each choice of `count` cells of the line.
fn crowds(side: Side, line: Line, count: Int) -> List<Reason> {
  var groups: List<List<Cell>> = [[]]
  for cell in line.cells(side) { groups += groups.map(group => group + [cell]) }
  groups.filter(group => group.size == count).map(group => Reason.crowded(group, line))
}
