// An argument is a chain of deductions that starts from a blank grid and ends in a contradiction.
import ./candidates { Candidates }
import ./clue { Clue, is_impossible, is_solution }
import ./deduction { Deduction, follow, is_sound }
import ./grid { Grid, Side }

// `after` is none for the step that meets the contradiction.
pub data Step { deduction: Deduction, before: Candidates, after: Candidates? }

pub type Argument { pub readonly side: Side, pub readonly steps: List<Step> }
  claim @steps.size > 0 and @steps[0].before == Candidates.everything(@side)
  claim every i in 1..@steps.size { @steps[i - 1].after == some(@steps[i].before) }
  claim every step in @steps { is_sound(@side, step.deduction, step.before, step.after) }
  claim @steps[@steps.size - 1].after is none

// Follows the deductions as far as the first contradiction. Returns none if they don't reach one.
pub fn Argument.check(side: Side, deductions: [Deduction]) -> Argument? {
  claim if result is some(argument) { argument.side == side }

  var steps = List<Step>(), candidates = Candidates.everything(side)
  for deduction in deductions {
    after = follow(side, deduction, candidates)
    steps.push(Step { deduction, before: candidates, after })
    candidates = after else return Argument { side, steps }
  }

  none
}

pub fn Argument.deductions(self) -> List<Deduction> { @steps.map(step => step.deduction) }

pub fn Argument.rests_on(self, clues: [Clue]) -> Bool {
  claim result == every step in @steps {
    if step.deduction.cites() is some(clue) { clues.has(clue) }
  }

  @steps.all(step => step.deduction.rests_on(clues))
}

pub proof fn is_conclusive(argument: Argument, clues: [Clue]) {
  require argument.rests_on(clues)
  claim is_impossible(argument.side, clues)

  prove every grid: Grid { not is_solution(argument.side, clues, grid) } by {
    survives(argument, clues, grid, argument.steps.size - 1)
  }
}

// No step before the last would strike out any digit of a solution, if there were one.
proof fn survives(argument: Argument, clues: [Clue], grid: Grid, at: Int) {
  require argument.rests_on(clues) and 0 <= at < argument.steps.size
  claim if is_solution(argument.side, clues, grid) {
    argument.steps[at].before.admit(argument.side, grid)
  }

  if at > 0 { survives(argument, clues, grid, at - 1) }
}
