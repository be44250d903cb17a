// An argument is a chain of deductions that starts from a blank grid and ends in a contradiction.
import ./candidates { Candidates }
import ./clue { Clue, is_impossible, is_solution }
import ./grid { Grid, Side }
import ./reason { Reason, follow, is_sound }

// `after` is none for the step that meets the contradiction.
pub data Step { reason: Reason, before: Candidates, after: Candidates? }

pub type Argument { pub readonly side: Side, pub readonly steps: List<Step> }
  claim @steps.size > 0 and @steps[0].before == Candidates.everything(@side)
  claim every i in 1..@steps.size { @steps[i - 1].after == some(@steps[i].before) }
  claim every step in @steps { is_sound(@side, step.reason, step.before, step.after) }
  claim @steps[@steps.size - 1].after is none

// Follows the reasons as far as the first contradiction. Returns none if they don't reach one.
pub fn Argument.check(side: Side, reasons: [Reason]) -> Argument? {
  claim if result is some(argument) { argument.side == side }

  var steps = List<Step>(), candidates = Candidates.everything(side)
  for reason in reasons {
    after = follow(side, reason, candidates)
    steps.push(Step { reason, before: candidates, after })
    candidates = after else return Argument { side, steps }
  }

  none
}

pub fn Argument.reasons(self) -> List<Reason> { @steps.map(step => step.reason) }

pub fn Argument.rests_on(self, clues: [Clue]) -> Bool {
  claim result == every step in @steps {
    if step.reason.cites() is some(clue) { clues.has(clue) }
  }

  @steps.all(step => step.reason.rests_on(clues))
}

pub proof fn is_conclusive(argument: Argument, clues: [Clue]) {
  require argument.rests_on(clues)
  claim is_impossible(argument.side, clues)

  prove every grid: Grid { not is_solution(argument.side, clues, grid) } by {
    survives(argument, clues, grid, argument.steps.size - 1)
  }
}

// No step before the last would strike out any digit of a solution, if there were one.
proof fn survives(argument: Argument, clues: [Clue], grid: Grid, at: Int) {
  require argument.rests_on(clues) and 0 <= at < argument.steps.size
  claim if is_solution(argument.side, clues, grid) {
    argument.steps[at].before.admit(argument.side, grid)
  }

  if at > 0 { survives(argument, clues, grid, at - 1) }
}
