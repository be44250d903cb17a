// The answers to "Why?", which account for each digit that's gone.
import ./best_reason { best_reason }
import ./candidates { Candidate }
import ./clue { Clue }
import ./grid { Cell, Side, cell_name, column_of, row_of }
import ./ledger { Ledger, to_rule_out }
import ./narrate { Sentence, narrate_one }
import ./notes { Mark, left_by }
import ./reason { Reason, needs_them_all, reason_by_writing }

// A player asks about a cell, and goes on to ask about the marks that the answer lists.
pub type Subject = cell(Cell) | mark(Mark)

// Why one digit is gone from a cell. With no reason, it's a guess.
pub data Account { key candidate: Candidate, reason: Reason? }

pub fn Account.needs(self) -> List<Mark> { @reason?.needs else [] }
pub fn Account.cites(self) -> Clue? { @reason?.deduction.cites() }

pub fn accounts_of(ledger: Ledger, subject: Subject) -> List<Account> {
  // Every reason is true, and its marks are the player's own.
  claim every account in result {
    if account.reason is some(reason) {
      reason.candidate == account.candidate
        and reason.is_true(ledger.side)
        and every need in reason.needs { ledger.following.has(need) or ledger.guesses.has(need) }
    }
  }

  // A mark that follows has a reason for each digit that it removes, and none of them lists a
  // guess.
  claim if subject is :mark(mark) and ledger.following.has(mark) {
    result.map(account => account.candidate) == to_rule_out(ledger.side, mark)
      and every account in result {
        account.reason is some(reason)
          and ledger.stands_behind(reason)
          and needs_them_all(ledger.side, reason.deduction, reason.needs, reason.candidate)
          and every need in reason.needs { not ledger.guesses.has(need) }
      }
  }

  match subject {
    :mark(mark) => accounts_of_mark(ledger, mark)
    :cell(cell) => accounts_of_cell(ledger, cell)
  }
}

fn accounts_of_mark(ledger: Ledger, mark: Mark) -> List<Account> {
  to_rule_out(ledger.side, mark)
    .map(candidate => Account { candidate, reason: best_reason(ledger, candidate) })
}

fn accounts_of_cell(ledger: Ledger, cell: Cell) -> List<Account> {
  marks = ledger.following + ledger.guesses
  if marks.first_where(it => it is :written(own) and own.cell == cell) is some(written) {
    return accounts_of_mark(ledger, written)
  }

  var accounts = List<Account>()
  for digit in 1..ledger.side + 1 {
    candidate = Candidate { cell, digit }
    if marks.has(:crossed(candidate)) {
      accounts.push(Account { candidate, reason: best_reason(ledger, candidate) })
    } else if marks.first_where(it => it.removes(candidate)) is some(:written(taker)) {
      accounts.push(Account { candidate, reason: reason_by_writing(taker, candidate) })
    }
  }

  accounts
}

pub fn Account.sentence(self, side: Side) -> Sentence {
  reason = @reason else return Sentence {
    opening: "That's a guess. No one step gets there from the marks that follow.",
  }

  if reason.needs is [:written(taker)] and reason == reason_by_writing(taker, @candidate) {
    line = if row_of(taker.cell) == row_of(@candidate.cell) { "row" } else { "column" }
    return Sentence {
      opening: "A {taker.digit} is written in {cell_name(taker.cell)}, in the same {line}.",
    }
  }

  narrate_one(side, reason.deduction, left_by(side, reason.needs), @candidate)
}
