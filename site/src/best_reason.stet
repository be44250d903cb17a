// Chooses the reason that Why? gives for a candidate that's ruled out. Each of these rules settles
// the ties that those before it leave.
//
// 1. It has the fewest steps back. The ledger has counted those, so it may only list marks that
//    follow in fewer.
// 2. It lists the fewest marks.
// 3. Its deduction is the plainest, which is the first in `deductions_by_plainness`. A digit that's
//    written in the row or the column is plainer than any other.
// 4. Its marks are those that are left once the unneeded ones are dropped, from the last in
//    `Ledger.following` to the first. If that leaves too many, they're the first that
//    `fewest_marks` finds.
import ./candidates { Candidate }
import ./deduction { Deduction, deductions_by_plainness }
import ./grid { Side }
import ./ledger { Ledger, follows_in_under }
import ./notes { Mark, left_by }
import ./reason {
  Reason, cells_read, needed_among, needs_them_all, reaches, reasons_by, ways_through,
}

// Returns none unless the ledger has ruled the candidate out.
pub fn best_reason(ledger: Ledger, candidate: Candidate) -> Reason? {
  claim (result is not none) == ledger.entries.has(candidate)
  claim if result is some(reason) {
    reason.candidate == candidate
      and ledger.stands_behind(reason)
      and needs_them_all(ledger.side, reason.deduction, reason.needs, candidate)
  }

  // Rule 1.
  side = ledger.side
  entry = try ledger.entries.get(candidate)
  earlier = ledger.following.filter(it => follows_in_under(side, ledger.entries, it, entry.steps))
  prove entry.reason.is_drawn_from(side, earlier)

  // The ledger's own reason is the plainest. With one mark or none, it can't be beaten, since one
  // with no marks would have fewer steps back.
  var best = pared(side, entry.reason)
  if best.needs.size <= 1 { return best }

  // Rules 2 and 3. A deduction that's less plain only takes over if it needs fewer marks.
  for deduction in deductions_by_plainness(side, ledger.clues) {
    invariant best.candidate == candidate and best.is_drawn_from(side, earlier)
    invariant needs_them_all(side, best.deduction, best.needs, candidate)

    if shortest_reason(side, deduction, earlier, candidate, best.needs.size) is some(shorter) {
      best = shorter
    }
  }

  best
}

// The deduction's reason for the digit that needs the fewest of the marks, if that's under `limit`.
// None of the marks may remove the digit by itself. A crowd's reason may be missed if some of its
// cells would do without the rest, but then a plainer deduction needs no more marks.
fn shortest_reason(
  side: Side,
  deduction: Deduction,
  marks: [Mark],
  candidate: Candidate,
  limit: Size,
) -> Reason? {
  claim if result is some(reason) {
    reason.candidate == candidate
      and reason.is_drawn_from(side, marks)
      and needs_them_all(side, reason.deduction, reason.needs, candidate)
  }

  reasons = reasons_by(side, deduction, marks, [candidate])
  if reasons.is_empty() { return none }
  to_block = ways_through(side, deduction)
    .filter(way => not way.any(it => Mark.written(it).removes(candidate)))
  needs = try fewest_marks(side, deduction, candidate, to_block, [], marks, limit)

  // Rule 4. `min_by` gives the first of those that tie, so the search's own answer goes last.
  (reasons + [Reason { candidate, deduction, needs }])
    .map(reason => pared(side, reason))
    .min_by(reason => reason.needs.size)
}

// Adds to `chosen` the fewest of the `others` with which the deduction rules the digit out, if that
// makes fewer than `limit` in all. It has to block each way through that leaves room for the digit.
fn fewest_marks(
  side: Side,
  deduction: Deduction,
  candidate: Candidate,
  to_block: [List<Candidate>],
  chosen: [Mark],
  others: [Mark],
  limit: Size,
) -> List<Mark>? {
  claim if result is some(needs) {
    Reason { candidate, deduction, needs }.is_true(side)
      and every need in needs { chosen.has(need) or others.has(need) }
  }

  if chosen.size >= limit { return none }
  left = left_by(side, chosen)
  options = if to_block.first_where(way => way.all(it => left.allows(it.cell, it.digit)))
      is some(way) {
    others.filter(mark => way.any(it => mark.removes(it)))
  } else if reaches(side, deduction, chosen, candidate) {
    return chosen
  } else {
    // Only a written digit can mend a break, by putting back what another mark took from its cell.
    others.filter(mark => mark is :written(own) and cells_read(side, deduction).has(own.cell))
  }

  var best: List<Mark>? = none, untried: List<Mark> = others
  for option in options {
    untried.retain(mark => mark != option)
    to_beat = best?.size else limit
    found = fewest_marks(side, deduction, candidate, to_block, chosen + [option], untried, to_beat)
    if found is not none { best = found }
  }

  best
}

// The same reason, with no mark that it could do without.
fn pared(side: Side, reason: Reason) -> Reason {
  claim result.candidate == reason.candidate
  claim if reason.is_true(side) { result.is_drawn_from(side, reason.needs) }
  claim needs_them_all(side, result.deduction, result.needs, reason.candidate)

  Reason { ..reason, needs: needed_among(side, reason.deduction, reason.needs, reason.candidate) }
}
