// Finds the grid that satisfies some clues and keeps the most of the digits that a player wrote.
import ./candidates { Candidate }
import ./clue { Clue, all_inside, is_solution }
import ./grid { Cell, Grid, Side, cells_of, column_of, is_inside, max_cells, max_side, row_of }
import ./notes { Mark }
import ./solver { extends, is_in_line_with, may_hold }

// How many of the written digits the grid has, each in its own cell.
pub fn kept_by(grid: Grid, written: [Candidate]) -> Int {
  written.count(it => grid.at(it.cell) == it.digit)
}

// `found` is any grid that satisfies the clues. It's the answer unless another keeps more.
pub fn closest(side: Side, clues: [Clue], written: [Candidate], found: Grid) -> Grid {
  proved require all_inside(side, clues)
  proved require written.all_distinct(it => it)
  proved require every candidate in written { is_inside(side, candidate.cell) }
  require is_solution(side, clues, found)
  claim is_solution(side, clues, result)
  claim every grid: Grid {
    if is_solution(side, clues, grid) { kept_by(grid, written) <= kept_by(result, written) }
  }

  claim if written.is_empty() { result == found }
  claim terminates

  // The clues' cells go first, so that a clue which fails does so before the rest is filled in.
  pending = cells_of(side).sorted_by(cell => not clues.any(clue => clue.cells().has(cell)))
  beat(side, clues, pending, Grid {}, written, kept_by(found, written)) else found
}

// The best way to fill the blanks in `pending`, if it keeps more than `record` of the `hopes`,
// which are the written digits that `partial` hasn't ruled out.
fn beat(
  side: Side,
  clues: [Clue],
  pending: [Cell],
  partial: Grid,
  hopes: [Candidate],
  record: Int,
) -> Grid? {
  proved require all_inside(side, clues)
  proved require every cell in pending { is_inside(side, cell) and partial.at(cell) == 0 }
  proved require pending.all_distinct(cell => cell)
  proved require every cell in 0..max_cells {
    if is_inside(side, cell) and partial.at(cell) == 0 { pending.has(cell) }
  }

  proved require hopes.all_distinct(it => it)
  proved require every candidate in hopes { is_inside(side, candidate.cell) }
  claim if result is some(grid) {
    is_solution(side, clues, grid) and extends(grid, partial) and kept_by(grid, hopes) > record
  }

  claim every grid: Grid {
    if is_solution(side, clues, grid) and extends(grid, partial) {
      kept_by(grid, hopes) <= if result is some(best) { kept_by(best, hopes) } else { record }
    }
  }

  decreases pending.size

  if ceiling(side, hopes, by_row: true) <= record or ceiling(side, hopes, by_row: false) <= record {
    return none
  }

  if pending.is_empty() {
    return if is_solution(side, clues, partial) and kept_by(partial, hopes) > record {
      partial
    } else {
      none
    }
  }

  cell = pending[0]
  var best: Grid? = none, most = record
  for digit in 1..side + 1 {
    invariant match best {
      some(grid) => is_solution(side, clues, grid)
        and extends(grid, partial)
        and most == kept_by(grid, hopes)
        and most > record
      none => most == record
    }

    invariant every grid: Grid {
      if is_solution(side, clues, grid) and extends(grid, partial) and grid.at(cell) < digit {
        kept_by(grid, hopes) <= most
      }
    }

    if is_in_line_with(side, partial, cell, digit) { continue }
    guess = partial.with_digit(cell, digit)
    if not clues.all(clue => may_hold(side, clue, guess)) { continue }
    left = hopes.filter(it => not Mark.written(Candidate { cell, digit }).removes(it))
    grid = beat(side, clues, pending[1..], guess, left, most) else continue
    (best, most) = (grid, kept_by(grid, hopes))
  }

  best
}

// No grid keeps more than this, since a line holds each digit once however often it's written
// there. Without that, a grid that's been filled with 1s would have nearly every Latin square
// tried.
fn ceiling(side: Side, hopes: [Candidate], by_row: Bool) -> Int {
  proved require hopes.all_distinct(it => it)
  proved require every candidate in hopes { is_inside(side, candidate.cell) }
  claim every grid: Grid {
    if grid.obeys_basic_rules(side) { kept_by(grid, hopes) <= result }
  }

  var slots: u32 = 0
  for candidate in hopes { slots |= u32(1) << slot_of(candidate, by_row) }

  prove every grid: Grid {
    if grid.obeys_basic_rules(side) { kept_by(grid, hopes) <= slots.count_ones() }
  } by {
    if grid.obeys_basic_rules(side) {
      kept_digits_take_a_slot_each(side, grid, hopes, by_row, slots)
    }
  }

  slots.count_ones()
}

// A number for the candidate's digit in its row, or else in its column.
fn slot_of(candidate: Candidate, by_row: Bool) -> Int {
  line = if by_row { row_of(candidate.cell) } else { column_of(candidate.cell) }
  line * max_side + candidate.digit - 1
}

spec fn has_slot(slots: u32, slot: Int) -> Bool { 0 <= slot < 32 and ((slots >> slot) & 1) == 1 }

// Two digits that one grid keeps can't be equal and in one line, so no two share a slot.
proof fn kept_digits_take_a_slot_each(
  side: Side,
  grid: Grid,
  hopes: [Candidate],
  by_row: Bool,
  slots: u32,
) {
  require grid.obeys_basic_rules(side) and hopes.all_distinct(it => it)
  require every candidate in hopes {
    is_inside(side, candidate.cell) and has_slot(slots, slot_of(candidate, by_row))
  }

  claim kept_by(grid, hopes) <= slots.count_ones()

  kept = hopes.filter(it => grid.at(it.cell) == it.digit)
  taken = range_list(0, 32).filter(slot => has_slot(slots, slot))

  prove every slot in 0..32 { range_list(0, 32)[slot] == slot }
  prove every slot in 0..32 { taken.has(slot) == has_slot(slots, slot) }
  pigeonhole(kept, it => slot_of(it, by_row), taken)
  ones_are_slots(slots)
}

proof fn ones_are_slots(slots: u32) {
  claim slots.count_ones() == range_list(0, 32).count(slot => has_slot(slots, slot))
}
