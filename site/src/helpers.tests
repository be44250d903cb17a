import random { Rng }
import ./books { Number, book_of, clues_of }
import ./candidates { Candidate, Candidates }
import ./clue { Clue, parse_clues }
import ./grid { Cell, Grid, Side, are_adjacent, cell_at, cells_of, parse_cell }
import ./model { Reading, latin_squares }
import ./puzzle { Puzzle }

pub fn cell(name: Str) -> Cell { parse_cell(name) else panic("{name} isn't a cell") }
pub fn clues(labels: Str) -> List<Clue> { parse_clues(labels) else panic("can't read {labels}") }

pub fn proposition(number: Number) -> Puzzle {
  Puzzle.of(book_of(number).recipe().side, clues_of(number)) else panic("it isn't a puzzle")
}

// The tests know a proposition's size for themselves, so that a slip in a book's recipe shows.
pub fn side_of(number: Number) -> Side {
  if number <= 12 { 4 } else { 5 }
}

// Reads a grid that's written row by row, as in "123 231 312".
pub fn grid_of(rows: Str) -> Grid {
  var grid = Grid {}
  for row, digits in rows.words().list() {
    for column, digit in digits.bytes { grid.digits[cell_at(row, column)] = digit - '0' }
  }

  grid
}

type Coordinate = Int where 0 <= it <= 2
type Total = Int where 3 <= it <= 7

// A small description of a clue on a 4 by 4 grid, for tests to generate.
pub data Sketch { row: Coordinate, column: Coordinate, is_down: Bool, kind: Kind }
pub type Kind = rising | falling | pair(Total) | corner(Total)

pub fn Sketch.clue(self) -> Clue {
  here = cell_at(@row, @column)
  (right, below) = (cell_at(@row, @column + 1), cell_at(@row + 1, @column))
  next = if @is_down { below } else { right }
  match @kind {
    :rising => :less(here, next)
    :falling => :less(next, here)
    :pair(total) => :sum([here, next], total)
    :corner(total) => :sum([here, right, below], total + 2)
  }
}

// A clue anywhere in the grid, which is true of the square. A sum of three may turn a corner.
pub fn clue_about(edit rng: Rng, side: Side, square: Grid) -> Clue {
  middle = rng.sample(cells_of(side), 1)[0]
  ends = rng.sample(cells_of(side).filter(other => are_adjacent(middle, other)), 2)
  if rng.below(2) == 0 {
    pair = [middle, ends[0]].sorted_by(it => square.at(it))
    return :less(pair[0], pair[1])
  }

  cage = [middle] + ends[..1 + rng.below(2)]
  :sum(cage.sorted(), cage.sum(it => square.at(it)))
}

// Random clues that no Latin square satisfies, though some square satisfies all but the last.
pub fn barely_impossible(side: Side, seed: Int) -> List<Clue> {
  all = latin_squares(side)
  var rng = random.new(seed), left = copy all, drawn = List<Clue>()
  while not left.is_empty() {
    clue = clue_about(edit rng, side, all[rng.below(all.size)])
    reading = Reading(clue.label())
    left.retain(square => reading.is_true_of(square))
    drawn.push(clue)
  }

  drawn
}

// Reads candidates that are written row by row, as in "12 . 3 / . - . / . . .". A dot is a cell
// that still has every digit, and a dash is one that has none.
pub fn candidates_of(text: Str) -> Candidates {
  rows = text.split('/').list()
  var candidates = Candidates.everything(rows.size)
  for row, cells in rows {
    for column, left in cells.words().list() {
      for digit in 1..=rows.size {
        if left != "." and not left.contains("{digit}") {
          candidates.strike(cell_at(row, column), digit)
        }
      }
    }
  }

  candidates
}

pub fn every_candidate(side: Side) -> List<Candidate> {
  cells_of(side).flat_map(it => List.filled_by(side, i => Candidate { cell: it, digit: i + 1 }))
}
