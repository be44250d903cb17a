// The two kinds of clue, and what it means for some clues to be impossible.
import json { Json }
import ./grid { Cell, Grid, Side, cell_name, is_inside, parse_cell }

pub type Cage = List<Cell> where 2 <= it.size <= 3
pub type Clue = sum(cage: Cage, total: Int) | less(smaller: Cell, larger: Cell)

pub Clue is Json

pub fn Clue.holds_in(self, grid: Grid) -> Bool {
  claim result == match self {
    :sum(cage, total) => total
      == Int(grid.digits[cage[0]])
        + grid.digits[cage[1]]
        + if cage.size == 3 { grid.digits[cage[2]] } else { 0 }
    :less(smaller, larger) => grid.digits[larger] > grid.digits[smaller]
  }

  match self {
    :sum(cage, total) => cage.sum(cell => grid.at(cell)) == total
    :less(smaller, larger) => grid.at(smaller) < grid.at(larger)
  }
}

pub fn Clue.cells(self) -> Cage {
  match self {
    :sum(cage, _) => cage
    :less(smaller, larger) => [smaller, larger]
  }
}

pub fn all_inside(side: Side, clues: [Clue]) -> Bool {
  clues.all(clue => { clue.cells().all(cell => is_inside(side, cell)) })
}

pub fn is_solution(side: Side, clues: [Clue], grid: Grid) -> Bool {
  claim result == (grid.obeys_basic_rules(side) and every clue in clues { clue.holds_in(grid) })

  grid.obeys_basic_rules(side) and clues.all(clue => clue.holds_in(grid))
}

pub spec fn is_impossible(side: Side, clues: [Clue]) -> Bool {
  every grid: Grid { not is_solution(side, clues, grid) }
}

// The clue as it's written, as in "A1 + B1 = 5" or "C2 < C3".
pub fn Clue.label(self) -> Text { @written_with(cell => cell_name(cell)) }

// The clue with a grid's digits in place of its cells, as in "2 + 3 = 5".
pub fn Clue.worked_out(self, grid: Grid) -> Text { @written_with(cell => "{grid.at(cell)}") }

fn Clue.written_with(self, term: fn(Cell) -> Text) -> Text {
  match self {
    :sum(cage, total) => "{cage.map(cell => term(cell)).join(" + ")} = {total}"
    :less(smaller, larger) => "{term(smaller)} < {term(larger)}"
  }
}

// Reads labels that are separated by commas. Spaces don't matter.
pub fn parse_clues(text: Str) -> List<Clue>? {
  var clues = List<Clue>()
  for label in text.replace(" ", "").replace("\n", "").split(',') {
    clues.push(try parse_clue(label))
  }

  clues
}

fn parse_clue(label: Str) -> Clue? {
  if label.cut('<') is (smaller, some(larger)) {
    return :less(try parse_cell(smaller), try parse_cell(larger))
  }

  (terms, some(total)) = label.cut('=') else return none
  var cells = List<Cell>()
  for name in terms.split('+') { cells.push(try parse_cell(name)) }
  :sum(try Cage.of(cells), try total.to_int())
}
