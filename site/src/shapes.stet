// Where things go in a drawing of the grid.
import ./clue { Cage, Clue }
import ./grid { Cell, Digit, Line, Side, are_adjacent, column_of, row_of }

pub const cell_size = 100

// The room above and to the left of the grid, for the names of its rows and columns.
const margin = 30
const frame_width = 4

const cage_inset = 7
const cage_radius = 12

pub data Point { x: Int, y: Int }

// The board is drawn from the sizes below, and `covered_crossings_can_be_read` is proved from them.
// So change them here, and give none of them in board.stet or board.css.

// How far a sum's badge is from its cell's corner, and how far a badge or a sign can be pressed.
const badge_inset = 17
const badge_reach = 22
const sign_reach = 21

// A seal that a reason uses has a halo round its reach.
pub const halo_stroke = 4

// A mark that's a guess, or is needed, has a ring round it.
pub const digit_ring_center = Point { x: 50, y: 51 }
pub const digit_ring_radius = 25
pub const crossing_ring_radius = 11

pub fn ring_stroke(is_needed: Bool) -> Int {
  if is_needed { 3 } else { 2 }
}

// When the crossings under a written digit show, they shrink, and the digit shrinks and moves up.
const covered_percent = 70
const raised_percent = 64
const raised_place = Point { x: 50, y: 42 }

// The room that each of those then takes, to the outer edge of its ring.
const covered_radius = room_for(crossing_ring_radius, covered_percent)
const raised_radius = room_for(digit_ring_radius, raised_percent)

fn room_for(ring_radius: Int, percent: Int) -> Int {
  width = 2 * ring_radius + max(ring_stroke(true), ring_stroke(false))
  (width * percent).ceil_div(200)
}

spec fn are_apart(a: Point, x: Int, y: Int, distance: Int) -> Bool {
  (a.x - x) * (a.x - x) + (a.y - y) * (a.y - y) >= distance * distance
}

// Whether a disc is inside its cell, and clear of every seal that the cell or its
// neighbors could have, even if they're all lit.
spec fn is_in_the_clear(center: Point, radius: Int) -> Bool {
  (middle, halo) = (cell_size / 2, (halo_stroke + 1) / 2)
  radius <= center.x <= cell_size - radius
    and radius <= center.y <= cell_size - radius
    and every near in [0, cell_size] {
      are_apart(center, near, middle, radius + sign_reach + halo)
        and are_apart(center, middle, near, radius + sign_reach + halo)
        and every down in [0, cell_size] {
          are_apart(center, near + badge_inset, down + badge_inset, radius + badge_reach + halo)
        }
    }
}

pub fn view_box(side: Side) -> Text {
  extent = margin + side * cell_size + frame_width
  "{-margin} {-margin} {extent} {extent}"
}

pub fn corner_of(cell: Cell) -> Point {
  Point { x: column_of(cell) * cell_size, y: row_of(cell) * cell_size }
}

// The middle of the edge between two neighbors.
fn edge_between(a: Cell, b: Cell) -> Point {
  (from, to) = (corner_of(a), corner_of(b))
  Point { x: (from.x + to.x + cell_size) / 2, y: (from.y + to.y + cell_size) / 2 }
}

// The middle of a clue's seal, which is a sum's badge or an inequality's sign.
pub fn seal_place(clue: Clue) -> Point {
  match clue {
    :sum(cage, _) => {
      corner = corner_of(cage[0])
      Point { x: corner.x + badge_inset, y: corner.y + badge_inset }
    }
    :less(smaller, larger) => edge_between(smaller, larger)
  }
}

pub fn reach_of(clue: Clue) -> Int {
  if clue is :sum(..) { badge_reach } else { sign_reach }
}

// How many degrees clockwise to turn a "<" so that it points at the smaller cell.
pub fn sign_angle(smaller: Cell, larger: Cell) -> Int {
  if row_of(smaller) == row_of(larger) {
    if smaller < larger { 0 } else { 180 }
  } else {
    if smaller < larger { 90 } else { 270 }
  }
}

// A rounded box over each pair of neighbors. The boxes overlap to make a bar or an L.
pub fn cage_path(cage: Cage) -> Text {
  var path = ""
  for first in cage {
    for last in cage {
      if first < last and are_adjacent(first, last) { path += rounded_box(first, last) }
    }
  }

  path
}

fn rounded_box(first: Cell, last: Cell) -> Text {
  (from, to) = (corner_of(first), corner_of(last))
  straight = cell_size - 2 * (cage_inset + cage_radius)
  (width, height) = (to.x - from.x + straight, to.y - from.y + straight)
  r = cage_radius
  arc = "a{r} {r} 0 0 1"
  "M{from.x + cage_inset + r} {from.y + cage_inset}h{width}{arc} {r} {r}v{height}{arc} -{r} {r}"
    + "h-{width}{arc} -{r} -{r}v-{height}{arc} {r} -{r}z"
}

// The lines between the cells.
pub fn rules_path(side: Side) -> Text {
  length = side * cell_size
  var path = ""
  for i in 1..side {
    path += "M{i * cell_size} 0v{length}M0 {i * cell_size}h{length}"
  }

  path
}

// Where a digit is penciled in its cell. Each digit has its own place, as on a die.
pub fn candidate_place(side: Side, digit: Digit) -> Point {
  upper = (side + 1) / 2
  (index, count, y) = if digit <= upper {
    (digit - 1, upper, 41)
  } else {
    (digit - 1 - upper, side - upper, 66)
  }

  gap = if side == 5 { 22 } else { 26 }
  Point { x: 51 + index * gap - (count - 1) * gap / 2, y }
}

// Where a crossing goes when a written digit has taken its place. They make an arch under the digit
// and over any sign below, with the first and the last in the cell's corners.
fn covered_place(side: Side, digit: Digit) -> Point {
  if digit == 1 { return Point { x: 17, y: 82 } }
  if digit == side { return Point { x: 83, y: 82 } }
  Point { x: 50 + (2 * digit - side - 1) * covered_radius, y: 68 }
}

pub fn covered_transform(side: Side, digit: Digit) -> Text {
  shrunk_at(covered_place(side, digit), covered_percent)
}

pub fn raised_transform() -> Text {
  from = digit_ring_center
  "{shrunk_at(raised_place, raised_percent)} translate({-from.x} {-from.y})"
}

fn shrunk_at(place: Point, percent: Int) -> Text {
  "translate({place.x} {place.y}) scale({F64(percent) / 100.0})"
}

pub proof fn covered_crossings_can_be_read(side: Side, digit: Digit) {
  require digit <= side

  spec place = covered_place(side, digit)
  claim is_in_the_clear(place, covered_radius) and is_in_the_clear(raised_place, raised_radius)
  claim are_apart(raised_place, place.x, place.y, raised_radius + covered_radius)
  claim every other in 1..digit {
    are_apart(covered_place(side, other), place.x, place.y, 2 * covered_radius)
  }
}

// A band round a whole row or column.
pub fn band_path(side: Side, line: Line) -> Text {
  (from, to) = (corner_of(line.cell(0)), corner_of(line.cell(side - 1)))
  "M{from.x} {from.y}H{to.x + cell_size}V{to.y + cell_size}H{from.x}z"
}
