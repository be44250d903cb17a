// Composes a puzzle, by planting one false clue among true ones. Most tries are thrown away, since
// the flaw does no harm or is too easy to see.
import random { Rng }
import ./clue { Clue, all_inside }
import ./explain { explain, in_reading_order }
import ./grid { Grid, Side }
import ./puzzle { Puzzle }
import ./scatter { falsified, has_room, random_grid, true_clues }
import ./solver { solve }
import ./verdict { without }

pub data Span { least: Int, most: Int }

pub fn Span.new(least: Int, most: Int) -> Span { Span { least, most } }
pub fn Span.has(self, count: Int) -> Bool { @least <= count <= @most }

pub fn Span.label(self) -> Text {
  if @least == @most { "{@least}" } else { "{@least} or {@most}" }
}

// What to compose: how many clues there are, how many are to blame, and how long the argument is.
pub data Recipe { side: Side, clues: Int, core: Span, steps: Span }

// The same recipe and seed always give the same puzzle.
pub fn compose(recipe: Recipe, seed: Int) -> Puzzle {
  var rng = random.new(seed)
  loop {
    if attempt(edit rng, recipe) is some(puzzle) { return puzzle }
  }
}

fn attempt(edit rng: Rng, recipe: Recipe) -> Puzzle? {
  truths = true_clues(edit rng, recipe.side, random_grid(edit rng, recipe.side))
  core = try grow_core(recipe, falsified(edit rng, truths[0]), truths[1..])
  chosen = try disguise(recipe, core, truths[1..])

  // The clues are listed by where they are, so that their order gives nothing away.
  clues = chosen.sorted_by(clue => (clue is :less(..), clue.cells().sorted()))

  // This is the argument that was measured. One that's found from that order may be much longer.
  argument = in_reading_order(try explain(recipe.side, core))
  Puzzle.argued(recipe.side, clues, argument.deductions())
}

// Starts from the flaw, and keeps adding a true clue that spoils the latest solution. A clue that
// makes too shallow a contradiction is taken back, and that's what buries the flaw.
fn grow_core(recipe: Recipe, flaw: Clue, truths: [Clue]) -> List<Clue>? {
  var clues: List<Clue> = [flaw], unused: List<Clue> = truths
  var solution = try solve_inside(recipe.side, clues)
  while unused.find_where(clue => not clue.holds_in(solution) and has_room(clues, clue))
      is some(at) {
    more = clues + [unused.remove(at)]
    if solve_inside(recipe.side, more) is some(grid) {
      (clues, solution) = (more, grid)
    } else if trim(recipe, more) is some(core) and is_deep_enough(recipe, core) {
      return core
    }
  }

  none
}

// Drops clues for as long as the rest are impossible. Returns none if too few are left.
fn trim(recipe: Recipe, clues: [Clue]) -> List<Clue>? {
  var kept: List<Clue> = clues
  for i in reverse 0..clues.size {
    if kept.size < recipe.core.least { break }
    rest = without(kept, i)
    if solve_inside(recipe.side, rest) is none { kept = rest }
  }

  if recipe.core.has(kept.size) { kept } else { none }
}

fn is_deep_enough(recipe: Recipe, core: [Clue]) -> Bool {
  sums = core.count(clue => clue is :sum(..))
  0 < sums < core.size
    and explain(recipe.side, core) is some(argument)
    and recipe.steps.has(argument.steps.size)
}

// Adds spare clues to the core, but none that would let a player do without one of the core's
// clues.
fn disguise(recipe: Recipe, core: [Clue], spares: [Clue]) -> List<Clue>? {
  var clues: List<Clue> = core
  for spare in spares {
    if not has_room(clues, spare) or has_enough_like(recipe, clues, spare) { continue }
    more = clues + [spare]
    if core.all(
      needed => solve_inside(recipe.side, more.filter(clue => clue != needed)) is not none
    ) {
      clues = more
    }

    if clues.size == recipe.clues { return clues }
  }

  none
}

// Inequalities are easier to fit in than sums, and would crowd them out if they were allowed to.
fn has_enough_like(recipe: Recipe, clues: [Clue], spare: Clue) -> Bool {
  spare is :less(..) and clues.count(clue => clue is :less(..)) >= recipe.clues * 2 / 3
}

fn solve_inside(side: Side, clues: [Clue]) -> Grid? {
  require all_inside(side, clues)

  solve(side, clues)
}
