// Exercises are puzzles that are composed on demand. Wasm would be quicker, but the whole page
// would wait for it, and hardened browsers have none.
import ./books { Book }
import ./clue { Clue }
import ./compose { compose }
import ./deduction { Deduction }

pub const last_seed = 999_999
pub type Seed = Int where 1 <= it <= last_seed

// What a worker hands back. The page checks all of it again, to make a Puzzle.
pub data Draft { clues: List<Clue>, deductions: List<Deduction> }

pub fn draft_exercise(book: Book, seed: Seed) -> Draft {
  puzzle = compose(book.recipe(), seed)
  Draft { clues: puzzle.clues, deductions: puzzle.argument.deductions() }
}
