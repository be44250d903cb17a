// Exercises are puzzles that are composed on demand. This module is built as Wasm, for speed.
import ./books { Book }
import ./clue { Clue }
import ./compose { compose }

pub const last_seed = 999_999
pub type Seed = Int where 1 <= it <= last_seed

export fn exercise_clues(book: Book, seed: Seed) -> List<Clue> {
  compose(book.recipe(), seed).clues
}
