// Which exercises the contents list, and in what order. It goes by what's saved, and so never has
// to compose one.
import ./books { Book }
import ./exercises { Seed }
import ./honors { Honors }
import ./place { Place, seed_in }
import ./work { Work }

// `works` has each puzzle's saved work, by its place's key.
pub fn listed_exercises(book: Book, honors: Honors, works: Map<Text, Work>) -> List<Seed> {
  // An exercise is listed exactly when it has an honor, a cited clue or a pencil mark.
  claim every seed: Seed {
    result.has(seed)
      == (honors.of(:exercise(book, seed)) is not none
        or (works.get(Place.exercise(book, seed).key()) is some(work) and not work.is_blank()))
  }

  // The unproved come first, and each group is by rising number, so none is listed twice.
  claim every i in 1..result.size {
    (before, after) =
      (honors.of(:exercise(book, result[i - 1])), honors.of(:exercise(book, result[i])))
    if (before is none) == (after is none) { result[i - 1] < result[i] } else { before is none }
  }

  seeds = seeds_in(keys_in_use(honors, works), book)
  seeds.keys().sorted_by(seed => (honors.of(:exercise(book, seed)) is not none, seed))
}

fn keys_in_use(honors: Honors, works: Map<Text, Work>) -> List<Text> {
  claim every key: Text {
    result.has(key)
      == (honors.by_key.has(key) or (works.get(key) is some(work) and not work.is_blank()))
  }

  var keys = honors.by_key.keys()
  for key, work in works {
    if not work.is_blank() { keys.push(key) }
  }

  keys
}

fn seeds_in(keys: [Text], book: Book) -> Set<Seed> {
  claim every seed: Seed {
    result.has(seed) == keys.has(Place.exercise(book, seed).key())
  }

  Set.of(keys.filter_map(key => seed_in(key, book)))
}
