import ./candidates { Candidate }
import ./helpers { clues }

type Deed = open | write | cross | cite | erase | prove | earn_credit

// These sort one way as numbers, and another way as text.
const seeds: List<Seed> = [7, 59, 300, 1000, 999_999]
type Pick = Int where 0 <= it < 5

test "each book lists its exercises once, the unproved first, and each group by rising number" (
  deeds: List<(Book, Pick, Deed)>,
) {
  var honors = Honors {}, works = Map<Text, Work>()
  var begun = Set<(Book, Seed)>(), won = Set<(Book, Seed)>()
  for (book, pick, deed) in deeds {
    key = Place.exercise(book, seeds[pick]).key()
    edit work = works.get_or_insert(key, Work {})
    match deed {
      :open => {}
      :write => work.notes.written[0] = 1
      :cross => work.notes.rule_out(Candidate { cell: 1, digit: 2 })
      :cite => work.picked = clues("A1 < A2")
      :erase => work = Work {}
      :prove => honors.by_key[key] = :proved
      :earn_credit => honors.by_key[key] = :extra_credit
    }

    if deed is :write | :cross | :cite { begun.add((book, seeds[pick])) }
    if deed is :erase { _ = begun.swap_remove((book, seeds[pick])) }
    if deed is :prove | :earn_credit { won.add((book, seeds[pick])) }
  }

  for book in Book.all {
    unproved = seeds.filter(seed => begun.has((book, seed)) and not won.has((book, seed)))
    expect listed_exercises(book, honors, works)
      == unproved + seeds.filter(seed => won.has((book, seed)))
  }
}
