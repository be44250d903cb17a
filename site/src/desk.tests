import test_tabs { css, open_tab }
import ./helpers { grid_of, proposition }
import ./model { broken_by, index_of, latin_squares }
import ./playing { cited, clues_in, first_core, grid_in, labels, press_clues, submit, try_clues }

with test_tabs

test "a clue is cited and dropped from the list or from the board" {
  tab = open_tab("/")
  expect tab.is_disabled(submit)
  tab.click("A1 < A2")
  tab.click(css("[data-clue='C4 + D4 = 5']"))
  expect cited(tab) == "C4 + D4 = 5, A1 < A2"
  expect tab.texts(css(".tally")) == ["2 of at most 5"]
  expect tab.count(css(".seal.is-lit")) == 2 and tab.count(css(".cage.is-lit")) == 1
  tab.click(css("[data-clue='A1 < A2']"))
  expect cited(tab) == "C4 + D4 = 5"
}

test "more than a handful can't be cited" {
  tab = open_tab("/")
  press_clues(tab, "{first_core}, C1 < D1, B4 < B3, C4 + D4 = 5")
  expect cited(tab) == "B1 + B2 = 3, A1 < A2, C1 < D1, A2 < B2, B4 < B3"
  expect tab.is_visible("A handful here is 5 clues. Drop one to cite another.")
}

test "a rejected selection comes with a grid that satisfies it, and the other clues are dimmed" {
  tab = open_tab("/")
  press_clues(tab, "B1 + B2 = 3, A2 < B2, B4 < B3")
  tab.click(submit)
  expect tab.is_visible("Not impossible yet.")

  digits = tab.texts(css(".digit"))
  expect latin_squares(4).has(grid_of(digits.chunks(4).map(row => row.join("")).join(" ")))

  // B2 is more than A2, so it's the 2 of its sum. That leaves 3 and 4 for the rest of column B.
  expect [digits[1], digits[4], digits[5], digits[9], digits[13]] == ["1", "1", "2", "4", "3"]
  expect tab.texts(css(".citation small")) == ["1 + 2 = 3 ✓", "1 < 2 ✓", "3 < 4 ✓"]
  expect tab.count(css(".seal.is-dimmed")) == 4 and tab.count(css(".citation.is-dimmed")) == 4
  expect tab.count(css(".seal.is-lit[data-clue='A2 < B2']")) == 1
}

test "the counterexample goes when the selection changes, and stays away if that's undone" {
  tab = open_tab("/")
  tab.click("A1 < A2")
  tab.click(submit)
  expect tab.count(css(".digit")) == 16
  press_clues(tab, "C1 < D1, C1 < D1")
  expect tab.count(css(".digit")) == 0 and not tab.is_visible("Not impossible yet.")

  tab.click(submit)
  tab.click("Back to my pencil marks")
  expect tab.count(css(".digit")) == 0 and cited(tab) == "A1 < A2"
}

test "in every proposition, a handful that lacks one clue to blame is shown a whole grid" {
  set_time_limit(5m)
  number = each(1..=24)
  puzzle = proposition(number)
  missed = puzzle.core[number % puzzle.core.size]
  decoys = puzzle.clues.filter(clue => not puzzle.core.has(clue))[..3]
  chosen = puzzle.clues.filter(clue => clue != missed and (puzzle.core + decoys).has(clue))
  tab = open_tab("/?proposition={number}")
  try_clues(tab, labels(chosen))
  expect tab.is_visible("Not impossible yet.")

  side = if number <= 12 { 4 } else { 5 }
  grid = grid_in(tab, ".easel", side)
  expect latin_squares(side).has(grid) and broken_by(grid, chosen) == []

  others = puzzle.clues.filter(clue => not chosen.has(clue))
  expect clues_in(tab, ".easel", "lit", puzzle.clues) == chosen
  expect clues_in(tab, ".easel", "dimmed", puzzle.clues) == others
  expect tab.texts(css(".citation.is-dimmed")).join(", ") == labels(others)
  expect tab.texts(css(".citation small"))
    == chosen.map(clue => "{with_digits(clue.label(), grid)} ✓")
}

// Puts the grid's digits in place of the cells' names.
fn with_digits(label: Str, grid: Grid) -> Text {
  label.split_text(" ")
    .map(word => if word[0] is 'A'..='E' { "{grid.digits[index_of(word)]}" } else { word })
    .join(" ")
}
