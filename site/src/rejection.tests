import test_tabs { BrowserTab, css, open_tab }
import ./helpers { cell, clues, grid_of, proposition, side_of }
import ./model { broken_by, index_of, latin_squares }
import ./page_helpers {
  cited, clues_in, first_core, grid_in, guesses, labels, mine, pencil, press_clues, submit,
  try_clues,
}

with test_tabs

test "a rejected selection comes with a grid that satisfies it, and the other clues are dimmed" {
  tab = open_tab("/")
  press_clues(tab, "B1 + B2 = 3, A2 < B2, B4 < B3")
  tab.click(submit)
  expect tab.is_visible("Not impossible yet.")

  digits = tab.texts(css(".digit"))
  expect latin_squares(4).has(grid_of(digits.chunks(4).map(row => row.join("")).join(" ")))

  // B2 is more than A2, so it's the 2 of its sum. That leaves 3 and 4 for the rest of column B.
  expect [digits[1], digits[4], digits[5], digits[9], digits[13]] == ["1", "1", "2", "4", "3"]
  expect tab.texts(css(".citation small")) == ["1 + 2 = 3 ✓", "1 < 2 ✓", "3 < 4 ✓"]
  expect tab.count(css(".seal.is-dimmed")) == 4 and tab.count(css(".citation.is-dimmed")) == 4
  expect tab.count(css(".seal.is-lit[data-clue='A2 < B2']")) == 1
}

test "the counterexample goes when the selection changes, and stays away if that's undone" {
  tab = open_tab("/")
  tab.click("A1 < A2")
  tab.click(submit)
  expect tab.count(css(".digit")) == 16
  press_clues(tab, "C1 < D1, C1 < D1")
  expect tab.count(css(".digit")) == 0 and not tab.is_visible("Not impossible yet.")

  tab.click(submit)
  tab.click("Back to my pencil marks")
  expect tab.count(css(".digit")) == 0 and cited(tab) == "A1 < A2"
}

test "in every proposition, a handful that lacks one clue to blame is shown a whole grid" {
  set_time_limit(5m)
  number = each(1..=24)
  puzzle = proposition(number)
  missed = puzzle.core[number % puzzle.core.size]
  spares = puzzle.clues.filter(clue => not puzzle.core.has(clue))[..3]
  chosen = puzzle.clues.filter(clue => clue != missed and (puzzle.core + spares).has(clue))
  tab = open_tab("/?proposition={number}")
  try_clues(tab, labels(chosen))
  expect tab.is_visible("Not impossible yet.")

  side = side_of(number)
  grid = grid_in(tab, ".easel", side)
  expect latin_squares(side).has(grid) and broken_by(grid, chosen) == []

  others = puzzle.clues.filter(clue => not chosen.has(clue))
  expect clues_in(tab, ".easel", "lit", puzzle.clues) == chosen
  expect clues_in(tab, ".easel", "dimmed", puzzle.clues) == others
  expect tab.texts(css(".citation.is-dimmed")).join(", ") == labels(others)
  expect tab.texts(css(".citation small"))
    == chosen.map(clue => "{with_digits(clue.label(), grid)} ✓")
}

// Puts the grid's digits in place of the cells' names.
fn with_digits(label: Str, grid: Grid) -> Text {
  label.split_text(" ")
    .map(word => if word[0] is 'A'..='E' { "{grid.digits[index_of(word)]}" } else { word })
    .join(" ")
}

const back = "Back to my pencil marks"

// Whether the rejection's message has just these sentences between its usual two.
fn adds(tab: BrowserTab, sentences: [Str]) -> Bool {
  opening = "The grid on the board obeys the basic rules and every clue that you cited."
  closing = "To rule it out, you'll need a clue that it breaks."
  tab.texts(css(".rejection p")) == [([opening] + sentences + [closing]).join(" ")]
}

test "a rejection's grid keeps a written digit, and shows it as mine but not as a guess" {
  tab = open_tab("/")
  pencil(tab, "A1=2")
  try_clues(tab, "A1 < A2")
  grid = grid_in(tab, ".easel", 4)
  expect latin_squares(4).has(grid) and grid.at(cell("A1")) == 2 and grid.at(cell("A2")) is 3 | 4
  expect mine(tab) == "A1=2" and tab.count(css(".ring, .is-guess")) == 0
  expect adds(tab, ["It keeps 1 digit that you wrote."])
  expect tab.texts(css(".citation small")) == ["2 < {grid.at(cell("A2"))} ✓"]
}

test "a rejection finishes my grid, and leaves my marks and my Undo as they were" {
  (written, finished) = ("A1=4 A3=2 B3=3 C1=3", grid_of("4132 1243 2314 3421"))
  tab = open_tab("/")
  pencil(tab, "A1=4 C1=3 A3=2 B3=3")
  press_clues(tab, "B1 + B2 = 3, A2 < B2")
  saved = tab.stored(:local, "work/proposition-1")
  tab.click(submit)
  expect grid_in(tab, ".easel", 4) == finished and mine(tab) == written
  expect adds(tab, ["It keeps 4 digits that you wrote."])

  tab.click(back)
  expect guesses(tab) == written and tab.count(css(".digit")) == 4 and mine(tab) == ""
  expect saved is not none and tab.stored(:local, "work/proposition-1") == saved
  tab.click("Undo")
  expect guesses(tab) == "A1=4 A3=2 C1=3"
  for _ in 0..2 {
    tab.click(submit)
    expect grid_in(tab, ".easel", 4) == finished and mine(tab) == "A1=4 A3=2 C1=3"
    expect adds(tab, ["It keeps 3 digits that you wrote."])
    tab.reload()
  }
}

test "crossings play no part in a rejection's grid" {
  tab = open_tab("/")
  pencil(tab, "A1-1")
  try_clues(tab, "A1 < A2")
  expect grid_in(tab, ".easel", 4) == grid_of("1234 2413 3142 4321") and mine(tab) == ""
  expect adds(tab, [])

  // Nor does one that's under the digit that it crosses out.
  tab.click(back)
  pencil(tab, "A1-2 A1=2")
  tab.click(submit)
  expect mine(tab) == "A1=2" and tab.count(css(".struck")) == 0
}

test "my digits are kept though they break a clue that I didn't cite" {
  tab = open_tab("/")
  pencil(tab, "C1=4 D1=1")
  try_clues(tab, "A1 < A2")
  expect tab.texts(css(".digit"))[..4].join("") is "2341" | "3241" and mine(tab) == "C1=4 D1=1"
  all = proposition(1).clues
  expect clues_in(tab, ".easel", "lit", all) == clues("A1 < A2")
  expect clues_in(tab, ".easel", "dimmed", all) == all.filter(it => it.label() != "A1 < A2")
}

test "on a 5 by 5, a screen reader calls my digits mine, and no others" {
  tab = open_tab("/?proposition=13")
  pencil(tab, "E1=3 E2=5 A5=1")
  try_clues(tab, "E2 + E3 = 9, D1 < E1")
  expect mine(tab) == "A5=1 E1=3 E2=5" and grid_in(tab, ".easel", 5).at(cell("D1")) is 1 | 2
  expect tab.attribute(css("#cell-E2"), "aria-label") == "E2, 5, mine"
  expect tab.attribute(css("#cell-E3"), "aria-label") == "E3, 4"
}

test "a written digit changes neither a proof nor the extra credit's grids" {
  (plain, marked) = (open_tab("/"), open_tab("/", browser: "other"))
  pencil(marked, "B2=2")
  for tab in [plain, marked] { try_clues(tab, first_core) }
  expect marked.count(css(".escapes li")) == 3 and marked.screen() == plain.screen()
  expect marked.texts(css(".escapes .digit")) == plain.texts(css(".escapes .digit"))
  expect marked.count(css(".is-mine, .underline")) == 0
}

test "a digit that can't be kept gives way, isn't shown as mine, and is still in my marks" {
  tab = open_tab("/")
  pencil(tab, "A1=4 C3=2")
  try_clues(tab, "A1 < A2")
  grid = grid_in(tab, ".easel", 4)
  expect latin_squares(4).has(grid) and broken_by(grid, clues("A1 < A2")) == []
  expect mine(tab) == "C3=2"
  expect adds(tab, [
    "It keeps 1 digit that you wrote.",
    "No such grid can keep more, so it replaces the rest.",
  ])
  tab.click(back)
  expect guesses(tab) == "A1=4 C3=2"
}

test "when no digit can be kept, there's still a grid, and the message says so" {
  tab = open_tab("/")
  pencil(tab, "A1=4 A2=1")
  try_clues(tab, "A1 < A2")
  expect grid_in(tab, ".easel", 4) == grid_of("1234 2413 3142 4321") and mine(tab) == ""
  expect adds(tab, ["It keeps no digit that you wrote.", "No such grid can."])
}

test "which of two clashing digits is kept doesn't depend on the order of my work, or on crossings" {
  (one, two) = (open_tab("/"), open_tab("/", browser: "other"))
  pencil(one, "A3=3 D3=3 C2=1 C4=1")
  try_clues(one, "A1 < A2, C1 < D1")
  pencil(two, "C4=1 D3-3 D3=3 A3-3 C2=1 B1-2 A3=3")
  try_clues(two, "C1 < D1, A1 < A2")
  expect grid_in(one, ".easel", 4) == grid_in(two, ".easel", 4)
  expect mine(one) == mine(two) and mine(one).words().list().size == 2
}

test "saved digits are kept, and the grid follows another tab's changes to them" {
  one = open_tab("/?proposition=1")
  one.store(:local, "work/proposition-1", `{"picked":[],"notes":{"written":[[0,2],[18,4]]}}`)
  one.reload()
  try_clues(one, "A1 < A2")
  expect mine(one) == "A1=2 D4=4"
  pencil(open_tab("/?proposition=1"), "A1=3 D4=4")
  expect one.is_visible("Not impossible yet.") and mine(one) == "A1=3"
}
