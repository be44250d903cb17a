import test_tabs { BrowserTab, css, open_tab }
import ./helpers { clues, proposition }
import ./model { latin_squares }
import ./page_helpers {
  candidates_in, cells_drawn, cited, clues_in, first_core, grid_in, labels, submit, try_clues,
}
import ./reader { Reader }

with test_tabs

const extra_credit = "Extra credit. Not one of your clues can be dropped."

test "a win becomes a proof, whose figures show what its words say" {
  tab = open_tab("/")
  try_clues(tab, first_core)
  expect tab.texts(css("h2")) == ["Proposition 1. Proved impossible."]
  expect tab.texts(css(".steps p")) == [
    "1. By A1 < A2, A1 can't be 4, and A2 can't be 1.",
    "2. By B1 + B2 = 3, B1 and B2 are each 1 or 2.",
    "3. Now A2 can't be 1, and B2 is 1 or 2, so there's no way to make A2 < B2. Which is absurd. ∎",
  ]

  first = ".steps li:nth-child(1)"
  expect ["A1", "A2", "B2"].map(cell => candidates_in(tab, first, cell)) == ["123", "234", ""]
  expect tab.texts(css("{first} .struck")) == ["4", "1"]
  expect tab.attribute(css("{first} .seal.is-lit"), "data-clue") == "A1 < A2"

  last = ".steps li:nth-child(3)"
  expect ["A2", "B2"].map(cell => candidates_in(tab, last, cell)) == ["234", "12"]
  expect tab.attribute(css("{last} .seal.is-broken"), "data-clue") == "A2 < B2"
}

test "extra credit comes with a grid for each clue, which breaks that one alone" {
  tab = open_tab("/")
  try_clues(tab, first_core)
  expect tab.texts(css(".credit")) == [extra_credit]
  core = clues(first_core)
  expect tab.texts(css(".escapes p")) == core.map(clue => "Without {clue.label()}")
  for i, dropped in core {
    plate = ".escapes li:nth-child({i + 1})"
    grid = grid_in(tab, plate, 4)
    expect latin_squares(4).has(grid) and core.filter(clue => not clue.holds_in(grid)) == [dropped]
    expect tab.attribute(css("{plate} .seal.is-broken"), "data-clue") == dropped.label()
  }
}

test "a spare clue is dimmed and costs the extra credit, until it's dropped" {
  tab = open_tab("/")
  try_clues(tab, "C1 < D1, {first_core}")
  expect tab.texts(css(".premises .is-spare")) == ["C1 < D1"]
  expect tab.count(css(".premises li")) == 4 and tab.count(css("header .seal.is-lit")) == 3
  expect tab.count(css("header .seal.is-dimmed[data-clue='C1 < D1']")) == 1
  expect tab.count(css(".steps li")) == 3 and tab.count(css(".escapes")) == 0
  expect tab.texts(css(".credit")) == [
    "The proof has no use for the dimmed clue. Cite only what's needed to earn the extra credit.",
  ]

  tab.click("Back to the grid")
  expect cited(tab) == "B1 + B2 = 3, A1 < A2, C1 < D1, A2 < B2"
  tab.click("C1 < D1")
  tab.click(submit)
  expect tab.texts(css(".credit")) == [extra_credit]
}

test "on a 5 by 5 grid, two spare clues are both dimmed, and only the core is lit" {
  puzzle = proposition(19)
  spares = puzzle.clues.filter(clue => not puzzle.core.has(clue))
  tab = open_tab("/?proposition=19")
  try_clues(tab, labels(puzzle.core + spares[..2]))
  expect tab.texts(css(".premises .is-spare")).join(", ") == labels(spares[..2])
  expect tab.count(css("header .cell")) == 25
  expect clues_in(tab, "header", "lit", puzzle.clues) == puzzle.core
  expect clues_in(tab, "header", "dimmed", puzzle.clues) == spares
  expect tab.count(css(".is-gold")) == 0 and tab.count(css(".escapes")) == 0
  expect tab.texts(css(".credit")) == [
    "The proof has no use for the dimmed clues. Cite only what's needed to earn the extra credit.",
  ]

  tab.click("Back to the grid")
  try_clues(tab, labels(spares[..2]))
  expect tab.count(css(".is-gold")) == 2 and tab.texts(css(".credit")) == [extra_credit]
}

test "every proposition's proof convinces a reader, and its figures show what the reader knows" {
  set_time_limit(5m)
  number = each(1..=24)
  puzzle = proposition(number)
  tab = open_tab("/?proposition={number}")
  try_clues(tab, labels(puzzle.core))

  var reader = Reader(puzzle.side)
  for i, text in tab.texts(css(".steps p")) {
    before = copy reader
    reader.read(text.trim_prefix("{i + 1}. ").trim_suffix(" Which is absurd. ∎"))
    expect text.ends_with("∎") == reader.is_convinced
    check_figure(tab, ".steps li:nth-child({i + 1})", before, reader)
  }

  expect reader.is_convinced and Set.of(reader.used) == Set.of(tab.texts(css(".premises li")))
}

fn check_figure(tab: BrowserTab, plate: Str, before: Reader, after: Reader) {
  drawn = tab.texts(css("{plate} .cell"))
  expect drawn.size == after.side * after.side

  var all_struck = List<Text>()
  for i, cell in cells_drawn(after.side) {
    left = after.left[cell].map(digit => "{digit}")
    struck = before.left[cell].filter(digit => not after.left[cell].has(digit)).map(it => "{it}")
    all_struck += struck

    // A cell of which nothing is known may be left blank.
    if drawn[i] == "" and left.size == after.side { continue }
    expect drawn[i].replace(" ", "") == (left + struck).join("")
  }

  expect tab.texts(css("{plate} .struck")) == all_struck
  shown = css("{plate} .seal:not(.is-dimmed)")
  quoted = after.used[before.used.size..]
  expect tab.count(shown) == quoted.size
  for label in quoted { expect tab.attribute(shown, "data-clue") == label }
}
