import json
import test_tabs { BrowserTab, css, open_tab, wait }
import ./helpers { proposition }
import ./honors { Honors }
import ./model { broken_by, latin_squares }
import ./page_helpers { choose, cited, first_core, grid_in, labels, pencil, submit, try_clues }

with test_tabs

test "the grid shows each sum in its cage's corner, and each sign on its edge" {
  tab = open_tab("/")
  expect tab.texts(css(".seal text")) == ["3", "9", "5"]
  expect tab.attribute(css("[data-clue='C4 + D4 = 5'] > g"), "transform") == "translate(217 317)"
  expect tab.attribute(css("[data-clue='B4 < B3'] > g"), "transform")
    == "translate(150 300) rotate(270)"
}

test "the contents lead to any proposition, and Back returns" {
  tab = open_tab("/?proposition=2")
  tab.click("C2 < C1")
  tab.click("Contents")
  expect tab.count(css("dialog a")) == 24
  expect tab.attribute(css("[aria-current]"), "aria-label") == "Proposition 2"
  tab.click("Proposition 19")
  expect tab.count(css("dialog")) == 0 and tab.address() == "/?proposition=19"
  expect tab.texts(css(".eyebrow")) == ["Book IV · Deep Faults"]
  expect tab.count(css(".target")) == 25 and tab.count(css(".citation")) == 15 and cited(tab) == ""
  tab.back()
  expect tab.texts(css("h2")) == ["Proposition 2. This grid has no solution."]
}

test "README.md's example goes from a rejection to the extra credit, just as it says" {
  tab = open_tab("/?proposition=1")
  try_clues(tab, "A1 < A2, A2 < B2")
  expect tab.is_visible("Not impossible yet.")
  expect tab.texts(css(".citation small")) == ["1 < 2 ✓", "2 < 3 ✓"]
  tab.click("Back to my pencil marks")
  choose(tab, "A2")
  tab.press("q")
  choose(tab, "B2")
  for key in ["e", "r"] { tab.press(key) }
  expect tab.texts(css(".breakage")) == [
    "Something broke. Now A2 can't be 1, and B2 is 1 or 2, so there's no way to make A2 < B2. "
      + "Cite the clues that led here.",
  ]
  tab.click("B2 isn't 3")
  expect tab.texts(css(".answer p")) == ["Not 3. By B1 + B2 = 3, B2 can't be 3."]
  tab.click("Cite B1 + B2 = 3")
  tab.click(submit)
  expect tab.count(css(".steps li")) == 3
  expect tab.texts(css(".credit")) == ["Extra credit. Not one of your clues can be dropped."]
}

test "a proof leads on to the next puzzle" {
  tab = open_tab("/")
  try_clues(tab, first_core)
  tab.click("Next puzzle")
  expect tab.texts(css("h2")) == ["Proposition 2. This grid has no solution."]
}

// test/no_worker.mjs does the same in a browser where no worker will start.
test "the last proposition leads on to Book IV's first exercise" {
  set_time_limit(5m)
  tab = open_tab("/?proposition=24")
  try_clues(tab, "A1 + A2 = 7, B2 + B3 = 7, C2 + C3 = 9, A4 + B4 + A5 = 9, A2 < A3, A5 < A4")
  expect tab.texts(css(".credit")) == ["Extra credit. Not one of your clues can be dropped."]
  tab.click("Next puzzle")
  wait(1s)
  expect tab.address() == "/?book=IV&exercise=1"
  listed = tab.texts(css(".citation"))
  expect listed.size == 15 and listed[0] == "A1 + B1 = 7" and listed[14] == "D4 < C4"
}

test "an address that names no puzzle says so" {
  tab = open_tab(
    each("/?proposition=25", "/?proposition=0", "/?proposition=x", "/?exercise=5", "/?book=II")
  )
  expect tab.is_visible("There's no such puzzle.")
  tab.click("See what there is")
  tab.click("Proposition 3")
  expect tab.count(css(".target")) == 16
}

test "/index.html opens the page, with the work that was saved at /" {
  tab = open_tab("/?proposition=3")
  pencil(tab, "A1=2")
  tab.visit("/index.html?proposition=3")
  expect tab.texts(css("h2")) == ["Proposition 3. This grid has no solution."]
  expect tab.texts(css("[data-cell=A1] .digit")) == ["2"]

  // The keys are heard there too when nothing has the focus.
  choose(tab, "D4")
  tab.click(css("h1"))
  tab.press("3")
  expect tab.texts(css("[data-cell=D4] .digit")) == ["3"]

  tab.visit("/index.html")
  expect tab.texts(css("h2")) == ["Proposition 1. This grid has no solution."]
  tab.visit("/index.html?proposition=25")
  expect tab.is_visible("There's no such puzzle.")
}

test "with any query, /index.html shows what / does, and leads to the same places" {
  set_time_limit(120s)
  query =
    each("", "?from=mail", "?proposition=2", "?proposition=x", "?book=I&exercise=7", "?book=II")
  (top, file) = (open_tab("/{query}"), open_tab("/index.html{query}", browser: "other"))
  expect_alike(top, file)
  for link in ["Proposition 3", "A new exercise for Book I"] {
    for tab in [top, file] {
      tab.click("Contents")
      tab.click(link)
      wait(1s)
      expect tab.count(css(".target")) == 16
      tab.back()
    }

    expect_alike(top, file)
  }
}

fn expect_alike(top: BrowserTab, file: BrowserTab) {
  wait(1s)
  expect file.title() == top.title()
  expect file.screen().replace("/index.html", "/") == top.screen()
}

test "no path but / and /index.html opens the page" {
  tab = open_tab("/{each("index", "index.htm", "other.html", "a/index.html")}?proposition=3")
  expect tab.is_visible("There's nothing at this address.")
}

test "the puzzle that the page chose is still there after a win with a spare clue and a reload" {
  tab = open_tab("/")
  try_clues(tab, "C1 < D1, {first_core}")
  tab.click("Back to the grid")
  tab.reload()
  expect tab.texts(css("h2")) == ["Proposition 1. This grid has no solution."]
  expect cited(tab) == "B1 + B2 = 3, A1 < A2, C1 < D1, A2 < B2"
}

test "however a player came to a puzzle, the address leads a stranger to the same one" {
  set_time_limit(120s)
  tab = open_tab("/")
  var honors = Honors {}
  for number in 1..=each(1, 24) { honors.by_key[Place.proposition(number).key()] = :proved }
  tab.store(:local, "honors", json.encode(honors))
  tab.visit(each("/", "/?from=mail", "/?proposition=", "/?proposition=5", "/?book=I&exercise=7"))
  expect_shareable(tab)
  tab.click("Contents")
  tab.click(css("dialog a[href='?proposition=3']"))
  expect_shareable(tab)
  tab.back()
  expect_shareable(tab)
}

fn expect_shareable(tab: BrowserTab) {
  stranger = open_tab(tab.address(), browser: "stranger")
  wait(1s)
  expect tab.count(css(".citation")) > 0 and stranger.title() == tab.title()
  expect stranger.texts(css(".citation")) == tab.texts(css(".citation"))
  stranger.close()
}

test "an exercise is composed from its address, and can be won" {
  tab = open_tab("/?book=I&exercise=1001")
  expect tab.is_visible("Planting a flaw…")
  wait(1s)
  try_clues(tab, "A3 + B3 = 5, C3 + D3 + D4 = 9, D4 < D3")
  expect tab.texts(css("h2")) == ["Exercise 1001. Proved impossible."]
  tab.click("Next puzzle")
  wait(1s)
  expect tab.texts(css("h2")) == ["Exercise 1002. This grid has no solution."] and cited(tab) == ""

  // Exercises aren't counted among the propositions.
  tab.click("Contents")
  expect tab.texts(css(".score")) == ["0 of 24 proved, 0 with extra credit"]
}

test "a 5 by 5 exercise rejects, and is won, with the proof that its composer measured" {
  set_time_limit(5m)
  draft = draft_exercise(:fourth, 22)
  puzzle = Puzzle.argued(5, draft.clues, draft.deductions) else panic("it's a puzzle")
  tab = open_tab("/?book=IV&exercise=22")
  wait(1s)
  try_clues(tab, labels(puzzle.core[1..]))
  grid = grid_in(tab, ".easel", 5)
  expect latin_squares(5).has(grid) and broken_by(grid, puzzle.core) == [0]
  try_clues(tab, labels(puzzle.core[..1]))
  expect tab.count(css(".steps li")) == draft.deductions.size and 11 <= draft.deductions.size <= 16
}

test "the contents offer a new exercise, and leaving while it's composed does no harm" {
  tab = open_tab("/")
  tab.click("Contents")
  tab.click("A new exercise for Book II")
  expect tab.address().starts_with("/?book=II&exercise=")
  tab.back()
  wait(1s)
  expect tab.texts(css("h2")) == ["Proposition 1. This grid has no solution."]
  tab.forward()
  wait(1s)
  expect tab.count(css(".citation")) == 11
}

test "the largest puzzle and its proof fit a small phone" {
  set_time_limit(120s)
  tab = open_tab("/?proposition=23")
  tab.resize(340, 640)
  expect not tab.overflows_horizontally(css("html"))
  try_clues(tab, labels(proposition(23).core))
  expect tab.count(css(".escapes li")) == 7 and not tab.overflows_horizontally(css("html"))

  // The button was at the foot of the page, and the proof begins at its top.
  expect tab.is_focused(css("h2")) and tab.bounding_box(css("h1")).y >= 0.0
}

test "a rejection doesn't move the clues" {
  set_time_limit(120s)
  tab = open_tab("/")
  tab.resize(1280, 900)
  tab.click("A1 < A2")
  before = tab.bounding_box("C1 < D1")
  tab.click(submit)
  expect tab.is_visible("Not impossible yet.") and tab.bounding_box("C1 < D1") == before
}

test "a rejection's longest message takes no more room than the pad, even on a small phone" {
  set_time_limit(120s)
  tab = open_tab("/")
  tab.resize(each(340, 820, 1280), 900)
  pencil(tab, "A1=4 C3=2 D4=1")
  tab.click("A1 < A2")
  before = tab.bounding_box(css(".workings")).height
  tab.click(submit)
  expect tab.has_text(css(".rejection"), "No such grid can keep more, so it replaces the rest.")
  expect tab.bounding_box(css(".workings")).height == before
}

test "nothing that's pressed at random breaks the page" {
  set_time_limit(120s)
  tab = open_tab(each("/", "/?proposition=14"))
  tab.run_random_steps(80)
  expect tab.count(css("h1")) == 1
}

test "every proposition can be won on the page, and each step of its proof has a figure" {
  set_time_limit(5m)
  number = each(1..=24)
  puzzle = proposition(number)
  tab = open_tab("/?proposition={number}")
  try_clues(tab, labels(puzzle.core))
  expect tab.count(css(".steps li svg")) == puzzle.argument.steps.size
  expect tab.count(css(".steps .absurd")) == 1

  // The proof quotes each of the player's clues, and no others.
  expect Set.of(tab.texts(css(".steps .quoted"))) == Set.of(tab.texts(css(".premises li")))
  for i, dropped in puzzle.core {
    grid = grid_in(tab, ".escapes li:nth-child({i + 1})", puzzle.side)
    expect grid.obeys_basic_rules(puzzle.side)
    expect puzzle.core.filter(clue => not clue.holds_in(grid)) == [dropped]
  }
}
