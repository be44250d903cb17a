import test_tabs { BrowserTab, css, open_tab }
import ./page_helpers { candidates_in, choose, guesses, pencil, submit, try_clues }

with test_tabs

test "the pad waits for a cell, and then writes and crosses out there" {
  tab = open_tab("/")
  expect tab.is_disabled("Write 1") and tab.is_disabled("Undo") and tab.is_disabled("Erase all")
  choose(tab, "B2")
  tab.click("Cross out 3")
  tab.click("Cross out 4")
  expect candidates_in(tab, ".easel", "B2") == "12"
  expect tab.texts(css("[data-cell=B2] .struck")) == ["3", "4"]
  expect tab.attribute("Cross out 3", "aria-pressed") == "true"

  choose(tab, "D2")
  expect tab.attribute("Cross out 3", "aria-pressed") == "false"
  tab.click("Write 2")
  expect tab.texts(css("[data-cell=D2] .digit")) == ["2"]
  expect ["B2", "D4", "A1"].map(cell => candidates_in(tab, ".easel", cell)) == ["1", "134", "1234"]
  expect tab.attribute(css("#cell-D4"), "aria-label") == "D4, could be 1 3 4"
}

test "a candidate in the chosen cell is crossed out by pressing it" {
  tab = open_tab("/")
  choose(tab, "D3")
  tab.click(css(".candidate-target:nth-of-type(2)"))
  expect candidates_in(tab, ".easel", "D3") == "134"
}

test "the keyboard does all that the pad does, and stays inside the grid" {
  tab = open_tab("/")
  tab.press("3")
  expect tab.count(css(".digit")) == 0
  choose(tab, "C1")
  for key in ["right", "right", "up", "down", "q", "r", "t", "5"] { tab.press(key) }
  expect tab.is_focused(css("#cell-D2")) and candidates_in(tab, ".easel", "D2") == "23"
  tab.press("3")
  expect tab.texts(css("[data-cell=D2] .digit")) == ["3"]
  tab.press("backspace")
  expect candidates_in(tab, ".easel", "D2") == "1234"
  tab.press("ctrl+z")
  expect tab.texts(css("[data-cell=D2] .digit")) == ["3"]
}

test "crossing out a digit rubs out the one that's written there, and one Undo brings that back" {
  tab = open_tab("/?proposition=1")
  pencil(tab, "B2=2 B2-1")
  expect tab.count(css(".digit")) == 0
  expect ["B2", "D2"].map(cell => candidates_in(tab, ".easel", cell)) == ["234", "1234"]
  tab.click("Undo")
  expect tab.texts(css("[data-cell=B2] .digit")) == ["2"]
    and candidates_in(tab, ".easel", "D2") == "134"
}

test "erasing everything can be undone, and redone" {
  tab = open_tab("/")
  pencil(tab, "A3-1")
  tab.click("Erase all")
  expect candidates_in(tab, ".easel", "A3") == "1234"
  tab.click("Undo")
  expect candidates_in(tab, ".easel", "A3") == "234"
  tab.click("Redo")
  expect candidates_in(tab, ".easel", "A3") == "1234" and tab.is_disabled("Redo")
}

test "pencil marks have no say in a verdict, and can't be changed while it hides them" {
  tab = open_tab("/")
  pencil(tab, "A1=4")
  tab.click("A1 < A2")
  tab.click(submit)
  expect tab.is_visible("Not impossible yet.")
  tab.press("2")
  choose(tab, "D3")
  expect tab.texts(css(".digit")) == ["4"] and tab.is_visible("in D3")
}

test "keys reach the chosen cell wherever the focus has gone" {
  tab = open_tab("/")
  choose(tab, "C2")
  tab.click(css("[data-clue='A1 < A2']"))
  tab.press("q")
  tab.click(css("h1"))
  tab.press("w")
  tab.click("How to play")
  tab.click("Close")
  tab.press("e")
  expect candidates_in(tab, ".easel", "C2") == "4"
}

test "on a 5 by 5 grid, the pad and the keys reach the fifth digit, row and column" {
  tab = open_tab("/?proposition=13")
  choose(tab, "D4")
  for key in ["right", "right", "down", "down", "t"] { tab.press(key) }
  expect tab.is_focused(css("#cell-E5")) and candidates_in(tab, ".easel", "E5") == "1234"
  tab.click("Cross out 5")
  expect candidates_in(tab, ".easel", "E5") == "12345"
  tab.click(css(".candidate-target:nth-of-type(5)"))
  expect tab.texts(css("[data-cell=E5] .struck")) == ["5"]

  tab.press("5")
  expect tab.texts(css("[data-cell=E5] .digit")) == ["5"]
  expect ["A5", "E1", "D4"].map(cell => candidates_in(tab, ".easel", cell))
    == ["1234", "1234", "12345"]
  tab.click("Write 5")
  expect tab.count(css(".digit")) == 0
}

test "a digit's key that's held down doesn't rub out what it wrote" {
  tab = open_tab("/")
  choose(tab, "D4")
  tab.key_down("2")
  tab.key_repeat("2")
  tab.key_up("2")
  expect tab.texts(css("[data-cell=D4] .digit")) == ["2"]
}

test "each of the pencil's keys makes one stroke, however long it's held" {
  set_time_limit(120s)
  (held, pressed) = (open_tab("/?proposition=13"), open_tab("/?proposition=13", browser: "other"))
  for tab in [held, pressed] { choose(tab, "C3") }
  repeats = each(1, 2)
  for key in "1 2 3 4 5 backspace q w e r t delete".words() {
    hold(held, key, repeats)
    pressed.press(key)
    expect held.texts(css(".cell")) == pressed.texts(css(".cell"))
  }

  for _ in 0..12 {
    for tab in [held, pressed] { tab.click("Undo") }
    expect held.texts(css(".cell")) == pressed.texts(css(".cell"))
  }
}

test "an arrow that's held keeps moving" {
  tab = open_tab("/")
  choose(tab, "A1")
  hold(tab, "right", 2)
  expect tab.is_focused(css("#cell-D1"))
}

fn hold(tab: BrowserTab, key: Str, repeats: Int) {
  tab.key_down(key)
  for _ in 0..repeats { tab.key_repeat(key) }
  tab.key_up(key)
}

test "on a small phone, Hint stays on the line of the other tools" {
  set_time_limit(120s)
  tab = open_tab("/?proposition=23")
  tab.resize(each(320, 340, 360, 390), 640)
  (undo, hint) = (tab.bounding_box("Undo"), tab.bounding_box("Hint"))
  expect hint.y == undo.y and hint.height == undo.height
  expect not tab.overflows_horizontally(css(".tools:has(.last)"))
}

test "a guess is shown and counted for just as long as its missing step is" {
  tab = open_tab("/?proposition=1")
  expect guesses(tab) == "" and tab.is_disabled("Rub out guesses")
  pencil(tab, "B2-2")
  expect guesses(tab) == "B2-2"
  expect tab.attribute(css("#cell-B2"), "aria-label")
    == "B2, could be 1 3 4; crossing out 2 is a guess"
  pencil(tab, "A2-1")
  expect guesses(tab) == ""
  tab.click("Undo")
  expect guesses(tab) == "B2-2"
  tab.click("Redo")
  tab.reload()
  expect guesses(tab) == "" and candidates_in(tab, ".easel", "B2") == "134"
}

test "marks that only vouch for each other are guesses, and so is a digit that has lost its reason" {
  tab = open_tab("/?proposition=1")
  pencil(tab, "C4-1 D4-4 C1-4")
  expect guesses(tab) == "C4-1 D4-4"
  tab.click("Erase all")
  pencil(tab, "B2=2 B1=1")
  expect guesses(tab) == ""
  pencil(tab, "B2=2")
  expect guesses(tab) == "B1=1"
}

test "rubbing out the guesses leaves every other mark, and is one step for Undo" {
  tab = open_tab("/?proposition=1")
  tab.click("A1 < A2")
  pencil(tab, "A2-1 C2-3 B1=4")
  expect guesses(tab) == "B1=4 C2-3" and tab.count(css(".breakage")) == 1
  tab.click("Rub out guesses")
  expect guesses(tab) == "" and tab.count(css(".breakage")) == 0
  expect tab.stored(:local, "work/proposition-1")
    == `{"picked":[{"less":[0,5]}],"notes":{"written":[],"crossed":[{"cell":5,"digit":1}]}}`
  tab.click("Undo")
  expect guesses(tab) == "B1=4 C2-3"
}

test "a guess that a written digit covers is still drawn, and what follows there is kept" {
  tab = open_tab("/?proposition=1")
  pencil(tab, "B1-3 B1-1 B1=2")
  expect guesses(tab) == "B1-1 B1=2" and tab.texts(css(".struck")) == ["1"]
  tab.click("Rub out guesses")
  expect candidates_in(tab, ".easel", "B1") == "124"
}

test "rubbing out the guesses goes by marks that the tab had missed" {
  tab = open_tab("/?proposition=1")
  pencil(tab, "B2-2")
  theirs =
    `{"notes": {"crossed": [{"cell":6,"digit":2}, {"cell":5,"digit":1}, {"cell":7,"digit":3}]}}`
  tab.store(:local, "work/proposition-1", theirs, is_heard: false)
  tab.click("Rub out guesses")
  expect guesses(tab) == "" and tab.texts(css(".struck")) == ["1", "2"]
}

test "work that was saved before there were guesses has them, and a rejection's grid doesn't" {
  tab = open_tab("/?proposition=1")
  saved = `{"picked":[],"notes":{"written":[[0,2]],"crossed":[{"cell":1,"digit":3}]}}`
  tab.store(:local, "work/proposition-1", saved)
  tab.reload()
  expect guesses(tab) == "A1=2"
  try_clues(tab, "A1 < A2")
  expect tab.count(css(".is-guess, [aria-label*=guess]")) == 0
  expect not tab.is_visible("1 guess") and not tab.is_visible("Rub out guesses")
  tab.click("Back to my pencil marks")
  expect guesses(tab) == "A1=2" and tab.is_visible("1 guess")
}
