import test_tabs { css, open_tab }
import ./playing { choose, cited, first_core, marks_in, submit, try_clues }

with test_tabs

test "pencil marks and cited clues outlast a reload, and belong to their own puzzle" {
  tab = open_tab("/?proposition=1")
  choose(tab, "B2")
  tab.click("Cross out 3")
  choose(tab, "D4")
  tab.click("Write 1")
  tab.click("A1 < A2")
  tab.reload()
  expect marks_in(tab, ".easel", "B2") == "124" and tab.texts(css(".digit")) == ["1"]
  expect cited(tab) == "A1 < A2"
  tab.visit("/?proposition=2")
  expect marks_in(tab, ".easel", "B2") == "1234" and cited(tab) == ""
}

test "the contents show the best result, which a worse try doesn't take away" {
  tab = open_tab("/")
  try_clues(tab, "C1 < D1")
  tab.click("Contents")
  expect tab.texts(css(".score")) == ["0 of 24 proved, 0 with extra credit"]
  tab.click("Close")

  try_clues(tab, first_core)
  tab.click("Contents")
  expect tab.texts(css(".score")) == ["1 of 24 proved, 0 with extra credit"]
  tab.click("Proposition 1, proved")

  tab.click("Back to the grid")
  try_clues(tab, "C1 < D1")
  tab.click("Back to the grid")
  try_clues(tab, "C1 < D1")
  tab.reload()
  tab.click("Contents")
  expect tab.texts(css(".score")) == ["1 of 24 proved, 1 with extra credit"]
  expect tab.is_visible("Proposition 1, extra credit")
}

test "the page opens at the first proposition that's unproved" {
  tab = open_tab("/")
  try_clues(tab, first_core)
  expect tab.texts(css("h2")) == ["Proposition 1. Proved impossible."]
  expect open_tab("/").texts(css("h2")) == ["Proposition 2. This grid has no solution."]
}

test "two tabs share their work, and neither keeps a verdict or an Undo that's out of date" {
  (one, two) = (open_tab("/"), open_tab("/"))
  one.click("Hint")
  try_clues(one, "A1 < A2")
  two.click("A2 < B2")
  choose(two, "D4")
  two.click("Cross out 2")
  expect cited(one) == "A1 < A2, A2 < B2" and not one.is_visible("Not impossible yet.")
  expect ["A1", "D4"].map(cell => marks_in(one, ".easel", cell)) == ["123", "134"]
  expect one.is_disabled("Undo")
}

test "saved clues that aren't in the puzzle don't count, and damaged work is set aside" {
  tab = open_tab("/")
  tab.store(:local, "work/proposition-1", `{"picked": [{"sum": [[0, 1], 2]}, {"less": [0, 5]}]}`)
  expect cited(tab) == "A1 < A2"
  tab.click(submit)
  expect tab.is_visible("Not impossible yet.")
  tab.store(:local, "work/proposition-1", `{"picked": [{"less": [0, 99]}]}`)
  tab.reload()
  expect cited(tab) == "" and tab.count(css(".target")) == 16
}
