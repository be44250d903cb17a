import test_tabs { css, open_tab }
import ./playing { cited, first_core, try_clues }

with test_tabs

test "the grid shows each sum in its cage's corner, and each sign on its edge" {
  tab = open_tab("/")
  expect tab.texts(css(".seal text")) == ["3", "9", "5"]
  expect tab.attribute(css("[data-clue='C4 + D4 = 5'] > g"), "transform") == "translate(217 317)"
  expect tab.attribute(css("[data-clue='B4 < B3'] > g"), "transform")
    == "translate(150 300) rotate(270)"
}

test "the contents lead to any proposition, and Back returns" {
  tab = open_tab("/?proposition=2")
  tab.click("C2 < C1")
  tab.click("Contents")
  expect tab.count(css("dialog li")) == 24
  expect tab.attribute(css("[aria-current]"), "aria-label") == "Proposition 2"
  tab.click("Proposition 19")
  expect tab.count(css("dialog")) == 0 and tab.address() == "/?proposition=19"
  expect tab.texts(css(".eyebrow")) == ["Book IV · Deep Faults"]
  expect tab.count(css(".target")) == 25 and tab.count(css(".citation")) == 15 and cited(tab) == ""
  tab.back()
  expect tab.texts(css("h2")) == ["Proposition 2. This grid has no solution."]
}

test "a proof leads on to the next puzzle" {
  tab = open_tab("/")
  try_clues(tab, first_core)
  tab.click("Next puzzle")
  expect tab.texts(css("h2")) == ["Proposition 2. This grid has no solution."]
}

test "an address that names no puzzle says so" {
  tab = open_tab(each("/?proposition=25", "/?proposition=0", "/?proposition=x"))
  expect tab.is_visible("There's no such puzzle.")
  tab.click("See what there is")
  tab.click("Proposition 3")
  expect tab.count(css(".target")) == 16
}
