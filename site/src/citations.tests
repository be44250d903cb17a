import test_tabs { css, open_tab }
import ./helpers { clues, proposition }
import ./page_helpers { cited, clues_in, first_core, press_clues, submit }

with test_tabs

test "a clue is cited and dropped from the list or from the board" {
  tab = open_tab("/")
  expect tab.is_disabled(submit)
  tab.click("A1 < A2")
  tab.click(css("[data-clue='C4 + D4 = 5']"))
  expect cited(tab) == "C4 + D4 = 5, A1 < A2"
  expect tab.texts(css(".tally")) == ["2 of at most 5"]
  expect tab.count(css(".seal.is-lit")) == 2 and tab.count(css(".cage.is-lit")) == 1
  tab.click(css("[data-clue='A1 < A2']"))
  expect cited(tab) == "C4 + D4 = 5"
}

test "the clue under the pointer is pointed out in the list and on the board, and isn't cited" {
  tab = open_tab("/?proposition=1")
  all = proposition(1).clues
  for (target, label) in [
    ("C4 + D4 = 5", "C4 + D4 = 5"),
    (css("[data-clue='A1 < A2']"), "A1 < A2"),
  ] {
    tab.hover(target)
    expect tab.texts(css(".citation.is-pointed")) == [label]
    expect clues_in(tab, ".easel", "pointed", all) == clues(label)
  }

  tab.hover(css("h1"))
  expect tab.count(css(".is-pointed")) == 0 and cited(tab) == ""
}

test "more than a handful can't be cited" {
  tab = open_tab("/")
  press_clues(tab, "{first_core}, C1 < D1, B4 < B3, C4 + D4 = 5")
  expect cited(tab) == "B1 + B2 = 3, A1 < A2, C1 < D1, A2 < B2, B4 < B3"
  expect tab.is_visible("A handful here is 5 clues. Drop one to cite another.")
}
