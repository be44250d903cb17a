import test_tabs { css, open_tab }

with test_tabs

test "the grid shows each sum in its cage's corner, and each sign on its edge" {
  tab = open_tab("/")
  expect tab.texts(css(".seal text")) == ["3", "9", "5"]
  expect tab.attribute(css("[data-clue='C4 + D4 = 5'] > g"), "transform") == "translate(217 317)"
  expect tab.attribute(css("[data-clue='B4 < B3'] > g"), "transform")
    == "translate(150 300) rotate(270)"
}
