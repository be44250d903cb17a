import test_tabs { BrowserTab, css, open_tab }
import ./playing { marks_in, try_clues }

with test_tabs

// Presses "tab" or "shift+tab" until the focus is on a cell.
fn tab_to_grid(tab: BrowserTab, key: Str) {
  for _ in 0..50 {
    tab.press(key)
    if tab.count(css(".target:focus")) == 1 { return }
  }

  panic("the focus never reached the grid")
}

test "the keys work as soon as Tab reaches the grid" {
  tab = open_tab("/?proposition=1")
  tab_to_grid(tab, "tab")
  for key in ["2", "right", "e"] { tab.press(key) }
  expect tab.texts(css("[data-cell=A1] .digit")) == ["2"]
  expect tab.attribute(css(".has-cursor"), "id") == "cell-B1" and tab.is_visible("in B1")
  expect tab.texts(css("[data-cell=B1] .struck")) == ["3"] and marks_in(tab, ".easel", "B1") == "14"
}

test "Tab passes a rejection's grid in one stop, either way, and leaves it on show" {
  tab = open_tab("/?proposition=1")
  try_clues(tab, "A1 < A2")
  grid = tab.texts(css(".digit"))
  tab.focus("Contents")
  for key in ["tab", "shift+tab"] {
    tab_to_grid(tab, key)
    tab.press(key)
    expect tab.count(css(".easel :focus")) == 0
  }

  expect tab.is_visible("Not impossible yet.")
  expect grid.size == 16 and tab.texts(css(".digit")) == grid
}
