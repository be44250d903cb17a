import test_tabs { BrowserTab, becomes_true, css, open_tab }
import ./helpers { cell }
import ./page_helpers { candidates_in, choose, guesses, submit, try_clues }

with test_tabs

// Presses "tab" or "shift+tab" until the focus is on a cell.
fn tab_to_grid(tab: BrowserTab, key: Str) {
  for _ in 0..50 {
    tab.press(key)
    if tab.count(css(".target:focus")) == 1 { return }
  }

  panic("the focus never reached the grid")
}

test "the keys work as soon as Tab reaches the grid" {
  tab = open_tab("/?proposition=1")
  tab_to_grid(tab, "tab")
  for key in ["2", "right", "e"] { tab.press(key) }
  expect tab.texts(css("[data-cell=A1] .digit")) == ["2"]
  expect tab.attribute(css(".has-cursor"), "id") == "cell-B1" and tab.is_visible("in B1")
  expect tab.texts(css("[data-cell=B1] .struck")) == ["3"]
    and candidates_in(tab, ".easel", "B1") == "14"
}

test "Tab passes a rejection's grid in one stop, either way, and leaves it on show" {
  tab = open_tab("/?proposition=1")
  try_clues(tab, "A1 < A2")
  grid = tab.texts(css(".digit"))
  tab.focus("Contents")
  for key in ["tab", "shift+tab"] {
    tab_to_grid(tab, key)
    tab.press(key)
    expect tab.count(css(".easel :focus")) == 0
  }

  expect tab.is_visible("Not impossible yet.")
  expect grid.size == 16 and tab.texts(css(".digit")) == grid
}

test "the pencil's keys wait until Enter or Space on a cell has put a rejection away" {
  tab = open_tab("/?proposition=1")
  try_clues(tab, "A1 < A2")
  tab_to_grid(tab, "tab")
  expect tab.is_focused(css("#cell-A1"))
  tab.press("3")
  expect tab.is_visible("Not impossible yet.")
  tab.press(each("enter", "space"))
  expect not tab.is_visible("Not impossible yet.") and tab.count(css(".digit")) == 0
  tab.press("3")
  expect tab.texts(css("[data-cell=A1] .digit")) == ["3"] and guesses(tab) == "A1=3"
}

// `jump` is how a screen reader moves the focus, and `resume` is the way back from a rejection.
type Way = tab | shift_tab | click | jump | resume

test "however the focus comes to a cell, that cell is chosen, looks it and takes the keys" {
  set_time_limit(120s)
  tab = open_tab("/?proposition=1")
  tab.click("A1 < A2")
  if each(false, true) { choose(tab, "B2") }
  tab.focus(submit)
  match each(Way.all) {
    :tab => tab.press_in("Contents", "tab")
    :shift_tab => tab_to_grid(tab, "shift+tab")
    :click => choose(tab, "C3")
    :jump => tab.focus(css("#cell-D1"))
    :resume => {
      tab.click(submit)
      tab.click("Back to my pencil marks")
    }
  }

  name = chosen(tab)
  tab.press("w")
  expect candidates_in(tab, ".easel", name) == "134"
  tab.press("3")
  expect tab.texts(css("[data-cell={name}] .digit")) == ["3"]
  tab.press("down")
  expect cell(chosen(tab)) == cell(name) + 5
  tab.press("tab")
  expect tab.is_focused("Write 1")
}

// The name of the cell that has the focus, which has to be the one that's shown as chosen.
fn chosen(tab: BrowserTab) -> Text {
  expect tab.count(css(".has-cursor")) == 1 and tab.is_focused(css(".has-cursor"))
  id = tab.attribute(css(".has-cursor"), "id") else panic("a cell has an id")
  id.trim_prefix("cell-")
}

test "the arrows scroll the page until a cell is chosen" {
  set_time_limit(120s)
  tab = open_tab("/?proposition=1")
  tab.resize(390, 500)
  top = tab.bounding_box(css("h1")).y
  tab.press("down")
  expect becomes_true(10s, () => tab.bounding_box(css("h1")).y < top)
  expect tab.count(css(".has-cursor")) == 0
}

// The focus comes as the button goes down, so the cell's candidates can be pressed before it's up.
test "the click that chooses a cell doesn't cross out the candidate that's under it" {
  set_time_limit(120s)
  tab = open_tab("/?proposition=1")
  digit = tab.bounding_boxes(css("[data-cell=D3] .left"))[0]
  target = tab.bounding_box(css("#cell-D3"))
  (x, y) = (digit.x + digit.width / 2.0 - target.x, digit.y + digit.height / 2.0 - target.y)
  tab.point_at(css("#cell-D3"), x, y)
  for left in ["1234", "234"] {
    tab.pointer_down()
    tab.pointer_up()
    expect tab.is_visible("in D3") and candidates_in(tab, ".easel", "D3") == left
  }
}
