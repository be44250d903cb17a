import test_tabs { css, open_tab }
import ./playing { choose }

with test_tabs

test "a digit is drawn in the cell that was pressed, and a break outlines its own line" {
  tab = open_tab("/")
  expect tab.attribute(css("[data-cell=D2]"), "transform") == "translate(300 100)"
  expect tab.attribute(css("g:has(> #cell-D2)"), "transform") == "translate(300 100)"
  for cell in ["D1", "D3"] {
    choose(tab, cell)
    tab.click("Write 4")
  }

  expect tab.attribute(css(".band.is-broken"), "d") == "M300 0H400V400H300z"
  expect tab.attribute(css(".band-edge.is-broken"), "d") == "M300 0H400V400H300z"
}
