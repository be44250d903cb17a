// Steps and questions that the page tests share.
import test_tabs { BrowserTab, css }
import ./grid { Grid }
import ./helpers { grid_of }

pub const submit = "These can't all be true"

// The clues that are to blame in the first proposition.
pub const first_core = "B1 + B2 = 3, A1 < A2, A2 < B2"

// Presses each of these clues in the list.
pub fn press_clues(tab: BrowserTab, labels: Str) {
  for label in labels.split_text(", ") { tab.click(label) }
}

pub fn cited(tab: BrowserTab) -> Text {
  tab.texts(css(".citation[aria-pressed=true] span")).join(", ")
}

pub fn try_clues(tab: BrowserTab, labels: Str) {
  press_clues(tab, labels)
  tab.click(submit)
}

// The marks that are left in a cell of the picture that `within` selects, as in "12".
pub fn marks_in(tab: BrowserTab, within: Str, cell: Str) -> Text {
  tab.texts(css("{within} [data-cell={cell}] .left")).join("")
}

// The filled grid in the picture that `within` selects.
pub fn grid_in(tab: BrowserTab, within: Str, side: Int) -> Grid {
  grid_of(tab.texts(css("{within} .digit")).chunks(side).map(row => row.join("")).join(" "))
}

pub fn choose(tab: BrowserTab, cell: Str) { tab.click(css("#cell-{cell}")) }
