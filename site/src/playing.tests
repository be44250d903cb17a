// Steps and questions that the page tests share.
import test_tabs { BrowserTab, css }

pub const submit = "These can't all be true"

// The clues that are to blame in the first proposition.
pub const first_core = "B1 + B2 = 3, A1 < A2, A2 < B2"

// Presses each of these clues in the list.
pub fn press_clues(tab: BrowserTab, labels: Str) {
  for label in labels.split_text(", ") { tab.click(label) }
}

pub fn cited(tab: BrowserTab) -> Text {
  tab.texts(css(".citation[aria-pressed=true] span")).join(", ")
}
