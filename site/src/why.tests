import test_tabs { BrowserTab, css, open_tab }
import ./page_helpers { choose, cited, guesses, marks_drawn, pencil, press_clues, try_clues }

with test_tabs

fn ask(tab: BrowserTab, cell: Str) {
  choose(tab, cell)
  tab.click("Why?")
}

// The title, each answer, and each mark that's listed.
fn shown(tab: BrowserTab) -> List<Text> { tab.texts(css(".reasons :is(h4, p, .need)")) }

const second_step = "Not 2. We know that A2 can't be 1. So by A2 < B2, B2 can't be 2."
const first_step = "Not 1. By A1 < A2, A2 can't be 1."

test "a reason is worded and lit, and leads on to the mark that it needs, and back" {
  tab = open_tab("/?proposition=1")
  expect tab.is_disabled("Why?")
  pencil(tab, "B2-2 A2-1 A2-4")
  ask(tab, "B2")
  expect shown(tab) == ["What's gone from B2", second_step, "A2 isn't 1"]
  expect marks_drawn(tab, "is-needed") == "A2-1"
  expect tab.attribute(css(".seal.is-used"), "data-clue") == "A2 < B2"

  tab.click("A2 isn't 1")
  expect shown(tab) == ["Why A2 isn't 1", first_step] and marks_drawn(tab, "is-needed") == ""
  expect tab.attribute(css(".seal.is-used"), "data-clue") == "A1 < A2"
  tab.click("Back")
  expect shown(tab)[1] == second_step
    and tab.is_focused("A2 isn't 1")
    and not tab.is_visible("Back")

  tab.click("Put the reasons away")
  expect tab.count(css(".reasons, .is-used, .is-needed")) == 0 and tab.is_focused(css("#cell-B2"))
}

test "the keyboard opens the reasons, goes on to a mark's, and comes back" {
  tab = open_tab("/?proposition=1")
  tab.press("y")
  expect shown(tab) == []
  pencil(tab, "A2-1 B2-2")
  for key in ["y", "tab", "tab", "enter"] { tab.press(key) }
  expect shown(tab) == ["Why A2 isn't 1", first_step] and tab.is_focused(css(".reasons"))
  tab.press("escape")
  expect shown(tab)[1] == second_step and tab.is_focused("A2 isn't 1")

  // The reasons stay until the next cell is asked about.
  tab.press("down")
  expect shown(tab)[1] == second_step
  tab.press("y")
  expect shown(tab) == ["What's gone from B3", "Nothing yet."]
  tab.press("escape")
  expect shown(tab) == [] and tab.is_focused(css("#cell-B3"))

  // A mark puts the reasons away, and the focus goes back to its cell.
  for key in ["y", "q"] { tab.press(key) }
  expect shown(tab) == [] and tab.is_focused(css("#cell-B3"))
}

test "putting the reasons away closes every step, and the focus goes back to the break's mark" {
  tab = open_tab("/?proposition=1")
  pencil(tab, "A2-1 B2-1 B2-2 B2-3 B2-4")
  expect tab.has_text(css(".breakage"), "Now no digit is left for B2.")
  tab.click("B2 isn't 2")
  tab.click(css(".reasons .need", text: "A2 isn't 1"))
  expect shown(tab) == ["Why A2 isn't 1", first_step]
  tab.click("Put the reasons away")
  expect shown(tab) == [] and tab.is_focused(css(".remarks .need", text: "B2 isn't 2"))
}

test "written digits account for what they take, and lead on to their own cell's digits" {
  tab = open_tab("/?proposition=1")
  pencil(tab, "B2=2 B1=1 D3=4")
  ask(tab, "B3")
  expect shown(tab)[1..] == [
    "Not 1. A 1 is written in B1, in the same column.",
    "B1 is 1",
    "Not 2. A 2 is written in B2, in the same column.",
    "B2 is 2",
    "Not 4. A 4 is written in D3, in the same row.",
    "D3 is 4 (a guess)",
  ]
  expect marks_drawn(tab, "is-needed") == "B1=1 B2=2 D3=4" and tab.count(css(".band.is-lit")) == 2
  tab.click(css(".reasons .need", text: "B2 is 2"))
  expect shown(tab) == [
    "Why B2 is 2",
    "Not 1. By A2 < B2, B2 can't be 1.",
    "Not 3. By B1 + B2 = 3, B2 can't be 3.",
    "Not 4. By B1 + B2 = 3, B2 can't be 4.",
  ]
  expect tab.count(css(".seal.is-used")) == 2 and tab.count(css(".cage.is-used")) == 1
}

test "a written digit is listed in place of the two crossings that would do its work" {
  tab = open_tab("/?proposition=13")
  pencil(tab, "{each("E1-4 E1-5", "")} E1=3 E4-3 D4=2 B1-1")
  ask(tab, "B1")
  expect guesses(tab) == "" and shown(tab)[1].starts_with("Not 1. ")
  expect tab.texts(css(".answer:first-of-type .leads button"))
    == ["E1 is 3", "D4 is 2", "Cite D1 < E1"]
}

test "a reason by a clue ends on the digit that was asked about, and a hint on all that's left" {
  tab = open_tab("/?proposition=1")
  pencil(tab, "B2=2 A2-3")
  ask(tab, "A2")
  expect shown(tab)[3..]
    == ["Not 3. We know that A2 can't be 2, and B2 is 2. So by A2 < B2, A2 can't be 3.", "B2 is 2"]
  for button in ["Erase all", "Hint", "Hint"] { tab.click(button) }
  expect tab.texts(css(".hint")) == ["By B1 + B2 = 3, B1 and B2 are each 1 or 2."]
}

test "a guess is called one, and a spare clue is given as any other is" {
  tab = open_tab("/?proposition=1")
  pencil(tab, "C4-1 D4-4 C1-4")
  ask(tab, "C4")
  expect shown(tab)[1..]
    == ["Not 1. That's a guess. No one step gets there from the marks that follow."]
  ask(tab, "C1")
  expect shown(tab)[1..] == ["Not 4. By C1 < D1, C1 can't be 4."] and tab.is_visible("Cite C1 < D1")
  expect not tab.screen().contains("spare") and tab.count(css(".seal.is-dimmed")) == 0
}

test "a crossing that's needed is lit even under a written digit" {
  tab = open_tab("/?proposition=1")
  pencil(tab, "A2-1 A2=4 B2-2")
  ask(tab, "B2")
  expect marks_drawn(tab, "is-needed") == "A2-1 A2=4"
}

test "a clue is cited and dropped from its reason, which stays, and the handful applies" {
  tab = open_tab("/?proposition=1")
  pencil(tab, "A2-1 B2-2")
  saved = tab.stored(:local, "work/proposition-1")
  ask(tab, "B2")
  tab.click("A2 isn't 1")
  expect tab.stored(:local, "work/proposition-1") == saved and tab.stored(:local, "honors") is none

  tab.click("Cite A1 < A2")
  expect cited(tab) == "A1 < A2" and tab.is_focused("Drop A1 < A2")
  tab.click("Drop A1 < A2")
  expect cited(tab) == ""
  press_clues(tab, "B1 + B2 = 3, B3 + A4 + B4 = 9, C4 + D4 = 5, C1 < D1, B4 < B3")
  tab.click("Cite A1 < A2")
  expect tab.is_visible("A handful here is 5 clues. Drop one to cite another.")
  expect tab.is_visible("Cite A1 < A2") and shown(tab) == ["Why A2 isn't 1", first_step]
  tab.click("Back")
  expect shown(tab)[1] == second_step
}

test "any change to the marks puts the reasons away for good, from either tab" {
  set_time_limit(120s)
  (tab, other) = (open_tab("/?proposition=1"), open_tab("/?proposition=1"))
  pencil(tab, "D3-1 A2-1 B2-2 D3-2")
  tab.click("Undo")
  ask(tab, "B2")
  changer = each(tab, other)
  change = each("Cross out 3", "Write 2", "Undo", "Redo", "Erase all", "Hint", "Rub out guesses")
  choose(changer, "C2")
  if changer.is_disabled(change) { return }
  changer.click(change)
  expect shown(tab) == []
  changer.click(if change == "Undo" { "Redo" } else { "Undo" })
  expect shown(tab) == [] and guesses(tab) == "D3-1"
}

test "the reasons stay when another tab cites a clue, or a cell that has no marks is erased" {
  (tab, other) = (open_tab("/?proposition=1"), open_tab("/?proposition=1"))
  pencil(tab, "A2-1")
  ask(tab, "A2")
  other.click("A1 < A2")
  choose(tab, "D4")
  tab.press("backspace")
  expect shown(tab)[1..] == [first_step] and tab.is_visible("Drop A1 < A2")
}

test "the reasons wait while a rejection's grid shows" {
  tab = open_tab("/?proposition=1")
  pencil(tab, "A1=2 B1-3")
  is_asking = each(false, true)
  if is_asking { ask(tab, "B1") }
  before = shown(tab)
  try_clues(tab, "A1 < A2")
  tab.focus(css("#cell-A1"))
  for key in ["y", "escape"] { tab.press(key) }
  expect not tab.is_visible(css(".reasons")) and not tab.is_visible("Why?")
  expect tab.count(css(".easel :is(.is-used, .is-needed, .is-guess)")) == 0
  tab.click("Back to my pencil marks")
  expect shown(tab) == before and tab.is_visible(css(".reasons")) == is_asking
}

test "on a phone, the reasons are in sight with the board that they light" {
  set_time_limit(120s)
  tab = open_tab("/?proposition=1")
  tab.resize(each(320, 360), 640)
  pencil(tab, "A2-1 B2-3 B2-4 C2-3 D3-1")
  if each(false, true) { tab.click("B2 isn't 3") } else { tab.click("Why?") }
  (board, reasons) = (tab.bounding_box(css(".easel")), tab.bounding_box(css(".reasons")))
  expect board.y >= 0.0 and reasons.y + reasons.height <= 640.0
  expect not tab.overflows_horizontally(css("html"))
  expect tab.bounding_box("Why?").y == tab.bounding_box("Rub out guesses").y
}
