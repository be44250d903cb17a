import json
import test_tabs { BrowserTab, css, open_blank_tab, open_tab }
import ./books { clues_of }
import ./candidates { Candidate }
import ./grid { cell_at }
import ./helpers { proposition }
import ./notes { Notes }
import ./page_helpers {
  candidates_in, choose, cited, first_core, labels, pencil, submit, try_clues,
}
import ./work { Work }

with test_tabs

test "pencil marks and cited clues outlast a reload, and belong to their own puzzle" {
  tab = open_tab("/?proposition=1")
  pencil(tab, "B2-3 D4=1")
  tab.click("A1 < A2")
  tab.reload()
  expect candidates_in(tab, ".easel", "B2") == "124" and tab.texts(css(".digit")) == ["1"]
  expect cited(tab) == "A1 < A2"
  tab.visit("/?proposition=2")
  expect candidates_in(tab, ".easel", "B2") == "1234" and cited(tab) == ""
}

test "Undo doesn't outlast a reload, even after Erase all, which leaves the cited clues" {
  tab = open_tab("/?proposition=1")
  tab.click("A1 < A2")
  pencil(tab, "B2=2")
  tab.click("Erase all")
  expect tab.is_enabled("Undo")
  tab.reload()
  expect tab.count(css(".digit, .struck")) == 0 and tab.count(css(".left")) == 64
  expect ["Undo", "Redo", "Erase all"].all(button => tab.is_disabled(button))
  expect cited(tab) == "A1 < A2"
}

test "the contents show the best result, which a worse try doesn't take away" {
  tab = open_tab("/")
  try_clues(tab, "C1 < D1")
  tab.click("Contents")
  expect tab.texts(css(".score")) == ["0 of 24 proved, 0 with extra credit"]
  tab.click("Close")

  try_clues(tab, first_core)
  tab.click("Contents")
  expect tab.texts(css(".score")) == ["1 of 24 proved, 0 with extra credit"]
  tab.click("Proposition 1, proved")

  tab.click("Back to the grid")
  try_clues(tab, "C1 < D1")
  tab.click("Back to the grid")
  try_clues(tab, "C1 < D1")
  tab.reload()
  tab.click("Contents")
  expect tab.texts(css(".score")) == ["1 of 24 proved, 1 with extra credit"]
  expect tab.is_visible("Proposition 1, extra credit")
}

test "the page opens at the first proposition that's unproved" {
  tab = open_tab("/")
  try_clues(tab, first_core)
  expect tab.texts(css("h2")) == ["Proposition 1. Proved impossible."]
  expect open_tab("/").texts(css("h2")) == ["Proposition 2. This grid has no solution."]
}

test "two tabs share their work, and neither keeps a verdict or an Undo that's out of date" {
  (one, two) = (open_tab("/"), open_tab("/"))
  one.click("Hint")
  try_clues(one, "A1 < A2")
  two.click("A2 < B2")
  pencil(two, "D4-2")
  expect cited(one) == "A1 < A2, A2 < B2" and not one.is_visible("Not impossible yet.")
  expect ["A1", "D4"].map(cell => candidates_in(one, ".easel", cell)) == ["123", "134"]
  expect one.is_disabled("Undo")
}

test "a rejection that another tab put out of date stays away if that tab changes back" {
  (one, two) = (open_tab("/"), open_tab("/"))
  try_clues(one, "A1 < A2")
  expect one.is_visible("Not impossible yet.")
  two.click("A2 < B2")
  two.click("A2 < B2")
  expect not one.is_visible("Not impossible yet.")
}

test "any verdict lasts until its selection changes, and no longer, whichever tab changes it" {
  (one, two) = (open_tab("/"), open_tab("/"))
  try_clues(one, each("A1 < A2", first_core))
  verdict = css(".rejection, .proof")
  two.click("Hint")
  expect one.count(verdict) == 1

  clue = each("A1 < A2", "C1 < D1")
  two.click(clue)
  expect one.count(verdict) == 0
  each(one, two).click(clue)
  expect one.count(verdict) == 0
}

test "a tab that missed another's pencil work doesn't write over it" {
  tab = open_tab("/?proposition=1")
  choose(tab, "D4")
  tab.store(:local, "work/proposition-1", `{"notes": {"written": [[0, 2]]}}`, is_heard: false)
  tab.click("Cross out 1")
  tab.reload()
  expect tab.texts(css("[data-cell=A1] .digit")) == ["2"]
    and candidates_in(tab, ".easel", "D4") == "234"
}

test "Undo in a tab that missed another's pencil work doesn't write over it" {
  tab = open_tab("/?proposition=1")
  tab.click("Hint")
  tab.store(:local, "work/proposition-1", `{"notes": {"written": [[18, 2]]}}`, is_heard: false)
  tab.click("Undo")
  expect tab.texts(css("[data-cell=D4] .digit")) == ["2"] and tab.is_disabled("Redo")
}

// `elsewhere` is another tab's stroke, which this one may not hear of.
type Move = write | cross | erase | undo | redo | hint | cite | elsewhere(is_heard: Bool)
type Moves = List<Move> where it.size <= 12

test "whatever a tab does in its own cells, another tab's marks stay saved" (moves: Moves) {
  set_time_limit(5m)
  tab = open_tab("/?proposition=1")
  choose(tab, "D4")
  tab.press("e")

  var theirs = List<Candidate>()
  for move in moves + [:undo, :undo] {
    match move {
      :write => tab.press("1")
      :cross => tab.press("w")
      :erase => tab.press("backspace")
      :undo => tab.press("ctrl+z")
      :redo => tab.press("ctrl+shift+z")
      :hint => tab.click("Hint")
      :cite => tab.click("C1 < D1")
      :elsewhere(is_heard) => {
        candidate = Candidate { cell: cell_at(theirs.size / 4, 2), digit: 1 + theirs.size % 4 }
        var work = saved_work(tab)
        work.notes.crossed.push(candidate)
        theirs.push(candidate)
        tab.store(:local, "work/proposition-1", json.encode(work), is_heard: is_heard)
      }
    }

    expect saved_work(tab).notes.crossed.filter(it => theirs.has(it)) == theirs
  }
}

fn saved_work(tab: BrowserTab) -> Work {
  json.decode<Work>(tab.stored(:local, "work/proposition-1") else panic("nothing is saved"))
}

test "Undo brings back all that was erased, even marks that the tab had missed" {
  tab = open_tab("/?proposition=1")
  tab.click("Hint")
  tab.store(:local, "work/proposition-1", `{"notes": {"written": [[18, 2]]}}`, is_heard: false)
  tab.click("Erase all")
  expect saved_work(tab) == Work {}
  tab.click("Undo")
  expect tab.texts(css("[data-cell=D4] .digit")) == ["2"]
}

test "saved clues that aren't in the puzzle don't count, and damaged work is set aside" {
  tab = open_tab("/")
  tab.store(:local, "work/proposition-1", `{"picked": [{"sum": [[0, 1], 2]}, {"less": [0, 5]}]}`)
  expect cited(tab) == "A1 < A2"
  tab.click(submit)
  expect tab.is_visible("Not impossible yet.")
  tab.store(:local, "work/proposition-1", `{"picked": [{"less": [0, 99]}]}`)
  tab.reload()
  expect cited(tab) == "" and tab.count(css(".target")) == 16
}

test "saved work with more than a handful can't be tried until enough clues are dropped" {
  tab = open_tab("/?proposition=1")
  tab.store(:local, "work/proposition-1", json.encode(Work { picked: clues_of(1) }))
  tab.reload()
  expect tab.texts(css(".tally")) == ["7 of at most 5"] and tab.is_disabled(submit)
  tab.click("C1 < D1")
  expect tab.texts(css(".tally")) == ["6 of at most 5"] and tab.is_disabled(submit)
  tab.click("C1 < D1")
  expect tab.texts(css(".tally")) == ["6 of at most 5"]
  try_clues(tab, "B4 < B3")
  expect tab.texts(css("h2")) == ["Proposition 1. Proved impossible."]
}

test "a proof goes when another tab takes its clues past a handful" {
  tab = open_tab("/?proposition=1")
  try_clues(tab, first_core)
  expect tab.count(css(".proof")) == 1
  tab.store(:local, "work/proposition-1", json.encode(Work { picked: clues_of(1) }))
  expect tab.count(css(".proof")) == 0 and tab.is_disabled(submit)
}

test "two tabs can't cite more than a handful between them" {
  (one, two) = (open_tab("/"), open_tab("/"))
  for i, clue in clues_of(1) { [one, two][i % 2].click(clue.label()) }
  for tab in [one, two] { expect tab.texts(css(".tally")) == ["5 of at most 5"] }
}

test "an honor goes to the puzzle that was won, and to no other" {
  tab = open_tab("/?proposition=14")
  try_clues(tab, labels(proposition(14).core))
  tab.click("Contents")
  expect tab.texts(css(".score")) == ["1 of 24 proved, 1 with extra credit"]
  expect tab.is_visible("Proposition 14, extra credit")
}

// What the page saved for wins in Propositions 21 and 23, before 23 was replaced.
const first_edition_notes = `"notes":{"written":[[0,2]],"crossed":[{"cell":24,"digit":1}]}}`

const first_edition: List<(Text, Text)> = [
  ("honors", `{"by_key":{"proposition-21":"extra_credit","proposition-23":"extra_credit"}}`),
  (
    "work/proposition-21",
    `{"picked":[{"sum":[[8,9],8]},{"sum":[[10,11],6]},{"sum":[[15,20],6]},{"sum":[[17,18],7]},`
      + `{"less":[10,15]},{"less":[24,19]}],`
      + first_edition_notes,
  ),
  (
    "work/proposition-23",
    `{"picked":[{"sum":[[4,9],3]},{"sum":[[6,7],9]},{"sum":[[10,11,15],11]},{"sum":[[16,17],4]},`
      + `{"less":[2,3]},{"less":[11,10]},{"less":[19,18]}],`
      + first_edition_notes,
  ),
]

test "a proposition that was replaced starts afresh, and the others keep their work and honors" {
  set_time_limit(120s)
  tab = open_blank_tab()
  for (key, text) in first_edition { tab.store(:local, key, text) }
  tab.visit("/?proposition=21")
  expect tab.texts(css(".digit, .struck")) == ["2", "1"]
    and cited(tab) == labels(proposition(21).core)
  tab.visit("/?proposition=23")
  expect tab.count(css(".left")) == 125 and cited(tab) == ""
  tab.click("Contents")
  expect tab.texts(css(".score")) == ["1 of 24 proved, 1 with extra credit"]
  expect tab.is_visible("Proposition 21, extra credit")

  tab.click("Proposition 23")
  try_clues(tab, labels(proposition(23).core))
  tab.reload()
  expect cited(tab) == labels(proposition(23).core)
  tab.click("Contents")
  expect tab.is_visible("Proposition 23, extra credit")
}

test "saved pencil marks that no player could make don't stop the puzzle from being won" {
  tab = open_tab("/?proposition=1")
  notes = each(
    `{"written": [[24, 5], [0, 5]]}`,
    `{"crossed": [{"cell": 0, "digit": 5}, {"cell": 24, "digit": 1}]}`,
    `{"crossed": [{"cell": 0, "digit": 2}, {"cell": 0, "digit": 2}]}`,
  )
  tab.store(:local, "work/proposition-1", `{"picked": [{"less": [0, 5]}], "notes": ` + notes + "}")
  tab.reload()
  expect cited(tab) == "A1 < A2" and tab.count(css(".cell")) == 16
  try_clues(tab, "B1 + B2 = 3, A2 < B2")
  expect tab.texts(css("h2")) == ["Proposition 1. Proved impossible."]
}

test "a saved crossing is drawn once, and only if the grid has that digit" {
  tab = open_tab("/?proposition=1")
  crossed = [2, 5, 2].map(digit => Candidate { cell: 0, digit })
  tab.store(:local, "work/proposition-1", json.encode(Work { notes: Notes { crossed } }))
  expect tab.texts(css(".struck")) == ["2"]
}

test "a puzzle can be won when the browser has no room to save it" {
  tab = open_tab("/?proposition=1")
  tab.set_storage_full(true)
  try_clues(tab, first_core)
  expect tab.texts(css("h2")) == ["Proposition 1. Proved impossible."]
}

test "the pencil and Undo work when the browser has no room to save" {
  tab = open_tab("/?proposition=1")
  choose(tab, "D4")
  tab.press("q")
  tab.set_storage_full(true)
  for key in ["w", "e", "ctrl+z"] { tab.press(key) }
  expect candidates_in(tab, ".easel", "D4") == "34"
}

test "hints work when the browser has no room, and lose none of the marks that couldn't be saved" {
  tab = open_tab("/?proposition=1")
  choose(tab, "D4")
  tab.press("q")
  tab.set_storage_full(true)
  tab.press("w")
  for _ in 0..2 { tab.click("Hint") }
  expect ["D4", "A1", "B1"].map(cell => candidates_in(tab, ".easel", cell)) == ["34", "123", "12"]
}
