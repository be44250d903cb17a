// Steps and questions that the page tests share.
import test_tabs { BrowserTab, css }
import ./clue { Clue }
import ./grid { Grid, cell_name, cells_of }
import ./helpers { grid_of }

pub const submit = "These can't all be true"

// The clues that are to blame in the first proposition.
pub const first_core = "B1 + B2 = 3, A1 < A2, A2 < B2"

// Presses each of these clues in the list.
pub fn press_clues(tab: BrowserTab, chosen: Str) {
  for label in chosen.split_text(", ") { tab.click(label) }
}

pub fn cited(tab: BrowserTab) -> Text {
  tab.texts(css(".citation[aria-pressed=true] span")).join(", ")
}

pub fn try_clues(tab: BrowserTab, chosen: Str) {
  press_clues(tab, chosen)
  tab.click(submit)
}

// The candidates that are left in a cell of the picture that `within` selects, as in "12".
pub fn candidates_in(tab: BrowserTab, within: Str, cell: Str) -> Text {
  tab.texts(css("{within} [data-cell={cell}] .left")).join("")
}

// The filled grid in the picture that `within` selects, which has to be of this size.
pub fn grid_in(tab: BrowserTab, within: Str, side: Int) -> Grid {
  digits = tab.texts(css("{within} .digit"))
  expect digits.size == side * side
  expect tab.attribute(css("{within} .paper"), "width") == "{side * 100}"
  grid_of(digits.chunks(side).map(row => row.join("")).join(" "))
}

// Those of the clues that have this tone in the picture that `within` selects.
pub fn clues_in(tab: BrowserTab, within: Str, tone: Str, clues: [Clue]) -> List<Clue> {
  clues.filter(clue => tab.count(css("{within} .seal.is-{tone}[data-clue='{clue.label()}']")) == 1)
}

pub fn labels(clues: [Clue]) -> Text { clues.map(clue => clue.label()).join(", ") }

pub fn choose(tab: BrowserTab, cell: Str) { tab.click(css("#cell-{cell}")) }

// Makes marks such as "A2-1 B1=4", which crosses out 1 in A2 and writes 4 in B1.
pub fn pencil(tab: BrowserTab, marks: Str) {
  for mark in marks.words() {
    choose(tab, mark[..2])
    tab.click("{if mark[2] == '=' { "Write" } else { "Cross out" }} {mark[3..]}")
  }
}

// The marks that the board draws with this class, named as above and in order.
pub fn marks_drawn(tab: BrowserTab, class: Str) -> Text {
  var names = List<Text>()
  for cell in cells_of(5).map(cell_name) {
    within = ".easel [data-cell={cell}]"
    names += tab.texts(css("{within} .digit.{class}")).map(digit => "{cell}={digit}")
    names += tab.texts(css("{within} .struck.{class}")).map(digit => "{cell}-{digit}")
  }

  names.sorted().join(" ")
}

// The guesses on the board, each of which has to be ringed, spoken and counted.
pub fn guesses(tab: BrowserTab) -> Text {
  drawn = marks_drawn(tab, "is-guess")
  names = drawn.words().list()
  expect tab.count(css(".easel .ring.is-guess")) == names.size
  expect tab.texts(css(".guess-count")) == [
    match names.size {
      0 => "No guesses"
      1 => "1 guess"
      else => "{names.size} guesses"
    },
  ]
  expect tab.count(css(".target[aria-label*=guess]")) == Set.of(names.map(it => Text(it[..2]))).size
  for name in names {
    spoken = "{if name[2] == '=' { "the written" } else { "crossing out" }} {name[3..]} is a guess"
    expect tab.count(css("#cell-{name[..2]}[aria-label*='{spoken}']")) == 1
  }

  drawn
}

// The digits that are shown as the player's own, each of which has to be underlined and spoken.
pub fn mine(tab: BrowserTab) -> Text {
  drawn = marks_drawn(tab, "is-mine")
  names = drawn.words().list()
  expect tab.count(css(".underline")) == names.size
  expect tab.count(css(".target[aria-label*=mine]")) == names.size
  for name in names {
    (cell, digit) = (name[..2], name[3..])
    expect tab.count(css(".easel [data-cell={cell}] .underline")) == 1
    expect tab.attribute(css("#cell-{cell}"), "aria-label") == "{cell}, {digit}, mine"
  }

  drawn
}

// The places in a grid's digits of the cells that a picture of this size has, in reading order.
pub fn cells_drawn(side: Int) -> List<Int> {
  List.filled_by(side * side, i => i / side * 5 + i % side)
}
