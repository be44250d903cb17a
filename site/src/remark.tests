import test_tabs { BrowserTab, css, open_tab, wait }
import ./page_helpers {
  candidates_in, cells_drawn, cited, guesses, marks_drawn, pencil, press_clues, submit, try_clues,
}
import ./reader { Reader }

with test_tabs

test "a contradiction is pointed out when the pencil reaches it, and goes when it's undone" {
  tab = open_tab("/")
  pencil(tab, "B2=2")
  expect tab.count(css(".breakage")) == 0
  pencil(tab, "A2-1")
  expect tab.texts(css(".breakage")) == [
    "Something broke. Now A2 is 3 or 4, and B2 is 2, so there's no way to make A2 < B2. "
      + "Cite the clues that led here.",
  ]
  expect tab.attribute(css(".seal.is-broken"), "data-clue") == "A2 < B2"
  expect tab.texts(css(".cell.is-broken .left, .cell.is-broken .digit")) == ["3", "4", "2"]

  // The clue that broke can still be seen to be cited.
  tab.click("A2 < B2")
  expect tab.attribute(css(".seal.is-lit"), "data-clue") == "A2 < B2"

  tab.click("Undo")
  expect tab.count(css(".breakage")) == 0 and tab.count(css(".cell.is-broken")) == 0
}

test "a hint pencils in one step, and Undo takes it back" {
  tab = open_tab("/")
  tab.click("Hint")
  expect tab.texts(css(".hint")) == ["By A1 < A2, A1 can't be 4, and A2 can't be 1."]
  expect ["A1", "A2", "B1"].map(cell => candidates_in(tab, ".easel", cell))
    == ["123", "234", "1234"]
  tab.click("Undo")
  expect candidates_in(tab, ".easel", "A1") == "1234" and tab.count(css(".hint")) == 0
}

test "once the pencil work is done, hints name the clues, and then run out" {
  tab = open_tab("/")
  tab.click("B1 + B2 = 3")
  for _ in 0..3 { tab.click("Hint") }
  expect tab.texts(css(".hint")) == ["One of the clues to blame is A1 < A2."]
  press_clues(tab, "A1 < A2, A2 < B2")
  expect tab.is_disabled("Hint") and tab.count(css(".hint")) == 0
}

test "on a 5 by 5 grid, a reader can follow the hints to the break, and they're all penciled in" {
  set_time_limit(5m)
  tab = open_tab("/?proposition={each(13..=24)}")
  var reader = Reader(5)
  while tab.count(css(".breakage")) == 0 {
    tab.click("Hint")
    reader.read(tab.texts(css(".hint"))[0])
    expect tab.texts(css(".easel .left"))
      == cells_drawn(5).flat_map(cell => reader.left[cell].map(digit => "{digit}"))
  }

  (words, advice) = tab.texts(css(".breakage"))[0].trim_prefix("Something broke. ").cut_text(". ")
  expect advice is some(it)
    and (it == "Cite the clues that led here." or it.ends_with(". Not all of them are needed."))
  reader.read("{words}.")
  expect reader.is_convinced
}

test "a hint that rubs out a guess doesn't say one thing while the board shows another" {
  tab = open_tab("/?proposition=6")
  pencil(tab, "B4=4")
  while tab.count(css(".easel .digit")) == 1 { tab.click("Hint") }
  expect tab.texts(css(".hint"))
    == ["We know that B4 can't be 1. So by B3 + B4 = 3, B3 is 1, and B4 is 2."]
  expect ["B3", "B4"].map(cell => candidates_in(tab, ".easel", cell)) == ["1", "2"]
}

test "hints don't end on a break that blames a spare clue" {
  tab = open_tab("/?book=I&exercise=59")
  wait(1s)
  for _ in 0..3 { tab.click("Hint") }
  expect ["A4", "B4", "C4", "D4"].map(cell => candidates_in(tab, ".easel", cell))
    == ["1", "2", "24", "124"]
  expect tab.texts(css(".breakage")) == [
    "Something broke. Now row 4 needs a 3, and has no place left for one. "
      + "Cite the clues that led here.",
  ]
  expect tab.count(css(".band.is-broken")) == 1
  expect tab.count(css(".seal.is-broken, .cage.is-broken, .cell.is-broken")) == 0
}

test "a spare clue that's the only thing to break is shown as any other clue would be" {
  tab = open_tab("/?proposition=1")
  pencil(tab, "C1=4")
  expect tab.texts(css(".breakage")) == [
    "This break rests on a guess. Now C1 is 4, and D1 can't be 4, so there's no way to make C1 < D1.",
  ]
  expect tab.attribute(css(".seal.is-broken"), "data-clue") == "C1 < D1"
}

test "a hint goes by the newest marks, even if the tab missed their being rubbed out" {
  tab = open_tab("/?proposition=19")
  for _ in 0..6 { tab.click("Hint") }
  tab.store(:local, "work/proposition-19", "\{}", is_heard: false)
  tab.click("Hint")
  expect guesses(tab) == "" and tab.texts(css(".hint"))[0].starts_with("By ")
}

fn needs(tab: BrowserTab) -> List<Text> { tab.texts(css(".remarks .need")) }

test "a break that rests on a guess singles it out, and doesn't say to cite anything" {
  tab = open_tab("/?proposition=1")
  pencil(tab, "A2-1 C2-3 B1=4")
  expect tab.texts(css(".breakage")) == [
    "This break rests on a guess. Now B1 is 4, and B2 can't be 4, so there's no way to make "
      + "B1 + B2 = 3.",
  ]
  expect needs(tab) == ["B1 is 4 (a guess)"] and marks_drawn(tab, "is-needed") == "B1=4"
  expect not tab.texts(css(".remarks"))[0].lower_ascii().contains("cite")

  tab.click("B1 is 4 (a guess)")
  expect tab.texts(css(".reasons h4")) == ["Why B1 is 4"]
  expect tab.texts(css(".answer p")).map(it => it.contains("a guess")) == [true, true, false]
}

test "a break that rests on a guess lists the marks that follow too, after the guesses" {
  tab = open_tab("/?proposition=1")
  pencil(tab, "B2=2 D2=1")
  expect needs(tab) == ["D2 is 1 (a guess)", "B2 is 2"]
}

const real_break = "A2-1 B2-3 B2-4 C1-4"

test "going back from a real break meets the clues to blame, which can be cited on the way" {
  tab = open_tab("/?proposition=1")
  pencil(tab, real_break)
  expect tab.texts(css(".breakage")) == [
    "Something broke. Now A2 can't be 1, and B2 is 1 or 2, so there's no way to make A2 < B2. "
      + "Cite the clues that led here.",
  ]
  expect needs(tab) == ["A2 isn't 1", "B2 isn't 3", "B2 isn't 4"] and cited(tab) == ""
  expect marks_drawn(tab, "is-needed") == "A2-1 B2-3 B2-4"

  tab.click("Cite A2 < B2")
  for (mark, button) in [
    ("A2 isn't 1", "Cite A1 < A2"),
    ("B2 isn't 3", "Cite B1 + B2 = 3"),
    ("B2 isn't 4", "Drop B1 + B2 = 3"),
  ] {
    tab.click(mark)
    expect tab.texts(css(".reasons .leads button")) == [button]
    if button.starts_with("Cite") { tab.click(button) }
    if mark.ends_with("3") { tab.click("Back") } else { tab.press("escape") }
    expect tab.is_focused(mark) and tab.count(css(".reasons")) == 0
  }

  tab.click(submit)
  expect tab.texts(css(".credit")) == ["Extra credit. Not one of your clues can be dropped."]
}

test "a real break is shown ahead of a plainer one that's made of guesses" {
  tab = open_tab("/?proposition=1")
  pencil(tab, "{real_break} D3-1 D3-2 D3-3 D3-4")
  expect guesses(tab) == "D3-1 D3-2 D3-3 D3-4"
  expect tab.texts(css(".breakage.is-real .quoted")) == ["A2 < B2"]
  pencil(tab, "B2-1 B2-2")
  expect guesses(tab) == "D3-1 D3-2 D3-3 D3-4"
  expect tab.texts(css(".breakage"))
    == ["Something broke. Now no digit is left for B2. Cite the clues that led here."]
  expect needs(tab) == ["B2 isn't 1", "B2 isn't 2", "B2 isn't 3", "B2 isn't 4"]
}

test "a real break's words don't lean on a guess" {
  tab = open_tab("/?proposition=1")
  pencil(tab, "{real_break} B4=2")
  expect guesses(tab) == "B4=2" and candidates_in(tab, ".easel", "B2") == "1"
  expect tab.has_text(css(".breakage.is-real"), "Now A2 can't be 1, and B2 is 1 or 2, so")
}

test "hints reach a real break from two guesses, and it outlasts rubbing guesses out" {
  tab = open_tab("/?proposition=1")
  pencil(tab, "B1=2 B2=1")
  expect guesses(tab) == "B1=2 B2=1" and tab.count(css(".breakage:not(.is-real)")) == 1
  while not tab.has_text(css(".remarks"), "One of the clues to blame") { tab.click("Hint") }
  real = tab.texts(css(".breakage.is-real"))
  pencil(tab, "D4=1")
  tab.click("Rub out guesses")
  expect real.size == 1 and tab.texts(css(".breakage.is-real")) == real
}

test "in every proposition, hints from a blank grid make no guess, and reach a real break" {
  set_time_limit(5m)
  tab = open_tab("/?proposition={each(1..=24)}")
  while not tab.has_text(css(".remarks"), "One of the clues to blame") {
    tab.click("Hint")
    expect tab.is_visible("No guesses")
  }

  expect tab.count(css(".breakage.is-real")) == 1
}

fn open_after_hints(number: Int, count: Int) -> BrowserTab {
  tab = open_tab("/?proposition={number}")
  for _ in 0..count { tab.click("Hint") }
  tab
}

test "a break that more than a handful led to says so, and doesn't say to cite them" {
  tab = open_after_hints(18, 10)
  expect tab.texts(css(".breakage")) == [
    "Something broke. Now row 5 needs a 1, and has no place left for one. "
      + "8 clues led here, and a handful is 7. Not all of them are needed.",
  ]
  for label in tab.texts(css(".citation"))[..8] { tab.click(label) }
  expect tab.is_visible("A handful here is 7 clues. Drop one to cite another.")
  expect tab.texts(css(".tally")) == ["7 of at most 7"]

  expect open_after_hints(8, 7)
    .texts(css(".breakage"))[0]
    .ends_with(". 7 clues led here, and a handful is 6. Not all of them are needed.")
}

test "a break that exactly a handful led to says to cite them, and they win" {
  tab = open_after_hints(11, 8)
  expect tab.texts(css(".breakage"))[0].ends_with(". Cite the clues that led here.")
  try_clues(tab, "A3 + A4 = 6, B3 + C3 = 4, D2 + D3 = 5, B3 < A3, D2 < D1, C4 < C3, A4 < B4")
  expect tab.texts(css(".credit")) == [
    "The proof has no use for the dimmed clues. Cite only what's needed to earn the extra credit.",
  ]
}

// Presses each mark that's listed in `within`, and all that they list, and notes the clues on
// offer.
fn press_every_need(tab: BrowserTab, within: Str, edit seen: Set<Text>, edit met: Set<Text>) {
  max_depth 100

  for button in tab.texts(css("{within} .cite")) { met.add(button.trim_prefix("Cite ")) }
  for mark in tab.texts(css("{within} .need")) {
    if seen.has(mark) { continue }
    seen.add(mark)
    answer = first_answer_with(tab, within, mark)
    tab.click(css("{answer} .need", text: mark))
    press_every_need(tab, ".reasons", edit seen, edit met)
    tab.click("Back")
  }
}

// Several answers may list one mark.
fn first_answer_with(tab: BrowserTab, within: Str, mark: Str) -> Text {
  List
      .filled_by(4, i => "{within} .answer:nth-of-type({i + 1})")
      .first_where(answer => tab.texts(css("{answer} .need")).has(mark))
    else within
}

test "a player wins who cites what a break says to, and any other break counts the clues they'd meet" {
  set_time_limit(5m)
  tab = open_tab("/?proposition={each(7..=18)}")
  while tab.count(css(".breakage")) == 0 { tab.click("Hint") }
  var seen = Set<Text>(), met = Set<Text>()
  press_every_need(tab, ".remarks", edit seen, edit met)
  remark = tab.texts(css(".breakage"))[0]
  if remark.ends_with(". Cite the clues that led here.") {
    for label in met { tab.click(label) }
    expect Set.of(tab.texts(css(".citation[aria-pressed=true] span"))) == met
    tab.click(submit)
    expect tab.count(css(".credit")) == 1
  } else {
    handful =
      tab.texts(css(".tally"))[0].trim_prefix("0 of at most ").to_int() else panic("no tally")
    expect met.size > handful
      and remark.ends_with(
        ". {met.size} clues led here, and a handful is {handful}. Not all of them are needed."
      )
  }
}
