import test_tabs { css, open_tab, wait }
import ./playing { cells_drawn, choose, guesses, marks_in, press_clues }
import ./reader { Reader }

with test_tabs

test "a contradiction is pointed out when the pencil reaches it, and goes when it's undone" {
  tab = open_tab("/")
  choose(tab, "B2")
  tab.click("Write 2")
  choose(tab, "A2")
  expect tab.count(css(".breakage")) == 0
  tab.click("Cross out 1")
  expect tab.texts(css(".breakage")) == [
    "Something broke. Now A2 is 3 or 4, and B2 is 2, so there's no way to make A2 < B2. "
      + "If your marks are right, cite the clues that led here.",
  ]
  expect tab.attribute(css(".seal.is-broken"), "data-clue") == "A2 < B2"
  expect tab.texts(css(".cell.is-broken .left, .cell.is-broken .digit")) == ["3", "4", "2"]

  // The clue that broke can still be seen to be cited.
  tab.click("A2 < B2")
  expect tab.attribute(css(".seal.is-lit"), "data-clue") == "A2 < B2"

  tab.click("Undo")
  expect tab.count(css(".breakage")) == 0 and tab.count(css(".cell.is-broken")) == 0
}

test "a hint pencils in one step, and Undo takes it back" {
  tab = open_tab("/")
  tab.click("Hint")
  expect tab.texts(css(".hint")) == ["By A1 < A2, A1 can't be 4, and A2 can't be 1."]
  expect ["A1", "A2", "B1"].map(cell => marks_in(tab, ".easel", cell)) == ["123", "234", "1234"]
  tab.click("Undo")
  expect marks_in(tab, ".easel", "A1") == "1234" and tab.count(css(".hint")) == 0
}

test "once the pencil work is done, hints name the clues, and then run out" {
  tab = open_tab("/")
  tab.click("B1 + B2 = 3")
  for _ in 0..3 { tab.click("Hint") }
  expect tab.texts(css(".hint")) == ["One of the clues to blame is A1 < A2."]
  press_clues(tab, "A1 < A2, A2 < B2")
  expect tab.is_disabled("Hint") and tab.count(css(".hint")) == 0
}

test "on a 5 by 5 grid, a reader can follow the hints to the break, and they're all penciled in" {
  set_time_limit(5m)
  tab = open_tab("/?proposition={each(13..=24)}")
  var reader = Reader(5)
  while tab.count(css(".breakage")) == 0 {
    tab.click("Hint")
    reader.read(tab.texts(css(".hint"))[0])
    expect tab.texts(css(".easel .left"))
      == cells_drawn(5).flat_map(cell => reader.left[cell].map(digit => "{digit}"))
  }

  remark = tab.texts(css(".breakage"))[0]
  reader.read(
    remark.trim_prefix("Something broke. ")
      .trim_suffix(" If your marks are right, cite the clues that led here.")
  )
  expect reader.is_convinced
}

test "a hint that rubs out a guess doesn't say one thing while the board shows another" {
  tab = open_tab("/?proposition=6")
  choose(tab, "B4")
  tab.click("Write 4")
  while tab.count(css(".easel .digit")) == 1 { tab.click("Hint") }
  expect tab.texts(css(".hint"))
    == ["We know that B4 can't be 1. So by B3 + B4 = 3, B3 is 1, and B4 is 2."]
  expect ["B3", "B4"].map(cell => marks_in(tab, ".easel", cell)) == ["1", "2"]
}

test "hints don't end on a break that blames a bystander" {
  tab = open_tab("/?book=I&exercise=59")
  wait(1s)
  for _ in 0..3 { tab.click("Hint") }
  expect ["A4", "B4", "C4", "D4"].map(cell => marks_in(tab, ".easel", cell))
    == ["1", "2", "24", "124"]
  expect tab.texts(css(".breakage")) == [
    "Something broke. Now row 4 needs a 3, and has no place left for one. "
      + "If your marks are right, cite the clues that led here.",
  ]
  expect tab.count(css(".band.is-broken")) == 1
  expect tab.count(css(".seal.is-broken, .cage.is-broken, .cell.is-broken")) == 0
}

test "a bystander that's the only thing to break is shown as any other clue would be" {
  tab = open_tab("/?proposition=1")
  choose(tab, "C1")
  tab.click("Write 4")
  expect tab.texts(css(".breakage")) == [
    "Something broke. Now C1 is 4, and D1 can't be 4, so there's no way to make C1 < D1. "
      + "If your marks are right, cite the clues that led here.",
  ]
  expect tab.attribute(css(".seal.is-broken"), "data-clue") == "C1 < D1"
}

test "a hint goes by the newest marks, even if the tab missed their being rubbed out" {
  tab = open_tab("/?proposition=19")
  for _ in 0..6 { tab.click("Hint") }
  tab.store(:local, "work/proposition-19", "\{}", is_heard: false)
  tab.click("Hint")
  expect guesses(tab) == "" and tab.texts(css(".hint"))[0].starts_with("By ")
}
