import json
import test_tabs { BrowserTab, css, open_blank_tab, open_tab, wait }
import ./honors { Honors }
import ./page_helpers { candidates_in, cited, pencil, press_clues, try_clues }

with test_tabs

const core_of_59 = "B4 + C4 + D4 = 7, A4 < B4, B4 < C4"
const some_work = `{"picked":[],"notes":{"written":[[0,2]],"crossed":[]}}`

fn visit_exercise(tab: BrowserTab, seed: Seed) {
  tab.visit("/?book=I&exercise={seed}")
  wait(1s)
}

// The numbers in a book's list of exercises.
fn listed(tab: BrowserTab, numeral: Str) -> Text {
  tab.texts(css("[aria-label='Your exercises in Book {numeral}'] a")).join(" ")
}

// Opens the contents just long enough to read Book I's list.
fn glance(tab: BrowserTab) -> Text {
  tab.click("Contents")
  numbers = listed(tab, "I")
  tab.click("Close")
  numbers
}

test "the contents list an exercise for as long as it has a mark, a citation or an honor" {
  set_time_limit(5m)
  tab = open_blank_tab()
  visit_exercise(tab, 59)
  try_clues(tab, core_of_59)
  visit_exercise(tab, 7)
  try_clues(tab, "C2 + D2 + C3 = 6, B2 < C2, C2 < C3, C1 + D1 = 5")
  visit_exercise(tab, 300)
  pencil(tab, "C3-2")
  visit_exercise(tab, 1000)
  tab.click("A2 < A1")
  visit_exercise(tab, 8)
  tab.reload()
  wait(1s)

  tab.click("Contents")
  expect listed(tab, "I") == "300 1000 7 59" and tab.count(css(".exercises")) == 1
  expect tab.is_visible("Exercise 7, proved") and tab.is_visible("Exercise 59, extra credit")
  expect tab.texts(css("a:has(i)")) == ["7", "59"] and tab.texts(css("a:has(.is-gold)")) == ["59"]
  expect tab.texts(css(".score")) == ["0 of 24 proved, 0 with extra credit"]
  expect tab.count(css("[aria-current]")) == 0
  tab.click("Exercise 300")
  wait(1s)
  expect tab.count(css("dialog")) == 0 and tab.address() == "/?book=I&exercise=300"
  expect candidates_in(tab, ".easel", "C3") == "134"

  tab.click("Erase all")
  expect glance(tab) == "1000 7 59"
  tab.click("Undo")
  expect glance(tab) == "300 1000 7 59"
  visit_exercise(tab, 1000)
  tab.click("A2 < A1")
  visit_exercise(tab, 59)
  press_clues(tab, core_of_59)
  expect cited(tab) == ""
  tab.click("Contents")
  expect listed(tab, "I") == "300 7 59"
  expect tab.attribute(css("[aria-current=page]"), "aria-label") == "Exercise 59, extra credit"
}

test "an exercise that's saved already is listed at once, under its own book" {
  set_time_limit(120s)
  tab = open_blank_tab()
  tab.store(:local, "honors", `{"by_key":{"exercise-IV-7":"proved","proposition-2":"proved"}}`)
  for key in ["exercise-I-7", "exercise-II-7", "exercise-III-7.replaced", "proposition-13"] {
    tab.store(:local, "work/{key}", some_work)
  }

  tab.store(:local, "work/exercise-III-8", `{"picked": [{"less": [0, 99]}]}`)
  visit_exercise(tab, 7)
  tab.click("Contents")
  expect Book.all.map(book => listed(tab, book.numeral)) == ["7", "7", "", "7"]
  expect tab.count(css("h4")) == 3 and tab.count(css(".exercises")) == 3
  expect tab.attribute(css("[aria-current]"), "href") == "?book=I&exercise=7"
  expect tab.attribute("Exercise 7, proved", "href") == "?book=IV&exercise=7"
  expect tab.texts(css(".score")) == ["1 of 24 proved, 0 with extra credit"]
}

test "the open contents follow what other tabs do" {
  set_time_limit(120s)
  (reading, one, two) = (open_tab("/"), open_blank_tab(), open_blank_tab())
  reading.click("Contents")
  visit_exercise(one, 59)
  visit_exercise(two, 300)
  expect reading.count(css(".exercises")) == 0
  two.click("Hint")
  one.click("Hint")
  expect listed(reading, "I") == "59 300"
  try_clues(one, core_of_59)
  expect listed(reading, "I") == "300 59"
  two.click("Undo")
  expect listed(reading, "I") == "59"
}

test "work and honors that the tab never heard of are listed when the contents are next opened" {
  set_time_limit(120s)
  tab = open_tab("/")
  expect glance(tab) == ""
  tab.store(:local, "work/exercise-I-5", some_work, is_heard: false)
  tab.store(:local, "honors", `{"by_key":{"exercise-I-3":"proved"}}`, is_heard: false)
  expect glance(tab) == "5 3"
}

test "an honor that the browser had no room to save is listed for as long as the page is open" {
  set_time_limit(120s)
  tab = open_blank_tab()
  visit_exercise(tab, 59)
  tab.set_storage_full(true)
  try_clues(tab, core_of_59)
  expect glance(tab) == "59"
}

test "sixty exercises in a book fit a small phone, and each is large enough for a finger" {
  set_time_limit(120s)
  tab = open_blank_tab()
  var honors = Honors {}
  for seed in last_seed - 59..=last_seed {
    tab.store(:local, "work/exercise-I-{seed}", some_work)
    if seed % 3 == 0 { honors.by_key["exercise-I-{seed}"] = :extra_credit }
  }

  tab.store(:local, "honors", json.encode(honors))
  tab.resize(340, 640)
  tab.visit("/")
  tab.click("Contents")
  wait(1s)
  boxes = tab.bounding_boxes(css(".exercises a"))
  expect boxes.size == 60 and not tab.overflows_horizontally(css("dialog"))
  for box in boxes {
    expect box.width >= 44.0 and box.height >= 44.0 and box.x + box.width <= 340.0
  }

  tab.click("Exercise 999999, extra credit")
  expect tab.address() == "/?book=I&exercise=999999"
}
