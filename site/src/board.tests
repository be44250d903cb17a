import test_tabs { BrowserTab, css, open_tab }
import ./helpers { side_of }
import ./page_helpers { guesses, marks_drawn, pencil }

with test_tabs

test "a digit is drawn in the cell that was pressed, and a break outlines its own line" {
  tab = open_tab("/")
  expect tab.attribute(css("[data-cell=D2]"), "transform") == "translate(300 100)"
  expect tab.attribute(css("g:has(> #cell-D2)"), "transform") == "translate(300 100)"
  pencil(tab, "D1=4 D3=4")
  expect tab.attribute(css(".band.is-broken"), "d") == "M300 0H400V400H300z"
  expect tab.attribute(css(".band-edge.is-broken"), "d") == "M300 0H400V400H300z"
}

test "the clues that a player reads off each proposition's board are the ones in its list" {
  set_time_limit(5m)
  number = each(1..=24)
  tab = open_tab("/?proposition={number}")
  side = side_of(number)
  expect tab.texts(css(".axes text")).join(" ")
    == ["A 1", "B 2", "C 3", "D 4", "E 5"][..side].join(" ")
  expect tab.has_text(css(".desk header"), "should hold 1 to {side} once")

  listed = tab.texts(css(".citation"))
  expect tab.count(css(".seal")) == listed.size
  expect tab.count(css(".cage")) == listed.count(label => label.contains("="))
  for i, label in listed {
    seal = ".seal[data-clue='{label}']"
    expect label == if label.contains("=") { read_sum(tab, seal, i) } else { read_sign(tab, seal) }
  }
}

// The sums are listed first, so the one at `position` has the cage that's drawn at that position.
fn read_sum(tab: BrowserTab, seal: Str, position: Int) -> Text {
  var cells = Set<(Int, Int)>()
  for box in numbers_by_box(
    tab.attribute(css("path.cage:nth-of-type({position + 1})"), "d") else ""
  ) {
    // A box starts at its top left, goes across, and after a corner's seven numbers goes down.
    (x, y, across, down) = (box[0], box[1], box[2], box[10])
    for row in y / 100..=(y + down) / 100 {
      for column in x / 100..=(x + across) / 100 { cells.add((row, column)) }
    }
  }

  names = cells.keys().sorted().map(((row, column)) => name_at(column * 100, row * 100))
  [x, y] = numbers_in(tab.attribute(css("{seal} > g"), "transform") else "") else panic("no place")
  expect names.has(name_at(x, y))
  "{names.join(" + ")} = {tab.texts(css("{seal} text"))[0]}"
}

fn read_sign(tab: BrowserTab, seal: Str) -> Text {
  // Before it's turned, the sign's tip is on its left.
  expect tab.attribute(css("{seal} .sign"), "d") == "M4 -7L-6 0L4 7"
  [x, y, angle] =
    numbers_in(tab.attribute(css("{seal} > g"), "transform") else "") else panic("no place")
  (right, down) = [(-10, 0), (0, -10), (10, 0), (0, 10)][angle / 90]
  "{name_at(x + right, y + down)} < {name_at(x - right, y - down)}"
}

fn name_at(x: Int, y: Int) -> Text { "{"ABCDE"[x / 100..x / 100 + 1]}{y / 100 + 1}" }

fn numbers_by_box(path: Str) -> List<List<Int>> {
  path.split_text("M")[1..].map(box => numbers_in(box))
}

fn numbers_in(text: Str) -> List<Int> {
  text.split_in(ascii_set_where(c => not c.is_digit())).filter_map(word => word.to_int())
}

test "the contents draw each proposition at its own size" {
  tab = open_tab("/")
  tab.click("Contents")
  for number in 1..=24 {
    expect tab.count(css("a[aria-label='Proposition {number}'] .cell"))
      == side_of(number) * side_of(number)
  }
}

// Each crossing in the cell has to be clear of the written digit's ring, and of every seal.
fn check_uncovered(tab: BrowserTab, cell: Str, count: Int) {
  crossings = tab.bounding_boxes(css(".easel [data-cell={cell}] .struck .ring"))
  covers = tab.bounding_boxes(
    css(".easel :is(.seal, .halo), .easel [data-cell={cell}] g:has(> .digit) > .ring")
  )
  expect crossings.size == count
  expect crossings.filter(crossing => covers.any(it => it.overlaps(crossing))) == []
}

test "a lit sign doesn't hide the crossings that its reason needs" {
  set_time_limit(120s)
  tab = open_tab("/?proposition=8")
  tab.resize(each(360, 1280), 800)
  pencil(tab, "A1-3 A1-4 A1=1 A2-2")
  tab.click("Why?")
  expect marks_drawn(tab, "is-needed") == "A1-3 A1-4 A1=1"
  expect tab.count(css(".seal.is-used[data-clue='A2 < A1']")) == 1
  check_uncovered(tab, "A1", 2)
}

test "signs on every side don't hide the guesses under a written digit" {
  set_time_limit(120s)
  tab = open_tab("/?proposition=22")
  tab.resize(each(360, 1280), 800)
  pencil(tab, "D3-1 D3-2 D3-3 D3-4 D3-5 D3=1")
  expect guesses(tab) == "D3-1 D3-2 D3-3 D3-4 D3=1"
  check_uncovered(tab, "D3", 4)
}

test "a lit badge's ring goes behind a crossing that its reason needs" {
  tab = open_tab("/?proposition=22")
  pencil(tab, "B3-2 B3-4 B3-5 B3-1 B4-3")
  tab.click("Why?")
  expect marks_drawn(tab, "is-needed") == "B3-1" and tab.count(css(".cage.is-used")) == 1

  // SVG paints in order, so the ring has to come before every cell.
  expect tab.count(css(".easel .halo")) == 1 and tab.count(css(".easel .halo ~ .cell")) == 25
  expect tab.count(css(".easel .cell ~ .halo")) == 0
  expect numbers_in(tab.attribute(css(".halo"), "transform") else "") == [117, 217]
}
