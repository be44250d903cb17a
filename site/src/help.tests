import test_tabs { css, open_tab }
import ./helpers { clues }
import ./page_helpers { candidates_in, choose }

test "the core of the help's example is the one that its words describe" {
  expect example()?.core == some(clues("A1 + B1 = 5, B1 < C1"))
}

test "the help shows the contradiction that it tells of, and keeps the keys to itself"
    with test_tabs {
  tab = open_tab("/")
  choose(tab, "A1")
  tab.click("How to play")
  figure = "dialog li:nth-child(2)"
  expect candidates_in(tab, figure, "B1") == "23"
  expect tab.texts(css("{figure} [data-cell=C1] .digit")) == ["1"]
  expect tab.attribute(css("{figure} .seal.is-broken"), "data-clue") == "B1 < C1"
  tab.press("2")
  tab.press("escape")
  expect tab.count(css("dialog")) == 0 and tab.count(css(".digit")) == 0
}

test "the help's guess and its reason are the ones that its words tell of" with test_tabs {
  tab = open_tab("/")
  tab.click("How to play")
  (guessing, asking) = ("dialog li:nth-child(4)", "dialog li:nth-child(5)")
  expect tab.texts(css("{guessing} [data-cell=A1] .struck.is-guess")) == ["2"]
  expect tab.texts(css("{asking} [data-cell=A1] .struck")) == ["2"]
  expect tab.texts(css("{asking} [data-cell=B1] .struck.is-needed")) == ["3"]
  expect tab.attribute(css("{asking} .seal.is-used"), "data-clue") == "A1 + B1 = 5"
  expect tab.texts(css("dialog dt")).has("Why?")
}

test "the help says what a rejection's grid does with written digits" with test_tabs {
  tab = open_tab("/")
  tab.click("How to play")
  expect tab.has_text(
    css("dialog li:nth-child(3)"),
    "keeps as many of your written digits as it can",
  )
}
