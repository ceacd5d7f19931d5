// The scores: what's counted, and how it's saved.
import test_tabs { css, open_blank_tab }
import ./reading { choose, enter, open_at, settle, trees }

with test_tabs

test "Undo leaves the scores, a second try is scored too, and canceling a reset keeps them" {
  tab = open_at("/?done=1_2")
  enter(tab, "Add", "3")
  settle()
  choose(tab, "avl", "3")
  tab.click("Undo")
  expect trees(tab) == ("1 2", "1 2r")
  expect tab.texts(css(".score")) == ["0 of 1 right · 0 of 13 cases"]

  enter(tab, "Add", "3")
  settle()
  choose(tab, "avl", "2")
  expect tab.texts(css(".score")) == ["1 of 2 right · 1 of 13 cases"]
  for button in ["Reset scores", "Cancel"] { tab.click(button) }
  expect tab.texts(css(".score")) == ["1 of 2 right · 1 of 13 cases"]
}

test "scores that were saved on an earlier visit are shown, each under its own case" {
  tab = open_blank_tab()
  tab.store(
    :local,
    "scores",
    `{"tallies":{"red_heir":{"right":2,"wrong":1},"far_nephew":{"right":0,"wrong":4}}}`,
  )
  tab.visit("/")
  expect tab.texts(css(".score")) == ["2 of 7 right · 1 of 13 cases"]
  expect tab.texts(css(".solved :is(h4, .tally)")) == ["Red replacement", "2 of 3 right"]
  expect tab.texts(css("#topic-far_nephew :is(h4, .tally)")) == ["Far red nephew", "0 of 4 right"]
}
