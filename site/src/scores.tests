// The scores: what's counted, and how it's saved.
import test_tabs { BrowserTab, css, open_blank_tab }
import ./lesson/topics { Topic }
import ./reading { card, choose, enter, load, open_at, open_with, settle, shape, trees }

with test_tabs

test "Undo leaves the scores, a second try is scored too, and canceling a reset keeps them" {
  tab = open_at("/?done=1_2")
  enter(tab, "Add", "3")
  settle()
  choose(tab, "avl", "3")
  tab.click("Undo")
  expect trees(tab) == ("1 2", "1 2r")
  expect tab.texts(css(".score")) == ["0 of 1 right · 0 of 13 cases"]

  enter(tab, "Add", "3")
  settle()
  choose(tab, "avl", "2")
  expect tab.texts(css(".score")) == ["1 of 2 right · 1 of 13 cases"]
  for button in ["Reset scores", "Cancel"] { tab.click(button) }
  expect tab.texts(css(".score")) == ["1 of 2 right · 1 of 13 cases"]
}

test "scores that were saved on an earlier visit are shown, each under its own case" {
  tab = open_blank_tab()
  tab.store(
    :local,
    "scores",
    `{"tallies":{"red_heir":{"right":2,"wrong":1},"far_nephew":{"right":0,"wrong":4}}}`,
  )
  tab.visit("/")
  expect tab.texts(css(".score")) == ["2 of 7 right · 1 of 13 cases"]
  expect tab.texts(css(".solved :is(h4, .tally)")) == ["Red replacement", "2 of 3 right"]
  expect tab.texts(css("#topic-far_nephew :is(h4, .tally)")) == ["Far red nephew", "0 of 4 right"]
}

test "predictions are counted once each, by case, and last until they're reset" {
  tab = open_with("30 10")
  enter(tab, "Add", "20")
  settle()
  for button in ["20", "Replay backward", "Forward", "Next repair", "30"] {
    choose(tab, "avl", button)
  }

  for button in ["Just show me", "Next repair", "20"] { choose(tab, "red_black", button) }
  tab.reload()
  expect tab.texts(css(".score")) == ["2 of 3 right · 2 of 13 cases"]
  expect tab.texts(css(".solved h4")) == ["Left-Right", "Line"]
  expect tab.texts(css("#topic-left_left .tally, #topic-triangle .tally"))
    == ["0 of 1 right", "Not tried"]

  tab.click("Reset scores")
  tab.click("Reset")
  expect tab.texts(css(".score")) == ["13 cases to learn"]
}

test "two tabs add to the same scores" {
  tabs = [load("/?done=1_2&next=3"), load("/?done=1_2&next=3")]
  settle()
  for tab in tabs { tab.click(css("#avl button", text: "2")) }
  settle()
  for tab in tabs {
    expect tab.texts(css(".score")) == ["2 of 2 right · 1 of 13 cases"]
  }
}

// Opens a Right-Right question, at which 4 rises.
fn open_with_scores(saved: Str) -> BrowserTab {
  open_blank_tab().store(:local, "scores", saved)
  open_at("/?done=2_1_3_4&next=5")
}

fn right_right_score(right: Int, wrong: Int) -> Text {
  `{"tallies":{"right_right":{` + "\"right\":{right},\"wrong\":{wrong}" + `}}}`
}

test "an answer is marked and its repair played, though its count can go no higher" {
  (right, wrong, answer, verdict) =
    each((4294967295, 0, "4", "Yes, 4 rises."), (0, 4294967295, "3", "Not 3: 4 rises."))
  tab = open_with_scores(right_right_score(right, wrong))
  choose(tab, "avl", answer)
  expect card(tab, "avl") == ["Right-Right case", verdict]
  expect shape(tab, "avl") == "(1 2 (3 4 5))"
  expect tab.texts(css("#topic-right_right .tally")) == ["{right} of 4294967295 right"]
}

test "whatever is saved, an answer is marked and its repair played" {
  set_time_limit(120s)
  count = each("4294967294", "4294967295", "4294967296", "1e400", "-1", "0.5", "null", "}")
  tallies = Topic.all.map(topic => "\"{topic.name}\":\{\"right\":{count},\"wrong\":{count}" + "}")
  tab = open_with_scores(`{"tallies":{` + tallies.join(",") + `}}`)
  choose(tab, "avl", "4")
  choose(tab, "red_black", "3")
  expect tab.texts(css(".verdict")) == ["Yes, 4 rises.", "Not 3: 4 rises."]
  expect shape(tab, "avl") == "(1 2 (3 4 5))" and shape(tab, "red_black") == "(1 2 (3* 4 5*))"
}
