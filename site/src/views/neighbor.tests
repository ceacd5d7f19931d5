// The choice of which neighbor replaces a node with two children, from the learner's side.
import test_tabs { BrowserTab, becomes_true, css, wait }
import ../reading {
  card, enter, load, open_at, position, replace_by, rows, settle, smooth, start_from, trees,
  watch_repairs,
}

with test_tabs

fn said(tab: BrowserTab, tree: Str) -> Text { tab.texts(css("#{tree} .caption p"))[0] }

fn both_say(tab: BrowserTab, sentence: Str) -> Bool {
  said(tab, "avl") == sentence and said(tab, "red_black") == sentence
}

fn remove(tab: BrowserTab, keys: Str) {
  enter(tab, "Remove", keys)
  settle()
}

test "with Next smaller, the largest key on the left takes the place, and the repairs follow" {
  tab = open_at("/")
  start_from(tab, "Red-black", "20 10 40r 30 50")
  replace_by(tab, "Next smaller")
  remove(tab, "20")
  expect both_say(tab, "20 goes, and the next smaller key, 10, takes its place.")
  expect watch_repairs(tab, "avl") == ["Right-Right case. Here, 40 rises."]
  expect watch_repairs(tab, "red_black")
    == ["Red sibling case. Here, 40 rises.", "Black nephews case. Here, nothing rises."]
  expect trees(tab) == ("40 10 50 30", "40 10 50 30r")
  expect tab.address() == "/?tree=red-black_20_10_40r_30_50&done=-20&next=&replace=smaller"

  tab.click("Replay Red sibling of Remove 20")
  settle()
  expect rows(tab, "red_black") == "10 40r 30 50"
}

test "the choice starts at Next larger, which the address doesn't mention" {
  tab = open_at("/")
  expect tab.texts(css(".key-form option")) == ["Next larger", "Next smaller"]
  expect tab.value("Replace by") == "larger"
  start_from(tab, "Red-black", "20 10 40r 30 50")
  remove(tab, "20")
  expect both_say(tab, "20 goes, and the next larger key, 30, takes its place.")
  expect card(tab, "avl") == ["Balanced, with no repair"]
  expect watch_repairs(tab, "red_black") == ["Black nephews case. Here, nothing rises."]
  expect trees(tab) == ("30 10 40 50", "30 10 40 50r")
  expect tab.address() == "/?tree=red-black_20_10_40r_30_50&done=-20&next="
}

test "a teacher's link chooses Next smaller, and that key takes the place's color" {
  tab = open_at("/?tree=red-black_38_19r_41_12_31_8r&next=-19&replace=smaller")
  expect tab.value("Replace by") == "smaller"
  expect said(tab, "red_black")
    == "19 goes, and the next smaller key, 12, takes its place and its color, so 12 turns red."
  expect card(tab, "avl") == ["Balanced, with no repair"]
  expect watch_repairs(tab, "red_black") == ["Red replacement case. Here, nothing rises."]
  expect trees(tab) == ("12 8 38 31 41", "38 12r 41 8 31")
}

test "the next smaller key can come from further down, and Start and Clear keep the choice" {
  tab = open_at("/")
  replace_by(tab, "Next smaller")
  start_from(tab, "AVL", "50 30 70 20 40 60 10")
  remove(tab, "50")
  expect said(tab, "avl") == "50 goes, and the next smaller key, 40, takes its place."
  expect watch_repairs(tab, "avl") == ["Left-Left case. Here, 20 rises."]
  expect watch_repairs(tab, "red_black") == ["Far red nephew case. Here, 20 rises."]
  expect trees(tab) == ("40 20 70 10 30 60", "40 20r 70 10 30 60r")
  tab.click("Clear")
  expect tab.value("Replace by") == "smaller" and tab.address() == "/?done=&next=&replace=smaller"
}

test "a node with one child goes the same way under either choice" {
  tab = open_at("/")
  start_from(tab, "Red-black", "30 20 40 10r")
  replace_by(tab, each("Next larger", "Next smaller"))
  remove(tab, "20")
  expect both_say(tab, "20 goes, and its only child, 10, moves up.")
  expect watch_repairs(tab, "red_black") == ["Red replacement case. Here, nothing rises."]
  expect trees(tab) == ("30 10 40", "30 10 40")
}

test "a change leaves the questions and Undo as they were, and applies to a waiting removal" {
  tab = open_at("/?done=1_2&next=3_-2")
  (before, panels) = (trees(tab), tab.texts(css(".panel")))
  replace_by(tab, "Next smaller")
  settle()
  expect card(tab, "avl")[0] == "Which node will rise?"
  expect trees(tab) == before and tab.texts(css(".panel")) == panels and tab.is_disabled("Undo")
  tab.click("Skip to the end")
  expect trees(tab) == ("1 3", "1 3r")
}

test "a removal that has begun keeps its key and its card, through a change and an Undo" {
  tab = open_at("/?tree=red-black_20_10_40r_30_50")
  enter(tab, "Remove", "20")
  wait(each(0ms, 500ms, 4s))
  replace_by(tab, "Next smaller")
  settle()
  for _ in 0..2 {
    expect both_say(tab, "20 goes, and the next larger key, 30, takes its place.")
    expect trees(tab) == ("30 10 40 50", "30 10 40r 50")
    for button in ["Skip to the end", "Undo"] { tab.click(button) }
    expect tab.value("Replace by") == "smaller"
  }
}

test "a removal that Undo puts back in the queue goes by the new choice" {
  tab = open_at("/?done=1_2&next=3_-2")
  tab.click("Skip to the end")
  expect trees(tab) == ("3 1", "3 1r")
  replace_by(tab, "Next smaller")
  expect tab.address() == "/?done=1_2_3_-2larger&next=&replace=smaller"
  tab.click("Undo")
  expect tab.address() == "/?done=1_2&next=3_-2&replace=smaller"
  tab.click("Skip to the end")
  expect trees(tab) == ("1 3", "1 3r")
}

test "the key that the card names is the one that slides up to the place" {
  tab = load("/?tree=avl_50_30_70_20_40_60_80&replace=smaller", frame_rate: smooth)
  tree = each("avl", "red_black")
  (place, from, other) =
    (position(tab, tree, 50).1, position(tab, tree, 40).1, position(tab, tree, 60).1)
  enter(tab, "Remove", "50")
  expect becomes_true(2s, () => place < position(tab, tree, 40).1 < from)
  expect position(tab, tree, 60).1 == other
  settle()
  expect position(tab, tree, 40).1 == place
}

test "the choice follows Remove, and works by keyboard, at any width" {
  tab = open_at("/?done=2_1_3")
  tab.resize(each(320, 761, 1280), 700)
  expect not tab.overflows_horizontally(css("html, .key-form, .key-form label"))
  tab.type("Keys", "2")
  tab.focus("Remove")
  for key in ["tab", "down"] { tab.press(key) }
  expect tab.is_focused("Replace by") and tab.value("Keys") == "2"
  for key in ["shift+tab", "enter"] { tab.press(key) }
  settle()
  expect trees(tab) == ("1 3", "1 3r")
}
