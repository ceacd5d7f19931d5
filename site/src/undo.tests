// Undo and Clear.
import test_tabs { css }
import ./reading { card, enter, load, node, open_at, open_with, settle, shape, start_from, trees }

with test_tabs

test "Undo takes back an entry, even in the middle of its repair, and brings back cleared trees" {
  tab = open_with("1 2")
  enter(tab, "Add", "3 4")
  settle()
  tab.click(node("avl", 2))
  tab.click("Undo")
  settle()
  expect shape(tab, "avl") == "(. 1 2)" and shape(tab, "red_black") == "(. 1 2*)"

  tab.click("Replay Red root of Add 1")
  tab.click("Clear")
  expect shape(tab, "avl") == "." and shape(tab, "red_black") == "."
  expect tab.is_disabled("Clear") and tab.is_visible("Nothing has been added yet.")
  tab.click("Undo")
  expect shape(tab, "red_black") == "(. 1 2*)"
}

test "Undo brings back the questions that were skipped" {
  tab = open_with("1 2")
  enter(tab, "Add", "3 4")
  tab.click("Skip to the end")
  tab.click("Undo")
  settle()
  expect shape(tab, "avl") == "(. 1 (. 2 3))"
  expect tab.texts(css(".now, .waiting")) == ["Add 3", "then add 4"]
}

test "Clear empties a given tree, even before any operation, and Undo brings it back" {
  tab = load("/?tree=red-black_2_1_3")
  tab.click("Clear")
  expect shape(tab, "avl") == "." and shape(tab, "red_black") == "."
  expect tab.is_disabled("Clear") and tab.is_visible("Nothing has been added yet.")
  tab.click("Undo")
  expect shape(tab, "red_black") == "(1 2 3)"
}

test "Start and Clear are a step each for Undo, which brings back the questions and the queue" {
  tab = open_at("/?done=2_1_3_4&next=5_6")
  (asked, history) = (trees(tab), tab.texts(css("#history .repairs")))
  start_from(tab, "AVL", "7")
  settle()
  expect trees(tab) == ("7", "7") and tab.count(css(".waiting, .choice")) == 0
  expect tab.texts(css("#history .repairs")) == ["Given", "Made from the given keys, row by row"]

  tab.click("Clear")
  expect trees(tab) == ("", "") and tab.address() == "/?done=&next="
  tab.click("Undo")
  expect trees(tab) == ("7", "7")
  tab.click("Undo")
  settle()
  expect trees(tab) == asked and tab.texts(css("#history .repairs")) == history
  expect tab.texts(css(".panel h3")) == ["Which node will rise?", "Which node will rise?"]
  expect tab.texts(css(".now, .waiting")) == ["Add 5", "then add 6"]
  expect tab.is_disabled("Undo")
}

test "Undo goes back 30 steps, and no more" {
  tab = open_at("/?done=")
  for key in 1..=31 { enter(tab, "Add", "{key}") }
  for _ in 0..30 {
    expect tab.is_enabled("Undo")
    tab.click("Undo")
  }

  settle()
  expect tab.is_disabled("Undo")
  expect tab.texts(css(".now, .waiting")) == ["Add 1"]
  expect card(tab, "red_black")[0] == "Which node will rise?"
  expect tab.address() == "/?done=&next=1"
}
