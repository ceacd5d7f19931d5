// The history's rows, and replaying a repair.
import test_tabs { BrowserTab, css, wait }
import ../reading { card, choose, enter, load, node, open_with, position, settle, shape, smooth }

with test_tabs

test "a repair plays backward, forward and by hand" {
  tab = open_with("50 30 70 20 40", frame_rate: smooth)
  enter(tab, "Add", "10")
  settle()
  choose(tab, "avl", "30")
  expect tab.has_text(css("#avl .explanation"), "The inner subtree, 40, changes parent.")
  choose(tab, "avl", "Replay backward")
  expect shape(tab, "avl") == "(((10 20 .) 30 40) 50 70)"
  expect card(tab, "avl")[0] == "Left-Left case"
  choose(tab, "avl", "Forward")
  expect shape(tab, "avl") == "((10 20 .) 30 (40 50 70))"

  // Dragging the slider stops the playing, and halfway the two nodes pass each other.
  tab.click("Replay backward")
  wait(300ms)
  tab.type("How far through the repair", "50")
  settle()
  expect position(tab, "avl", 30).1 == position(tab, "avl", 50).1
  choose(tab, "avl", "Done")
  expect shape(tab, "avl") == "((10 20 .) 30 (40 50 70))"
}

test "an old repair can be replayed during a question, which is still there afterward" {
  tab = open_with("1-4")
  enter(tab, "Add", "5")
  tab.click("Replay Right-Right line of Add 3")
  expect shape(tab, "red_black") == "(1* 2 3*)"
  settle()
  expect shape(tab, "red_black") == "(. 1 (. 2* 3*))"
  expect tab.is_visible("Looking back at “Add 3”")

  tab.click(node("red_black", 2))
  choose(tab, "red_black", "Back to now")
  expect shape(tab, "red_black") == "(1 2 (. 3 (. 4* 5*)))"
  expect card(tab, "red_black")[0] == "Which node will rise?"
}

test "the history names a repair only once it's been answered" {
  tab = open_with("1 2")
  enter(tab, "Add", "3")
  settle()
  choose(tab, "avl", "3")
  expect tab.texts(css("#history .repairs"))
    == ["Right-Right", "Your turn", "No repair", "No repair", "No repair", "Red root"]
  expect tab.is_visible("Replay Right-Right of Add 3, missed")
}

test "each of an operation's repairs has its own mark in the history, and its own replay" {
  tab = open_with("30 10")
  enter(tab, "Add", "20")
  settle()
  for button in ["20", "Next repair", "30", "Done"] { choose(tab, "avl", button) }

  tab.click("Replay Left-Left of Add 20, missed")
  settle()
  expect card(tab, "avl") == ["Left-Left case", "Not 30: 20 rises."]
  expect shape(tab, "avl") == "((10 20 .) 30 .)"
  tab.click("Replay Left-Right of Add 20, predicted")
  settle()
  expect card(tab, "avl") == ["Left-Right case", "Yes, 20 rises."]
  expect shape(tab, "avl") == "((. 10 20) 30 .)"
}

test "the history begins with the start, which says which tree was given and has no repairs" {
  tab = load("/?tree=avl_2_1_3")
  expect tab.texts(css("#history .repairs")) == ["Given", "Made from the given keys, row by row"]
  expect tab.has_text(css("#history"), "Start") and tab.count(css("#history .repairs button")) == 0

  tab.visit("/?tree=red-black_2_1_3&done=-1")
  expect tab.texts(css("#history .repairs"))
    == ["No repair", "Black nephews", "Made from the given keys, row by row", "Given"]
  tab.click("Replay Black nephews of Remove 1")
  settle()
  expect shape(tab, "red_black") == "(. 2 3)"
}

fn operations(tab: BrowserTab) -> List<Text> { tab.texts(css("#history tbody tr > :first-child")) }

test "a page of the history has five rows, and the start counts as one" {
  tab = load("/?done=1_2_3_4_5")
  expect operations(tab) == ["Add 5", "Add 4", "Add 3", "Add 2", "Add 1"]
  expect not tab.is_visible("Page 2")

  tab.visit("/?tree=avl_1&done=2_3_4_5_6")
  expect operations(tab) == ["Add 6", "Add 5", "Add 4", "Add 3", "Add 2"]
  expect tab.is_visible("Page 2")
  tab.click("Page 2")
  expect operations(tab) == ["Start"]
}
