import test_tabs { BrowserTab, becomes_true, css, wait }
import ./reading {
  card, choose, enter, load, node, open_at, open_with, position, settle, shape, smooth,
}

with test_tabs

test "a double rotation is asked twice, and each half is named for its own shape" {
  tab = open_with("30 10")
  enter(tab, "Add", "20")
  settle()
  expect shape(tab, "avl") == "((. 10 20) 30 .)"
  expect card(tab, "avl") == [
    "Which node will rise?",
    "30 is out of balance: its left side has height 2, and its right side 0.",
  ]
  expect tab.texts(css("#avl .choice")) == ["10", "20", "30"]

  tab.click(node("avl", 20))
  settle()
  expect card(tab, "avl") == ["Left-Right case", "Yes, 20 rises."]
  expect shape(tab, "avl") == "((10 20 .) 30 .)"

  choose(tab, "avl", "Next repair")
  choose(tab, "avl", "10")
  expect card(tab, "avl") == ["Left-Left case", "Not 10: 20 rises."]
  expect shape(tab, "avl") == "(10 20 30)"
  choose(tab, "avl", "Done")
  expect card(tab, "avl") == ["Balanced after 2 repairs"]
  expect shape(tab, "red_black") == "((. 10* 20*) 30 .)"
}

fn open_at_second_question(address: Str, first_answer: Str) -> BrowserTab {
  tab = open_at(address)
  for button in [first_answer, "Next repair"] { choose(tab, "avl", button) }
  tab
}

test "halfway through a double rotation, the lower amber node is said to get no repair" {
  tab = open_at_second_question("/?done=50_20_60_10_40&next=30", "40")
  expect tab.texts(css("#avl .node:has(.unbalanced) .key")) == ["40", "50"]
  expect card(tab, "avl") == [
    "Which node will rise?",
    "50 is still out of balance: its left side has height 3, and its right side 1. 40 is out of "
      + "balance only because it's halfway through a double rotation, so it gets no repair of its "
      + "own. The repair is still at 50, the ringed node.",
  ]
  choose(tab, "avl", "40")
  expect card(tab, "avl") == ["Left-Left case", "Yes, 40 rises."]
}

test "halfway through a double rotation, nothing is said of a node that rose into balance" {
  tab = open_at_second_question("/?done=30_10&next=20", "20")
  expect tab.texts(css("#avl .caption p")) == [
    "30 is still out of balance: its left side has height 2, and its right side 0.",
    "Click a node in the tree, or choose here.",
  ]
}

test "a red-black repair may only change colors" {
  tab = open_with("20 10 30")
  enter(tab, "Add", "5")
  settle()
  expect card(tab, "avl") == ["Balanced, with no repair"]
  choose(tab, "red_black", "None, only colors change")
  expect card(tab, "red_black") == ["Red uncle case", "Yes, nothing rises."]
  expect shape(tab, "red_black") == "((5* 10 .) 20* 30)"
  choose(tab, "red_black", "Next repair")
  choose(tab, "red_black", "10")
  expect card(tab, "red_black") == ["Red root case", "Not 10: nothing rises."]
  expect shape(tab, "red_black") == "((5* 10 .) 20 30)"
}

test "a double click on a node doesn't answer the next question too" {
  tab = open_with("30 10")
  enter(tab, "Add", "20")
  settle()
  tab.double_click(node("avl", 20))
  settle()
  choose(tab, "avl", "Next repair")
  expect card(tab, "avl")[0] == "Which node will rise?"
}

test "keys that are entered during a question wait their turn" {
  tab = open_with("1 2")
  enter(tab, "Add", "3-7")
  enter(tab, "Remove", "7")
  enter(tab, "Add", "6")
  settle()
  expect tab.is_visible("Counting the keys that are waiting, 6 is already in the trees.")
  expect tab.texts(css(".now, .waiting")) == ["Add 3", "then add 4, add 5, add 6, and 2 more"]

  choose(tab, "avl", "Just show me")
  expect card(tab, "avl") == ["Right-Right case", "Here, 2 rises."]
  choose(tab, "red_black", "None, only colors change")
  expect card(tab, "red_black") == ["Right-Right line case", "Colors aren't enough: 2 rises."]
  expect tab.texts(css(".now")) == ["Add 3"]
  choose(tab, "avl", "Next key")
  expect tab.texts(css(".now")) == ["Add 4"]
}

test "a key that's waiting to be removed isn't said to be gone" {
  tab = open_with("1 2")
  enter(tab, "Add", "3")
  for _ in 0..2 { enter(tab, "Remove", "1") }
  settle()
  expect tab.texts(css("#avl .key")) == ["1", "2", "3"]
  expect tab.texts(css(".notice")) == ["Counting the keys that are waiting, 1 is not in the trees."]
}

test "what a notice plainly says of a key is true of the trees on screen" {
  tab = open_with("1 2")
  enter(tab, "Add", "3 4")
  enter(tab, "Remove", "1")
  settle()
  key = each(1..6)
  enter(tab, each("Add", "Remove"), "{key}")
  untruth = if tab.count(node("avl", key)) == 1 { "not" } else { "already" }
  expect tab.texts(css(".notice")) != ["{key} is {untruth} in the trees."]
}

fn probe_is_on(tab: BrowserTab, key: Int) -> Bool {
  probe = css("#avl .probe")
  tab.count(probe) == 1 and tab.attribute(probe, "cx")?.to_float() == position(tab, "avl", key).0
}

test "the search walks down from the root, and nothing can be answered until the key is in" {
  tab = open_with("1 2", frame_rate: smooth)
  enter(tab, "Add", "3")
  expect probe_is_on(tab, 1)
  tab.click(node("avl", 2))
  expect becomes_true(1s, () => probe_is_on(tab, 2))
  expect shape(tab, "avl") == "(. 1 2)"
  settle()
  expect card(tab, "avl")[0] == "Which node will rise?"
}

test "keys that need no repair follow each other by themselves" {
  tab = open_with("2")
  enter(tab, "Add", "1")
  enter(tab, "Add", "3")
  settle()
  expect shape(tab, "red_black") == "(1* 2 3*)"
}

test "with reduced motion, the question comes at once" {
  tab = open_with("1 2", frame_rate: smooth)
  tab.set_reduced_motion(true)
  enter(tab, "Add", "3")
  wait(500ms)
  expect card(tab, "avl")[0] == "Which node will rise?"
}

test "Just watch plays a whole run through, until the learner takes the controls" {
  tab = open_with("1")
  tab.click("Just watch")
  enter(tab, "Add", "2-7")
  wait(60s)
  expect shape(tab, "avl") == "((1 2 3) 4 (5 6 7))"
  expect shape(tab, "red_black") == "(1 2 (3 4* (5* 6 7*)))"
  expect tab.is_checked("Just watch")
  choose(tab, "avl", "Replay backward")
  expect not tab.is_checked("Just watch")
}

test "a double click on an answer doesn't press the button that takes its place" {
  tab = open_with("1 2", frame_rate: smooth)
  enter(tab, "Add", "3")
  settle()
  tab.point_at(css("#avl button", text: "2"), 20.0, 25.0)
  for _ in 0..2 {
    tab.pointer_down()
    tab.pointer_up()
    wait(100ms)
  }

  settle()
  expect shape(tab, "avl") == "(1 2 3)"
  choose(tab, "avl", "Replay backward")
  expect shape(tab, "avl") == "(. 1 (. 2 3))"
}

test "a question waits for as long as it takes, even with keys queued behind it" {
  tab = open_with("30 10")
  enter(tab, "Add", "20 40")
  wait(10m)
  expect shape(tab, "avl") == "((. 10 20) 30 .)"
  choose(tab, "avl", "20")
  wait(10m)
  choose(tab, "avl", "Next repair")
  wait(10m)
  expect shape(tab, "avl") == "((10 20 .) 30 .)"
  expect shape(tab, "red_black") == "((. 10* 20*) 30 .)"
  expect tab.texts(css(".panel h3")) == ["Which node will rise?", "Which node will rise?"]
}

test "dragging through a repair turns Just watch off, so that the next question waits" {
  tab = open_with("30 10")
  enter(tab, "Add", "20")
  settle()
  choose(tab, "avl", "20")
  tab.click("Just watch")
  tab.type("How far through the repair", "0")
  wait(60s)
  expect shape(tab, "avl") == "((. 10 20) 30 .)"
  expect card(tab, "red_black")[0] == "Which node will rise?"
}

test "Undo brings back the questions that were skipped" {
  tab = open_with("1 2")
  enter(tab, "Add", "3 4")
  tab.click("Skip to the end")
  tab.click("Undo")
  settle()
  expect shape(tab, "avl") == "(. 1 (. 2 3))"
  expect tab.texts(css(".now, .waiting")) == ["Add 3", "then add 4"]
}

test "after a start, the cards say which tree was given, and how the other was made" {
  (kind, given, other) = each(("avl", "avl", "red_black"), ("red-black", "red_black", "avl"))
  tab = load("/?tree={kind}_2_1_3")
  expect card(tab, given) == ["Balanced, as it was given"]
  expect card(tab, other) == ["Balanced, with the same keys"]
  expect tab.has_text(
    css("#{other} .caption"),
    "to an empty one, row by row from the top, each row",
  )
  tab.click(node(each(given, other), 3))
  expect tab.value("Keys") == "3"
}

test "Clear empties a given tree, even before any operation, and Undo brings it back" {
  tab = load("/?tree=red-black_2_1_3")
  tab.click("Clear")
  expect shape(tab, "avl") == "." and shape(tab, "red_black") == "."
  expect tab.is_disabled("Clear") and tab.is_visible("Nothing has been added yet.")
  tab.click("Undo")
  expect shape(tab, "red_black") == "(1 2 3)"
}
