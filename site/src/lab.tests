// How an operation plays out: its search, its questions and their answers, the queue, and Just
// watch.
import test_tabs { BrowserTab, becomes_true, css, wait }
import ./reading { card, choose, enter, node, open_with, position, settle, shape, smooth }

with test_tabs

test "a double rotation is asked twice, and each half is named for its own shape" {
  tab = open_with("30 10")
  enter(tab, "Add", "20")
  settle()
  expect shape(tab, "avl") == "((. 10 20) 30 .)"
  expect card(tab, "avl") == [
    "Which node will rise?",
    "30 is out of balance: its left side has height 2, and its right side 0.",
  ]
  expect tab.texts(css("#avl .choice")) == ["10", "20", "30"]

  tab.click(node("avl", 20))
  settle()
  expect card(tab, "avl") == ["Left-Right case", "Yes, 20 rises."]
  expect shape(tab, "avl") == "((10 20 .) 30 .)"

  choose(tab, "avl", "Next repair")
  choose(tab, "avl", "10")
  expect card(tab, "avl") == ["Left-Left case", "Not 10: 20 rises."]
  expect shape(tab, "avl") == "(10 20 30)"
  choose(tab, "avl", "Done")
  expect card(tab, "avl") == ["Balanced after 2 repairs"]
  expect shape(tab, "red_black") == "((. 10* 20*) 30 .)"
}

test "a red-black repair may only change colors" {
  tab = open_with("20 10 30")
  enter(tab, "Add", "5")
  settle()
  expect card(tab, "avl") == ["Balanced, with no repair"]
  choose(tab, "red_black", "None, only colors change")
  expect card(tab, "red_black") == ["Red uncle case", "Yes, nothing rises."]
  expect shape(tab, "red_black") == "((5* 10 .) 20* 30)"
  choose(tab, "red_black", "Next repair")
  choose(tab, "red_black", "10")
  expect card(tab, "red_black") == ["Red root case", "Not 10: nothing rises."]
  expect shape(tab, "red_black") == "((5* 10 .) 20 30)"
}

test "keys that are entered during a question wait their turn" {
  tab = open_with("1 2")
  enter(tab, "Add", "3-7")
  enter(tab, "Remove", "7")
  enter(tab, "Add", "6")
  settle()
  expect tab.is_visible("Counting the keys that are waiting, 6 is already in the trees.")
  expect tab.texts(css(".now, .waiting")) == ["Add 3", "then add 4, add 5, add 6, and 2 more"]

  choose(tab, "avl", "Just show me")
  expect card(tab, "avl") == ["Right-Right case", "Here, 2 rises."]
  choose(tab, "red_black", "None, only colors change")
  expect card(tab, "red_black") == ["Right-Right line case", "Colors aren't enough: 2 rises."]
  expect tab.texts(css(".now")) == ["Add 3"]
  choose(tab, "avl", "Next key")
  expect tab.texts(css(".now")) == ["Add 4"]
}

fn probe_is_on(tab: BrowserTab, key: Int) -> Bool {
  probe = css("#avl .probe")
  tab.count(probe) == 1 and tab.attribute(probe, "cx")?.to_float() == position(tab, "avl", key).0
}

test "the search walks down from the root, and nothing can be answered until the key is in" {
  tab = open_with("1 2", frame_rate: smooth)
  enter(tab, "Add", "3")
  expect probe_is_on(tab, 1)
  tab.click(node("avl", 2))
  expect becomes_true(1s, () => probe_is_on(tab, 2))
  expect shape(tab, "avl") == "(. 1 2)"
  settle()
  expect card(tab, "avl")[0] == "Which node will rise?"
}

test "keys that need no repair follow each other by themselves" {
  tab = open_with("2")
  enter(tab, "Add", "1")
  enter(tab, "Add", "3")
  settle()
  expect shape(tab, "red_black") == "(1* 2 3*)"
}

test "with reduced motion, the question comes at once" {
  tab = open_with("1 2", frame_rate: smooth)
  tab.set_reduced_motion(true)
  enter(tab, "Add", "3")
  wait(500ms)
  expect card(tab, "avl")[0] == "Which node will rise?"
}

test "Just watch plays a whole run through, until the learner takes the controls" {
  tab = open_with("1")
  tab.click("Just watch")
  enter(tab, "Add", "2-7")
  wait(60s)
  expect shape(tab, "avl") == "((1 2 3) 4 (5 6 7))"
  expect shape(tab, "red_black") == "(1 2 (3 4* (5* 6 7*)))"
  expect tab.is_checked("Just watch")
  choose(tab, "avl", "Replay backward")
  expect not tab.is_checked("Just watch")
}

test "a question waits for as long as it takes, even with keys queued behind it" {
  tab = open_with("30 10")
  enter(tab, "Add", "20 40")
  wait(10m)
  expect shape(tab, "avl") == "((. 10 20) 30 .)"
  choose(tab, "avl", "20")
  wait(10m)
  choose(tab, "avl", "Next repair")
  wait(10m)
  expect shape(tab, "avl") == "((10 20 .) 30 .)"
  expect shape(tab, "red_black") == "((. 10* 20*) 30 .)"
  expect tab.texts(css(".panel h3")) == ["Which node will rise?", "Which node will rise?"]
}

test "dragging through a repair turns Just watch off, so that the next question waits" {
  tab = open_with("30 10")
  enter(tab, "Add", "20")
  settle()
  choose(tab, "avl", "20")
  tab.click("Just watch")
  tab.type("How far through the repair", "0")
  wait(60s)
  expect shape(tab, "avl") == "((. 10 20) 30 .)"
  expect card(tab, "red_black")[0] == "Which node will rise?"
}
