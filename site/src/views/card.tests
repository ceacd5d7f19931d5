// What the card under a tree says. lesson/wording.tests has each sentence, without the page.
import test_tabs { BrowserTab, css }
import ../reading { card, choose, enter, load, node, open_at, open_with, settle, shape }

with test_tabs

fn open_at_second_question(address: Str, first_answer: Str) -> BrowserTab {
  tab = open_at(address)
  for button in [first_answer, "Next repair"] { choose(tab, "avl", button) }
  tab
}

test "halfway through a double rotation, the lower amber node is said to get no repair" {
  tab = open_at_second_question("/?done=50_20_60_10_40&next=30", "40")
  expect tab.texts(css("#avl .node:has(.unbalanced) .key")) == ["40", "50"]
  expect card(tab, "avl") == [
    "Which node will rise?",
    "50 is still out of balance: its left side has height 3, and its right side 1. 40 is out of "
      + "balance only because it's halfway through a double rotation, so it gets no repair of its "
      + "own. The repair is still at 50, the ringed node.",
  ]
  choose(tab, "avl", "40")
  expect card(tab, "avl") == ["Left-Left case", "Yes, 40 rises."]
}

test "halfway through a double rotation, nothing is said of a node that rose into balance" {
  tab = open_at_second_question("/?done=30_10&next=20", "20")
  expect tab.texts(css("#avl .caption p")) == [
    "30 is still out of balance: its left side has height 2, and its right side 0.",
    "Click a node in the tree, or choose here.",
  ]
}

test "after a start, the cards say which tree was given, and how the other was made" {
  (kind, given, other) = each(("avl", "avl", "red_black"), ("red-black", "red_black", "avl"))
  tab = load("/?tree={kind}_2_1_3")
  expect card(tab, given) == ["Balanced, as it was given"]
  expect card(tab, other) == ["Balanced, with the same keys"]
  expect tab.has_text(
    css("#{other} .caption"),
    "to an empty one, row by row from the top, each row",
  )
  tab.click(node(each(given, other), 3))
  expect tab.value("Keys") == "3"
}

test "the card says so when a key takes the color of the one that it replaces" {
  tab = open_with("2 1 3")
  expect shape(tab, "red_black") == "(1* 2 3*)"
  enter(tab, "Remove", "2")
  settle()
  expect shape(tab, "red_black") == "(1* 3 .)"
  expect tab.texts(css(".caption p")) == [
    "2 goes, and the next larger key, 3, takes its place.",
    "2 goes, and the next larger key, 3, takes its place and its color, so 3 turns black.",
  ]
}
