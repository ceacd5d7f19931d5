import test_tabs { css, open_tab }
import ../reading { card, enter, node, open_with, settle }

with test_tabs

test "a click on a node replaces the last click's key, but goes after keys that were typed" {
  tab = open_tab("/?done=2_1_3")
  for key in [1, 3] { tab.click(node("avl", key)) }
  expect tab.value("Keys") == "3"
  tab.type("Keys", "41 38 31")
  tab.click(node("avl", 3))
  expect tab.value("Keys") == "41 38 31 3"
  tab.click(node("red_black", 1))
  expect tab.value("Keys") == "41 38 31 3 1"
}

test "keys that there's no room for stay in the field, even when a click answers a question" {
  tab = open_with("1-30")
  enter(tab, "Add", "70 50 5 90 60")
  settle()
  expect tab.count(node("avl", 70)) == 1
  expect tab.value("Keys") == "50 90 60"
  expect tab.texts(css(".notice")) == [
    "5 is already in the trees. 3 of those keys are left out, since there's only room for 31 keys.",
  ]

  tab.click(node("avl", 30))
  expect card(tab, "avl")[1] == "Yes, 30 rises."
  expect tab.value("Keys") == "50 90 60"
}
