// Where the window and the focus go, when a button leads to a panel.
import test_tabs { BoundingBox, BrowserTab, css }
import ../reading { card, choose, enter, is_inside, load, node, open_with, settle, shape, window }

with test_tabs

test "every button that starts something in a panel shows its whole tree, and focuses its card" {
  set_time_limit(120s)
  (width, height) = each((1280, 720), (844, 390), (320, 480))
  tab = open_with("1-5")
  tab.resize(width, height)
  for (button, tree) in [
    ("Replay Right-Right of Add 3", "avl"),
    ("Replay Right-Right line of Add 3", "red_black"),
    ("Practice Left-Right", "avl"),
    ("Practice Red sibling", "red_black"),
  ] {
    tab.press_in(button, "enter")
    settle()
    expect is_inside(tab.bounding_box(css("#{tree} .tree")), window(width, height))
    expect tab.is_focused(css("#{tree} .caption"))
  }
}

test "on a phone that's held sideways, a replay at the root can be seen" {
  tab = open_with("1-5")
  tab.resize(844, 390)
  tab.click("Replay Right-Right of Add 3")
  settle()
  expect tab.bounding_box(node("avl", 1)).y >= 0.0
}

test "a replay that's started from the keyboard has its controls next" {
  tab = open_with("1-5")
  tab.press_in("Replay Right-Right of Add 3", "enter")
  settle()
  tab.press("tab")
  expect tab.is_focused("Replay backward")
}

fn expect_question_in_view(tab: BrowserTab, tree: Str, shown: BoundingBox) {
  expect card(tab, tree)[0] == "Which node will rise?"
  parts = tab.bounding_boxes(css("#{tree} :is(.tree, h3, .trouble, .choice)"))
  expect parts.filter(part => not is_inside(part, shown)) == []
  expect tab.is_focused(css("#{tree} .caption"))
  expect tab.texts(css(".score")) == ["13 cases to learn"]
}

test "on a phone, a button leads from the finished tree to the question that's waiting" {
  tab = load("/?done=2_1_3")
  tab.resize(390, 800)
  enter(tab, "Add", "4")
  settle()
  choose(tab, "avl", "Go to its question")
  expect_question_in_view(tab, "red_black", window(390, 800))
  expect shape(tab, "red_black") == "(1* 2 (. 3* 4*))"

  tab.click("Skip to the end")
  expect not tab.is_visible("Go to its question")
}

test "either tree's button leads to the other's question, whatever that panel was showing" {
  set_time_limit(120s)
  (width, height) = each((1280, 600), (360, 600), (360, 520))
  (address, finished, waiting, earlier) = each(
    ("/?done=2_1_3&next=4", "avl", "red_black", "Replay Red root of Add 2"),
    ("/?done=3_6_5_7_2_1_4&next=-7", "red_black", "avl", "Replay Left-Left of Add 1"),
  )
  tab = load(address)
  tab.resize(width, height)
  settle()
  for detour in ["Keys", earlier, "Just show me"] {
    tab.click(detour)
    settle()
    choose(tab, finished, "Go to its question")
    expect_question_in_view(tab, waiting, window(width, height))
  }
}
