// Start from a tree: the form, its preview, and what Start does.
import test_tabs { BrowserTab, css, role, wait }
import ../reading {
  card, choose, draft_field, enter, is_inside, node, open_at, position, rows, settle, start_from,
  trees, type_draft, window,
}
import ../rules/sketch { keys_up_to }

with test_tabs

fn said(tab: BrowserTab) -> Text { tab.texts(css("#start-verdict")).join("") }

fn can_start(tab: BrowserTab) -> Bool { tab.is_enabled(role(:button, "Start")) }

test "a red-black tree from homework starts as given, and its removal is asked and replayed" {
  tab = open_at("/")
  start_from(tab, "Red-black", "20 10 40r 30 50")
  expect trees(tab) == ("20 10 40 30 50", "20 10 40r 30 50")
  expect tab.texts(css(".figures")) == List.filled(2, Text("height 3 · 0 rotations so far"))

  enter(tab, "Remove", "10")
  settle()
  choose(tab, "avl", "40")
  expect card(tab, "avl") == ["Right-Right case", "Yes, 40 rises."]
  choose(tab, "red_black", "40")
  expect card(tab, "red_black") == ["Red sibling case", "Yes, 40 rises."]
  for button in ["Next repair", "None, only colors change"] { choose(tab, "red_black", button) }
  expect card(tab, "red_black") == ["Black nephews case", "Yes, nothing rises."]
  expect trees(tab) == ("40 20 50 30", "40 20 50 30r")

  tab.click("Replay Red sibling of Remove 10, predicted")
  settle()
  expect rows(tab, "red_black") == "20 40r 30 50"
}

test "the other tree doesn't depend on the order that the keys were typed in" {
  tab = open_at("/?done=")
  for keys in ["50 30 20 10 40 70 60", "50,30,70,20,40,60,10"] {
    start_from(tab, "AVL", keys)
    expect trees(tab) == ("50 30 70 20 40 60 10", "50 30r 70 20 40 60r 10r")
  }
}

test "a start keeps the scores, and its address is an exercise that can be handed out" {
  tab = open_at("/")
  choose(tab, "avl", "30")
  start_from(tab, "Red-black", "20 10 60R 40 80 30r")
  expect rows(tab, "avl") == "40 20 60 10 30 80"
  expect tab.texts(css("#avl .figures")) == ["height 3 · 0 rotations so far"]
  expect tab.texts(css(".score")) == ["1 of 1 right · 1 of 13 cases"]

  enter(tab, "Add", "35")
  link = tab.address()
  friend = open_at(link, browser: "friend")
  for it in [tab, friend] {
    expect trees(it) == ("40 20 60 10 30 80 35", "20 10 60r 40 80 30r 35r")
    choose(it, "red_black", "35")
    expect card(it, "red_black") == ["Left-Right triangle case", "Yes, 35 rises."]
  }
}

test "each mistake in the text is refused, with its own reason" {
  tab = open_at("/?done=")
  type_draft(tab, "AVL", "")
  for (keys, reason) in [
    ("", "Type the tree's keys, starting with its root."),
    ("5 3 5", "5 is repeated. List each key once."),
    ("5 x 5", "“x” isn't a key. Use whole numbers from 0 to 999."),
    ("1-7", "“1-7” isn't a key. Use whole numbers from 0 to 999."),
    ("1000", "“1000” isn't a key. Use whole numbers from 0 to 999."),
    ("2 1r 3", "1 is marked red, but an AVL tree has no colors."),
    (keys_up_to(32), "32 is one too many, since there's only room for 31 keys."),
    (keys_up_to(31), "29 is out of balance: its left side has height 0, and its right side 2."),
  ] {
    tab.type(draft_field, keys)
    expect said(tab) == reason and not can_start(tab)
    expect tab.count(css("#preview .node")) == 0
    tab.press_in(draft_field, "enter")
    expect tab.address() == "/?done=&next="
  }
}

test "the form keeps its text and choice until a reload, and leaving it changes nothing else" {
  tab = open_at("/?done=2_1_3_4&next=5_6")
  (before, address) = (tab.screen(), tab.address())
  type_draft(tab, "Red-black", "2 1r")
  if each(true, false) { tab.click("Cancel") } else { tab.press("escape") }
  settle()
  expect tab.screen() == before and tab.address() == address

  tab.click(role(:button, "Start from a tree"))
  expect tab.value(draft_field) == "2 1r" and tab.is_checked("Red-black") and can_start(tab)
  tab.click("AVL")
  expect not tab.is_checked("Red-black") and not can_start(tab)
  tab.reload()
  tab.click(role(:button, "Start from a tree"))
  expect tab.value(draft_field) == ""
}

test "a start ends whatever was playing, even with the history on a later page" {
  tab = open_at("/?done=1_2_3_4_5_6_7&next=8_9_10_11")
  tab.click("Page 2")
  tab.click("Replay Right-Right of Add 3")
  tab.click("Just watch")
  start_from(tab, "AVL", "2 1")
  wait(1m)
  expect trees(tab) == ("2 1", "2 1r") and card(tab, "avl") == ["Balanced, as it was given"]
  expect tab.texts(css("#history .repairs")) == ["Given", "Made from the given keys, row by row"]
}

test "the form works from the keyboard alone" {
  tab = open_at("/?done=")
  tab.press_in(role(:button, "Start from a tree"), "enter")
  expect tab.is_focused(draft_field)
  for key in ["2", ",", "1", "r", "shift+tab", "right", "tab", "tab"] { tab.press(key) }
  expect tab.is_focused("Cancel")
  tab.press("enter")
  expect tab.is_focused(role(:button, "Start from a tree"))

  for key in ["enter", "enter"] { tab.press(key) }
  expect trees(tab) == ("2 1", "2 1r") and tab.count(css("dialog")) == 0
  expect tab.is_focused(css("#red_black .caption"))
}

fn is_ringed(tab: BrowserTab, key: Int) -> Bool {
  (x, y) = position(tab, "preview", key)
  tab.count(css("#preview .fault")) == 1
    and tab.count(css("#preview .fault[cx='{x}'][cy='{y}']")) == 1
}

test "a tree that isn't balanced is drawn and refused, with its flaw named and ringed" {
  (kind, keys, ringed, reason) = each(
    (
      "AVL",
      "50 20 80 10 90 5 95",
      20,
      "20 is out of balance: its left side has height 2, and its right side 0.",
    ),
    ("Red-black", "20r 10r 30", 20, "The root, 20, is red."),
    ("Red-black", "20 10r 30 5r", 5, "5 is red, and so is its parent, 10."),
    (
      "Red-black",
      "20 10 40 30",
      40,
      "Paths down from 40 have 1 black node on the left, and 0 on the right.",
    ),
  )
  tab = open_at("/?done=")
  type_draft(tab, kind, keys)
  expect rows(tab, "preview") == keys and is_ringed(tab, ringed)
  expect said(tab) == reason and not can_start(tab)
}

test "a click in a red-black preview flips a color, in the text too, and answers no question" {
  tab = open_at("/")
  (before, address) = (trees(tab), tab.address())
  type_draft(tab, "Red-black", "20 10 40 30 50")
  expect said(tab) == "Paths down from 20 have 1 black node on the left, and 2 on the right."
  expect is_ringed(tab, 20)

  tab.click(node("preview", 40))
  expect tab.value(draft_field) == "20 10 40r 30 50" and rows(tab, "preview") == "20 10 40r 30 50"
  expect can_start(tab) and tab.count(css("#preview .fault")) == 0
  tab.click("Cancel")
  settle()
  expect trees(tab) == before and tab.address() == address
  expect tab.texts(css(".score")) == ["13 cases to learn"] and tab.value("Keys") == ""

  tab.click(role(:button, "Start from a tree"))
  expect tab.value(draft_field) == "20 10 40r 30 50"
  tab.click(node("preview", 40))
  expect tab.value(draft_field) == "20 10 40 30 50" and not can_start(tab)
}

test "an AVL preview has heights, takes no clicks, and is drawn up to 10 levels" {
  tab = open_at("/?done=")
  type_draft(tab, "AVL", "1 2 3")
  expect tab.texts(css("#preview .height")) == ["3", "2", "1"]
  tab.click(node("preview", 2))
  expect tab.value(draft_field) == "1 2 3"

  tab.type(draft_field, keys_up_to(10))
  expect rows(tab, "preview") == keys_up_to(10)
  tab.type(draft_field, keys_up_to(11))
  expect tab.texts(css("#preview")) == ["A tree of over 10 levels is too tall to draw."]
}

test "the form fits any window, and Start shows the given tree, with its heading if there's room" {
  set_time_limit(120s)
  (width, height, part) = each((1280, 720, ""), (320, 568, ""), (844, 390, ".tree"))
  shown = window(width, height)
  tab = open_at("/")
  tab.resize(width, height)
  type_draft(tab, "Red-black", "")
  for keys in ["x".repeat(80), keys_up_to(31), "20 10 40 30", "20 10 40r 30 50"] {
    tab.type(draft_field, keys)
    expect is_inside(tab.bounding_box(css("dialog")), shown)
    expect not tab.overflows_horizontally(css("html, dialog, dialog :is(form, header, div, p)"))
    parts = tab.bounding_boxes(css("dialog form > *"))
    for i, box in parts { expect not parts[..i].any(other => other.overlaps(box)) }
  }

  tab.click(role(:button, "Start"))
  settle()
  expect is_inside(tab.bounding_box(css("#red_black {part}")), shown)
  expect tab.is_focused(css("#red_black .caption"))
  expect not tab.overflows_horizontally(css("html, .panel, .panel :is(header, div), .ledger"))
  if width == 1280 { expect is_inside(tab.bounding_box("Keys"), shown) }
}

test "Clear and Start leave the key field and Just watch as they were" {
  tab = open_at("/?done=2_1_3")
  tab.type("Keys", "8 9")
  for button in ["Just watch", "Clear"] { tab.click(button) }
  expect tab.value("Keys") == "8 9" and tab.is_checked("Just watch")
  start_from(tab, "AVL", "5 4")
  expect tab.value("Keys") == "8 9" and tab.is_checked("Just watch")

  tab.click("Add")
  wait(1m)
  expect trees(tab) == ("5 4 8 9", "5 4 8 9r")
  expect tab.texts(css(".score")) == ["13 cases to learn"]
}
