import test_tabs { BoundingBox, BrowserTab, css, wait }
import ./reading {
  card, choose, enter, is_inside, load, node, open_at, open_with, settle, shape, window,
}

with test_tabs

test "the first screen has a question for each tree, with different answers" {
  tab = open_at("/")
  choose(tab, "avl", "Just show me")
  choose(tab, "red_black", "Just show me")
  expect card(tab, "avl") == ["Left-Left case", "Here, 30 rises."]
  expect card(tab, "red_black") == ["Right-Right line case", "Here, 15 rises."]
}

test "both trees take the same keys, one showing heights and the other colors" {
  tab = load("/?done=")
  expect tab.texts(css(".bare")).size == 2
  enter(tab, "Add", "1-7")
  enter(tab, "Remove", "7")
  tab.click("Skip to the end")
  expect tab.texts(css(".figures"))
    == ["height 3 · 4 rotations so far", "height 4 · 3 rotations so far"]
  expect shape(tab, "avl") == "((1 2 3) 4 (5 6 .))"
  expect tab.texts(css("#avl .height")) == ["1", "2", "1", "3", "1", "2"]
  expect shape(tab, "red_black") == "(1 2 (3 4* (5* 6 .)))"
  expect tab.name_of(node("red_black", 4)) == "4, red, right child of 2"
}

test "a mistyped key is explained, and stays in the field to be mended" {
  tab = load("/?done=")
  enter(tab, "Add", "4o")
  expect tab.is_visible("“4o” isn't a key. Use whole numbers from 0 to 999.")
  expect tab.value("Keys") == "4o"
  enter(tab, "Add", "41")
  expect tab.value("Keys") == "" and not tab.screen().contains("isn't a key")
}

test "a click on a node of a finished tree makes it ready to remove" {
  tab = open_with("2 1 3")
  tab.click(node("avl", 2))
  tab.click("Remove")
  settle()
  expect shape(tab, "avl") == "(1 3 .)" and shape(tab, "red_black") == "(1* 3 .)"
}

test "Undo takes back an entry, even in the middle of its repair, and brings back cleared trees" {
  tab = open_with("1 2")
  enter(tab, "Add", "3 4")
  settle()
  tab.click(node("avl", 2))
  tab.click("Undo")
  settle()
  expect shape(tab, "avl") == "(. 1 2)" and shape(tab, "red_black") == "(. 1 2*)"

  tab.click("Replay Red root of Add 1")
  tab.click("Clear")
  expect shape(tab, "avl") == "." and shape(tab, "red_black") == "."
  expect tab.is_disabled("Clear") and tab.is_visible("Nothing has been added yet.")
  tab.click("Undo")
  expect shape(tab, "red_black") == "(. 1 2*)"
}

test "the fullest trees fit a phone, with no node touching its neighbor" {
  tab = open_with("969-999")
  tab.resize(360, 740)
  tab.click("Replay Right-Right of Add 999")
  settle()
  expect not tab.overflows_horizontally(css("html"))
  for tree in ["avl", "red_black"] {
    discs = tab.bounding_boxes(css("#{tree} .disc"))
    expect discs.size == 31
    for i, disc in discs { expect not discs[..i].any(other => other.overlaps(disc)) }
  }
}

test "whatever is pressed, the trees end up with the same keys" {
  set_time_limit(120s)
  tab = load("/")
  tab.run_random_steps(150)
  if tab.count(css("dialog")) > 0 { tab.press("escape") }
  tab.click("Surprise me")
  tab.click("Surprise me")
  tab.click("Skip to the end")
  keys = tab.texts(css("#avl .key"))
  expect not keys.is_empty() and keys == tab.texts(css("#red_black .key"))
}

test "a repair's controls don't push the largest keys off a small phone" {
  tab = open_with("1-15")
  tab.resize(320, 640)
  tab.click("Replay Right-Right of Add 15")
  settle()
  (panel, largest) = (tab.bounding_box(css("#avl")), tab.bounding_box(node("avl", 15)))
  expect largest.x + largest.width <= panel.x + panel.width
}

// 761 is the narrowest window that has the trees side by side.
fn expect_nothing_cut_off(tab: BrowserTab) {
  for width in [320, 360, 519, 520, 761, 1280] {
    tab.resize(width, 700)
    settle()
    expect not tab.overflows_horizontally(css("html, .panel, .panel :is(header, div), .ledger, li"))
  }
}

test "every kind of card fits its panel, at any width" {
  set_time_limit(120s)
  tab = open_with("969-999")
  expect_nothing_cut_off(tab)
  enter(tab, "Remove", "969")
  expect_nothing_cut_off(tab)
  choose(tab, "red_black", "970")
  expect_nothing_cut_off(tab)
  tab.click("Replay Right-Right line of Add 999")
  expect_nothing_cut_off(tab)
  tab.click("Clear")
  expect_nothing_cut_off(tab)
}

test "every button that starts something in a panel shows its whole tree, and focuses its card" {
  set_time_limit(120s)
  (width, height) = each((1280, 720), (844, 390), (320, 480))
  tab = open_with("1-5")
  tab.resize(width, height)
  for (button, tree) in [
    ("Replay Right-Right of Add 3", "avl"),
    ("Replay Right-Right line of Add 3", "red_black"),
    ("Practice Left-Right", "avl"),
    ("Practice Red sibling", "red_black"),
  ] {
    tab.press_in(button, "enter")
    settle()
    expect is_inside(tab.bounding_box(css("#{tree} .tree")), window(width, height))
    expect tab.is_focused(css("#{tree} .caption"))
  }
}

fn expect_question_in_view(tab: BrowserTab, tree: Str, shown: BoundingBox) {
  expect card(tab, tree)[0] == "Which node will rise?"
  parts = tab.bounding_boxes(css("#{tree} :is(.tree, h3, .trouble, .choice)"))
  expect parts.filter(part => not is_inside(part, shown)) == []
  expect tab.is_focused(css("#{tree} .caption"))
  expect tab.texts(css(".score")) == ["13 cases to learn"]
}

test "on a phone, a button leads from the finished tree to the question that's waiting" {
  tab = load("/?done=2_1_3")
  tab.resize(390, 800)
  enter(tab, "Add", "4")
  settle()
  choose(tab, "avl", "Go to its question")
  expect_question_in_view(tab, "red_black", window(390, 800))
  expect shape(tab, "red_black") == "(1* 2 (. 3* 4*))"

  tab.click("Skip to the end")
  expect not tab.is_visible("Go to its question")
}

test "either tree's button leads to the other's question, whatever that panel was showing" {
  set_time_limit(120s)
  (width, height) = each((1280, 600), (360, 600), (360, 520))
  (address, finished, waiting, earlier) = each(
    ("/?done=2_1_3&next=4", "avl", "red_black", "Replay Red root of Add 2"),
    ("/?done=3_6_5_7_2_1_4&next=-7", "red_black", "avl", "Replay Left-Left of Add 1"),
  )
  tab = load(address)
  tab.resize(width, height)
  settle()
  for detour in ["Keys", earlier, "Just show me"] {
    tab.click(detour)
    settle()
    choose(tab, finished, "Go to its question")
    expect_question_in_view(tab, waiting, window(width, height))
  }
}

test "a double click on that button can't answer the question that it brings under the pointer" {
  tab = load("/?done=2_1_3&next=4")
  tab.resize(390, 800)
  settle()
  tab.click("Go to its question")
  wait(100ms)
  (panel, answer) = (
    tab.bounding_box(css(".panels")),
    tab.bounding_box(each(node("red_black", 3), css(".choice", text: "3"))),
  )
  tab.point_at(css(".panels"), answer.x - panel.x + 20.0, answer.y - panel.y + 20.0)
  tab.pointer_down()
  tab.pointer_up()
  settle()
  expect card(tab, "red_black")[0] == "Which node will rise?"

  tab.pointer_down()
  tab.pointer_up()
  expect card(tab, "red_black") == ["Red uncle case", "Not 3: nothing rises."]
}

test "whatever the page has to say about a step is in the window" {
  set_time_limit(120s)
  (width, height) = each((1280, 720), (844, 390), (320, 480))
  tab = open_with("1")
  tab.resize(width, height)
  for (typed, button, said) in [
    ("x", "Add", "isn't a key"),
    ("2", "Remove", "not in the trees"),
    ("", "Practice Left-Right", "needed other trees"),
    ("", "Practice Black nephews", "needed other trees"),
    ("100-200", "Add", "only room for"),
  ] {
    enter(tab, button, typed)
    settle()
    expect is_inside(tab.bounding_box(css(":not(:has(*))", showing: said)), window(width, height))
    wait(10s)
  }
}

test "the card says so when a key takes the color of the one that it replaces" {
  tab = open_with("2 1 3")
  expect shape(tab, "red_black") == "(1* 2 3*)"
  enter(tab, "Remove", "2")
  settle()
  expect shape(tab, "red_black") == "(1* 3 .)"
  expect tab.texts(css(".caption p")) == [
    "2 goes, and the next larger key, 3, takes its place.",
    "2 goes, and the next larger key, 3, takes its place and its color, so 3 turns black.",
  ]
}
