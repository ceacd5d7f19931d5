// The page as a whole: what it first shows, that it survives any presses, and that it fits the
// window. A test of one control or one feature goes in that one's own file.
import test_tabs { BrowserTab, css, wait }
import ./reading {
  both_shapes, card, choose, enter, is_inside, load, node, open_at, open_with, settle, shape,
  window,
}

with test_tabs

test "the first screen has a question for each tree, with different answers" {
  tab = open_at("/")
  choose(tab, "avl", "Just show me")
  choose(tab, "red_black", "Just show me")
  expect card(tab, "avl") == ["Left-Left case", "Here, 30 rises."]
  expect card(tab, "red_black") == ["Right-Right line case", "Here, 15 rises."]
}

test "README.md's exercise goes as it says" {
  tab = open_at("/?done=1_2")
  enter(tab, "Add", "3")
  settle()
  expect both_shapes(tab) == ("(. 1 (. 2 3))", "(. 1 (. 2* 3*))")
  for (tree, trouble, name) in [
    (
      "avl",
      "1 is out of balance: its right side has height 2, and its left side 0.",
      "Right-Right case",
    ),
    ("red_black", "3 is red, and so is its parent, 2.", "Right-Right line case"),
  ] {
    expect card(tab, tree) == ["Which node will rise?", trouble]
    tab.click(node(tree, 2))
    settle()
    expect card(tab, tree) == [name, "Yes, 2 rises."]
  }

  expect both_shapes(tab) == ("(1 2 3)", "(1* 2 3*)")
  expect tab.texts(css(".score")) == ["2 of 2 right · 2 of 13 cases"]
  choose(tab, "avl", "Replay backward")
  expect shape(tab, "avl") == "(. 1 (. 2 3))"
  tab.click("Surprise me")
  settle()
  expect tab.texts(css(".panel h3")).has("Which node will rise?")
}

test "both trees take the same keys, one showing heights and the other colors" {
  tab = load("/?done=")
  expect tab.texts(css(".bare")).size == 2
  enter(tab, "Add", "1-7")
  enter(tab, "Remove", "7")
  tab.click("Skip to the end")
  expect tab.texts(css(".figures"))
    == ["height 3 · 4 rotations so far", "height 4 · 3 rotations so far"]
  expect shape(tab, "avl") == "((1 2 3) 4 (5 6 .))"
  expect tab.texts(css("#avl .height")) == ["1", "2", "1", "3", "1", "2"]
  expect shape(tab, "red_black") == "(1 2 (3 4* (5* 6 .)))"
  expect tab.name_of(node("red_black", 4)) == "4, red, right child of 2"
}

test "the fullest trees fit a phone, with no node touching its neighbor" {
  tab = open_with("969-999")
  tab.resize(360, 740)
  tab.click("Replay Right-Right of Add 999")
  settle()
  expect not tab.overflows_horizontally(css("html"))
  for tree in ["avl", "red_black"] {
    bodies = tab.bounding_boxes(css("#{tree} .body"))
    expect bodies.size == 31
    for i, body in bodies { expect not bodies[..i].any(other => other.overlaps(body)) }
  }
}

test "whatever is pressed, the trees end up with the same keys" {
  set_time_limit(120s)
  tab = load("/")
  tab.run_random_steps(150)
  if tab.count(css("dialog")) > 0 { tab.press("escape") }
  tab.click("Surprise me")
  tab.click("Surprise me")
  tab.click("Skip to the end")
  keys = tab.texts(css("#avl .key"))
  expect not keys.is_empty() and keys == tab.texts(css("#red_black .key"))
}

test "a repair's controls don't push the largest keys off a small phone" {
  tab = open_with("1-15")
  tab.resize(320, 640)
  tab.click("Replay Right-Right of Add 15")
  settle()
  (panel, largest) = (tab.bounding_box(css("#avl")), tab.bounding_box(node("avl", 15)))
  expect largest.x + largest.width <= panel.x + panel.width
}

// 761 is the narrowest window that has the trees side by side.
fn expect_nothing_cut_off(tab: BrowserTab) {
  for width in [320, 360, 519, 520, 761, 1280] {
    tab.resize(width, 700)
    settle()
    expect not tab.overflows_horizontally(css("html, .panel, .panel :is(header, div), .ledger, li"))
  }
}

test "every kind of card fits its panel, at any width" {
  set_time_limit(120s)
  tab = open_with("969-999")
  expect_nothing_cut_off(tab)
  enter(tab, "Remove", "969")
  expect_nothing_cut_off(tab)
  choose(tab, "red_black", "970")
  expect_nothing_cut_off(tab)
  tab.click("Replay Right-Right line of Add 999")
  expect_nothing_cut_off(tab)
  tab.click("Clear")
  expect_nothing_cut_off(tab)
}

test "whatever the page has to say about a step is in the window" {
  set_time_limit(120s)
  (width, height) = each((1280, 720), (844, 390), (320, 480))
  tab = open_with("1")
  tab.resize(width, height)
  for (typed, button, said) in [
    ("x", "Add", "isn't a key"),
    ("2", "Remove", "not in the trees"),
    ("", "Practice Left-Right", "needed other trees"),
    ("", "Practice Black nephews", "needed other trees"),
    ("100-200", "Add", "only room for"),
  ] {
    enter(tab, button, typed)
    settle()
    expect is_inside(tab.bounding_box(css(":not(:has(*))", showing: said)), window(width, height))
    wait(10s)
  }
}

test "on a laptop, neither the buttons nor the trees move when keys are waiting" {
  tab = open_at("/?done=1_2")
  tab.resize(1280, 720)
  places = tab.bounding_boxes(css(".key-form button, .tree"))
  (button, keys) = each(("Add", "3-9"), ("Remove", "1 2"))
  enter(tab, button, keys)
  expect tab.count(css(".waiting")) == 1
  expect tab.bounding_boxes(css(".key-form button, .tree")) == places
}
