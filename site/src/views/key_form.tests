// The key field: what typing and clicks put in it, and what's said of an entry.
import test_tabs { BrowserTab, css }
import ../reading { card, enter, load, node, open_at, open_with, settle, shape, trees }

with test_tabs

test "a click on a node replaces the last click's key, but goes after keys that were typed" {
  tab = load("/?done=2_1_3")
  for key in [1, 3] { tab.click(node("avl", key)) }
  expect tab.value("Keys") == "3"
  tab.type("Keys", "41 38 31")
  tab.click(node("avl", 3))
  expect tab.value("Keys") == "41 38 31 3"
  tab.click(node("red_black", 1))
  expect tab.value("Keys") == "41 38 31 3 1"
}

test "keys that there's no room for stay in the field, even when a click answers a question" {
  tab = open_with("1-30")
  enter(tab, "Add", "70 50 5 90 60")
  settle()
  expect tab.count(node("avl", 70)) == 1
  expect tab.value("Keys") == "50 90 60"
  expect tab.texts(css(".notice")) == [
    "5 is already in the trees. 3 of those keys are left out, since there's only room for 31 keys.",
  ]

  tab.click(node("avl", 30))
  expect card(tab, "avl")[1] == "Yes, 30 rises."
  expect tab.value("Keys") == "50 90 60"
}

fn missing(tab: BrowserTab, keys: Str) -> List<Text> {
  held = tab.texts(css("#avl .key"))
  keys.words().list().map(key => "{key}").filter(key => not held.has(key))
}

// The first entries are the very key that a click has just put in the field.
test "a typed key stays in the field until it's in the trees, whatever is clicked or left out" {
  set_time_limit(120s)
  tab = open_with(each("1-3", "1-28", "1-31"))
  for (typed, keys) in [
    ("3", "3"),
    (" 3 ", "3"),
    ("60,2,", "60 2"),
    ("53-50 1 52", "53 52 51 50 1"),
    ("70", "70"),
    ("90,\u{a0}80 ", "90 80"),
  ] {
    tab.type("Keys", " ")
    tab.click(node("avl", 3))
    expect tab.value("Keys") == "3"

    tab.type("Keys", typed)
    for key in [1, 2] { tab.click(node("red_black", key)) }
    expect tab.value("Keys") == "{typed.trim_end()} 1 2"

    // An entry that has no new key stays as it is, to be mended.
    (entry, has_new_key) = (tab.value("Keys"), not missing(tab, keys).is_empty())
    tab.click("Add")
    if tab.is_visible("Skip to the end") { tab.click("Skip to the end") } else { settle() }
    owed: List<Text> = if has_new_key { missing(tab, keys) } else { [entry] }
    expect tab.value("Keys") == owed.join(" ")
    tab.click(node("avl", 3))
    expect tab.value("Keys") == (owed + ["3"]).join(" ")
  }
}

test "a comma separates keys, even where it looks like a thousands separator" {
  tab = open_at("/?done=")
  enter(tab, "Add", "1,000")
  tab.click("Skip to the end")
  expect trees(tab) == ("1 0", "1 0r") and tab.address() == "/?done=1_0&next="
}

test "a mistyped key is explained, and stays in the field to be mended" {
  tab = load("/?done=")
  enter(tab, "Add", "4o")
  expect tab.is_visible("“4o” isn't a key. Use whole numbers from 0 to 999.")
  expect tab.value("Keys") == "4o"
  enter(tab, "Add", "41")
  expect tab.value("Keys") == "" and not tab.screen().contains("isn't a key")
}

test "a click on a node of a finished tree makes it ready to remove" {
  tab = open_with("2 1 3")
  tab.click(node("avl", 2))
  tab.click("Remove")
  settle()
  expect shape(tab, "avl") == "(1 3 .)" and shape(tab, "red_black") == "(1* 3 .)"
}

test "a key that's waiting to be removed isn't said to be gone" {
  tab = open_with("1 2")
  enter(tab, "Add", "3")
  for _ in 0..2 { enter(tab, "Remove", "1") }
  settle()
  expect tab.texts(css("#avl .key")) == ["1", "2", "3"]
  expect tab.texts(css(".notice")) == ["Counting the keys that are waiting, 1 is not in the trees."]
}

test "what a notice plainly says of a key is true of the trees on screen" {
  tab = open_with("1 2")
  enter(tab, "Add", "3 4")
  enter(tab, "Remove", "1")
  settle()
  key = each(1..6)
  enter(tab, each("Add", "Remove"), "{key}")
  untruth = if tab.count(node("avl", key)) == 1 { "not" } else { "already" }
  expect tab.texts(css(".notice")) != ["{key} is {untruth} in the trees."]
}
