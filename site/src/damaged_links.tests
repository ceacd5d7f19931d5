// A link that can't be read: what opens instead, what the notice says, and what stays in the
// address.
import test_tabs { css }
import ./reading {
  enter, example_address, finished_example_address, load, notice, open_at, replace_by, settle,
  trees,
}
import ./rules/sketch { keys_up_to }

with test_tabs

const use_a_key = "Use a key from 0 to 999, with a minus sign to remove it."

fn damaged(part: Str, why: Str) -> Text {
  "That link couldn't be read, so here is the usual example. The problem is in “{part}”. {why}"
}

test "a link with a typo says what's wrong, and stays in the address to be mended" {
  (typed, part, why): (Str, Str, Text) = each(
    ("/?tree=avl_50_30_70_20&next=10_-70_", "next", "It has an empty operation."),
    ("/?done=1_two", "done", "“two” isn't an operation. {use_a_key}"),
  )
  tab = open_at(typed)
  for _ in 0..2 {
    expect tab.texts(css(".now")) == ["Add 20"]
    expect notice(tab) == damaged(part, why)
    expect tab.address() == typed
    tab.reload()
    settle()
  }

  tab.click("Skip to the end")
  expect tab.address() == finished_example_address
}

const only_first = "Only the first operation can end in larger or smaller."
const lopsided = "1 is out of balance: its left side has height 0, and its right side 2."

test "a damaged link's notice names the first part that's wrong, and says why" {
  (query, part, why): (Text, Str, Text) = each(
    ("tree=avl_1_2_3&next=x", "tree", lopsided),
    ("done=1_two", "done", "“two” isn't an operation. {use_a_key}"),
    ("done=1_2&next=3_-2smaller", "next", "“-2smaller” isn't allowed there. {only_first}"),
    ("replace=left", "replace", "“left” isn't a choice. Use larger or smaller."),
    (
      "done={keys_up_to(31, separator: "_")}&next=40",
      "next",
      "There's no room for 40, since the limit is 31 keys.",
    ),
  )
  expect notice(load("/?{query}")) == damaged(part, why)
}

test "Back to a damaged link doesn't lose the trees that were made since" {
  tab = open_at("/?done=1_two")
  for button in ["13 cases to learn", "Clear"] { tab.click(button) }
  enter(tab, "Add", "7")
  tab.click("Skip to the end")
  tab.back()
  tab.reload()
  expect trees(tab) == ("7", "7") and notice(tab) == ""
}

// `said` is what a reader needs from the notice to mend it.
table Fault    | part: Str | value: Str            | said: Str {
  no_tree      | "tree"    | ""                    | "It's empty."
  no_kind      | "tree"    | "_2_1_3"              | "first word is empty"
  splay        | "tree"    | "splay_2_1_3"         | "“splay”"
  only_keys    | "tree"    | "2_1_3"               | "“2”"
  only_kind    | "tree"    | "avl"                 | "Type the tree's keys"
  run          | "tree"    | "avl_1-7"             | "“1-7” isn't a key."
  repeated_key | "tree"    | "avl_2_2_x"           | "2 is repeated."
  red_root     | "tree"    | "red-black_2r"        | "The root, 2, is red."
  gap          | "done"    | "1__x"                | "an empty operation"
  too_large    | "done"    | "1_1000_x"            | "“1000”"
  named_adding | "done"    | "-2larger_1smaller"   | "“1smaller”"
  lone_minus   | "next"    | "-"                   | "“-”"
  leading_gap  | "next"    | "_5"                  | "an empty operation"
  commas       | "next"    | "5,6"                 | "“5,6”"
  not_begun    | "next"    | "-2larger_-1larger_x" | "“-1larger” isn't allowed"
  no_choice    | "replace" | ""                    | "It's empty."
  capital      | "replace" | "Smaller"             | "“Smaller”"
}

test "whatever is wrong with a link, its first faulty part is explained" (faults: List<Fault>) {
  // The first of each part counts, so the good ones fill in for those that have no fault.
  written = faults.map(fault => "{fault.part}={fault.value}&").join("")
  typed = "/?{written}replace=smaller&next=-2larger_4&done=3&tree=avl_2_1"
  tab = load(typed)

  parts = ["tree", "done", "next", "replace"]
  if faults.min_by(fault => parts.find(fault.part) else panic("it's a part")) is some(first) {
    expect notice(tab).starts_with(damaged(first.part, "")) and notice(tab).contains(first.said)
    expect tab.address() == typed and tab.value("Replace by") == "larger"
  } else {
    expect notice(tab) == ""
  }
}

test "a damaged link stays in the address for just as long as it opens what's on screen" {
  typed = "/?done=1_two"
  (buttons, is_kept): (List<Text>, Bool) = each(
    ([], true),
    (["Add"], true),
    (["Start from a tree", "Cancel"], true),
    ([css("#avl button", text: "Just show me")], true),
    (["avl", "red_black"].map(tree => css("#{tree} button", text: "Just show me")), false),
    (["Surprise me"], false),
    (["Practice Line"], false),
    (["Clear"], false),
    (["Clear", "Undo"], false),
  )
  tab = open_at(typed)
  for button in buttons {
    tab.click(button)
    settle()
  }

  expect (tab.address() == typed) == is_kept
  friend = open_at(tab.address(), browser: "friend")
  expect notice(friend).is_empty() == not is_kept
  for it in [tab, friend] {
    if it.is_visible("Skip to the end") { it.click("Skip to the end") }
  }

  expect trees(friend) == trees(tab)
}

test "choosing Next smaller is enough to replace a damaged link" {
  tab = open_at("/?done=x&replace=smaller")
  replace_by(tab, "Next smaller")
  expect tab.address() == "{example_address}&replace=smaller"
}

test "a link's operations are either followed or reported, whichever parts it has" {
  done: Text? = each(none, some(""), some("1"), some("x"))
  next: Text? = each(none, some(""), some("2"), some("x"))
  parts = [done.map(it => "done={it}"), next.map(it => "next={it}")].filter_map(it => it)
  tab = open_at("/?{parts.join("&")}")

  named = [done, next].filter_map(it => it).filter(it => not it.is_empty())
  expect tab.has_text(css(".notice"), "couldn't be read") == named.has("x")
  if not parts.is_empty() and not named.has("x") { expect tab.texts(css("#avl .key")) == named }
}

test "a link whose tree the form would refuse is damaged" {
  typed = "/?tree={each("", "avl_", "avl_1_2_3", "avl_2_1r_3", "red-black_2_1")}&done=5"
  tab = open_at(typed)
  expect tab.has_text(css(".notice"), "That link couldn't be read, so here is the usual example.")
  expect tab.address() == typed
  tab.click("Skip to the end")
  expect tab.address() == finished_example_address
}

test "a link that the page wrote is damaged if its tree loses an r" {
  typed = "/?tree=red-black_20_10_60_40_80_30r&done=&next=35"
  tab = load(typed)
  why = "Paths down from 20 have 1 black node on the left, and 2 on the right."
  expect tab.is_visible(damaged("tree", why)) and tab.address() == typed
  tab.click("Skip to the end")
  expect tab.address() == finished_example_address
}

test "nothing is taken from a damaged link, not even its neighbor" {
  typed = each("/?replace=", "/?done=1_2_3_4_5_6_7_-4&replace=left", "/?done=x&replace=smaller")
  tab = load(typed)
  expect notice(tab).contains("couldn't be read")
  expect tab.address() == typed and tab.value("Replace by") == "larger"
  tab.click("Skip to the end")
  expect tab.address() == finished_example_address
}
