// What the page says of a link that was written by hand, and can't be followed in full.
import test_tabs { BrowserTab, css }
import ./reading {
  enter, example_address, finished_example_address, load, open_at, replace_by, rows, settle, trees,
}
import ./rules/sketch { keys_up_to }

with test_tabs

fn notice(tab: BrowserTab) -> Text { tab.texts(css(".notice")).join("") }

test "a misspelled part is named, and isn't guessed at" {
  (name, said, chosen, left) = each(
    ("Replace", "Part of that link was ignored: “Replace”.", "larger", "30 10 40 50"),
    ("replace", "", "smaller", "40 10 50 30"),
  )
  tab = open_at("/?tree=red-black_20_10_40r_30_50&next=-20&{name}=smaller")
  expect notice(tab) == said and tab.value("Replace by") == chosen
  tab.click("Skip to the end")
  expect rows(tab, "avl") == left
}

test "a repeated part and a tracking tag are named, and the first of the repeats counts" {
  tab = open_at("/?tree=avl_20_10&next=5&next=30&utm_source=mail")
  expect tab.texts(css(".now, .waiting")) == ["Add 5"]
  expect notice(tab) == "Parts of that link were ignored: a second “next”, “utm_source”."
}

test "a part that comes three times is named twice" {
  expect notice(open_at("/?done=1&done=2&done=2"))
    == "Parts of that link were ignored: a second “done”, another “done”."
}

test "a link opens as if the parts that are ignored weren't there" {
  tab = open_at("/?tree=avl_20_10&amp;next=5")
  expect rows(tab, "avl") == "20 10"
  expect notice(tab) == "Part of that link was ignored: “amp;next”."

  tab.visit("/?nxt=5")
  expect tab.address() == example_address and notice(tab) == "Part of that link was ignored: “nxt”."
}

test "an empty part needs no notice, and nor does anything after a #" {
  ending = each("&#guide", "&&", "#guide&nxt=5", "#?next=4")
  tab = open_at("/?done=1_2&next=3{ending}")
  expect notice(tab) == "" and tab.texts(css(".now, .waiting")) == ["Add 3"]
}

// What a link might have between two &s. `title` is how a reader would name it.
table Piece | written: Str             | title: Str {
  avl       | "tree=avl_20_10"         | "tree"
  red_black | "tree=red-black_2_1r_3r" | "tree"
  done      | "done=7_8"               | "done"
  no_value  | "done"                   | "done"
  next      | "next=9_-8"              | "next"
  escaped   | "%6Eext=%35"             | "next"
  smaller   | "replace=smaller"        | "replace"
  larger    | "replace=larger"         | "replace"
  capital   | "Next=5"                 | "Next"
  entity    | "amp;done=6"             | "amp;done"
  spaced    | "tree+=avl_4"            | "tree "
  asked     | "?replace=smaller"       | "?replace"
  tag       | "utm_source=a%26next=1"  | "utm_source"
  bare      | "5"                      | "5"
  nameless  | "=5"                     | "=5"
  blank     | ""                       | ""
}

fn link_of(pieces: [Piece]) -> Text { "/?{pieces.map(piece => piece.written).join("&")}" }

fn quoted_in(sentence: Str) -> List<Text> {
  sentence.split_text("“").list()[1..].map(rest => Text(rest.cut_text("”").0))
}

test "each part of a link is either followed or named, and never both" (pieces: List<Piece>) {
  var followed = List<Piece>(), named = List<Text>()
  for piece in pieces.filter(it => it != :blank) {
    is_known = piece.title is "tree" | "done" | "next" | "replace"
    is_first = not followed.any(earlier => earlier.title == piece.title)
    if is_known and is_first { followed.push(piece) } else { named.push(piece.title) }
  }

  (tab, plain) = (load(link_of(pieces)), load(link_of(followed)))
  expect quoted_in(notice(tab)) == named and notice(plain) == ""
  expect tab.address() == plain.address()
  tab.reload()
  expect notice(tab) == ""
}

fn damaged(part: Str, why: Str) -> Text {
  "That link couldn't be read, so here is the usual example. The problem is in “{part}”. {why}"
}

test "a link with a typo says what's wrong, and stays in the address to be mended" {
  typed = "/?tree=avl_50_30_70_20&next=10_-70_"
  tab = open_at(typed)
  for _ in 0..2 {
    expect tab.texts(css(".now")) == ["Add 20"]
    expect notice(tab) == damaged("next", "It has an empty operation.")
    expect tab.address() == typed
    tab.reload()
    settle()
  }

  tab.click("Skip to the end")
  expect tab.address() == finished_example_address
}

const use_a_key = "Use a key from 0 to 999, with a minus sign to remove it."
const only_first = "Only the first operation can end in larger or smaller."
const lopsided = "1 is out of balance: its left side has height 0, and its right side 2."

test "a damaged link's notice names the first part that's wrong, and says why" {
  (query, part, why): (Text, Str, Text) = each(
    ("tree=avl_1_2_3&next=x", "tree", lopsided),
    ("done=1_two", "done", "“two” isn't an operation. {use_a_key}"),
    ("done=1_2&next=3_-2smaller", "next", "“-2smaller” isn't allowed there. {only_first}"),
    ("replace=left", "replace", "“left” isn't a choice. Use larger or smaller."),
    (
      "done={keys_up_to(31, separator: "_")}&next=40",
      "next",
      "There's no room for 40, since the limit is 31 keys.",
    ),
  )
  expect notice(load("/?{query}")) == damaged(part, why)
}

test "Back to a damaged link doesn't lose the trees that were made since" {
  tab = open_at("/?done=1_two")
  for button in ["13 cases to learn", "Clear"] { tab.click(button) }
  enter(tab, "Add", "7")
  tab.click("Skip to the end")
  tab.back()
  tab.reload()
  expect trees(tab) == ("7", "7") and notice(tab) == ""
}

// `said` is what a reader needs from the notice to mend it.
table Fault    | part: Str | value: Str            | said: Str {
  no_tree      | "tree"    | ""                    | "It's empty."
  no_kind      | "tree"    | "_2_1_3"              | "first word is empty"
  splay        | "tree"    | "splay_2_1_3"         | "“splay”"
  only_keys    | "tree"    | "2_1_3"               | "“2”"
  only_kind    | "tree"    | "avl"                 | "Type the tree's keys"
  run          | "tree"    | "avl_1-7"             | "“1-7” isn't a key."
  repeated_key | "tree"    | "avl_2_2_x"           | "2 is repeated."
  red_root     | "tree"    | "red-black_2r"        | "The root, 2, is red."
  gap          | "done"    | "1__x"                | "an empty operation"
  too_large    | "done"    | "1_1000_x"            | "“1000”"
  named_adding | "done"    | "-2larger_1smaller"   | "“1smaller”"
  lone_minus   | "next"    | "-"                   | "“-”"
  leading_gap  | "next"    | "_5"                  | "an empty operation"
  commas       | "next"    | "5,6"                 | "“5,6”"
  not_begun    | "next"    | "-2larger_-1larger_x" | "“-1larger” isn't allowed"
  no_choice    | "replace" | ""                    | "It's empty."
  capital      | "replace" | "Smaller"             | "“Smaller”"
}

test "whatever is wrong with a link, its first faulty part is explained" (faults: List<Fault>) {
  // The first of each part counts, so the good ones fill in for those that have no fault.
  written = faults.map(fault => "{fault.part}={fault.value}&").join("")
  typed = "/?{written}replace=smaller&next=-2larger_4&done=3&tree=avl_2_1"
  tab = load(typed)

  parts = ["tree", "done", "next", "replace"]
  if faults.min_by(fault => parts.find(fault.part) else panic("it's a part")) is some(first) {
    expect notice(tab).starts_with(damaged(first.part, "")) and notice(tab).contains(first.said)
    expect tab.address() == typed and tab.value("Replace by") == "larger"
  } else {
    expect notice(tab) == ""
  }
}

test "a damaged link stays in the address for just as long as it opens what's on screen" {
  typed = "/?done=1_two"
  (buttons, is_kept): (List<Text>, Bool) = each(
    ([], true),
    (["Add"], true),
    (["Start from a tree", "Cancel"], true),
    ([css("#avl button", text: "Just show me")], true),
    (["avl", "red_black"].map(tree => css("#{tree} button", text: "Just show me")), false),
    (["Surprise me"], false),
    (["Practice Line"], false),
    (["Clear"], false),
    (["Clear", "Undo"], false),
  )
  tab = open_at(typed)
  for button in buttons {
    tab.click(button)
    settle()
  }

  expect (tab.address() == typed) == is_kept
  friend = open_at(tab.address(), browser: "friend")
  expect notice(friend).is_empty() == not is_kept
  for it in [tab, friend] {
    if it.is_visible("Skip to the end") { it.click("Skip to the end") }
  }

  expect trees(friend) == trees(tab)
}

test "choosing Next smaller is enough to replace a damaged link" {
  tab = open_at("/?done=x&replace=smaller")
  replace_by(tab, "Next smaller")
  expect tab.address() == "{example_address}&replace=smaller"
}

test "a notice fits the window, however long a word it quotes" {
  word = "w".repeat(600)
  tab = open_at("/?{each("", "tree=", "tree=avl_", "next=", "replace=")}{word}")
  expect notice(tab).contains("“{word}”")
  for width in [320, 761, 1280] {
    tab.resize(width, 700)
    expect not tab.overflows_horizontally(css("html, .key-form, .notice"))
  }
}
