// What the page says of a link that was written by hand, and can't be followed in full.
import test_tabs { BrowserTab, css, open_tab }
import ./reading { enter, open_at, rows, settle, trees }

with test_tabs

const example = "/?done=45_55_50_60_40_25_65_30_10_35_15&next=20"

fn notice(tab: BrowserTab) -> Text { tab.texts(css(".notice")).join("") }

test "a misspelled part is named, and isn't guessed at" {
  (name, said, chosen, left) = each(
    ("Replace", "Part of that link was ignored: “Replace”.", "larger", "30 10 40 50"),
    ("replace", "", "smaller", "40 10 50 30"),
  )
  tab = open_at("/?tree=red-black_20_10_40r_30_50&next=-20&{name}=smaller")
  expect notice(tab) == said and tab.value("Replace by") == chosen
  tab.click("Skip to the end")
  expect rows(tab, "avl") == left
}

test "a repeated part and a tracking tag are named, and the first of the repeats counts" {
  tab = open_at("/?tree=avl_20_10&next=5&next=30&utm_source=mail")
  expect tab.texts(css(".now, .waiting")) == ["Add 5"]
  expect notice(tab) == "Parts of that link were ignored: a second “next”, “utm_source”."
}

test "a part that comes three times is named twice" {
  expect notice(open_at("/?done=1&done=2&done=2"))
    == "Parts of that link were ignored: a second “done”, another “done”."
}

test "a link opens as if the parts that are ignored weren't there" {
  tab = open_at("/?tree=avl_20_10&amp;next=5")
  expect rows(tab, "avl") == "20 10"
  expect notice(tab) == "Part of that link was ignored: “amp;next”."

  tab.visit("/?nxt=5")
  expect tab.address() == example and notice(tab) == "Part of that link was ignored: “nxt”."
}

test "an empty part needs no notice, and nor does anything after a #" {
  ending = each("&#guide", "&&", "#guide&nxt=5", "#?next=4")
  tab = open_at("/?done=1_2&next=3{ending}")
  expect notice(tab) == "" and tab.texts(css(".now, .waiting")) == ["Add 3"]
}

// What a link might have between two &s. `title` is how a reader would name it.
table Piece | written: Str             | title: Str {
  avl       | "tree=avl_20_10"         | "tree"
  red_black | "tree=red-black_2_1r_3r" | "tree"
  done      | "done=7_8"               | "done"
  no_value  | "done"                   | "done"
  next      | "next=9_-8"              | "next"
  escaped   | "%6Eext=%35"             | "next"
  smaller   | "replace=smaller"        | "replace"
  larger    | "replace=larger"         | "replace"
  capital   | "Next=5"                 | "Next"
  entity    | "amp;done=6"             | "amp;done"
  spaced    | "tree+=avl_4"            | "tree "
  asked     | "?replace=smaller"       | "?replace"
  tag       | "utm_source=a%26next=1"  | "utm_source"
  bare      | "5"                      | "5"
  nameless  | "=5"                     | "=5"
  blank     | ""                       | ""
}

fn link_of(pieces: [Piece]) -> Text { "/?{pieces.map(piece => piece.written).join("&")}" }

fn quoted_in(sentence: Str) -> List<Text> {
  sentence.split_text("“").list()[1..].map(rest => Text(rest.cut_text("”").0))
}

test "each part of a link is either followed or named, and never both" (pieces: List<Piece>) {
  var followed = List<Piece>(), named = List<Text>()
  for piece in pieces.filter(it => it != :blank) {
    is_known = piece.title is "tree" | "done" | "next" | "replace"
    is_first = not followed.any(earlier => earlier.title == piece.title)
    if is_known and is_first { followed.push(piece) } else { named.push(piece.title) }
  }

  (tab, plain) = (open_tab(link_of(pieces)), open_tab(link_of(followed)))
  expect quoted_in(notice(tab)) == named and notice(plain) == ""
  expect tab.address() == plain.address()
  tab.reload()
  expect notice(tab) == ""
}

fn damaged(part: Str, why: Str) -> Text {
  "That link couldn't be read, so here is the usual example. The problem is in “{part}”. {why}"
}

test "a link with a typo says what's wrong, and stays in the address to be mended" {
  typed = "/?tree=avl_50_30_70_20&next=10_-70_"
  tab = open_at(typed)
  for _ in 0..2 {
    expect tab.texts(css(".now")) == ["Add 20"]
    expect notice(tab) == damaged("next", "It has an empty operation.")
    expect tab.address() == typed
    tab.reload()
    settle()
  }

  tab.click("Skip to the end")
  expect tab.address() == "/?done=45_55_50_60_40_25_65_30_10_35_15_20&next="
}

fn keys_up_to(last: Int) -> Text { List.filled_by(last, i => "{i + 1}").join("_") }

const use_a_key = "Use a key from 0 to 999, with a minus sign to remove it."
const only_first = "Only the first operation can end in larger or smaller."
const lopsided = "1 is out of balance: its left side has height 0, and its right side 2."

test "a damaged link's notice names the first part that's wrong, and says why" {
  (query, part, why): (Text, Str, Text) = each(
    ("tree=avl_1_2_3&next=x", "tree", lopsided),
    ("done=1_two", "done", "“two” isn't an operation. {use_a_key}"),
    ("done=1_2&next=3_-2smaller", "next", "“-2smaller” isn't allowed there. {only_first}"),
    ("replace=left", "replace", "“left” isn't a choice. Use larger or smaller."),
    (
      "done={keys_up_to(31)}&next=40",
      "next",
      "There's no room for 40, since the limit is 31 keys.",
    ),
  )
  expect notice(open_tab("/?{query}")) == damaged(part, why)
}

test "Back to a damaged link doesn't lose the trees that were made since" {
  tab = open_at("/?done=1_two")
  for button in ["13 cases to learn", "Clear"] { tab.click(button) }
  enter(tab, "Add", "7")
  tab.click("Skip to the end")
  tab.back()
  tab.reload()
  expect trees(tab) == ("7", "7") and notice(tab) == ""
}
