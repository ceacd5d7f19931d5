// What a link opens, and which of its parts are ignored. damaged_links.tests has those that can't
// be read.
import test_tabs { css }
import ./reading {
  both_shapes, card, example_address, finished_example_address, load, notice, open_at, rows, settle,
  shape,
}

with test_tabs

test "a link needs no finished operations" {
  tab = open_at("/?next=1_2")
  expect tab.texts(css(".now, .waiting")) == ["Add 1", "then add 2"]
}

test "a link can give a tree, with or without operations" {
  tab = load("/?tree=red-black_20_40R_50_30_10")
  expect both_shapes(tab) == ("(10 20 (30 40 50))", "(10 20 (30 40* 50))")
  expect tab.address() == "/?tree=red-black_20_10_40r_30_50&done=&next="

  tab.visit("/?tree=avl_50_30_70_20&done=40&next=10_-70")
  settle()
  expect shape(tab, "avl") == "(((10 20 .) 30 40) 50 70)"
  expect tab.texts(css(".now, .waiting")) == ["Add 10", "then remove 70"]
}

test "a link does its removals by the neighbor that it names" {
  link = "/?done=1_2_3_4_5_6_7_-4"
  tab = load("{link}&replace=smaller")
  expect both_shapes(tab) == ("((1 2 .) 3 (5 6 7))", "(1 2 ((. 3 5*) 6* 7))")
  expect tab.address() == "{link}&next=&replace=smaller"

  tab.visit(each("{link}&replace=larger", link))
  expect both_shapes(tab) == ("((1 2 3) 5 (. 6 7))", "(1 2 (3 5* (. 6 7*)))")
  expect tab.address() == "{link}&next="
}

test "a link that only names a neighbor opens the example" {
  (query, kept) = each(("replace=smaller", "&replace=smaller"), ("replace=larger", ""))
  tab = load("/?{query}")
  expect notice(tab) == "" and tab.address() == example_address + kept
  tab.click("Skip to the end")
  expect tab.address() == finished_example_address + kept
}

test "the choice is what a link says" {
  (ending, chosen) =
    each(("&replace=smaller", "smaller"), ("&replace=larger", "larger"), ("", "larger"))
  expect load("/?done=1_2_3_4_5_6_7_-4{ending}").value("Replace by") == chosen
}

test "a removal that had begun by the other neighbor is played again from its search" {
  link = "/?tree=red-black_20_10_40r_30_50&done=&next=-20larger_-40&replace=smaller"
  tab = load(link)
  expect card(tab, "red_black") == ["Searching for 20…"]
  settle()
  expect both_shapes(tab) == ("(10 30 (. 40 50))", "(10 30 (. 40* 50))") and tab.address() == link
}

test "a misspelled part is named, and isn't guessed at" {
  (name, said, chosen, left) = each(
    ("Replace", "Part of that link was ignored: “Replace”.", "larger", "30 10 40 50"),
    ("replace", "", "smaller", "40 10 50 30"),
  )
  tab = open_at("/?tree=red-black_20_10_40r_30_50&next=-20&{name}=smaller")
  expect notice(tab) == said and tab.value("Replace by") == chosen
  tab.click("Skip to the end")
  expect rows(tab, "avl") == left
}

test "a repeated part and a tracking tag are named, and the first of the repeats counts" {
  tab = open_at("/?tree=avl_20_10&next=5&next=30&utm_source=mail")
  expect tab.texts(css(".now, .waiting")) == ["Add 5"]
  expect notice(tab) == "Parts of that link were ignored: a second “next”, “utm_source”."
}

test "a part that comes three times is named twice" {
  expect notice(open_at("/?done=1&done=2&done=2"))
    == "Parts of that link were ignored: a second “done”, another “done”."
}

test "a link opens as if the parts that are ignored weren't there" {
  tab = open_at("/?tree=avl_20_10&amp;next=5")
  expect rows(tab, "avl") == "20 10"
  expect notice(tab) == "Part of that link was ignored: “amp;next”."

  tab.visit("/?nxt=5")
  expect tab.address() == example_address and notice(tab) == "Part of that link was ignored: “nxt”."
}

test "an empty part needs no notice, and nor does anything after a #" {
  ending = each("&#guide", "&&", "#guide&nxt=5", "#?next=4")
  tab = open_at("/?done=1_2&next=3{ending}")
  expect notice(tab) == "" and tab.texts(css(".now, .waiting")) == ["Add 3"]
}

// What a link might have between two &s. `title` is how a reader would name it.
table Piece | written: Str             | title: Str {
  avl       | "tree=avl_20_10"         | "tree"
  red_black | "tree=red-black_2_1r_3r" | "tree"
  done      | "done=7_8"               | "done"
  no_value  | "done"                   | "done"
  next      | "next=9_-8"              | "next"
  escaped   | "%6Eext=%35"             | "next"
  smaller   | "replace=smaller"        | "replace"
  larger    | "replace=larger"         | "replace"
  capital   | "Next=5"                 | "Next"
  entity    | "amp;done=6"             | "amp;done"
  spaced    | "tree+=avl_4"            | "tree "
  asked     | "?replace=smaller"       | "?replace"
  tag       | "utm_source=a%26next=1"  | "utm_source"
  bare      | "5"                      | "5"
  nameless  | "=5"                     | "=5"
  blank     | ""                       | ""
}

fn link_of(pieces: [Piece]) -> Text { "/?{pieces.map(piece => piece.written).join("&")}" }

fn quoted_in(sentence: Str) -> List<Text> {
  sentence.split_text("“").list()[1..].map(rest => Text(rest.cut_text("”").0))
}

test "each part of a link is either followed or named, and never both" (pieces: List<Piece>) {
  var followed = List<Piece>(), named = List<Text>()
  for piece in pieces.filter(it => it != :blank) {
    is_known = piece.title is "tree" | "done" | "next" | "replace"
    is_first = not followed.any(earlier => earlier.title == piece.title)
    if is_known and is_first { followed.push(piece) } else { named.push(piece.title) }
  }

  (tab, plain) = (load(link_of(pieces)), load(link_of(followed)))
  expect quoted_in(notice(tab)) == named and notice(plain) == ""
  expect tab.address() == plain.address()
  tab.reload()
  expect notice(tab) == ""
}

test "a notice fits the window, however long a word it quotes" {
  word = "w".repeat(600)
  tab = open_at("/?{each("", "tree=", "tree=avl_", "next=", "replace=")}{word}")
  expect notice(tab).contains("“{word}”")
  for width in [320, 761, 1280] {
    tab.resize(width, 700)
    expect not tab.overflows_horizontally(css("html, .key-form, .notice"))
  }
}
