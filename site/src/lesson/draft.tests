import ../rules/sketch { keys_up_to, sketch }

// What's drawn, if anything is, and what's said.
fn seen(species: Species, text: Str) -> (Text?, Text) {
  verdict = Draft { species, text }.verdict()
  (verdict.tree().map(tree => sketch(tree)), verdict.explanation())
}

fn mistake(species: Species, text: Str) -> Mistake? {
  if Draft { species, text }.verdict() is :unreadable(found) { found } else { none }
}

test "keys hang where a plain search tree puts them, whatever separates them" {
  text = each("20 10 40r 30 50", "20,40R,50,30,10", " 020, 10\u{a0}40r\t30,,50\n")
  expect Draft { species: :red_black, text }.verdict() is :accepted(given)
    and sketch(given.tree()) == "(10 20 (30 40* 50))"
}

test "a text with no words only asks for keys" {
  expect seen(each(Species.all), each("", " ", " , "))
    == (none, "Type the tree's keys, starting with its root.")
}

test "a key is a whole number from 0 to 999, with at most one r straight after it" {
  expect mistake(:red_black, "0 999r") is none
  word = each("x", "1-7", "1000", "1000r", "-1", "+1", "1.5", "r", "r1", "1rr", "1b", "1_2", "é")
  expect mistake(each(Species.all), "500 {word}") == :not_a_key(word)
}

test "the earliest mistake in the text comes first, even before a flaw above it" {
  expect mistake(:avl, "5 x 5") == :not_a_key("x")
  expect mistake(:avl, "5 5 x") == :repeated(5)
  expect mistake(:avl, "2 1r 2") == :red_in_avl(1)
  expect mistake(:avl, "2 2 1r") == :repeated(2)
  expect mistake(:red_black, "5r 3 05") == :repeated(5)
  expect mistake(:avl, keys_up_to(32) + " x") == :no_room(32)
  expect mistake(:avl, keys_up_to(31)) is none
}

test "a word that makes several mistakes is refused for the first in the README's list" {
  expect mistake(:avl, keys_up_to(31) + " x") == :not_a_key("x")
  expect mistake(:avl, keys_up_to(31) + " 5r") == :red_in_avl(5)
  expect mistake(:avl, keys_up_to(31) + " 5") == :repeated(5)
}

test "a red root comes before two reds, and two reds before uneven paths that are deeper" {
  expect seen(:red_black, "20r 10r 30") == (some("(10* 20* 30)"), "The root, 20, is red.")
  expect seen(:red_black, "20 10r 5r 30 40 50 60").1 == "5 is red, and so is its parent, 10."
}

test "of the nodes that break a rule, the deepest is named, and then the leftmost" {
  expect seen(:avl, "50 20 80 10 90 5 95").1.starts_with("20 is out of balance")
  expect seen(:avl, "50 20 80 10 90 5 95 99").1.starts_with("90 is out of balance")
  expect seen(:red_black, "20 10r 30r 5r 15r 40r").1.starts_with("5 is red")
  expect seen(:red_black, "20 10 30 15 25").1
    == "Paths down from 10 have 0 black nodes on the left, and 1 on the right."
}

fn flipped(text: Str, key: Int) -> Text {
  var draft = Draft { species: :red_black, text }
  draft.flip(key)
  draft.text
}

test "a flip changes one key's r, and nothing else in the text" {
  expect flipped("20 10 40 30 50", 40) == "20 10 40r 30 50"
  expect flipped("11 111,1  0", 1) == "11 111,1r  0"
  expect flipped(" 2r,\u{3000}01R ,3r ", 1) == " 2r,\u{3000}01 ,3r "
  expect flipped("2 1", 2) == "2r 1" and flipped("2 1r", 1) == "2 1"
  expect flipped("2 1", 3) == "2 1"
}
