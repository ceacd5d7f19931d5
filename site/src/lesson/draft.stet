// A tree as the learner writes it, such as "20 10 40r 30 50", where an r makes its key red.
import ../rules/flaws { Flaw }
import ../rules/given { Given }
import ../rules/moves { with_leaf }
import ../rules/pair { Species, is_balanced }
import ../rules/search { find, is_ascending }
import ../rules/tree { Color, Tree, keys_of, leaf }
import ./entry { most_keys, not_a_key, read_key, words_in }

pub data Draft { species: Species = :avl, text: Text = "" }

// Why a text isn't a tree at all.
pub type Mistake = no_keys | not_a_key(word: Text) | red_in_avl(Int) | repeated(Int) | no_room(Int)

pub type Verdict = unreadable(Mistake) | flawed(Tree, Flaw) | accepted(Given)

// Lists the tree row by row.
pub fn Draft.of(given: Given) -> Draft {
  tree = given.tree()
  words =
    tree.keys_by_row().map(key => if find(tree, key).subtree.is_red() { "{key}r" } else { "{key}" })
  Draft { species: given.species, text: words.join(" ") }
}

pub fn Draft.verdict(self) -> Verdict { judge(@species, words_in(@text)) }

// Adds or removes this key's r, and leaves the rest of the text as it was typed.
pub fn Draft.flip(edit self, key: Int) {
  var end = 0
  for word in words_in(@text) {
    end += (@text[end..].find_bytes(word) else panic("a word is in its text")) + word.size
    if read_label(word) is some(label) and label.key == key {
      head = if label.color == :red { "{@text[..end - 1]}" } else { "{@text[..end]}r" }
      @text = head + @text[end..]
      return
    }
  }
}

pub fn Verdict.tree(self) -> Tree? {
  match self {
    :unreadable(_) => none
    :flawed(tree, _) => tree
    :accepted(given) => given.tree()
  }
}

fn judge(species: Species, words: [Text]) -> Verdict {
  // A text within the limits gives the very tree that it lists, which is accepted if it's balanced.
  claim result.tree() == if is_within_limits(species, words) { some(listed(words)) } else { none }
  claim (result is :accepted(_))
    == (is_within_limits(species, words) and is_balanced(species, listed(words)))
  claim if result is :accepted(given) { given.species == species }

  if words.is_empty() { return :unreadable(:no_keys) }

  var tree = Tree.empty
  for count, word in words {
    invariant tree == listed(words[..count]) and is_ascending(keys_of(tree))
    invariant count == 0 or is_within_limits(species, words[..count])

    Label { key, color } = read_label(word) else return :unreadable(:not_a_key(word))
    if species == :avl and color == :red { return :unreadable(:red_in_avl(key)) }

    place = find(tree, key)
    prove keys_of(tree).has(key) == (place.subtree is not :empty)
    if place.subtree is not :empty { return :unreadable(:repeated(key)) }
    if count == most_keys { return :unreadable(:no_room(key)) }
    tree = place.trail.around(leaf(key, color))
  }

  given = Given.of(species, tree) catch flaw { return :flawed(tree, flaw) }
  :accepted(given)
}

// There are 1 to 31 words, each is a different key, and only a red-black tree has red ones.
spec fn is_within_limits(species: Species, words: [Text]) -> Bool {
  1 <= words.size <= 31 and every i, word in words {
    read_label(word) is some(label)
      and (label.color == :black or species == :red_black)
      and not keys_of(listed(words[..i])).has(label.key)
  }
}

// Each key hangs where a plain search tree would put it, in its own color.
spec fn listed(words: [Text]) -> Tree {
  last = words.last() else return :empty
  label = read_label(last) else return :empty
  with_leaf(listed(words[..words.size - 1]), label.key, label.color)
}

data Label { key: Int, color: Color }

fn read_label(word: Str) -> Label? {
  if word.ends_with("r") or word.ends_with("R") {
    Label { key: try read_key(word[..word.size - 1]), color: :red }
  } else {
    Label { key: try read_key(word), color: :black }
  }
}

pub fn Verdict.explanation(self) -> Text {
  match self {
    :unreadable(:no_keys) => "Type the tree's keys, starting with its root."
    :unreadable(:not_a_key(word)) => not_a_key(word)
    :unreadable(:red_in_avl(key)) => "{key} is marked red, but an AVL tree has no colors."
    :unreadable(:repeated(key)) => "{key} is repeated. List each key once."
    :unreadable(:no_room(key)) =>
      "{key} is one too many, since there's only room for {most_keys} keys."
    :flawed(_, :uneven_heights(key, left, right)) =>
      "{key} is out of balance: its left side has height {left}, and its right side {right}."
    :flawed(_, :red_root(key)) => "The root, {key}, is red."
    :flawed(_, :red_under_red(key, parent)) => "{key} is red, and so is its parent, {parent}."
    :flawed(_, :uneven_blacks(key, left, right)) => "Paths down from {key} have {left.with_noun("black node", "black nodes")} on the left, and {right} on the right."
    :accepted(_) => "This tree is balanced, and ready to start from."
  }
}
