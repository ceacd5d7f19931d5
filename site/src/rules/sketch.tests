// Helpers that any test can use, to write trees down and to make trees and keys.
import random
import ./pair { Operation, Species }
import ./tree { Color, Tree }

// Writes a tree as "(left key right)", with a dot for an empty side and a star on a red key.
pub fn sketch(tree: Tree) -> Text {
  :node(left, key, color, right) = tree else return "."
  label = if color == :red { "{key}*" } else { "{key}" }
  if left is :empty and right is :empty { return label }
  "({sketch(left)} {label} {sketch(right)})"
}

// The keys from 1 to `last`, written out.
pub fn keys_up_to(last: Int, separator: Str = " ") -> Text {
  List.filled_by(last, i => "{i + 1}").join(separator)
}

// Removes the key if it's held, or else adds it, so that any key changes the trees.
pub fn toggling(key: Int, held: [Int]) -> Operation {
  Operation { verb: if held.has(key) { :remove } else { :add }, key }
}

// Every shape that the keys `from..to` can make, in every way that these colors can paint it.
pub fn all_trees(from: Int, to: Int, colors: [Color]) -> List<Tree> {
  if from == to { return [:empty] }

  var trees = List<Tree>()
  for key in from..to {
    rights = all_trees(key + 1, to, colors)
    for left in all_trees(from, key, colors) {
      for right in rights {
        for color in colors { trees.push(:node(left, key, color, right)) }
      }
    }
  }

  trees
}

// A balanced tree of up to 31 keys, numbered from 0. Adding keys needn't be able to make it.
pub fn random_tree(species: Species, seed: u64) -> Tree {
  var rng = random.new(seed)
  loop {
    var count = 0
    shape = match species {
      :avl => random_avl(3 + rng.below(4), edit rng, edit count)
      :red_black => random_colored(2 + rng.below(3), false, edit rng, edit count)
    }

    if count <= 31 { return shape }
  }
}

fn random_avl(height: Int, edit rng: random.Rng, edit count: Int) -> Tree {
  if height <= 0 { return :empty }

  lean = rng.below(3)
  left = random_avl(height - if lean == 0 { 2 } else { 1 }, edit rng, edit count)
  key = replace(edit count, count + 1)
  :node(left, key, :black, random_avl(height - if lean == 1 { 2 } else { 1 }, edit rng, edit count))
}

fn random_colored(blacks: Int, may_be_red: Bool, edit rng: random.Rng, edit count: Int) -> Tree {
  is_red = may_be_red and rng.below(3) == 0
  if blacks == 0 and not is_red { return :empty }

  below = if is_red { blacks } else { blacks - 1 }
  left = random_colored(below, not is_red, edit rng, edit count)
  key = replace(edit count, count + 1)
  right = random_colored(below, not is_red, edit rng, edit count)
  :node(left, key, if is_red { :red } else { :black }, right)
}
