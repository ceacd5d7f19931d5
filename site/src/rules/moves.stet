// The only ways in which a tree may change. These are written from the root down, and share nothing
// with the code that they check.
import ./tree { Color, Tree }

// A new leaf hangs where the search for its key ends, and nothing else moves or changes color.
pub spec fn with_leaf(tree: Tree, key: Int, leaf_color: Color) -> Tree {
  :node(left, top, color, right) = tree else return :node(:empty, key, leaf_color, :empty)
  if key < top {
    return :node(with_leaf(left, key, leaf_color), top, color, right)
  }

  if key > top {
    return :node(left, top, color, with_leaf(right, key, leaf_color))
  }

  tree
}

// One node is unlinked, and nothing is rotated or changes color.
pub spec fn without_key(tree: Tree, key: Int) -> Tree {
  :node(left, top, color, right) = tree else return :empty
  if key < top { return :node(without_key(left, key), top, color, right) }
  if key > top { return :node(left, top, color, without_key(right, key)) }
  without_top(tree)
}

// A node with two children stays, and takes over the next larger key.
pub spec fn without_top(tree: Tree) -> Tree {
  match tree {
    :empty => :empty
    :node(:empty, _, _, only) | :node(only, _, _, :empty) => only
    :node(left, top, color, right) =>
      :node(left, first_key(right) else top, color, without_first(right))
  }
}

pub spec fn first_key(tree: Tree) -> Int? {
  claim if result is some(key) { Int.min_value() <= key <= Int.max_value() }

  :node(left, top, _, _) = tree else return none
  first_key(left) else top
}

pub spec fn without_first(tree: Tree) -> Tree {
  :node(left, top, color, right) = tree else return :empty
  if left is :empty { right } else { :node(without_first(left), top, color, right) }
}
