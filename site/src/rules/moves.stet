// The only ways in which a tree may change. These are written from the root down, and share nothing
// with the code that they check.
import ./cursor { Trail, joined }
import ./tree { Color, Neighbor, Tree, keys_of }

// A new leaf hangs where the search for its key ends, and nothing else moves or changes color.
pub spec fn with_leaf(tree: Tree, key: Int, leaf_color: Color) -> Tree {
  :node(left, top, color, right) = tree else return :node(:empty, key, leaf_color, :empty)
  if key < top {
    return :node(with_leaf(left, key, leaf_color), top, color, right)
  }

  if key > top {
    return :node(left, top, color, with_leaf(right, key, leaf_color))
  }

  tree
}

// One node is unlinked, nothing is rotated, and every other node keeps its color.
pub spec fn without_key(tree: Tree, key: Int, neighbor: Neighbor) -> Tree {
  :node(left, top, color, right) = tree else return :empty
  if key < top {
    return :node(without_key(left, key, neighbor), top, color, right)
  }

  if key > top {
    return :node(left, top, color, without_key(right, key, neighbor))
  }

  without_top(tree, neighbor)
}

// A node with two children stays, and takes over its neighbor's key, which may so change color.
pub spec fn without_top(tree: Tree, neighbor: Neighbor) -> Tree {
  match tree {
    :empty => :empty
    :node(:empty, _, _, only) | :node(only, _, _, :empty) => only
    :node(left, top, color, right) => match neighbor {
      :larger => :node(left, first_key(right) else top, color, without_first(right))
      :smaller => :node(without_last(left), last_key(left) else top, color, right)
    }
  }
}

pub spec fn first_key(tree: Tree) -> Int? {
  claim if result is some(key) { Int.min_value() <= key <= Int.max_value() }

  :node(left, top, _, _) = tree else return none
  first_key(left) else top
}

pub spec fn without_first(tree: Tree) -> Tree {
  :node(left, top, color, right) = tree else return :empty
  if left is :empty { right } else { :node(without_first(left), top, color, right) }
}

pub spec fn last_key(tree: Tree) -> Int? {
  claim if result is some(key) { Int.min_value() <= key <= Int.max_value() }

  :node(_, top, _, right) = tree else return none
  last_key(right) else top
}

pub spec fn without_last(tree: Tree) -> Tree {
  :node(left, top, color, right) = tree else return :empty
  if right is :empty { left } else { :node(left, top, color, without_last(right)) }
}

// What one question is about: the rotation that raises `riser`, or else a change of colors.
pub spec fn is_one_move(before: Tree, riser: Int?, after: Tree) -> Bool {
  if riser is some(key) {
    is_one_rotation(before, key, after)
  } else {
    is_only_repainted(before, after)
  }
}

// The tree's shape and keys, without its colors.
pub spec fn unpainted(tree: Tree) -> Tree {
  claim keys_of(result) == keys_of(tree)

  :node(left, top, _, right) = tree else return :empty
  :node(unpainted(left), top, :black, unpainted(right))
}

pub spec fn is_only_repainted(before: Tree, after: Tree) -> Bool {
  unpainted(after) == unpainted(before)
}

// `riser` has been rotated over its parent, and apart from colors, nothing else has changed.
pub spec fn is_one_rotation(before: Tree, riser: Int, after: Tree) -> Bool {
  :node(left, top, _, right) = before else return false
  :node(new_left, new_top, _, new_right) = after else return false
  is_on_the_left = is_one_rotation(left, riser, new_left) and is_only_repainted(right, new_right)
  is_on_the_right = is_one_rotation(right, riser, new_right) and is_only_repainted(left, new_left)
  (new_top == riser and (turns_right(before, after) or turns_right(after, before)))
    or (new_top == top and (is_on_the_left or is_on_the_right))
}

// ((a x b) y c) becomes (a x (b y c)).
pub spec fn turns_right(before: Tree, after: Tree) -> Bool {
  :node(:node(a, x, _, b), y, _, c) = before else return false
  is_only_repainted(:node(a, x, :black, :node(b, y, :black, c)), after)
}

// A question never has two right answers.
pub proof fn has_one_answer(before: Tree, riser: Int?, after: Tree) {
  require is_one_move(before, riser, after)
  claim is_only_repainted(before, after) == (riser is none)
  claim every key: Int { is_one_rotation(before, key, after) == (riser == key) }
}

// A move in a subtree is the same move in the whole tree.
pub proof fn moves_from_below(trail: Trail, before: Tree, riser: Int?, after: Tree) {
  require is_one_move(before, riser, after)
  claim is_one_move(trail.around(before), riser, trail.around(after))

  :under(side, key, color, sibling, above) = trail else return
  moves_from_below(
    above,
    joined(side, before, key, color, sibling),
    riser,
    joined(side, after, key, color, sibling),
  )
}
