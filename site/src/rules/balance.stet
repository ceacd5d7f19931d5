// What it means for each kind of tree to be balanced. The proofs are about these definitions.
import ./cursor { Trail, joined }
import ./tree { Tree, height_of }

// At every node, the heights of the two sides differ by at most 1.
pub spec fn is_avl(tree: Tree) -> Bool {
  :node(left, _, _, right) = tree else return true
  -1 <= height_of(left) - height_of(right) <= 1 and is_avl(left) and is_avl(right)
}

pub spec fn is_red_black(tree: Tree) -> Bool { not tree.is_red() and is_well_colored(tree) }

// No red node has a red child, and every path down passes the same number of black nodes.
pub spec fn is_well_colored(tree: Tree) -> Bool {
  :node(left, _, color, right) = tree else return true
  (color == :black or not (left.is_red() or right.is_red()))
    and black_height(left) == black_height(right)
    and is_well_colored(left)
    and is_well_colored(right)
}

// The black nodes on the leftmost path down.
pub spec fn black_height(tree: Tree) -> Int {
  claim result >= 0

  :node(left, _, color, _) = tree else return 0
  black_height(left) + if color == :black { 1 } else { 0 }
}

// Repairs start at the bottom and climb, so their proofs need the same rules as seen from below.

// Whether an AVL subtree of this height would make the whole tree an AVL tree.
pub spec fn suits_height(trail: Trail, height: Int) -> Bool {
  :under(_, _, _, sibling, above) = trail else return true
  -1 <= height - height_of(sibling) <= 1
    and is_avl(sibling)
    and suits_height(above, 1 + max(height, height_of(sibling)))
}

// Whether a well-colored subtree like this would make the whole tree a red-black tree.
pub spec fn suits_colors(trail: Trail, blacks: Int, is_red: Bool) -> Bool {
  :under(_, _, color, sibling, above) = trail else return not is_red
  (color == :black or not (is_red or sibling.is_red()))
    and blacks == black_height(sibling)
    and is_well_colored(sibling)
    and suits_colors(above, blacks + if color == :black { 1 } else { 0 }, color == :red)
}

pub proof fn avl_from_below(trail: Trail, subtree: Tree) {
  claim is_avl(trail.around(subtree))
    == (is_avl(subtree) and suits_height(trail, height_of(subtree)))

  :under(side, key, color, sibling, above) = trail else return
  avl_from_below(above, joined(side, subtree, key, color, sibling))
}

pub proof fn red_black_from_below(trail: Trail, subtree: Tree) {
  claim is_red_black(trail.around(subtree))
    == (is_well_colored(subtree) and suits_colors(trail, black_height(subtree), subtree.is_red()))

  :under(side, key, color, sibling, above) = trail else return
  red_black_from_below(above, joined(side, subtree, key, color, sibling))
}
