// A place in a tree, from which it can be changed and then climbed again.
import ./tree { Color, Side, Tree, keys_of }

// The way back up from a subtree to the root. `side` is the side of its parent that it hangs on.
pub type Trail = root | under(side: Side, key: Int, color: Color, sibling: Tree, above: Trail)

pub data Cursor { subtree: Tree, trail: Trail = :root }

pub fn joined(side: Side, take child: Tree, key: Int, color: Color, take sibling: Tree) -> Tree {
  if side == :left { :node(child, key, color, sibling) } else { :node(sibling, key, color, child) }
}

// The whole tree that has `subtree` at the end of this trail.
pub fn Trail.around(self, take subtree: Tree) -> Tree {
  claim keys_of(result) == keys_before(self) + keys_of(subtree) + keys_after(self)

  :under(side, key, color, sibling, above) = self else return subtree
  above.around(joined(side, subtree, key, color, copy sibling))
}

pub spec fn keys_before(trail: Trail) -> [Int] {
  match trail {
    :root => []
    :under(:left, _, _, _, above) => keys_before(above)
    :under(:right, key, _, sibling, above) => keys_before(above) + keys_of(sibling) + [key]
  }
}

pub spec fn keys_after(trail: Trail) -> [Int] {
  match trail {
    :root => []
    :under(:left, key, _, sibling, above) => [key] + keys_of(sibling) + keys_after(above)
    :under(:right, _, _, _, above) => keys_after(above)
  }
}

// The number of levels above the subtree.
pub spec fn depth_of(trail: Trail) -> Int {
  claim result >= 0

  if trail is :under(_, _, _, _, above) { 1 + depth_of(above) } else { 0 }
}

pub fn Cursor.whole(self) -> Tree { @trail.around(@subtree) }

pub fn Cursor.descend(edit self, side: Side) {
  claim @whole() == old @whole()

  :node(_, key, color, _) = @subtree else return
  @trail = :under(side, key, color, @subtree.child(side.other()), @trail)
  @subtree = @subtree.child(side)
}

// Moves to the parent, and returns the side that it came from. At the root, it stays where it is.
pub fn Cursor.climb(edit self) -> Side? {
  claim @whole() == old @whole()

  :under(side, key, color, sibling, above) = @trail else return none
  self = Cursor { subtree: joined(side, @subtree, key, color, sibling), trail: above }
  side
}
