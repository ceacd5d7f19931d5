// Finds where a key goes in or comes out. This part is the same for both kinds of tree.
import ./balance { avl_from_below, is_avl, is_red_black, red_black_from_below }
import ./cursor { Cursor, keys_after, keys_before }
import ./moves {
  first_key, last_key, with_leaf, without_first, without_key, without_last, without_top,
}
import ./tree { Color, Neighbor, Side, Tree, height_of, keys_of, path_to }

pub spec fn is_ascending(keys: [Int]) -> Bool {
  every later in 0..keys.size {
    every earlier in 0..later { keys[earlier] < keys[later] }
  }
}

// In an ordered tree, a search for a key takes the way that leads to it.
pub proof fn search_takes_the_way(tree: Tree, way: [Side], key: Int) {
  require is_ascending(keys_of(tree)) and tree.below(way).top() == key
  claim keys_of(tree).has(key) and path_to(tree, key).size == way.size + 1
  decreases way.size

  side = way.first() else return
  search_takes_the_way(tree.child(side), way[1..], key)
}

// Adding or removing the key in the subtree is the same as doing so in the whole tree.
pub spec fn is_on_the_way(site: Cursor, key: Int) -> Bool {
  (every neighbor: Neighbor {
    without_key(site.whole(), key, neighbor)
      == site.trail.around(without_key(site.subtree, key, neighbor))
  })
    and every color: Color {
      with_leaf(site.whole(), key, color) == site.trail.around(with_leaf(site.subtree, key, color))
    }
}

// Goes to the node that holds `key`, or else to the empty place where it belongs.
pub fn find(tree: Tree, key: Int) -> Cursor {
  proved require is_ascending(keys_of(tree))
  claim result.whole() == tree
  claim result.subtree is :empty or result.subtree.top() == key
  claim every other in keys_before(result.trail) { other < key }
  claim every other in keys_after(result.trail) { other > key }
  claim is_on_the_way(result, key)

  var cursor = Cursor { subtree: tree }
  while cursor.subtree.top() is some(top) and top != key {
    invariant is_on_the_way(cursor, key)
    decreases height_of(cursor.subtree)

    cursor.descend(if key < top { :left } else { :right })
  }

  cursor
}

// What takes the place of a node that has at most one child.
pub fn heir(tree: Tree) -> Tree {
  tree.child(if tree.child(:left) is :empty { :right } else { :left })
}

// Goes to the node to unlink in order to remove the key at `found`. A node with two children can't
// be unlinked, so it takes over its neighbor's key, and that key's old node goes instead.
pub fn node_to_unlink(found: Cursor, neighbor: Neighbor) -> Cursor {
  require found.subtree is not :empty
  claim result.subtree is :node(:empty, _, _, _) | :node(_, _, _, :empty)
  claim is_avl(result.whole()) == is_avl(found.whole())
  claim is_red_black(result.whole()) == is_red_black(found.whole())
  claim keys_of(result.trail.around(heir(result.subtree)))
    == keys_before(found.trail)
      + keys_of(found.subtree.child(:left))
      + keys_of(found.subtree.child(:right))
      + keys_after(found.trail)
  claim result.trail.around(heir(result.subtree))
    == found.trail.around(without_top(found.subtree, neighbor))

  :node(left, _, color, right) = found.subtree else never
  if left is :empty or right is :empty { return found }

  key = neighbor_of(found.subtree, neighbor).top() else never
  var cursor = Cursor { subtree: :node(left, key, color, right), trail: found.trail }
  proof avl_from_below(found.trail, found.subtree)
  proof avl_from_below(found.trail, cursor.subtree)
  proof red_black_from_below(found.trail, found.subtree)
  proof red_black_from_below(found.trail, cursor.subtree)
  cursor.descend(neighbor.side)
  outermost(cursor, neighbor.side.other())
}

// The node whose key replaces this one's.
pub fn neighbor_of(place: Tree, neighbor: Neighbor) -> Tree {
  require place.has_two_children()

  last_toward(place.child(neighbor.side), neighbor.side.other())
}

// The last node that's reached by always turning to this side.
fn last_toward(tree: Tree, side: Side) -> Tree {
  require tree is not :empty
  claim result is not :empty
  claim if side == :left {
    keys_of(tree).first() == result.top() and first_key(tree) == result.top()
  } else {
    keys_of(tree).last() == result.top() and last_key(tree) == result.top()
  }

  decreases height_of(tree)

  if tree.child(side) is :empty { tree } else { last_toward(tree.child(side), side) }
}

fn outermost(start: Cursor, side: Side) -> Cursor {
  require start.subtree is not :empty
  claim result.whole() == start.whole()
  claim result.subtree is not :empty and result.subtree.child(side) is :empty
  claim if side == :left {
    keys_before(result.trail) == keys_before(start.trail)
  } else {
    keys_after(result.trail) == keys_after(start.trail)
  }

  claim result.trail.around(heir(result.subtree)) == start.trail.around(
    if side == :left { without_first(start.subtree) } else { without_last(start.subtree) }
  )
  decreases height_of(start.subtree)

  if start.subtree.child(side) is :empty { return start }
  var cursor = start
  cursor.descend(side)
  outermost(cursor, side)
}
