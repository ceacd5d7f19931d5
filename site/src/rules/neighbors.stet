// Which key replaces a node with two children, going only by the order of the keys.
import ./moves { without_key, without_top }
import ./search { is_ascending, neighbor_of, search_takes_the_way }
import ./tree { Neighbor, Side, Tree, keys_of }

// `next` is one of the keys, on the chosen side of `key`, and no other lies between the two.
pub spec fn is_next(keys: [Int], key: Int, neighbor: Neighbor, next: Int) -> Bool {
  (low, high) = if neighbor == :smaller { (next, key) } else { (key, next) }
  keys.has(next) and low < high and every other in keys { other <= low or other >= high }
}

// Wherever a node with two children is, removing its key leaves the next one there, in its color.
pub proof fn next_takes_the_place(tree: Tree, way: [Side], key: Int, neighbor: Neighbor) {
  require is_ascending(keys_of(tree))
  require tree.below(way).top() == key and tree.below(way).has_two_children()

  spec place = without_key(tree, key, neighbor).below(way)
  claim place.top() is some(next) and is_next(keys_of(tree), key, neighbor, next)
  claim place.color() == tree.below(way).color()

  // That's the node that the card describes.
  claim tree.subtree_at(key) == tree.below(way)

  removes_in_place(tree, way, key, neighbor)
  finds_the_next(tree, key, neighbor)
}

proof fn removes_in_place(tree: Tree, way: [Side], key: Int, neighbor: Neighbor) {
  require is_ascending(keys_of(tree)) and tree.below(way).top() == key
  claim tree.subtree_at(key) == tree.below(way)
  claim without_key(tree, key, neighbor).below(way) == without_top(tree.below(way), neighbor)
  decreases way.size

  side = way.first() else return
  search_takes_the_way(tree.child(side), way[1..], key)
  removes_in_place(tree.child(side), way[1..], key, neighbor)
}

// The next key in the whole tree is the one that's found just under this key's node.
pub proof fn finds_the_next(tree: Tree, key: Int, neighbor: Neighbor) {
  require is_ascending(keys_of(tree)) and tree.subtree_at(key).has_two_children()
  claim keys_of(tree).has(key)
  claim neighbor_of(tree.subtree_at(key), neighbor).top() is some(next)
    and is_next(keys_of(tree), key, neighbor, next)

  :node(left, top, _, right) = tree else return
  if key < top { finds_the_next(left, key, neighbor) }
  if key > top { finds_the_next(right, key, neighbor) }
}
