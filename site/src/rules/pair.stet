// The two trees together. The claims on Pair are the page's first rule.
import ./avl
import ./balance { avl_from_below, is_avl, is_red_black, red_black_from_below }
import ./cursor { Cursor, keys_after, keys_before }
import ./moves { with_leaf, without_key }
import ./red_black
import ./search { find, heir, is_ascending, node_to_unlink }
import ./trace { Trace }
import ./tree { Neighbor, Tree, keys_of, leaf }

pub type Verb = add | remove
pub data Operation { verb: Verb, key: Int }

pub type Species = avl | red_black

// One value for each of the trees.
pub data Both<T> { avl: T, red_black: T }

pub fn Both.get(self, species: Species) -> edit T {
  if species == :avl { @avl } else { @red_black }
}

pub type Pair { pub readonly trees: Both<Tree> }
  claim is_sound(@trees.avl, @trees.red_black)

// Both trees hold the same keys, in order, and each meets its own balance condition.
pub spec fn is_sound(avl_tree: Tree, red_black_tree: Tree) -> Bool {
  keys_of(avl_tree) == keys_of(red_black_tree)
    and is_ascending(keys_of(avl_tree))
    and is_avl(avl_tree)
    and is_red_black(red_black_tree)
}

pub fn Pair.new() -> Pair { Pair { trees: Both { avl: :empty, red_black: :empty } } }

pub spec fn is_balanced(species: Species, tree: Tree) -> Bool {
  if species == :avl { is_avl(tree) } else { is_red_black(tree) }
}

// Has this very tree, beside what adding its keys row by row makes of the other kind.
pub fn Pair.around(species: Species, tree: Tree) -> Pair {
  proved require is_ascending(keys_of(tree)) and is_balanced(species, tree)
  claim result.trees.get(species) == tree

  var grown = Pair()
  keys = tree.keys_by_row()
  for done, key in keys {
    invariant every other: Int {
      keys_of(grown.trees.avl).has(other) == keys[..done].has(other)
    }

    _ = grown.apply(Operation { verb: :add, key }, :larger)
  }

  proof same_members_sorted(keys_of(grown.trees.avl), keys_of(tree), (a, b) => a < b)
  var trees = grown.trees
  trees.get(species) = tree
  Pair { trees }
}

pub fn Pair.keys(self) -> List<Int> { @trees.avl.keys() }

// Carries out the operation on both trees, and returns how each was repaired. `neighbor` only
// matters where a node with two children is removed.
pub fn Pair.apply(edit self, operation: Operation, neighbor: Neighbor) -> Both<Trace> {
  claim is_outcome(keys_of(old @trees.avl), operation, keys_of(@trees.avl))
  claim result.avl.tree() == @trees.avl and result.red_black.tree() == @trees.red_black

  // No node is rotated or repainted before a trace's first repair.
  claim result.avl.edited == unrepaired(old @trees.avl, operation, neighbor, :avl)
  claim result.red_black.edited == unrepaired(old @trees.red_black, operation, neighbor, :red_black)

  // Neither tree is given one of the other's cases.
  claim result.avl.has_only_avl_cases() and result.red_black.has_no_avl_cases()
  claim terminates

  // Tree.height would overflow on a tree that had 2^63 levels.
  claim never panics except ["deep recursion", Tree.height]

  traces = Both {
    avl: apply_to_avl(find(@trees.avl, operation.key), operation, neighbor),
    red_black: apply_to_red_black(find(@trees.red_black, operation.key), operation, neighbor),
  }

  proof outcome_at(find(@trees.avl, operation.key), operation)
  proof outcome_at(find(@trees.red_black, operation.key), operation)
  proof same_members_sorted(
    keys_of(traces.avl.tree()),
    keys_of(traces.red_black.tree()),
    (a, b) => a < b,
  )
  @trees = Both { avl: traces.avl.tree(), red_black: traces.red_black.tree() }
  traces
}

// The keys are in order, the operation's key has come or gone, and no other key has.
pub spec fn is_outcome(before: [Int], operation: Operation, after: [Int]) -> Bool {
  is_ascending(after) and every key: Int {
    after.has(key) == if key == operation.key { operation.verb == :add } else { before.has(key) }
  }
}

// What a plain search tree would do. Only a red-black tree's new leaf is red.
pub spec fn unrepaired(
  tree: Tree,
  operation: Operation,
  neighbor: Neighbor,
  species: Species,
) -> Tree {
  match operation.verb {
    :add => with_leaf(tree, operation.key, if species == :red_black { :red } else { :black })
    :remove => without_key(tree, operation.key, neighbor)
  }
}

fn apply_to_avl(found: Cursor, operation: Operation, neighbor: Neighbor) -> Trace {
  proved require found.subtree is :empty or found.subtree.top() == operation.key
  proved require is_avl(found.whole())
  claim is_avl(result.tree()) and keys_of(result.tree()) == edited_keys(found, operation)
  claim result.edited == found.trail.around(unrepaired(found.subtree, operation, neighbor, :avl))
  claim result.has_only_avl_cases()

  proof avl_from_below(found.trail, found.subtree)
  match (operation.verb, found.subtree) {
    (:add, :empty) => avl.rebalance(Cursor { ..found, subtree: leaf(operation.key, :black) })
    (:remove, :node(..)) => {
      gone = node_to_unlink(found, neighbor)
      proof avl_from_below(gone.trail, gone.subtree)
      avl.rebalance(Cursor { ..gone, subtree: heir(gone.subtree) })
    }
    else => Trace(found)
  }
}

fn apply_to_red_black(found: Cursor, operation: Operation, neighbor: Neighbor) -> Trace {
  proved require found.subtree is :empty or found.subtree.top() == operation.key
  proved require is_red_black(found.whole())
  claim is_red_black(result.tree()) and keys_of(result.tree()) == edited_keys(found, operation)
  claim result.edited
    == found.trail.around(unrepaired(found.subtree, operation, neighbor, :red_black))
  claim result.has_no_avl_cases()

  proof red_black_from_below(found.trail, found.subtree)
  match (operation.verb, found.subtree) {
    (:add, :empty) => red_black.settle_red(Cursor { ..found, subtree: leaf(operation.key, :red) })
    (:remove, :node(..)) => unlink_from_red_black(node_to_unlink(found, neighbor))
    else => Trace(found)
  }
}

// A red node can go without any repair, since no path loses a black node.
fn unlink_from_red_black(gone: Cursor) -> Trace {
  proved require is_red_black(gone.whole())
  proved require gone.subtree is :node(:empty, _, _, _) | :node(_, _, _, :empty)
  claim is_red_black(result.tree()) and result.edited == gone.trail.around(heir(gone.subtree))

  site = Cursor { ..gone, subtree: heir(gone.subtree) }
  proof red_black_from_below(gone.trail, gone.subtree)
  proof red_black_from_below(site.trail, site.subtree)
  if gone.subtree.is_red() { Trace(site) } else { red_black.replace_black(site) }
}

// The keys of the whole tree, once the operation is done at the place that its search found.
spec fn edited_keys(found: Cursor, operation: Operation) -> [Int] {
  middle = match (operation.verb, found.subtree) {
    (:add, :empty) => [operation.key]
    (:remove, :node(left, _, _, right)) => keys_of(left) + keys_of(right)
    else => keys_of(found.subtree)
  }

  keys_before(found.trail) + middle + keys_after(found.trail)
}

proof fn outcome_at(found: Cursor, operation: Operation) {
  require is_ascending(keys_of(found.whole()))
  require found.subtree is :empty or found.subtree.top() == operation.key
  require every other in keys_before(found.trail) { other < operation.key }
  require every other in keys_after(found.trail) { other > operation.key }
  claim is_outcome(keys_of(found.whole()), operation, edited_keys(found, operation))
}
