// Restores a red-black tree's rules after a key is added or removed, by the cases in Cormen,
// Leiserson, Rivest and Stein's "Introduction to Algorithms".
import ./balance { black_height, is_red_black, is_well_colored, red_black_from_below }
import ./cursor { Cursor, depth_of }
import ./red_black_invariants {
  has_one_red_pair, has_one_short_side, has_stray_red, is_mended, lacks_a_black,
}
import ./trace { Trace }
import ./tree { Side }

// Repairs the tree after a red leaf has been added at `site`.
pub fn settle_red(site: Cursor) -> Trace {
  proved require has_stray_red(site)
  claim result.edited == site.whole()
  claim is_red_black(result.tree()) and result.has_no_avl_cases()

  var trace = Trace(site), is_done = false
  while not is_done {
    // The tree never has more than one fault, and it's always at the cursor.
    invariant if is_done { is_mended(trace.cursor) } else { has_stray_red(trace.cursor) }
    decreases if is_done { 0 } else { 1 + depth_of(trace.cursor.trail) }

    is_done = lift_red(edit trace)
  }

  proof red_black_from_below(trace.cursor.trail, trace.cursor.subtree)
  trace
}

// Returns true if the tree is mended, and false if the stray red has only moved two levels up.
fn lift_red(edit trace: Trace) -> Bool {
  proved require has_stray_red(trace.cursor)
  claim trace.edited == old trace.edited
  claim if result { is_mended(trace.cursor) } else { has_stray_red(trace.cursor) }
  claim result or depth_of(trace.cursor.trail) < depth_of(old trace.cursor.trail)

  child_side = trace.climb() else {
    trace.repair(:red_root)
    return true
  }

  if not trace.cursor.subtree.is_red() { return true }
  side = trace.climb() else panic("a red parent isn't the root")
  separate_reds(edit trace, side, child_side)
}

// The cursor is at a black grandparent, whose child on `side` is red and has a red child.
// Returns false if that leaves the grandparent red.
fn separate_reds(edit trace: Trace, side: Side, child_side: Side) -> Bool {
  proved require has_one_red_pair(trace.cursor.subtree, side, child_side)
  claim trace.edited == old trace.edited and trace.cursor.trail == old trace.cursor.trail
  claim is_well_colored(trace.cursor.subtree) and result == not trace.cursor.subtree.is_red()
  claim black_height(trace.cursor.subtree)
    == black_height((old trace.cursor.subtree).child(side.other())) + 1

  if trace.cursor.subtree.child(side.other()).is_red() {
    trace.repair(:red_uncle(side))
    return false
  }

  if child_side != side { trace.repair(:triangle(side)) }
  trace.repair(:line(side))
  true
}

// Repairs the tree after a black node has been removed from `site`.
pub fn replace_black(site: Cursor) -> Trace {
  proved require lacks_a_black(site)
  claim result.edited == site.whole()
  claim is_red_black(result.tree()) and result.has_no_avl_cases()

  var trace = Trace(site), is_done = false
  while not is_done {
    // The shortage is the tree's only fault, and it's always at the cursor.
    invariant if is_done { is_mended(trace.cursor) } else { lacks_a_black(trace.cursor) }
    decreases if is_done { 0 } else { 1 + depth_of(trace.cursor.trail) }

    is_done = lift_shortage(edit trace)
  }

  proof red_black_from_below(trace.cursor.trail, trace.cursor.subtree)
  trace
}

// Returns true if the tree is mended, and false if the shortage has only moved a level up.
fn lift_shortage(edit trace: Trace) -> Bool {
  proved require lacks_a_black(trace.cursor)
  claim trace.edited == old trace.edited
  claim if result { is_mended(trace.cursor) } else { lacks_a_black(trace.cursor) }
  claim result or depth_of(trace.cursor.trail) < depth_of(old trace.cursor.trail)

  side = trace.climb() else {
    if trace.cursor.subtree.is_red() { trace.repair(:red_root) }
    return true
  }

  if trace.cursor.subtree.child(side).is_red() {
    trace.repair(:red_heir(side))
    return true
  }

  if trace.cursor.subtree.child(side.other()).is_red() { find_black_sibling(edit trace, side) }
  borrow_from_sibling(edit trace, side)
}

// Rotates a red sibling up and out of the way, and follows the parent down.
fn find_black_sibling(edit trace: Trace, side: Side) {
  proved require has_one_short_side(trace.cursor, side)
  proved require trace.cursor.subtree.child(side.other()).is_red()
  claim trace.edited == old trace.edited
  claim has_one_short_side(trace.cursor, side)
  claim trace.cursor.subtree.is_red() and not trace.cursor.subtree.child(side.other()).is_red()

  trace.repair(:red_sibling(side))
  trace.descend(side)
}

// The cursor is at a parent whose children are both black, and whose `side` is one black short.
// Returns false if that leaves the parent short in turn.
fn borrow_from_sibling(edit trace: Trace, side: Side) -> Bool {
  proved require has_one_short_side(trace.cursor, side)
  proved require not trace.cursor.subtree.child(side.other()).is_red()
  claim trace.edited == old trace.edited
  claim if result { is_mended(trace.cursor) } else { lacks_a_black(trace.cursor) }
  claim trace.cursor.trail == old trace.cursor.trail
  claim if old trace.cursor.subtree.is_red() { result }

  sibling = trace.cursor.subtree.child(side.other())
  (near, far) = (sibling.child(side), sibling.child(side.other()))
  if not near.is_red() and not far.is_red() {
    was_red = trace.cursor.subtree.is_red()
    trace.repair(:black_nephews(side))
    return was_red
  }

  if not far.is_red() { trace.repair(:near_nephew(side)) }
  trace.repair(:far_nephew(side))
  true
}
