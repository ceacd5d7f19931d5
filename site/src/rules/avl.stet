// Restores an AVL tree's balance after a key is added or removed.
import ./balance { is_avl, suits_height }
import ./cases { lean }
import ./cursor { Cursor, depth_of }
import ./trace { Trace }
import ./tree { Side, height_of }

// The subtree is balanced, and at most one level taller or shorter than its place allows.
pub spec fn is_nearly_avl(site: Cursor) -> Bool {
  height = height_of(site.subtree)
  is_avl(site.subtree)
    and (suits_height(site.trail, height - 1)
      or suits_height(site.trail, height)
      or suits_height(site.trail, height + 1))
}

pub fn rebalance(site: Cursor) -> Trace {
  proved require is_nearly_avl(site)
  claim result.edited == site.whole()
  claim is_avl(result.tree()) and result.has_only_avl_cases()

  var trace = Trace(site)
  while trace.climb() is not none {
    invariant is_nearly_avl(trace.cursor) and trace.edited == site.whole()
    decreases depth_of(trace.cursor.trail)

    top = trace.cursor.subtree
    match top.child(:left).height() - top.child(:right).height() {
      2 => level(edit trace, :left)
      -2 => level(edit trace, :right)
      else => {}
    }
  }

  trace
}

// A bent shape is first rotated into a straight one.
fn level(edit trace: Trace, tall: Side) {
  proved require lean(trace.cursor.subtree, tall) == 2
  proved require is_avl(trace.cursor.subtree.child(:left))
    and is_avl(trace.cursor.subtree.child(:right))
  claim is_avl(trace.cursor.subtree)
  claim 0 <= height_of(old trace.cursor.subtree) - height_of(trace.cursor.subtree) <= 1
  claim trace.cursor.trail == old trace.cursor.trail and trace.edited == old trace.edited

  child = trace.cursor.subtree.child(tall)
  if child.child(tall.other()).height() > child.child(tall).height() { trace.repair(:bent(tall)) }
  trace.repair(:straight(tall))
}
