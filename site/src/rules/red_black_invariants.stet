// The states that a red-black tree passes through while it's repaired. Only proofs use these.
import ./balance { black_height, is_red_black, is_well_colored, suits_colors }
import ./cases { is_short }
import ./cursor { Cursor }
import ./tree { Side, Tree }

// The subtree's top is red, and the only possible fault is that a red node can't be there.
pub spec fn has_stray_red(site: Cursor) -> Bool {
  site.subtree.is_red()
    and is_well_colored(site.subtree)
    and suits_colors(site.trail, black_height(site.subtree), false)
}

// The subtree has one black node too few on every path.
pub spec fn lacks_a_black(site: Cursor) -> Bool {
  is_well_colored(site.subtree) and suits_colors(site.trail, black_height(site.subtree) + 1, false)
}

// The subtree is well colored, but for two reds in a row just below its black top.
pub spec fn has_one_red_pair(top: Tree, side: Side, child_side: Side) -> Bool {
  (parent, uncle) = (top.child(side), top.child(side.other()))
  (child, sibling) = (parent.child(child_side), parent.child(child_side.other()))
  not top.is_red()
    and parent.is_red()
    and child.is_red()
    and is_well_colored(child)
    and is_red_black(sibling)
    and is_well_colored(uncle)
    and black_height(child) == black_height(uncle)
    and black_height(sibling) == black_height(uncle)
}

// The tree's only fault is that the black child on this side lacks a black node.
pub spec fn has_one_short_side(parent: Cursor, side: Side) -> Bool {
  (top, sibling) = (parent.subtree, parent.subtree.child(side.other()))
  is_short(top, side)
    and is_red_black(top.child(side))
    and is_well_colored(sibling)
    and not (top.is_red() and sibling.is_red())
    and suits_colors(
      parent.trail,
      black_height(sibling) + if top.is_red() { 0 } else { 1 },
      top.is_red(),
    )
}

pub spec fn is_mended(site: Cursor) -> Bool {
  is_well_colored(site.subtree)
    and suits_colors(site.trail, black_height(site.subtree), site.subtree.is_red())
}
