// The textbook's cases: the shape that each one names, and the repair that it calls for.
import ./balance { black_height }
import ./cursor { Cursor }
import ./moves { is_one_move }
import ./tree { Side, Tree, height_of, keys_of }

// The first two are the AVL tree's. Then come the red-black tree's, four for after a key is added
// and five for after one is removed. A case's side is where the trouble is: the side that's too
// tall, that has two reds in a row, or that's one black node short.
pub type Case =
  | straight(Side)
  | bent(Side)
  | red_root
  | red_uncle(Side)
  | triangle(Side)
  | line(Side)
  | red_heir(Side)
  | red_sibling(Side)
  | black_nephews(Side)
  | near_nephew(Side)
  | far_nephew(Side)

pub fn Case.is_for_avl(self) -> Bool { self is :straight(_) | :bent(_) }

// Whether the tree has, at this place, the shape that the case names. The code that chooses a case
// doesn't use this, and is proved to agree with it.
pub spec fn fits(case: Case, site: Cursor) -> Bool {
  top = site.subtree
  match case {
    :straight(side) => lean(top, side) == 2 and lean(top.child(side), side) >= 0
    :bent(side) => lean(top, side) == 2 and lean(top.child(side), side) < 0
    :red_root => site.trail is :root and top.is_red()
    :red_uncle(side) => (has_two_reds(top, side, :left) or has_two_reds(top, side, :right))
      and top.child(side.other()).is_red()
    :triangle(side) =>
      has_two_reds(top, side, side.other()) and not top.child(side.other()).is_red()
    :line(side) => has_two_reds(top, side, side) and not top.child(side.other()).is_red()
    :red_heir(side) => is_short(top, side) and top.child(side).is_red()
    :red_sibling(side) => is_double_black(top, side) and top.child(side.other()).is_red()
    :black_nephews(side) =>
      is_double_black(top, side) and family(top, side) == (false, false, false)
    :near_nephew(side) => is_double_black(top, side) and family(top, side) == (false, true, false)
    :far_nephew(side) => is_double_black(top, side) and family(top, side) is (false, _, true)
  }
}

// How much taller this side is than the other.
pub spec fn lean(tree: Tree, side: Side) -> Int {
  height_of(tree.child(side)) - height_of(tree.child(side.other()))
}

spec fn has_two_reds(top: Tree, first: Side, second: Side) -> Bool {
  not top.is_red() and top.child(first).is_red() and top.child(first).child(second).is_red()
}

pub spec fn is_short(top: Tree, side: Side) -> Bool {
  black_height(top.child(side)) + 1 == black_height(top.child(side.other()))
}

spec fn is_double_black(top: Tree, side: Side) -> Bool {
  is_short(top, side) and not top.child(side).is_red()
}

// Whether the sibling, the near nephew and the far nephew of the child on this side are red.
spec fn family(top: Tree, side: Side) -> (Bool, Bool, Bool) {
  sibling = top.child(side.other())
  (sibling.is_red(), sibling.child(side).is_red(), sibling.child(side.other()).is_red())
}

// The subtree after this case's repair, which is at most one rotation.
pub fn Case.applied_to(self, top: Tree) -> Tree {
  claim keys_of(result) == keys_of(top)

  match self {
    :straight(side) => top.raised(side)
    :bent(side) => top.with_child(side, top.child(side).raised(side.other()))
    :red_root => top.painted(:black)
    :red_uncle(_) =>
      top.painted(:red).with_child_painted(:left, :black).with_child_painted(:right, :black)
    :triangle(side) => top.with_child(side, top.child(side).raised(side.other()))
    :line(side) => raised_trading_colors(top, side)
    :red_heir(side) => top.with_child_painted(side, :black)
    :red_sibling(side) => raised_trading_colors(top, side.other())
    :black_nephews(side) => top.painted(:black).with_child_painted(side.other(), :red)
    :near_nephew(side) =>
      top.with_child(side.other(), raised_trading_colors(top.child(side.other()), side))
    :far_nephew(side) =>
      raised_trading_colors(top, side.other()).with_child_painted(side.other(), :black)
  }
}

fn raised_trading_colors(top: Tree, side: Side) -> Tree {
  claim keys_of(result) == keys_of(top)

  top.painted(top.child(side).color()).with_child_painted(side, top.color()).raised(side)
}

// The side that's one black node short, in the cases that follow a removal.
pub fn Case.short_side(self) -> Side? {
  match self {
    :red_heir(side) | :red_sibling(side) | :black_nephews(side) => side
    :near_nephew(side) | :far_nephew(side) => side
    :straight(_) | :bent(_) | :red_root | :red_uncle(_) | :triangle(_) | :line(_) => none
  }
}

// The way down from the top of the case's shape to the node that rises, or none if nothing does.
pub fn Case.way_to_riser(self) -> List<Side>? {
  match self {
    :straight(side) | :line(side) => [side]
    :bent(side) | :triangle(side) => [side, side.other()]
    :red_sibling(side) | :far_nephew(side) => [side.other()]
    :near_nephew(side) => [side.other(), side]
    :red_root | :red_uncle(_) | :red_heir(_) | :black_nephews(_) => none
  }
}

// The quiz's answer is right: that node exists, and its parent ends up as its child.
pub proof fn riser_rises(case: Case, site: Cursor) {
  require fits(case, site)

  spec after = case.applied_to(site.subtree)
  claim match case.way_to_riser() {
    none => is_repainted_at_top(site.subtree, after)
    some([side]) => has_risen(site.subtree, side, after)
    some([first, side]) => has_risen(site.subtree.child(first), side, after.child(first))
    else => false
  }

  claim match case.way_to_riser() {
    none => is_one_move(site.subtree, none, after)
    some(way) =>
      site.subtree.below(way).top() is some(key) and is_one_move(site.subtree, key, after)
  }
}

spec fn has_risen(before: Tree, side: Side, after: Tree) -> Bool {
  before.child(side) is not :empty
    and after.top() == before.child(side).top()
    and after.child(side.other()).top() == before.top()
}

spec fn is_repainted_at_top(before: Tree, after: Tree) -> Bool {
  after.top() == before.top() and every side: Side {
    after.child(side).painted(:black) == before.child(side).painted(:black)
  }
}
