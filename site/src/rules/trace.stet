// The record of how a tree was repaired, which is all that the page has to draw from.
import ./cases { Case, fits, riser_rises }
import ./cursor { Cursor }
import ./moves { is_one_move, moves_from_below }
import ./tree { Side, Tree, keys_of }

pub type Repair {
  pub readonly case: Case,
  pub readonly site: Cursor,
  pub readonly before: Tree,
  pub readonly after: Tree,
}
  // The case that's named matches the shape of the tree that's shown.
  claim fits(@case, @site) and @before == @site.whole()
  claim @after == @site.trail.around(@case.applied_to(@site.subtree))
  // No repair changes the left-to-right order of the keys.
  claim keys_of(@after) == keys_of(@before)

// The key that rises, or none if only colors change.
pub fn Repair.riser(self) -> Int? {
  claim is_one_move(@before, result, @after)

  // So the AVL tree's questions need no button for "None".
  claim if @case.is_for_avl() { result is not none }

  riser = if @case.way_to_riser() is some(way) { @site.subtree.below(way).top() } else { none }
  proof riser_rises(@case, @site)
  proof moves_from_below(@site.trail, @site.subtree, riser, @case.applied_to(@site.subtree))
  riser
}

pub type Trace {
  // The tree once the key has been added or removed, and before any repair.
  pub readonly edited: Tree,
  pub readonly repairs: List<Repair>,
  pub readonly cursor: Cursor,
}
  // Each repair starts from what the last one left, so the tree never changes unseen.
  claim every i, repair in @repairs {
    repair.before == if i == 0 { @edited } else { @repairs[i - 1].after }
  }
  claim @cursor.whole() == if @repairs.last() is some(last) { last.after } else { @edited }
  claim keys_of(@cursor.whole()) == keys_of(@edited)
  claim every repair in @repairs { keys_of(repair.before) == keys_of(@edited) }

pub fn Trace.new(cursor: Cursor) -> Trace { Trace { edited: cursor.whole(), repairs: [], cursor } }

pub fn Trace.tree(self) -> Tree { @cursor.whole() }

pub spec fn Trace.has_only_avl_cases(self) -> Bool {
  every repair in @repairs { repair.case.is_for_avl() }
}

pub spec fn Trace.has_no_avl_cases(self) -> Bool {
  every repair in @repairs { not repair.case.is_for_avl() }
}

pub fn Trace.descend(edit self, side: Side) { @cursor.descend(side) }

pub fn Trace.climb(edit self) -> Side? { @cursor.climb() }

pub fn Trace.repair(edit self, case: Case) {
  proved require fits(case, @cursor)
  claim @edited == old @edited and @cursor.trail == old @cursor.trail
  claim @cursor.subtree == case.applied_to(old @cursor.subtree)

  site = copy @cursor
  @cursor.subtree = case.applied_to(site.subtree)
  @repairs.push(Repair { case, before: site.whole(), after: @cursor.whole(), site })
}
