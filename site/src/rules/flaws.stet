// Checks a tree that was written by hand, and finds what keeps it from being balanced.
import ./balance { black_height }
import ./pair { Species, is_balanced }
import ./tree { Tree }

// `left` and `right` measure the node's two sides, without the node itself.
pub type Flaw =
  | uneven_heights(key: Int, left: Int, right: Int)
  | red_root(key: Int)
  | red_under_red(key: Int, parent: Int)
  | uneven_blacks(key: Int, left: Int, right: Int)

pub fn Flaw.key(self) -> Int {
  match self {
    :uneven_heights(key, _, _) | :uneven_blacks(key, _, _) => key
    :red_root(key) | :red_under_red(key, _) => key
  }
}

// The first rule that's broken, at the deepest node that breaks it, and of those the leftmost.
pub fn flaw_in(species: Species, tree: Tree) -> Flaw? {
  claim (result is none) == is_balanced(species, tree)

  if species == :avl { return deepest(:heights, tree)?.flaw }
  if tree is :node(_, key, :red, _) { return :red_root(key) }
  if deepest(:reds, tree) is some(found) { return found.flaw }
  deepest(:blacks, tree)?.flaw
}

type Rule = heights | reds | blacks
data Found { flaw: Flaw, depth: Int }

fn deepest(rule: Rule, tree: Tree, depth: Int = 0) -> Found? {
  :node(left, _, _, right) = tree else return none
  match (deepest(rule, left, depth + 1), deepest(rule, right, depth + 1)) {
    (some(first), some(second)) => if second.depth > first.depth { second } else { first }
    (some(only), none) | (none, some(only)) => only
    (none, none) => Found { flaw: try flaw_at_top(rule, tree), depth }
  }
}

fn flaw_at_top(rule: Rule, tree: Tree) -> Flaw? {
  :node(left, key, color, right) = tree else return none
  match rule {
    :heights if (left.height() - right.height()).abs() > 1 =>
      :uneven_heights(key, left.height(), right.height())
    :reds if color == :red and tree.child(tree.red_side()) is :node(_, child, :red, _) =>
      :red_under_red(child, key)
    :blacks if count_blacks(left) != count_blacks(right) =>
      :uneven_blacks(key, count_blacks(left), count_blacks(right))
    else => none
  }
}

// One path stands for them all, since a side is only measured once it's known to be even.
fn count_blacks(tree: Tree) -> Int {
  claim result == black_height(tree)

  :node(left, _, color, _) = tree else return 0
  count_blacks(left) + if color == :black { 1 } else { 0 }
}
